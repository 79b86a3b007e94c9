// Engineers look at paths, and at the probes behind them.
import error
import format
import json { Json }
import sql { Row }
import server/db { Page, Tx }
import server/http
import server/owned
import server/verbs { Verbs }
import ./access { Engineer }
import ./inference { Evidence, Outcome, Status }
import ./units { PacketSize }

pub fn add_routes(edit router: http.Router<Text>) {
  router.query("GET /paths/:id", show_path)
  router.query("GET /paths/:id/probes", list_probes)
}

data PathRow is Json, Row {
  id: Int,
  site: Text,
  host: Text,
  target: Text,
  stack: Text,
  stack_mtu: PacketSize,
  status: Status,
  evidence: Evidence,
  last_probe_at: Moment,
}

fn all_paths(engineer: Engineer) -> sql.Rows<PathRow> {
  """
    select
      path.id, agent.site, agent.host, path.target, path.stack, stack.effective_mtu as stack_mtu,
      path.status, path.smallest_arrived, path.largest_arrived, path.smallest_bounced,
      path.smallest_vanished, path.largest_missing, path.last_probe_at
    from {access.paths(engineer)}
    join {access.agents(engineer)} on agent.id = path.agent_id
    join {access.stacks(engineer)} on stack.name = path.stack
    """
}

data Report { path: format.Flat<PathRow>, inferred_mtu: PacketSize? }
Report is Json { writes_null = true }

// The inferred MTU isn't stored, so that it can't fall behind a change to the stack.
fn report_on(path: PathRow) -> Report {
  Report { path: format.Flat(path), inferred_mtu: path.evidence.inferred_mtu(path.stack_mtu) }
}

fn show_path(engineer: Engineer, edit tx: Tx, id: Int) -> Report {
  report_on(error.found(tx.find<PathRow>(all_paths(engineer), id)))
}

data LoggedProbe is Json, Row { id: Int, size: Int, outcome: Outcome, logged_at: Moment }

fn list_probes(
  engineer: Engineer,
  edit tx: Tx,
  id: Int,
  paging: owned.Wanted<1000>,
) -> Page<LoggedProbe> {
  _ = error.found(tx.one<Int>("select id from {access.paths(engineer)} where id = {id}"))
  tx.page<LoggedProbe>(access.probes(engineer).where("path_id = {id}"), "id desc", paging.page())
}

// Engineers look at paths, and at the probes behind them.
import error
import format
import json { Json }
import sql { Row }
import server/db { Page, Tx }
import server/http
import server/owned
import server/verbs { Verbs }
import ./access { Engineer }
import ./inference { Outcome }
import ./path_search { PathRow, Search }
import ./units { PacketSize }

pub fn add_routes(edit router: http.Router<Text>) {
  router.read("GET /paths", list_paths)
  router.query("GET /paths/:id", show_path)
  router.query("GET /paths/:id/probes", list_probes)
}

data ShownPath { path: format.Flat<PathRow>, inferred_mtu: PacketSize? }
ShownPath is Json { writes_null = true }

fn shown(path: PathRow) -> ShownPath {
  ShownPath { path: format.Flat(path), inferred_mtu: path.inferred_mtu() }
}

fn list_paths(engineer: Engineer, search: Search, paging: owned.Wanted<100>) -> Page<ShownPath> {
  page = search.page(engineer, paging.page())
  Page { items: page.items.map(shown), next: page.next }
}

fn show_path(engineer: Engineer, edit tx: Tx, id: Int) -> ShownPath {
  shown(error.found(tx.find<PathRow>(path_search.all_paths(engineer), id)))
}

data LoggedProbe is Row {
  id: Int,
  size: Int,
  outcome: Outcome,
  reported_mtu: Int?,
  logged_at: Moment,
}

LoggedProbe is Json { writes_null = true }

fn list_probes(
  engineer: Engineer,
  edit tx: Tx,
  id: Int,
  paging: owned.Wanted<1000>,
) -> Page<LoggedProbe> {
  _ = error.found(tx.one<Int>("select id from {access.paths(engineer)} where id = {id}"))
  tx.page<LoggedProbe>(access.probes(engineer).where("path_id = {id}"), "id desc", paging.page())
}

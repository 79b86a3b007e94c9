// Agents log their probes. Each is saved in one transaction with what it changes about its path.
import error
import json { Json }
import sql { Row }
import server/db { Tx }
import server/http { SignedIn }
import server/row
import server/verbs { Verbs }
import ./access { ProbeAgent }
import ./findings { Findings }
import ./inference { Evidence, Outcome, Probe, Status }
import ./nightly
import ./probe_repeats { KeyHash }
import ./units { Name, PacketSize }
import ./wanted_probes

pub fn add_routes(edit router: http.Router<Text>) {
  router.with(http.Options { caller_kinds: ["device"] }, group => {
    group.change("POST /probes", receive_probe, key: :ignored)
  })
}

type Target = Text where it.char_count() <= 255, "can have at most 255 characters"

data NewProbe is Json {
  stack: Name,
  target: Target = "",
  size: PacketSize,
  outcome: Outcome,
  reported_mtu: PacketSize? = none,
}
  where reported_mtu is none or outcome == :bounced, "only a bounce can have a reported_mtu",
    reported_mtu is not some(mtu) or mtu < size, "reported_mtu must be less than size"

data Logged is Json { id: Int, path_id: Int, path_status: Status }

fn receive_probe(
  caller: SignedIn<Text>,
  edit tx: Tx,
  new: NewProbe,
  request: http.Request,
) -> http.Response {
  agent = access.probe_agent(edit tx, caller)
  probe_repeats.reply_once(caller, edit tx, request, new, (same_tx, key_hash) => {
    http.json(201, json.encode(log_probe(agent, edit same_tx, new, key_hash)))
  })
}

fn log_probe(agent: ProbeAgent, edit tx: Tx, new: NewProbe, key_hash: KeyHash?) -> Logged {
  path = find_or_add_path(agent, edit tx, new.stack, new.target)
  probe = Probe { size: new.size, outcome: new.outcome, reported_mtu: new.reported_mtu }
  saved = save_probe(agent, edit tx, path.id, probe, key_hash) else {
    id = probe_repeats.id_of_original(agent, edit tx, path.id, probe, key_hash)
    return Logged { id, path_id: path.id, path_status: path.status }
  }

  var updated = with_probe(path, probe, saved.logged_at)
  if saved.was_wanted { updated = wanted_probes.advance(agent, edit tx, updated) }
  tx.save(agent.paths(), path, updated)
  Logged { id: saved.id, path_id: path.id, path_status: updated.status }
}

// A path's first probe also sets the time of its first pass.
fn with_probe(path: Findings, probe: Probe, logged_at: Moment) -> Findings {
  Findings {
    ..path.with_evidence(path.evidence.after(probe)),
    last_probe_at: logged_at,
    next_pass_at: path.next_pass_at else nightly.next_pass(logged_at),
  }
}

// `was_wanted` says whether the path has an open retest that was asking for its size.
data SavedProbe is Row { id: Int, logged_at: Moment, was_wanted: Bool }

// Returns none, and saves nothing, if the path already has a probe with that hash.
fn save_probe(
  agent: ProbeAgent,
  edit tx: Tx,
  path_id: Int,
  probe: Probe,
  key_hash: KeyHash?,
) -> SavedProbe? {
  tx.execute_one<SavedProbe>("""
    insert into {agent.probes()} (path_id, size, outcome, reported_mtu, logged_at, key_hash)
    values ({path_id}, {probe.size}, {probe.outcome}, {probe.reported_mtu}, {Clock.now()}, {key_hash})
    on conflict (path_id, key_hash) where key_hash is not null do nothing
    returning id, logged_at, exists (
      select 1 from {agent.open_retests()} where path_id = {path_id} and wanted_size = {probe.size}
    ) as was_wanted
    """)
}

// The path is locked, so that its probes' ids are in the order that they were counted.
fn find_or_add_path(agent: ProbeAgent, edit tx: Tx, stack: Str, target: Str) -> Findings {
  known = tx.one<Findings>(
    "select * from {agent.paths()} where stack = {stack} and target = {target} for update"
  )
  if known is some(path) { return path }
  if tx.one<Text>("select name from {agent.stacks()} where name = {stack}") is none {
    fail error.with_field(error.bad_request("must name a stack", code: "unknown_stack"), "stack")
  }

  row.required(tx.execute_one<Findings>("""
    insert into {agent.paths()} (agent_id, stack, target, status, last_probe_at)
    values ({agent.id}, {stack}, {target}, {Evidence {}.status()}, now()) returning *
    """))
}

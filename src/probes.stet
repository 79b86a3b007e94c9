// Agents log their probes. Each is saved in one transaction with what it changes about its path.
import error
import json { Json }
import sha256
import sql { Row }
import server/db { Tx }
import server/http { SignedIn }
import server/repeats { SavedResponse }
import server/row
import server/verbs { Verbs }
import ./access { ProbeAgent }
import ./findings { Findings }
import ./inference { Evidence, Outcome, Probe, Status }
import ./nightly
import ./units { Name, PacketSize }
import ./wanted_probes

pub fn add_routes(edit router: http.Router<Text>) {
  router.with(http.Options { caller_kinds: ["device"] }, group => {
    group.change("POST /probes", log_once, key: :ignored)
  })
}

type Target = Text where it.char_count() <= 255, "can have at most 255 characters"

data NewProbe is Json {
  stack: Name,
  target: Target = "",
  size: PacketSize,
  outcome: Outcome,
  reported_mtu: PacketSize? = none,
}
  where reported_mtu is none or outcome == :bounced, "only a bounce can have a reported_mtu",
    reported_mtu is not some(mtu) or mtu < size, "reported_mtu must be less than size"

data Logged is Json { id: Int, path_id: Int, path_status: Status }

data Added is Row { id: Int, was_wanted: Bool }

// The router would compare a repeat's body byte for byte, and so tell a null report from a missing
// one. This does its job with the probe as it was read.
fn log_once(
  caller: SignedIn<Text>,
  edit tx: Tx,
  new: NewProbe,
  request: http.Request,
) -> http.Response {
  agent = access.probe_agent(edit tx, caller)

  // A probe needs no key, but a malformed one gets 400.
  repeats.require_key(request) catch error.Error { code: "key_required", .. } {}
  sent_key = request.header("idempotency-key")

  // The prefix keeps these apart from keys that an older build saved, which would never match.
  key = sent_key.map(text => repeats.key(request, "probes of {caller.id}", text, compared: new))
  match tx.claim_key(key) {
    :first | :lapsed => {}
    :same(kept) => return json.decode<SavedResponse>(kept.text()).replay()
    :different(refusal) => fail refusal
    :running => fail repeats.still_running()
    :unsettled => fail repeats.unsettled()
  }

  response = http.json(201, json.encode(log_probe(agent, edit tx, new, sent_key)))
  tx.remember(json.encode(SavedResponse.of(response)))
  response
}

// `log_once` recognizes a repeat only for a day, and only if it has the same agent key. So each
// probe keeps a hash of its idempotency key, which is unique on its path.
fn log_probe(agent: ProbeAgent, edit tx: Tx, new: NewProbe, sent_key: Str?) -> Logged {
  path = find_or_add_path(agent, edit tx, new.stack, new.target)
  probe = Probe { size: new.size, outcome: new.outcome, reported_mtu: new.reported_mtu }
  logged_at = Clock.now()
  key_hash = sent_key.map(key => copy sha256.sha256(key)[..])
  inserted = tx.execute_one<Added>("""
    insert into {agent.probes()} (path_id, size, outcome, reported_mtu, logged_at, key_hash)
    values ({path.id}, {probe.size}, {probe.outcome}, {probe.reported_mtu}, {logged_at}, {key_hash})
    on conflict (path_id, key_hash) where key_hash is not null do nothing
    returning id, exists (
      select 1 from {agent.open_retests()} where path_id = {path.id} and wanted_size = {probe.size}
    ) as was_wanted
    """)
  added = inserted else return already_logged(agent, edit tx, path, probe, key_hash)

  var evidence = path.evidence.after(probe), last_set_aside = path.last_set_aside
  if added.was_wanted and wanted_probes.advance(agent, edit tx, path.id, logged_at) is some(fresh) {
    evidence = fresh.evidence
    last_set_aside = fresh.last_set_aside
  }

  status = evidence.status()
  next_pass_at = path.next_pass_at else nightly.next_pass(logged_at)
  tx.save(agent.paths(), path, Findings {
    ..path,
    evidence,
    status,
    last_probe_at: logged_at,
    next_pass_at,
    last_set_aside,
  })

  Logged { id: added.id, path_id: path.id, path_status: status }
}

// Fails with 409 if the key was another probe's, so the agent knows that this one isn't logged.
fn already_logged(
  agent: ProbeAgent,
  edit tx: Tx,
  path: Findings,
  probe: Probe,
  key_hash: List<u8>?,
) -> Logged {
  same = tx.one<Int>("""
    select id from {agent.probes()}
    where path_id = {path.id} and key_hash = {key_hash}
      and size = {probe.size} and outcome = {probe.outcome}
      and reported_mtu is not distinct from {probe.reported_mtu}
    """)
  id = same else fail error.conflict("that key was used for another probe", code: "key_reused")
  Logged { id, path_id: path.id, path_status: path.status }
}

// The path is locked, so that its probes' ids are in the order that they were counted.
fn find_or_add_path(agent: ProbeAgent, edit tx: Tx, stack: Str, target: Str) -> Findings {
  known = tx.one<Findings>(
    "select * from {agent.paths()} where stack = {stack} and target = {target} for update"
  )
  if known is some(path) { return path }
  if tx.one<Text>("select name from {agent.stacks()} where name = {stack}") is none {
    fail error.with_field(error.bad_request("must name a stack", code: "unknown_stack"), "stack")
  }

  row.required(tx.execute_one<Findings>("""
    insert into {agent.paths()} (agent_id, stack, target, status, last_probe_at)
    values ({agent.id}, {stack}, {target}, {Evidence {}.status()}, now()) returning *
    """))
}

// The nightly pass, which judges each path again. It stops counting the stale probes that later
// ones have overruled, and its time decides whether the path itself is stale.
//
// Each path holds the time of its next pass, and gets a transaction of its own. One transaction
// for every path would keep conflicting with the agents, and a server that was down overnight
// would miss it.
import sql { Row }
import server/db { Tx }
import server/row
import ./access
import ./aging
import ./findings { Findings }
import ./inference { Evidence, Probe }
import ./units { PacketSize }

const stale_after = 24h
const time_of_day = 3h  // UTC

pub fn next_pass(now: Moment) -> Moment {
  // No night is skipped, and a path that's just had its pass isn't due again at once. A Moment
  // stops about 18,000 years from 1970, so this keeps within 15,000.
  spec is_in_range = now.seconds().abs() < 15_000 * 365 * 86_400
  claim if is_in_range { now < result <= now + 24h }
  claim if is_in_range {
    result.micros().floor_mod(86_400_000_000) == 3 * 3_600_000_000
  }

  since_last_pass = (now.seconds() - time_of_day.seconds()).floor_mod(24h.seconds())
  Moment.from_seconds(now.seconds() - since_last_pass) + 24h
}

pub fn run() { access.next_passes().when_due(make_pass) }

data DuePath is Row { findings: Findings, stack_mtu: PacketSize, is_stale: Bool }

fn make_pass(_owner: Text, edit tx: Tx, id: Str) {
  now = Clock.now()
  paths = access.paths_for_pass()
  path = row.required(tx.one<DuePath>("""
    select path.*, stack.effective_mtu as stack_mtu, {is_stale_at("{now}")} as is_stale
    from {paths} join {access.stacks_for_pass()} on stack.name = path.stack
    where path.id = {id}::int8
    """))
  evidence = Evidence.of(probes_that_count(edit tx, path.findings, path.stack_mtu))

  // Paths that are due get their passes in the order of their times. Stale ones pile up, so theirs
  // is a moment later, which puts them behind all the others.
  delay = if path.is_stale { 1ms } else { 0ms }
  tx.save(paths, path.findings, Findings {
    ..path.findings.with_evidence(evidence),
    last_pass_at: now,
    next_pass_at: next_pass(now) + delay,
  })
}

data AgedProbe is Row { probe: Probe, is_fresh: Bool }

// Returns only the last of each size, outcome and report, since no other affects the evidence.
fn probes_that_count(edit tx: Tx, path: Findings, stack_mtu: PacketSize) -> List<Probe> {
  // Going back from the last probe, and not from now, keeps an agent's silence from changing the
  // evidence.
  probes = tx.all<AgedProbe>("""
    select size, outcome, reported_mtu, is_fresh
    from last_of_each_kind({path.id}, {path.last_set_aside}, {path.last_probe_at - stale_after})
    order by is_fresh, probe_id
    """)
  stale_count = probes.count(aged => not aged.is_fresh)
  aging.counted(probes.map(aged => aged.probe), stale_count, stack_mtu)
}

// ## Stale paths
// A path is stale if its last probe was over 24 hours old at its last pass. That isn't saved, so a
// new probe ends it at once. It's worked out in SQL, so that a search can filter and sort by it.

pub type Staleness {}
type PassTime {}

// This goes in a statement that reads `path`.
pub fn is_stale() -> sql.Fragment<Staleness> { is_stale_at("path.last_pass_at") }

fn is_stale_at(pass_time: sql.Fragment<PassTime>) -> sql.Fragment<Staleness> {
  "coalesce({pass_time} - path.last_probe_at > {stale_after}, false)"
}

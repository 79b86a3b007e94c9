// The nightly pass, which stops counting the stale probes that later ones have overruled, and marks
// the paths that have no fresh ones.
//
// Each path holds the time of its next review, and gets a transaction of its own. One transaction
// for every path would keep conflicting with the agents, and a server that was down overnight
// would miss it.
import sql { Row }
import server/db { Tx }
import server/row
import ./access
import ./aging
import ./inference { Evidence, Probe, Status }
import ./units { PacketSize }

pub const stale_after = 24h
const time_of_day = 3h  // UTC

pub fn next_pass(now: Moment) -> Moment {
  // No night is skipped, and a path that's just been reviewed isn't due again at once. A Moment
  // stops about 18,000 years from 1970, so this keeps within 15,000.
  spec is_in_range = now.seconds().abs() < 15_000 * 365 * 86_400
  claim if is_in_range { now < result <= now + 24h }
  claim if is_in_range {
    result.micros().floor_mod(86_400_000_000) == 3 * 3_600_000_000
  }

  since_last_pass = (now.seconds() - time_of_day.seconds()).floor_mod(24h.seconds())
  Moment.from_seconds(now.seconds() - since_last_pass) + 24h
}

pub fn run() { access.paths_to_review().when_due(review) }

data Review is Row {
  id: Int,
  stack: Text,
  evidence: Evidence,
  status: Status,
  last_probe_at: Moment,
  last_pass_at: Moment?,
  review_at: Moment?,
  last_set_aside: Int,
}

data AgedProbe is Row { probe: Probe, is_fresh: Bool }

fn review(_owner: Text, edit tx: Tx, id: Str) {
  paths = access.paths_for_review()
  path = row.required(tx.one<Review>("select * from {paths} where id = {id}::int8"))
  stack_mtu = row.required(
    tx.one<PacketSize>(
      "select effective_mtu from {access.stacks_for_review()} where name = {path.stack}"
    )
  )

  // Going back from the last probe, and not from now, keeps an agent's silence from changing the
  // evidence. Only the last of each size, outcome and report can affect that.
  probes = tx.all<AgedProbe>("""
    select size, outcome, reported_mtu, is_fresh
    from last_of_each_kind({path.id}, {path.last_set_aside}, {path.last_probe_at - stale_after})
    order by is_fresh, probe_id
    """)
  stale_count = probes.count(aged => not aged.is_fresh)
  evidence = Evidence.of(aging.counted(probes.map(aged => aged.probe), stale_count, stack_mtu))

  // A stale path is judged again too, since its stack may change. Those pile up, so they go last.
  now = Clock.now()
  delay = if now - path.last_probe_at > stale_after { 1ms } else { 0ms }
  tx.save(paths, path, Review {
    ..path,
    evidence,
    status: evidence.status(),
    last_pass_at: now,
    review_at: next_pass(now) + delay,
  })
}

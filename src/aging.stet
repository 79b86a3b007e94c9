// Which of a path's stale probes still count. It takes a later probe to overrule one, since a small
// probe that arrives today says nothing about a large one that vanished last week.
import ./inference { Evidence, Probe, sums_up }
import ./units { PacketSize }

// `probes` are in the order that they were logged, and the first `stale_count` of them are stale.
pub fn counted(probes: [Probe], stale_count: Size, stack_mtu: PacketSize) -> List<Probe> {
  require stale_count <= probes.size
  claim result == those_that_count(probes, 0, stale_count, stack_mtu)

  var since = Since {}, kept = List<Probe>()
  for at, probe in reverse probes {
    invariant is_summary_from(since, probes, at)

    // An arrival that's too large for the stack may be from before a layer was added.
    is_too_large = probe.outcome == :arrived and probe.size > stack_mtu
    if at >= stale_count or not (is_too_large or since.overrules(probe)) { kept.push(probe) }
    since.add_earlier(probe)
  }

  kept.reversed()
}

// What the probes after some point have shown.
data Since {
  largest_arrived: Int = 0,
  smallest_failed: PacketSize? = none,

  // This leaves out a bounce if a probe as large arrived after it.
  smallest_bouncing: PacketSize? = none,
}

fn Since.add_earlier(edit self, probe: Probe) {
  size = probe.size
  if probe.outcome == :arrived {
    @largest_arrived = max(size, @largest_arrived)
    return
  }

  @smallest_failed = min(size, @smallest_failed else size)
  if probe.outcome == :bounced and size > @largest_arrived {
    @smallest_bouncing = min(size, @smallest_bouncing else size)
  }
}

fn Since.overrules(self, probe: Probe) -> Bool {
  match probe.outcome {
    :arrived => @smallest_failed is some(failed) and failed <= probe.size
    :bounced => @largest_arrived >= probe.size
    :vanished => @largest_arrived >= probe.size
      or (@smallest_bouncing is some(bouncing) and bouncing <= probe.size)
  }
}

// ## What's proved
// These speak of the probes themselves, and share no code with the functions above.

spec fn those_that_count(probes: [Probe], from: Int, stale_count: Int, stack_mtu: Int) -> [Probe] {
  claim every at in from..probes.size {
    if 0 <= from and counts(probes, at, stale_count, stack_mtu) { result.has(probes[at]) }
  }

  claim every probe in result {
    any at in from..probes.size {
      counts(probes, at, stale_count, stack_mtu) and probes[at] == probe
    }
  }

  decreases probes.size - from

  if not (0 <= from < probes.size) { return [] }
  rest = those_that_count(probes, from + 1, stale_count, stack_mtu)
  if counts(probes, from, stale_count, stack_mtu) { [probes[from]] + rest } else { rest }
}

spec fn counts(probes: [Probe], at: Int, stale_count: Int, stack_mtu: Int) -> Bool {
  if not (0 <= at < probes.size) { return false }
  size = probes[at].size
  at >= stale_count or match probes[at].outcome {
    :arrived => size <= stack_mtu and not has_failed(probes, at + 1, size)
    :bounced => not has_got_through(probes, at + 1, size)
    :vanished => not has_got_through(probes, at + 1, size) and not is_bouncing(probes, at + 1, size)
  }
}

// These three ask what the probes in `probes[from..]` say about a packet of `size` bytes.
spec fn has_got_through(probes: [Probe], from: Int, size: Int) -> Bool {
  any at in max(from, 0)..probes.size { probes[at].outcome == :arrived and probes[at].size >= size }
}

spec fn has_failed(probes: [Probe], from: Int, size: Int) -> Bool {
  any at in max(from, 0)..probes.size { probes[at].outcome != :arrived and probes[at].size <= size }
}

spec fn is_bouncing(probes: [Probe], from: Int, size: Int) -> Bool {
  any at in max(from, 0)..probes.size {
    probes[at].outcome == :bounced
      and probes[at].size <= size
      and not has_got_through(probes, at + 1, probes[at].size)
  }
}

spec fn is_summary_from(since: Since, probes: [Probe], from: Int) -> Bool {
  every size: PacketSize {
    (since.largest_arrived >= size) == has_got_through(probes, from, size)
      and (since.smallest_failed is some(failed) and failed <= size)
        == has_failed(probes, from, size)
      and (since.smallest_bouncing is some(bouncing) and bouncing <= size)
        == is_bouncing(probes, from, size)
  }
}

// The spec's bounds on the MTU hold of each probe, however old it is, until a later one lifts them.
pub proof fn age_lifts_no_bound(
  evidence: Evidence,
  probes: [Probe],
  stale_count: Size,
  stack_mtu: PacketSize,
  at: Int,
) {
  require sums_up(evidence, those_that_count(probes, 0, stale_count, stack_mtu))
  require 0 <= at < probes.size

  spec size = probes[at].size
  spec is_lost = probes[at].outcome == :vanished and not has_got_through(probes, at + 1, size)
  spec is_carried =
    probes[at].outcome == :arrived and size <= stack_mtu and not has_failed(probes, at + 1, size)

  // Nobody is told to send a size that vanished, until one as large has got through.
  claim if is_lost and evidence.inferred_mtu(stack_mtu) is some(mtu) { mtu < size }

  // Nor is its path called healthy, unless errors now come back.
  claim if is_lost and not is_bouncing(probes, at + 1, size) { evidence.status() != :healthy }
  claim if is_carried and evidence.inferred_mtu(stack_mtu) is some(mtu) { mtu >= size }
}

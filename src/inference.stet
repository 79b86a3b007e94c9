// What a path's probes say about it. Probes are folded into an Evidence as they're logged, so a new
// one costs the same however many came before it.
import json { Json }
import sql { Row }
import ./units { PacketSize }

// A probe that bounced came back with an error. One that vanished left no trace.
pub type Outcome = arrived | bounced | vanished
pub Outcome is Json
pub Outcome is Row

// A bounce's error may report how much would have fitted.
pub data Probe is Row { size: PacketSize, outcome: Outcome, reported_mtu: PacketSize? = none }

pub type Status = healthy | black_hole | inconsistent | nothing_arrived
pub Status is Json
pub Status is Row

pub data Evidence is Json, Row {
  smallest_arrived: PacketSize? = none,
  largest_arrived: PacketSize? = none,
  smallest_bounced: PacketSize? = none,
  smallest_vanished: PacketSize? = none,

  // The largest probe that vanished with none as large arriving since. Going by this keeps one
  // lost packet from being called a black hole, while an old arrival can't hide a new one.
  largest_missing: PacketSize? = none,
  smallest_reported: PacketSize? = none,
}

// `probes` are in the order that they were logged.
pub fn Evidence.of(probes: [Probe]) -> Evidence {
  claim sums_up(result, probes)

  var evidence = Evidence {}
  for probe in probes { evidence = evidence.after(probe) }

  evidence
}

pub fn Evidence.after(self, probe: Probe) -> Evidence {
  size = probe.size
  match probe.outcome {
    :arrived => Evidence {
      ..self,
      smallest_arrived: min(size, @smallest_arrived else size),
      largest_arrived: max(size, @largest_arrived else size),
      largest_missing: if @largest_missing is some(missing) and missing > size {
        missing
      } else {
        none
      },
    }
    :bounced => Evidence {
      ..self,
      smallest_bounced: min(size, @smallest_bounced else size),
      smallest_reported: if probe.reported_mtu is some(mtu) {
        min(mtu, @smallest_reported else mtu)
      } else {
        @smallest_reported
      },
    }
    :vanished => Evidence {
      ..self,
      smallest_vanished: min(size, @smallest_vanished else size),
      largest_missing: max(size, @largest_missing else size),
    }
  }
}

// The lesser of the stack's effective MTU and the smallest report, if the probes agree with that,
// and otherwise the largest size that's known to get through.
// It's none if nothing arrived, or if a probe that vanished was no larger than one that arrived,
// since no number is then at least the one and below the other.
pub fn Evidence.inferred_mtu(self, stack_mtu: PacketSize) -> PacketSize? {
  largest = try @largest_arrived
  if @smallest_vanished is some(vanished) and vanished <= largest { return none }
  promised = min(stack_mtu, @smallest_reported else stack_mtu)
  if @agrees_with(promised) { promised } else { largest }
}

pub fn Evidence.status(self) -> Status {
  smallest = @smallest_arrived else return :nothing_arrived
  if @largest_missing is some(missing) and missing > smallest { return :black_hole }
  if @largest_arrived is some(largest) and @has_failure_up_to(largest) { return :inconsistent }
  :healthy
}

// Whether every probe of up to `mtu` bytes arrived, and no larger one did.
fn Evidence.agrees_with(self, mtu: PacketSize) -> Bool {
  (@largest_arrived is not some(largest) or largest <= mtu) and not @has_failure_up_to(mtu)
}

fn Evidence.has_failure_up_to(self, size: PacketSize) -> Bool {
  (@smallest_bounced is some(bounced) and bounced <= size)
    or (@smallest_vanished is some(vanished) and vanished <= size)
}

// ## What's proved
// These speak of the probes themselves, and share no code with the functions above.

// Whether `evidence` is exactly that of `probes`.
pub spec fn sums_up(evidence: Evidence, probes: [Probe]) -> Bool {
  is_smallest(evidence.smallest_arrived, :arrived, probes)
    and is_largest_arrived(evidence.largest_arrived, probes)
    and is_smallest(evidence.smallest_bounced, :bounced, probes)
    and is_smallest(evidence.smallest_vanished, :vanished, probes)
    and is_largest_missing(evidence.largest_missing, probes)
    and is_smallest_reported(evidence.smallest_reported, probes)
}

spec fn is_smallest(found: PacketSize?, outcome: Outcome, probes: [Probe]) -> Bool {
  size = found else return every probe in probes { probe.outcome != outcome }
  (any probe in probes { probe.outcome == outcome and probe.size == size })
    and every probe in probes {
      if probe.outcome == outcome { size <= probe.size }
    }
}

spec fn is_largest_arrived(found: PacketSize?, probes: [Probe]) -> Bool {
  size = found else return every probe in probes { probe.outcome != :arrived }
  (any probe in probes { probe.outcome == :arrived and probe.size == size })
    and every probe in probes {
      if probe.outcome == :arrived { probe.size <= size }
    }
}

spec fn is_largest_missing(found: PacketSize?, probes: [Probe]) -> Bool {
  size = found else return every at in 0..probes.size { not is_missing(probes, at) }
  (any at in 0..probes.size { is_missing(probes, at) and probes[at].size == size })
    and every at in 0..probes.size {
      if is_missing(probes, at) { probes[at].size <= size }
    }
}

spec fn is_smallest_reported(found: PacketSize?, probes: [Probe]) -> Bool {
  mtu = found else return every probe in probes {
    if probe.outcome == :bounced { probe.reported_mtu is none }
  }

  was_reported(mtu, probes) and every probe in probes {
    if probe.outcome == :bounced and probe.reported_mtu is some(other) { mtu <= other }
  }
}

spec fn was_reported(mtu: PacketSize, probes: [Probe]) -> Bool {
  any probe in probes {
    probe.outcome == :bounced and probe.reported_mtu == some(mtu)
  }
}

// Whether the probe at `at` vanished, and none as large has arrived since.
spec fn is_missing(probes: [Probe], at: Int) -> Bool {
  0 <= at < probes.size and probes[at].outcome == :vanished and every later in at + 1..probes.size {
    if probes[later].outcome == :arrived { probes[later].size < probes[at].size }
  }
}

pub proof fn a_new_probe_is_counted(evidence: Evidence, probes: [Probe], probe: Probe) {
  require sums_up(evidence, probes)
  claim sums_up(evidence.after(probe), probes + [probe])
}

// The evidence depends only on the last probe of each size, outcome and report.
pub proof fn only_the_last_repeat_matters(
  evidence: Evidence,
  probes: [Probe],
  at: Int,
  later: Int,
) {
  require 0 <= at < later < probes.size and probes[at] == probes[later]
  require sums_up(evidence, probes[..at] + probes[at + 1..])
  claim sums_up(evidence, probes)
}

pub proof fn the_mtu_fits_the_probes(evidence: Evidence, probes: [Probe], stack_mtu: PacketSize) {
  require sums_up(evidence, probes)
  claim if evidence.inferred_mtu(stack_mtu) is some(mtu) { fits(mtu, probes) }

  // It's only withheld if nothing arrived, or if no number would fit.
  claim every mtu: PacketSize {
    if fits(mtu, probes) and any probe in probes { probe.outcome == :arrived } {
      evidence.inferred_mtu(stack_mtu) is not none
    }
  }

  // Nobody is told to send a size that has never got through, unless no probe that small has
  // failed, and the stack's definition promises it or a bounce reported it and the stack has room
  // for it.
  claim if evidence.inferred_mtu(stack_mtu) is some(mtu) {
    (any probe in probes { probe.outcome == :arrived and probe.size == mtu })
      or ((mtu == stack_mtu or (mtu < stack_mtu and was_reported(mtu, probes)))
        and every probe in probes {
          if probe.outcome != :arrived { probe.size > mtu }
        })
  }
}

// Once a router has said that the stack's MTU won't fit, nobody is told to send more than it said,
// unless a probe as large has got through.
pub proof fn no_report_is_ignored(evidence: Evidence, probes: [Probe], stack_mtu: PacketSize) {
  require sums_up(evidence, probes)
  claim every reported: PacketSize {
    if was_reported(reported, probes)
        and reported < stack_mtu
        and evidence.inferred_mtu(stack_mtu) is some(mtu) {
      mtu <= reported or any probe in probes { probe.outcome == :arrived and probe.size >= mtu }
    }
  }
}

pub proof fn the_mtu_is_as_documented(evidence: Evidence, probes: [Probe], stack_mtu: PacketSize) {
  require sums_up(evidence, probes)

  spec mtu = evidence.inferred_mtu(stack_mtu)
  claim if not has_arrival(probes) { mtu is none }

  // `sums_up` says that this is the smallest report.
  spec reported = evidence.smallest_reported
  spec is_below = reported is some(size) and size < stack_mtu
  spec is_usable = is_below and reported is some(size) and all_agree(size, probes)
  claim if has_arrival(probes) and is_usable { mtu == reported }

  // A path isn't given less than its stack's MTU unless a probe or a report says so.
  spec agrees = not is_below and all_agree(stack_mtu, probes)
  claim if has_arrival(probes) and agrees { mtu == some(stack_mtu) }
  claim if mtu is not none and not is_usable and not agrees { is_largest_arrived(mtu, probes) }
}

spec fn all_agree(mtu: Int, probes: [Probe]) -> Bool {
  every probe in probes { (probe.outcome == :arrived) == (probe.size <= mtu) }
}

spec fn has_arrival(probes: [Probe]) -> Bool {
  any probe in probes { probe.outcome == :arrived }
}

spec fn fits(mtu: Int, probes: [Probe]) -> Bool {
  every probe in probes {
    (if probe.outcome == :arrived { probe.size <= mtu })
      and (if probe.outcome == :vanished { mtu < probe.size })
  }
}

pub proof fn black_holes_are_real(evidence: Evidence, probes: [Probe]) {
  require sums_up(evidence, probes)
  claim if evidence.status() == :black_hole {
    any lost in probes {
      lost.outcome == :vanished and has_smaller_arrival(lost, probes)
    }
  }

  // None is overlooked, unless a probe as large has got through since.
  claim (evidence.status() == :black_hole) == any at in 0..probes.size {
    is_missing(probes, at) and has_smaller_arrival(probes[at], probes)
  }

  // A path on which anything vanished is never called healthy.
  claim if evidence.status() == :healthy {
    every probe in probes { probe.outcome != :vanished }
  }
}

spec fn has_smaller_arrival(lost: Probe, probes: [Probe]) -> Bool {
  any probe in probes { probe.outcome == :arrived and probe.size < lost.size }
}

// With the black hole's rule above, this leaves each path just one status.
pub proof fn the_other_statuses_are_as_documented(evidence: Evidence, probes: [Probe]) {
  require sums_up(evidence, probes)

  spec status = evidence.status()
  claim (status == :nothing_arrived) == not has_arrival(probes)
  claim (status == :inconsistent)
    == (status != :black_hole and any failed in probes {
      failed.outcome != :arrived and has_arrival_as_large(failed, probes)
    })

  claim (status == :healthy)
    == (has_arrival(probes) and every probe in probes {
      probe.outcome == :arrived
        or (probe.outcome == :bounced and not has_arrival_as_large(probe, probes))
    })
}

spec fn has_arrival_as_large(failed: Probe, probes: [Probe]) -> Bool {
  any probe in probes { probe.outcome == :arrived and probe.size >= failed.size }
}

// `a` and `b` are the same probes, apart from their reports.
pub proof fn reports_change_no_status(of_a: Evidence, a: [Probe], of_b: Evidence, b: [Probe]) {
  require sums_up(of_a, a) and sums_up(of_b, b) and a.size == b.size
  require every at in 0..a.size { a[at].size == b[at].size and a[at].outcome == b[at].outcome }
  claim of_a.status() == of_b.status()
}

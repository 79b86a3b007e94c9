// Which size a retest asks for next. That follows from its probes alone, whether or not they were
// asked for.
import ./inference { Probe }
import ./units { PacketSize }

const smallest_mtu = 68  // Every IPv4 link has to carry this much.

// The first this many probes of a size decide it.
pub const tries = 3

// Returns the first undecided size of the search, or none once it has ended. `probes` are the
// retest's, in the order that they were logged.
pub fn wanted(probes: [Probe], stack_mtu: PacketSize) -> PacketSize? {
  claim never panics
  claim terminates
  claim is_next(result, probes, stack_mtu)

  // So an agent that logs what it's asked for runs out of sizes to be asked for.
  claim if result is some(size) { size <= stack_mtu and not is_decided(probes, size) }

  // Nothing ends a search but three probes of the stack's MTU. If they fail, it goes on until it
  // has the limit to the byte, or the smallest MTU has failed too.
  claim if result is none { is_decided(probes, stack_mtu) }
  claim if result is none and has_failed(probes, stack_mtu) and stack_mtu > 68 {
    has_failed(probes, 68)
      or any size in 68..stack_mtu { has_passed(probes, size) and has_failed(probes, size + 1) }
  }

  carries_the_mtu = passes(probes, stack_mtu) else return stack_mtu
  if carries_the_mtu or stack_mtu <= smallest_mtu { return none }

  carries_anything = passes(probes, smallest_mtu) else return smallest_mtu
  if not carries_anything { return none }

  var last_pass: PacketSize = smallest_mtu, last_failure = stack_mtu
  while last_failure - last_pass > 1 {
    invariant 68 <= last_pass < last_failure <= stack_mtu
    invariant has_passed(probes, last_pass) and has_failed(probes, last_failure)
    invariant next_between(probes, last_pass, last_failure) == next_between(probes, 68, stack_mtu)
    decreases last_failure - last_pass

    size = last_pass + (last_failure - last_pass) / 2
    carries_it = passes(probes, size) else return size
    if carries_it { last_pass = size } else { last_failure = size }
  }

  none
}

// Returns none while the size is undecided.
fn passes(probes: [Probe], size: PacketSize) -> Bool? {
  claim (result is not none) == is_decided(probes, size)
  claim (result == some(true)) == has_passed(probes, size)

  of_that_size = probes.filter(probe => probe.size == size)
  if of_that_size.size < tries { return none }
  of_that_size[..tries].any(probe => probe.outcome == :arrived)
}

// ## What's proved
// These share no code or constant with the functions above.

spec fn is_next(size: PacketSize?, probes: [Probe], stack_mtu: Int) -> Bool {
  expected = if not is_decided(probes, stack_mtu) {
    stack_mtu
  } else if has_passed(probes, stack_mtu) or stack_mtu <= 68 {
    0
  } else if not is_decided(probes, 68) {
    68
  } else if has_failed(probes, 68) {
    0
  } else {
    next_between(probes, 68, stack_mtu)
  }

  (size else 0) == expected
}

// Returns 0 once the search has ended.
spec fn next_between(probes: [Probe], last_pass: Int, last_failure: Int) -> Int {
  decreases last_failure - last_pass

  if last_failure - last_pass <= 1 { return 0 }
  halfway = (last_pass + last_failure).floor_div(2)
  if has_passed(probes, halfway) { return next_between(probes, halfway, last_failure) }
  if has_failed(probes, halfway) { next_between(probes, last_pass, halfway) } else { halfway }
}

spec fn is_decided(probes: [Probe], size: Int) -> Bool {
  probes.count(probe => probe.size == size) >= 3
}

spec fn has_passed(probes: [Probe], size: Int) -> Bool {
  tried = probes.filter(probe => probe.size == size)
  tried.size >= 3 and any at in 0..3 { tried[at].outcome == :arrived }
}

spec fn has_failed(probes: [Probe], size: Int) -> Bool {
  is_decided(probes, size) and not has_passed(probes, size)
}

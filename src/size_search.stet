// Which size a retest asks for next. That follows from its probes alone, whether or not they were
// asked for.
import ./inference { Probe }
import ./units { PacketSize }

const smallest_mtu = 68  // Every IPv4 link has to carry this much.

// The first this many probes of a size decide it.
pub const tries = 3

// Returns the first undecided size of the search, or none once it has ended. `probes` are the
// retest's, in the order that they were logged.
pub fn wanted(probes: [Probe], stack_mtu: PacketSize) -> PacketSize? {
  carries_the_mtu = passes(probes, stack_mtu) else return stack_mtu
  if carries_the_mtu or stack_mtu <= smallest_mtu { return none }

  carries_anything = passes(probes, smallest_mtu) else return smallest_mtu
  if not carries_anything { return none }

  var last_pass: PacketSize = smallest_mtu, last_failure = stack_mtu
  while last_failure - last_pass > 1 {
    size = last_pass + (last_failure - last_pass) / 2
    has_passed = passes(probes, size) else return size
    if has_passed { last_pass = size } else { last_failure = size }
  }

  none
}

// Returns none while the size is undecided.
fn passes(probes: [Probe], size: PacketSize) -> Bool? {
  of_that_size = probes.filter(probe => probe.size == size)
  if of_that_size.size < tries { return none }
  of_that_size[..tries].any(probe => probe.outcome == :arrived)
}

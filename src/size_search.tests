import ./inference { Outcome }

fn sent(size: PacketSize, outcomes: [Outcome]) -> List<Probe> {
  outcomes.map(outcome => Probe { size, outcome })
}

fn lost(size: PacketSize) -> List<Probe> { sent(size, [:vanished, :bounced, :vanished]) }

// Returns each size that's asked for, on a path that carries up to `path_mtu` bytes.
fn asked_for(stack_mtu: PacketSize, path_mtu: Int) -> List<Int> {
  var probes = List<Probe>()
  while wanted(probes, stack_mtu) is some(size) {
    expect probes.size < 200
    probes.push(Probe { size, outcome: if size <= path_mtu { :arrived } else { :vanished } })
  }

  probes.map(probe => Int(probe.size))
}

fn three_each(sizes: [Int]) -> List<Int> { sizes.flat_map(size => List.filled(3, size)) }

test "the search tries the stack's MTU, then 68, and then halves the gap" {
  expect asked_for(1400, 1400) == three_each([1400])
  expect asked_for(1400, 67) == three_each([1400, 68])
  expect asked_for(1400, 1360)
    == three_each([1400, 68, 734, 1067, 1233, 1316, 1358, 1379, 1368, 1363, 1360, 1361])
}

test "a stack that carries 68 bytes or less is tried at just its MTU" {
  stack_mtu = each(1, 67, 68)
  expect asked_for(stack_mtu, 0) == three_each([stack_mtu])
  expect asked_for(69, 68) == three_each([69, 68])
}

test "a size takes three probes, and passes if any of those arrived" {
  expect wanted(sent(1400, [:arrived, :arrived]), 1400) == 1400
  expect wanted(sent(1400, [:arrived, :vanished, :bounced]), 1400) is none
  expect wanted(sent(1400, [:vanished, :bounced, :arrived]), 1400) is none
  expect wanted(lost(1400) + sent(1400, [:arrived]), 1400) == 68
}

test "a probe decides only its own size, even before that's asked for" {
  expect wanted(sent(each(1399, 1401), [:arrived, :arrived, :arrived]), 1400) == 1400
  expect wanted(sent(68, [:arrived, :arrived, :arrived]) + lost(734) + lost(1400), 1400) == 401
}

test "the search finds any MTU to the byte, in 13 sizes at most" {
  for path_mtu in 68..1400 {
    sizes = asked_for(1400, path_mtu)
    expect sizes.has(path_mtu) and sizes.has(path_mtu + 1) and sizes.size <= 3 * 13
  }
}

test "the search works on the largest stack" {
  largest = Int.max_value()
  expect asked_for(largest, largest - 1).last() == largest - 1
  expect asked_for(largest, 68).last() == 69
}

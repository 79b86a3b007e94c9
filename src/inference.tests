import ./sample_probes { arrived, bounced, reported, vanished }

// On a stack whose effective MTU is 1400.
fn verdict(probes: [Probe]) -> (Status, PacketSize?) {
  evidence = Evidence.of(probes)
  (evidence.status(), evidence.inferred_mtu(1400))
}

test "the stack's MTU stands until a probe disagrees with it" {
  expect verdict([arrived(1200)]) == (:healthy, 1400)
  expect verdict([arrived(1200), bounced(1401)]) == (:healthy, 1400)
  expect verdict([arrived(1200), bounced(1400)]) == (:healthy, 1200)
  expect verdict([arrived(1450), arrived(1200)]) == (:healthy, 1450)
}

test "a black hole takes a probe that vanished and a smaller one that arrived, in either order" {
  expect verdict([arrived(1299), vanished(1300)]) == (:black_hole, 1299)
  expect verdict([vanished(1300), arrived(1299)]) == (:black_hole, 1299)
  expect verdict([arrived(1200), vanished(1500)]) == (:black_hole, 1400)
  expect verdict([arrived(1200), vanished(1300), bounced(1300)]) == (:black_hole, 1200)
}

test "nothing is inferred until something arrives" {
  expect verdict([]) == (:nothing_arrived, none)
  expect verdict([vanished(1500), bounced(1300), vanished(64)]) == (:nothing_arrived, none)
}

test "a tie or a lost packet is no black hole, and leaves no MTU that fits" {
  expect verdict([arrived(1300), vanished(1300)]) == (:inconsistent, none)
  expect verdict([arrived(1300), vanished(64)]) == (:inconsistent, none)
  expect verdict([arrived(64), vanished(1300), arrived(1300)]) == (:inconsistent, none)
}

test "a size that used to arrive doesn't hide that it now fails" {
  expect verdict([arrived(1400), vanished(1400), arrived(1200)]) == (:black_hole, none)
  expect verdict([arrived(1400), bounced(1400)]) == (:inconsistent, 1400)
}

test "a lost small packet doesn't hide a black hole" {
  expect verdict([vanished(1500), vanished(64), arrived(1200)]) == (:black_hole, none)
}

test "the smallest report is used if it's below the stack's MTU" {
  expect verdict([arrived(1200), reported(1400, 1399)]) == (:healthy, 1399)
  expect verdict([reported(1400, 1340), reported(1400, 1380), arrived(1200)]) == (:healthy, 1340)
  expect verdict([arrived(1200), reported(1500, each(1400, 1401))]) == (:healthy, 1400)
  expect verdict([arrived(1450), reported(1500, 1480)]) == (:healthy, 1450)
  expect verdict([reported(1400, 1380)]) == (:nothing_arrived, none)
}

test "a report isn't used if a probe no larger bounced or vanished" {
  probes: [Probe] = [arrived(1200), reported(1400, 1380)]
  expect verdict(probes + [bounced(1381)]) == (:healthy, 1380)
  expect verdict(probes + [bounced(1380)]) == (:healthy, 1200)
  expect verdict(probes + [vanished(1381)]) == (:black_hole, 1380)
  expect verdict(probes + [vanished(1380)]) == (:black_hole, 1200)
  expect verdict(probes + [vanished(1200)]) == (:inconsistent, none)
}

test "a report isn't used if a larger probe arrived, and a larger report doesn't take its place" {
  expect verdict([arrived(1380), reported(1500, 1380)]) == (:healthy, 1380)
  expect verdict([arrived(1381), reported(1400, 1380)]) == (:healthy, 1381)
  expect verdict([arrived(1381), reported(1500, 1380)]) == (:healthy, 1381)
  expect verdict([arrived(1200), reported(1400, 1), reported(1400, 1380)]) == (:healthy, 1200)
}

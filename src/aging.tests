import ./sample_probes { arrived, bounced, vanished }

// On a stack whose effective MTU is 1400.
fn still_counts(stale: Probe, fresh: [Probe]) -> Bool {
  counted([stale] + fresh, 1, 1400).size > fresh.size
}

test "a stale loss counts until a probe as large arrives, or one no larger bounces" {
  expect still_counts(vanished(1300), [arrived(1299), bounced(1301), vanished(64)])
  expect not still_counts(vanished(1300), [arrived(1300)])
  expect not still_counts(vanished(1300), [bounced(1300)])
}

test "a bounce that has since been disproved doesn't explain a loss" {
  expect still_counts(vanished(1300), [bounced(1200), arrived(1200)])
  expect not still_counts(vanished(1300), [bounced(1200), arrived(1200), bounced(1250)])
}

test "a stale bounce counts until a probe as large arrives" {
  expect still_counts(bounced(1300), [arrived(1299), vanished(1300)])
  expect not still_counts(bounced(1300), [arrived(1300)])
}

test "a stale arrival counts until a probe no larger fails, if its stack could carry it" {
  expect still_counts(arrived(1400), [bounced(1401), vanished(1401)])
  expect not still_counts(arrived(1400), [each(bounced(1400), vanished(1400))])
  expect not still_counts(arrived(1401), [arrived(64)])
}

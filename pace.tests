// Returns the pace after 256 jobs, which took `time` each and ran four at once.
fn pace_of(time: Duration, start: MonotonicTime) -> Pace {
  var pace = Pace.new(Batching {})
  pace.measure(start, started: 0, at_once: 4)
  expect not pace.is_due(255) and pace.is_due(256)
  pace.measure(start + time * 64, started: 256, at_once: 4)
  pace
}

test "jobs are quick if they take up to 8 µs" {
  expect pace_of(8us, Clock.monotonic()).is_quick
  expect not pace_of(9us, Clock.monotonic()).is_quick
}

test "it notices that jobs have slowed down, without waiting for them all" {
  start = Clock.monotonic()
  var pace = pace_of(1us, start)
  pace.measure(start + 100us, started: 257, at_once: 4)
  expect pace.is_quick
  pace.measure(start + 1ms, started: 258, at_once: 4)
  expect not pace.is_quick
}

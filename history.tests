fn entry(number: Size, cause: Cause = :started) -> Resize {
  Resize { number, at: Moment.epoch(), cause, threads: 5, target: 4, blocked: 1, waiting: 9 }
}

test "it keeps the latest entries" {
  limit = each(1..5)
  count = each(0..7)
  first = each(0..9)
  var history = History.new(limit), expected = List<Resize>()
  for number in 0..count {
    history.add(entry(number))
    if number >= first and number >= count - limit { expected.push(entry(number)) }
  }

  expect history.since(first) == expected
}

test "an entry reads as a sentence" {
  expect "{entry(0, :stand_in)}"
    == "started a stand-in for a blocked worker (threads 5, target 4, blocked 1, waiting 9)"
  expect explain(:late_job(20ms)) == "started a worker for a late job, which had waited 20ms"

  before = Measurement { target: 4, jobs_per_second: 400.0 }
  after = Measurement { target: 5, jobs_per_second: 402.5 }
  expect explain(:retargeted(Change { from: 5, to: 4, reason: :reverted(before, after) }))
    == "target 5 -> 4: going back, as 402.5 jobs/s at 5 lost to 400.0 jobs/s at 4"
  expect explain(:retargeted(Change { from: 4, to: 8, reason: :overrun(20) }))
    == "target 4 -> 8: late jobs started beyond it, and 20 are running"
}

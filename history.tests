import ./controller { Controller, Sample }

fn entry(number: Size, cause: Cause = :started) -> Resize {
  Resize { number, at: Moment.epoch(), cause, threads: 5, target: 4, blocked: 1, waiting: 9 }
}

test "it keeps the latest entries" {
  limit = each(1..5)
  count = each(0..7)
  first = each(0..9)
  var history = History.new(limit), expected = List<Resize>()
  for number in 0..count {
    history.add(entry(number))
    if number >= first and number >= count - limit { expected.push(entry(number)) }
  }

  expect history.since(first) == expected
}

test "an entry reads as a sentence" {
  expect "{entry(0, :stand_in)}"
    == "started a stand-in for a blocked worker (threads 5, target 4, blocked 1, waiting 9)"
  expect explain(:late_job(20ms)) == "started a worker for a late job, which had waited 20ms"

  before = Measurement { target: 4, jobs_per_second: 400.0 }
  after = Measurement { target: 5, jobs_per_second: 402.5 }
  expect explain(:retargeted(Change { from: 5, to: 4, reason: :reverted(before, after) }))
    == "target 5 -> 4: going back, as 402.5 jobs/s at 5 lost to 400.0 jobs/s at 4, "
      + "since 5 threads needed 433.3"
  expect explain(:retargeted(Change { from: 4, to: 8, reason: :overrun(20) }))
    == "target 4 -> 8: late jobs started beyond it, and 20 are running"
}

test "a new ceiling's entry says if there are too many workers for it" {
  counts = "(threads 5, target 4, blocked 1, waiting 9)"
  expect "{entry(0, :ceiling_set(8, 5))}" == "ceiling 8 -> 5: set by the program {counts}"
  expect "{entry(0, :ceiling_set(8, 4))}"
    == "ceiling 8 -> 4: set by the program, but held at 5 until workers leave {counts}"
}

// Gives a controller one busy second for each count, and explains what it did after the last.
fn explain_last(take controller: Controller, completions: [Size]) -> Text {
  var change: Change? = none
  for completed in completions {
    change = controller.observe(Sample { elapsed: 1s, completed, waiting: 100 })
  }

  explain(:retargeted(change else panic("the last sample changed nothing")))
}

test "when more threads lose though they're no slower, it says what they needed" {
  expect explain_last(Controller.new(1, 64, target: 4), [600, 620])
    == "target 5 -> 4: going back, as 620.0 jobs/s at 5 lost to 600.0 jobs/s at 4, "
      + "since 5 threads needed 650.0"
  expect explain_last(Controller.new(1, 64, target: 4), [600, 600])
    == "target 5 -> 4: going back, as 600.0 jobs/s at 5 lost to 600.0 jobs/s at 4, "
      + "since 5 threads needed 650.0"
  expect explain_last(Controller.new(1, 8, target: 8), [1000, 1000, 1000, 990])
    == "target 7 -> 5: going further, as 990.0 jobs/s at 7 won over 1000.0 jobs/s at 8, "
      + "since 8 threads needed 1037.1"
}

test "when the faster count wins, the two rates are all that it says" {
  expect explain_last(Controller.new(1, 64, target: 4), [600, 500])
    == "target 5 -> 4: going back, as 500.0 jobs/s at 5 lost to 600.0 jobs/s at 4"
  expect explain_last(Controller.new(1, 64, target: 4), [600, 700])
    == "target 5 -> 7: going further, as 700.0 jobs/s at 5 won over 600.0 jobs/s at 4"
  expect explain_last(Controller.new(1, 8, target: 8), [1000, 1000, 1000, 900])
    == "target 7 -> 8: going back, as 900.0 jobs/s at 7 lost to 1000.0 jobs/s at 8"
  expect explain_last(Controller.new(1, 8, target: 8), [1000, 1000, 1000, 1010])
    == "target 7 -> 5: going further, as 1010.0 jobs/s at 7 won over 1000.0 jobs/s at 8"
}

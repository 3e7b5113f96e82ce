import random
import tasks
import ./history { Resize }

// A machine whose throughput rises with each thread, up to `best` threads. Each thread beyond those
// costs `crowding` of the throughput, and each sample is off by up to `noise`. Its jobs are so
// quick that each second is a whole measurement.
pub data Machine { best: Int, crowding: F64 = 0.0, noise: F64 = 0.0 }

fn Machine.jobs_per_second(self, threads: Int) -> F64 {
  100_000.0 * F64(min(threads, @best)) / (1.0 + @crowding * F64(max(threads - @best, 0)))
}

pub fn busy_second(completed: Size) -> Sample { Sample { elapsed: 1s, completed, waiting: 1000 } }

// Runs the controller on a machine, and returns the target that it had in each second.
pub fn drive(
  edit controller: Controller,
  machine: Machine,
  seconds: Size,
  seed: u64 = 1,
) -> List<Int> {
  var rng = random.new(seed), targets = List<Int>()
  for _ in 0..seconds {
    targets.push(controller.target)
    error = 1.0 + machine.noise * (2.0 * rng.float() - 1.0)
    completed = (machine.jobs_per_second(controller.target) * error).to_int() else panic("too fast")
    _ = controller.observe(busy_second(completed))
  }

  targets
}

pub fn is_heading_up(controller: Controller) -> Bool { controller.direction is :up }

// Whether those targets gave 88% of the best throughput, with at most 1.4 times its threads.
fn is_near_best(targets: [Int], machine: Machine) -> Bool {
  throughput = targets.sum(threads => machine.jobs_per_second(threads)) / F64(targets.size)
  threads = F64(targets.sum()) / F64(targets.size)
  throughput >= 0.88 * machine.jobs_per_second(machine.best) and threads <= 1.4 * F64(machine.best)
}

test "it keeps a change that helps, and takes back one that doesn't" {
  var controller = Controller.new(1, 64, target: 4)
  four = Measurement { target: 4, jobs_per_second: 400.0 }
  five = Measurement { target: 5, jobs_per_second: 500.0 }
  seven = Measurement { target: 7, jobs_per_second: 510.0 }
  expect controller.observe(busy_second(400)) == Change { from: 4, to: 5, reason: :probing(four) }
  expect controller.observe(busy_second(500))
    == Change { from: 5, to: 7, reason: :helped(four, five) }
  expect controller.observe(busy_second(510))
    == Change { from: 7, to: 5, reason: :reverted(five, seven) }
  expect controller.observe(busy_second(500)) is none
  expect controller.observe(busy_second(500)) == Change { from: 5, to: 4, reason: :probing(five) }
}

test "from any start, it's near the best count within 40 measurements" {
  machine = Machine { best: each(1, 2, 3, 4, 8, 13, 48, 100, 254), crowding: each(0.0, 0.05) }
  var controller = Controller.new(1, 254, target: each(1, 4, 40, 254))
  expect is_near_best(drive(edit controller, machine, 140)[40..], machine)
}

test "noise doesn't lead it away" (seed: u64) {
  machine = Machine { best: each(4, 32), noise: 0.1 }
  var controller = Controller.new(1, 254, target: 4)
  expect is_near_best(drive(edit controller, machine, 2000, seed)[100..], machine)
}

test "it follows when the jobs change" {
  var controller = Controller.new(1, 254, target: 4)
  for best in [4, 90, 4, 30] {
    machine = Machine { best }
    expect is_near_best(drive(edit controller, machine, 160)[60..], machine)
  }
}

test "once it has settled, it seldom leaves the best count" {
  var controller = Controller.new(1, 64, target: 4)
  targets = drive(edit controller, Machine { best: 4 }, 140)[40..].list()
  expect targets.count(target => target == 4) == 90
}

test "it waits for enough jobs before it judges" {
  var controller = Controller.new(1, 64, target: 4)
  for _ in 0..3 { expect controller.observe(busy_second(8)) is none }
  measured = Measurement { target: 4, jobs_per_second: 8.0 }
  expect controller.observe(busy_second(8))?.reason == :probing(measured)
}

test "it waits for enough jobs from the blocked workers too" {
  var controller = Controller.new(1, 64, target: 4)
  expect controller.observe(Sample { ..busy_second(47), blocked: 2 }) is none
  expect controller.observe(Sample { ..busy_second(1), blocked: 2 }) is some(Change { to: 5, .. })
}

test "it ignores a pool that keeps up" {
  var controller = Controller.new(1, 64, target: 4)
  expect controller.observe(Sample { ..busy_second(400), waiting: 0 }) is none
  expect controller.observe(Sample { ..busy_second(400), ran_dry: true }) is none
  expect controller.observe(busy_second(400)) is some(Change { to: 5, .. })
}

test "a trial outlives an idle spell" {
  var controller = Controller.new(1, 64, target: 4)
  expect controller.observe(busy_second(400))?.to == 5
  for _ in 0..1000 {
    expect controller.observe(Sample { ..busy_second(0), waiting: 0 }) is none
  }

  four = Measurement { target: 4, jobs_per_second: 400.0 }
  five = Measurement { target: 5, jobs_per_second: 50.0 }
  expect controller.observe(busy_second(50))
    == Change { from: 5, to: 4, reason: :reverted(four, five) }
}

test "a pool that refuses jobs isn't keeping up, but it only grows while some are waiting" {
  var controller = Controller.new(1, 64, target: 4)
  refusing = Sample { ..busy_second(400), ran_dry: true, overflowed: true }
  expect controller.observe(Sample { ..refusing, waiting: 0 }) is none
  expect controller.observe(refusing) is some(Change { to: 5, .. })
}

test "any samples give the same choices twice, and never a panic" (samples: List<Sample>) {
  var first = Controller.new(2, 9, target: 4), second = Controller.new(2, 9, target: 4)
  for sample in samples {
    change = first.observe(sample)
    _ = tasks.sleep(1s)
    expect second.observe(sample) == change
  }
}

test "it takes the largest counts" {
  var controller = Controller.new(1, 64, target: 4)
  most = 1 << 56
  for _ in 0..100 {
    _ = controller.observe(Sample {
      elapsed: forever,
      completed: most,
      waiting: most,
      blocked: most,
    })
  }

  expect controller.target <= 5
  expect controller.observe(overrun(waiting: most, running: most))?.reason == :overrun(most)
}

test "a trial that helps resets the rest to one measurement" {
  var controller = Controller.new(1, 64, target: 8), moves = List<(Int, Int)>()
  for number in 1..=28 {
    completed = match controller.target {
      8 => 1000
      9 if number >= 16 => 2000
      else => 500
    }

    if controller.observe(busy_second(completed)) is some(change) {
      moves.push((number, change.to))
    }
  }

  // The rests after the first four trials are 1, 2, 4 and 8 samples long.
  expect moves[..8] == [(1, 9), (2, 8), (4, 7), (5, 8), (8, 9), (9, 8), (14, 7), (15, 8)]
  expect moves[8..] == [(24, 9), (25, 11), (26, 9), (28, 8)]
}

fn overrun(waiting: Size, running: Size) -> Sample {
  Sample { elapsed: 1s, completed: 1000, waiting, running, overran: true }
}

test "after an overrun, the target rises to one more than are running, and at most doubles" {
  var controller = Controller.new(1, 64, target: 4)
  sample = Sample { ..overrun(waiting: 10, running: 20), ran_dry: each(false, true) }
  for (from, to) in [(4, 8), (8, 16), (16, 21)] {
    expect controller.observe(sample) == Change { from, to, reason: :overrun(20) }
  }

  expect controller.observe(overrun(waiting: 0, running: 40)) is none
  expect controller.observe(overrun(waiting: 10, running: 15)) is none
  expect controller.target == 21
}

test "an overrun doesn't take the target past its limit" {
  var controller = Controller.new(1, 12, target: 4)
  for target in [8, 12, 12] {
    _ = controller.observe(overrun(waiting: 10, running: 12))
    expect controller.target == target
  }
}

test "an overrun drops the trial, without going back" {
  var controller = Controller.new(1, 64, target: 8)
  expect controller.observe(busy_second(1000))?.to == 9
  expect controller.observe(overrun(waiting: 0, running: 12)) is none
  nine = Measurement { target: 9, jobs_per_second: 500.0 }
  expect controller.observe(busy_second(500)) == Change { from: 9, to: 10, reason: :probing(nine) }
}

test "a measurement doesn't include an overrun, or the samples before it" {
  var controller = Controller.new(1, 64, target: 4)
  expect controller.observe(busy_second(31)) is none
  expect controller.observe(overrun(waiting: each(0, 10), running: 3)) is none
  measured = Measurement { target: 4, jobs_per_second: 400.0 }
  expect controller.observe(busy_second(400))?.reason == :probing(measured)
}

test "a new maximum moves the target only if that's above it" {
  (maximum, target) = each((2, 2), (5, 5), (6, 6), (7, 6), (64, 6))
  var controller = Controller.new(2, 8, target: 6)
  controller.set_maximum(maximum)
  expect controller.target == target

  // From there it climbs to the new maximum, and no higher.
  expect drive(edit controller, Machine { best: 100 }, 40).max() == maximum
}

test "a new maximum drops the trial, without going back" {
  var controller = Controller.new(1, 64, target: 8)
  expect controller.observe(busy_second(1000))?.to == 9
  controller.set_maximum(each(10, 100))
  expect controller.observe(busy_second(500)) is none
  nine = Measurement { target: 9, jobs_per_second: 500.0 }
  expect controller.observe(busy_second(500)) == Change { from: 9, to: 10, reason: :probing(nine) }
}

test "a measurement doesn't include the interval of a new maximum, or those before it" {
  var controller = Controller.new(1, 64, target: 4)
  expect controller.observe(busy_second(31)) is none
  controller.set_maximum(12)
  expect controller.observe(busy_second(each(0, 9000))) is none
  measured = Measurement { target: 4, jobs_per_second: 400.0 }
  expect controller.observe(busy_second(400))?.reason == :probing(measured)
}

test "a maximum that keeps changing hides neither a stall nor an overrun" {
  var controller = Controller.new(1, 64, target: 4), reasons = List<Reason?>()
  for number in 1..=6 {
    controller.set_maximum(10 + number)
    sample = if number < 6 { busy_second(0) } else { overrun(waiting: 10, running: 7) }
    reasons.push(controller.observe(sample)?.reason)
  }

  expect reasons == [none, none, none, none, :stalled, :overrun(7)]
}

// Reads the entry for a trial as a person would. Either the winner was faster, or the entry gives
// the rate at which the controller would have chosen the loser.
fn expect_explained(change: Change, before: Measurement, after: Measurement) {
  was_kept = change.reason is :helped(_, _)
  cause = history.Cause.retargeted(change)
  entry = Resize {
    number: 0,
    at: Moment.epoch(),
    cause,
    threads: 1,
    target: 2,
    blocked: 3,
    waiting: 4,
  }

  text = "{entry}"
  (_, second) = text.cut_text(if was_kept { " won over " } else { " lost to " })
  (_, ending) = (second else panic("no comparison")).cut_text(" jobs/s at {before.target}")
  rest =
    ending?.strip_suffix(" (threads 1, target 2, blocked 3, waiting 4)") else panic("no counts")

  (winner, loser) = if was_kept { (after, before) } else { (before, after) }
  if winner.jobs_per_second > loser.jobs_per_second {
    expect rest == ""
    return
  }

  expect rest.starts_with(", since {loser.target} threads needed ")
  needed = rest.words().last()?.to_float() else panic("no rate")

  // The rate is rounded to a tenth.
  for (error, would_win) in [(-0.0501, false), (0.0501, true)] {
    rival = Measurement { ..loser, jobs_per_second: needed + error }
    has_won = if was_kept {
      not is_improvement(rival, after)
    } else {
      is_improvement(before, rival)
    }

    expect has_won == would_win
  }
}

test "the history explains the outcome of every trial" (seed: u64, target: ThreadCount) {
  var controller = Controller.new(1, 254, target), rng = random.new(seed), trials = 0
  elapsed = each(100ms, 7s, 1h)

  // The counts are often tied, or close, or far apart. Each is enough for a measurement.
  spread = each(2, 300, 3000)
  for _ in 0..50 {
    sample = Sample { elapsed, completed: 3000 + rng.below(spread), waiting: 1000 }
    change = controller.observe(sample) else continue
    if change.reason is :helped(before, after) | :reverted(before, after) {
      expect_explained(change, before, after)
      trials += 1
    }
  }

  expect trials > 0
}

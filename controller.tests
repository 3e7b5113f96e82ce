import random
import tasks
import ./history { Resize }

// A machine whose throughput rises with each thread, up to `best` threads. Each thread beyond those
// costs `crowding` of the throughput, and each sample is off by up to `noise`. Its jobs are so
// quick that each second is a whole measurement.
data Machine { best: Int, crowding: F64 = 0.0, noise: F64 = 0.0 }

fn Machine.jobs_per_second(self, threads: Int) -> F64 {
  100_000.0 * F64(min(threads, @best)) / (1.0 + @crowding * F64(max(threads - @best, 0)))
}

fn busy_second(completed: Size) -> Sample { Sample { elapsed: 1s, completed, waiting: 1000 } }

// Runs the controller on a machine, and returns the target that it had in each second.
fn drive(edit controller: Controller, machine: Machine, seconds: Size, seed: u64 = 1) -> List<Int> {
  var rng = random.new(seed), targets = List<Int>()
  for _ in 0..seconds {
    targets.push(controller.target)
    error = 1.0 + machine.noise * (2.0 * rng.float() - 1.0)
    completed = (machine.jobs_per_second(controller.target) * error).to_int() else panic("too fast")
    _ = controller.observe(busy_second(completed))
  }

  targets
}

// Whether those targets gave 88% of the best throughput, with at most 1.4 times its threads.
fn is_near_best(targets: [Int], machine: Machine) -> Bool {
  throughput = targets.sum(threads => machine.jobs_per_second(threads)) / F64(targets.size)
  threads = F64(targets.sum()) / F64(targets.size)
  throughput >= 0.88 * machine.jobs_per_second(machine.best) and threads <= 1.4 * F64(machine.best)
}

test "it keeps a change that helps, and takes back one that doesn't" {
  var controller = Controller.new(1, 64, target: 4)
  four = Measurement { target: 4, jobs_per_second: 400.0 }
  five = Measurement { target: 5, jobs_per_second: 500.0 }
  seven = Measurement { target: 7, jobs_per_second: 510.0 }
  expect controller.observe(busy_second(400)) == Change { from: 4, to: 5, reason: :probing(four) }
  expect controller.observe(busy_second(500))
    == Change { from: 5, to: 7, reason: :helped(four, five) }
  expect controller.observe(busy_second(510))
    == Change { from: 7, to: 5, reason: :reverted(five, seven) }
  expect controller.observe(busy_second(500)) is none
  expect controller.observe(busy_second(500)) == Change { from: 5, to: 4, reason: :probing(five) }
}

test "from any start, it's near the best count within 40 measurements" {
  machine = Machine { best: each(1, 2, 3, 4, 8, 13, 48, 100, 254), crowding: each(0.0, 0.05) }
  var controller = Controller.new(1, 254, target: each(1, 4, 40, 254))
  expect is_near_best(drive(edit controller, machine, 140)[40..], machine)
}

test "noise doesn't lead it away" (seed: u64) {
  machine = Machine { best: each(4, 32), noise: 0.1 }
  var controller = Controller.new(1, 254, target: 4)
  expect is_near_best(drive(edit controller, machine, 2000, seed)[100..], machine)
}

test "it follows when the jobs change" {
  var controller = Controller.new(1, 254, target: 4)
  for best in [4, 90, 4, 30] {
    machine = Machine { best }
    expect is_near_best(drive(edit controller, machine, 160)[60..], machine)
  }
}

test "once it has settled, it seldom leaves the best count" {
  var controller = Controller.new(1, 64, target: 4)
  targets = drive(edit controller, Machine { best: 4 }, 140)[40..].list()
  expect targets.count(target => target == 4) == 90
}

test "it waits for enough jobs before it judges" {
  var controller = Controller.new(1, 64, target: 4)
  for _ in 0..3 { expect controller.observe(busy_second(8)) is none }
  measured = Measurement { target: 4, jobs_per_second: 8.0 }
  expect controller.observe(busy_second(8))?.reason == :probing(measured)
}

test "it waits for enough jobs from the blocked workers too" {
  var controller = Controller.new(1, 64, target: 4)
  expect controller.observe(Sample { ..busy_second(47), blocked: 2 }) is none
  expect controller.observe(Sample { ..busy_second(1), blocked: 2 }) is some(Change { to: 5, .. })
}

test "a measurement doesn't include the samples from before a stall" {
  var controller = Controller.new(1, 64, target: 4)
  expect stalls_in(edit controller, 5, _ => busy_second(0)) == [5]
  measured = Measurement { target: 5, jobs_per_second: 400.0 }
  expect controller.observe(busy_second(400))?.reason == :probing(measured)
}

test "it ignores a pool that keeps up" {
  var controller = Controller.new(1, 64, target: 4)
  expect controller.observe(Sample { ..busy_second(400), waiting: 0 }) is none
  expect controller.observe(Sample { ..busy_second(400), ran_dry: true }) is none
  expect controller.observe(busy_second(400)) is some(Change { to: 5, .. })
}

test "a trial outlives an idle spell" {
  var controller = Controller.new(1, 64, target: 4)
  expect controller.observe(busy_second(400))?.to == 5
  for _ in 0..1000 {
    expect controller.observe(Sample { ..busy_second(0), waiting: 0 }) is none
  }

  four = Measurement { target: 4, jobs_per_second: 400.0 }
  five = Measurement { target: 5, jobs_per_second: 50.0 }
  expect controller.observe(busy_second(50))
    == Change { from: 5, to: 4, reason: :reverted(four, five) }
}

test "a pool that refuses jobs isn't keeping up, but it only grows while some are waiting" {
  var controller = Controller.new(1, 64, target: 4)
  refusing = Sample { ..busy_second(400), ran_dry: true, overflowed: true }
  expect controller.observe(Sample { ..refusing, waiting: 0 }) is none
  expect controller.observe(refusing) is some(Change { to: 5, .. })
}

test "any samples give the same choices twice, and never a panic" (samples: List<Sample>) {
  var first = Controller.new(2, 9, target: 4), second = Controller.new(2, 9, target: 4)
  for sample in samples {
    change = first.observe(sample)
    _ = tasks.sleep(1s)
    expect second.observe(sample) == change
  }
}

test "it takes the largest counts" {
  var controller = Controller.new(1, 64, target: 4)
  most = 1 << 56
  for _ in 0..100 {
    _ = controller.observe(Sample {
      elapsed: forever,
      completed: most,
      waiting: most,
      blocked: most,
    })
  }

  expect controller.target <= 5
  expect controller.observe(overrun(waiting: most, running: most))?.reason == :overrun(most)
}

// Gives the controller `count` samples, and returns the numbers of those that it called stalls.
fn stalls_in(edit controller: Controller, count: Size, sample_at: fn(Int) -> Sample) -> List<Int> {
  var stalls = List<Int>()
  for number in 1..=count {
    if controller.observe(sample_at(number))?.reason == :stalled { stalls.push(number) }
  }

  stalls
}

test "a stalled pool gets more threads, ever more slowly" {
  var controller = Controller.new(1, 64, target: 4)
  expect stalls_in(edit controller, 100, _ => busy_second(0)) == [5, 15, 35, 75]
  expect controller.target == 8
}

test "it's no stall if nothing is waiting, or if blocked workers fill the pool" {
  var controller = Controller.new(1, 8, target: 4)
  sample = each(Sample { ..busy_second(0), waiting: 0 }, Sample { ..busy_second(0), blocked: 4 })
  expect stalls_in(edit controller, 100, _ => sample) == []
}

test "it learns that long jobs aren't stalls, and unlearns it when they get short" {
  var controller = Controller.new(1, 64, target: 4)

  // The gaps are 11 samples long, which is more than a patience of 5 or 10, and less than 20.
  stalls = stalls_in(edit controller, 2000, n => busy_second(if n % 12 == 0 { 4 } else { 0 }))
  expect stalls == [5, 22]
  _ = drive(edit controller, Machine { best: 4 }, 10)
  expect stalls_in(edit controller, 5, _ => busy_second(0)) == [5]
}

test "a pool that has caught up is quick to notice the next stall" {
  var controller = Controller.new(1, 64, target: 4)
  _ = stalls_in(edit controller, 100, _ => busy_second(0))
  _ = controller.observe(Sample { ..busy_second(3), waiting: 0 })
  expect stalls_in(edit controller, 5, _ => busy_second(0)) == [5]
}

// Jobs that share four cores. Each has the work that it still needs, in samples of one core's time.
type FourCores { work_left: List<F64> = [] }

fn FourCores.running(self) -> Size { @work_left.size }

fn FourCores.start(edit self, work: F64) { @work_left.push(work) }

// Lets one sample's time pass, and returns how many jobs finished.
fn FourCores.compute(edit self) -> Size {
  before = @running()
  for edit work in @work_left { work -= min(4.0 / F64(before), 1.0) }
  @work_left.retain(work => work > 0.0)
  before - @running()
}

// Runs a burst of jobs that each need `length` samples of one core's time. It ends with a sample in
// which nothing is waiting.
fn compute_burst(edit controller: Controller, jobs: Size, length: Int) {
  var waiting = jobs, cores = FourCores {}
  while waiting > 0 or cores.running() > 0 {
    while waiting > 0 and cores.running() < controller.target {
      cores.start(F64(length))
      waiting -= 1
    }

    _ = controller.observe(Sample { elapsed: 100ms, completed: cores.compute(), waiting })
  }
}

test "bursts of long computations don't carry the target away" {
  var controller = Controller.new(1, 64, target: 4)
  for _ in 0..30 { compute_burst(edit controller, jobs: 60, length: 9) }
  expect controller.target <= 8
}

type BurstSize = Size where it <= 300
type JobLength = Int where 1 <= it <= 50

// A burst that's hardly larger than the target is over before it shows how long its jobs are. So
// the bound leaves room for those, and for the threads that are added while the controller learns.
test "no series of computing bursts leaves it with many more threads than cores" (
  jobs: BurstSize,
  length: JobLength,
) {
  var controller = Controller.new(1, 254, target: 4)
  for _ in 0..40 {
    compute_burst(edit controller, jobs, length)
    expect controller.target <= 16
  }
}

test "it remembers long jobs while the pool keeps up, until it sees quick ones" {
  var controller = Controller.new(1, 64, target: 4)
  expect stalls_in(edit controller, 9, n => busy_second(if n == 9 { 4 } else { 0 })) == [5]

  // With five threads, six jobs in one sample mean that some thread finished two.
  (completed, first_stall) = each((5, 10), (6, 5))
  _ = controller.observe(Sample { ..busy_second(completed), waiting: 0 })
  expect stalls_in(edit controller, 10, _ => busy_second(0)) == [first_stall]
}

test "a trial that helps resets the rest to one measurement" {
  var controller = Controller.new(1, 64, target: 8), moves = List<(Int, Int)>()
  for number in 1..=28 {
    completed = match controller.target {
      8 => 1000
      9 if number >= 16 => 2000
      else => 500
    }

    if controller.observe(busy_second(completed)) is some(change) {
      moves.push((number, change.to))
    }
  }

  // The rests after the first four trials are 1, 2, 4 and 8 samples long.
  expect moves[..8] == [(1, 9), (2, 8), (4, 7), (5, 8), (8, 9), (9, 8), (14, 7), (15, 8)]
  expect moves[8..] == [(24, 9), (25, 11), (26, 9), (28, 8)]
}

fn overrun(waiting: Size, running: Size) -> Sample {
  Sample { elapsed: 1s, completed: 1000, waiting, running, overran: true }
}

test "after an overrun, the target rises to one more than are running, and at most doubles" {
  var controller = Controller.new(1, 64, target: 4)
  sample = Sample { ..overrun(waiting: 10, running: 20), ran_dry: each(false, true) }
  for (from, to) in [(4, 8), (8, 16), (16, 21)] {
    expect controller.observe(sample) == Change { from, to, reason: :overrun(20) }
  }

  expect controller.observe(overrun(waiting: 0, running: 40)) is none
  expect controller.observe(overrun(waiting: 10, running: 15)) is none
  expect controller.target == 21
}

test "an overrun doesn't take the target past its limit" {
  var controller = Controller.new(1, 12, target: 4)
  for target in [8, 12, 12] {
    _ = controller.observe(overrun(waiting: 10, running: 12))
    expect controller.target == target
  }
}

test "an overrun drops the trial, without going back" {
  var controller = Controller.new(1, 64, target: 8)
  expect controller.observe(busy_second(1000))?.to == 9
  expect controller.observe(overrun(waiting: 0, running: 12)) is none
  nine = Measurement { target: 9, jobs_per_second: 500.0 }
  expect controller.observe(busy_second(500)) == Change { from: 9, to: 10, reason: :probing(nine) }
}

test "a measurement doesn't include an overrun, or the samples before it" {
  var controller = Controller.new(1, 64, target: 4)
  expect controller.observe(busy_second(31)) is none
  expect controller.observe(overrun(waiting: each(0, 10), running: 3)) is none
  measured = Measurement { target: 4, jobs_per_second: 400.0 }
  expect controller.observe(busy_second(400))?.reason == :probing(measured)
}

test "an overrun starts the count toward a stall afresh" {
  var controller = Controller.new(1, 64, target: 4)
  stalls = stalls_in(edit controller, 12, n => Sample { ..busy_second(0), overran: n == 5 })
  expect stalls == [10]
}

test "a new maximum moves the target only if that's above it" {
  (maximum, target) = each((2, 2), (5, 5), (6, 6), (7, 6), (64, 6))
  var controller = Controller.new(2, 8, target: 6)
  controller.set_maximum(maximum)
  expect controller.target == target

  // From there it climbs to the new maximum, and no higher.
  expect drive(edit controller, Machine { best: 100 }, 40).max() == maximum
}

test "a new maximum drops the trial, without going back" {
  var controller = Controller.new(1, 64, target: 8)
  expect controller.observe(busy_second(1000))?.to == 9
  controller.set_maximum(each(10, 100))
  expect controller.observe(busy_second(500)) is none
  nine = Measurement { target: 9, jobs_per_second: 500.0 }
  expect controller.observe(busy_second(500)) == Change { from: 9, to: 10, reason: :probing(nine) }
}

test "a measurement doesn't include the interval of a new maximum, or those before it" {
  var controller = Controller.new(1, 64, target: 4)
  expect controller.observe(busy_second(31)) is none
  controller.set_maximum(12)
  expect controller.observe(busy_second(each(0, 9000))) is none
  measured = Measurement { target: 4, jobs_per_second: 400.0 }
  expect controller.observe(busy_second(400))?.reason == :probing(measured)
}

test "a maximum that keeps changing hides neither a stall nor an overrun" {
  var controller = Controller.new(1, 64, target: 4), reasons = List<Reason?>()
  for number in 1..=6 {
    controller.set_maximum(10 + number)
    sample = if number < 6 { busy_second(0) } else { overrun(waiting: 10, running: 7) }
    reasons.push(controller.observe(sample)?.reason)
  }

  expect reasons == [none, none, none, none, :stalled, :overrun(7)]
}

// Reads the entry for a trial as a person would. Either the winner was faster, or the entry gives
// the rate at which the controller would have chosen the loser.
fn expect_explained(change: Change, before: Measurement, after: Measurement) {
  was_kept = change.reason is :helped(_, _)
  cause = history.Cause.retargeted(change)
  entry = Resize {
    number: 0,
    at: Moment.epoch(),
    cause,
    threads: 1,
    target: 2,
    blocked: 3,
    waiting: 4,
  }

  text = "{entry}"
  (_, second) = text.cut_text(if was_kept { " won over " } else { " lost to " })
  (_, ending) = (second else panic("no comparison")).cut_text(" jobs/s at {before.target}")
  rest =
    ending?.strip_suffix(" (threads 1, target 2, blocked 3, waiting 4)") else panic("no counts")

  (winner, loser) = if was_kept { (after, before) } else { (before, after) }
  if winner.jobs_per_second > loser.jobs_per_second {
    expect rest == ""
    return
  }

  expect rest.starts_with(", since {loser.target} threads needed ")
  needed = rest.words().last()?.to_float() else panic("no rate")

  // The rate is rounded to a tenth.
  for (error, would_win) in [(-0.0501, false), (0.0501, true)] {
    rival = Measurement { ..loser, jobs_per_second: needed + error }
    has_won = if was_kept {
      not is_improvement(rival, after)
    } else {
      is_improvement(before, rival)
    }

    expect has_won == would_win
  }
}

test "the history explains the outcome of every trial" (seed: u64, target: ThreadCount) {
  var controller = Controller.new(1, 254, target), rng = random.new(seed), trials = 0
  elapsed = each(100ms, 7s, 1h)

  // The counts are often tied, or close, or far apart. Each is enough for a measurement.
  spread = each(2, 300, 3000)
  for _ in 0..50 {
    sample = Sample { elapsed, completed: 3000 + rng.below(spread), waiting: 1000 }
    change = controller.observe(sample) else continue
    if change.reason is :helped(before, after) | :reverted(before, after) {
      expect_explained(change, before, after)
      trials += 1
    }
  }

  expect trials > 0
}

type Target = ThreadCount where it <= 60
type Lesson = Size where it <= 3000
type QuickRate = Int where 2 <= it <= 50

// Runs jobs that all end together every 100 samples, which teaches patience, and then catches up.
fn teach_patience(edit controller: Controller, samples: Lesson) {
  var running = controller.target
  for number in 1..=samples {
    completed = if number % 100 == 0 { replace(edit running, controller.target) } else { 0 }
    running = max(running, controller.target)
    _ = controller.observe(Sample { ..busy_second(completed), running })
  }

  _ = controller.observe(Sample { ..busy_second(running), waiting: 0 })
}

// A pool whose quick jobs get the threads that its long ones leave, and share `cores`.
data Crowd { long: Size, cores: ThreadCount, rate: QuickRate }

// Gives the controller a sample, and returns whether any quick job ran in it.
fn Crowd.step(self, edit controller: Controller, long_ended: Size = 0) -> Bool {
  free = max(controller.target - @long, 0)
  completed = min(free, @cores) * @rate + long_ended
  _ = controller.observe(Sample { ..busy_second(completed), running: @long + free })
  free > 0
}

// There may be more long jobs than the target from the start, as when they resume from `blocking`.
// Some of them may end one by one, too close together to leave a silence.
data Ordeal {
  target: Target,
  lesson: Lesson,
  long: Target,
  ending: Target,
  cores: ThreadCount,
  rate: QuickRate,
  dip: (Lesson, Target)? = none,
}

// Expects a quick job to start within 40 samples, whatever has left the target below the long ones.
// The limit is 610 if the controller lowered it while it could still take the jobs to be slow.
fn expect_brief_jams(ordeal: Ordeal) {
  Ordeal { target, lesson, long, ending, cores, rate, dip } = ordeal
  var controller = Controller.new(1, 254, target), without_start = 0, with_start = 0, limit = 40
  teach_patience(edit controller, lesson)

  // Long jobs that just fill a target which hasn't fallen make an ordinary stall.
  var crowd = Crowd { long: long + ending, cores, rate }
  if crowd.long == controller.target { crowd.long += 1 }
  for number in 0..600 {
    if dip is some((at, ceiling)) and number == at / 10 and ceiling < crowd.long {
      controller.set_maximum(ceiling)
      controller.set_maximum(254)
      without_start = 0
    }

    long_ended = Int(number % 4 == 3 and crowd.long > long)
    crowd.long -= long_ended
    before = controller.target
    if crowd.step(edit controller, long_ended) {
      (without_start, with_start) = (0, with_start + 1)

      // Until quick jobs have shown themselves, they look like a few slow ones that end together.
      limit = if lesson > 0 and with_start < 5 and controller.target < before { 610 } else { 40 }
    } else {
      (without_start, with_start) = (without_start + 1, 0)
    }

    expect without_start <= limit
  }
}

test "below the long jobs, the others start within 40 samples, or 610 while they still look slow" (
  ordeal: Ordeal,
) {
  expect_brief_jams(ordeal)
}

test "long jobs that end one by one don't make a jam longer" {
  expect_brief_jams(
    each(
      // They break the streak of quick ones, fall to just the target, or end a measurement.
      Ordeal { target: 1, lesson: 0, long: 12, ending: 55, cores: 2, rate: 17 },
      Ordeal { target: 1, lesson: 100, long: 1, ending: 1, cores: 1, rate: 2, dip: (30, 1) },
      Ordeal { target: 1, lesson: 1668, long: 1, ending: 15, cores: 1, rate: 2 },
    )
  )
}

// Returns how many samples it takes to reach the maximum after a stall, when long jobs fill the
// target and every added thread helps.
fn samples_to_climb(edit controller: Controller, rate: QuickRate) -> Int {
  crowd = Crowd { long: controller.target, cores: 254, rate }
  while controller.target == crowd.long { _ = crowd.step(edit controller) }
  var samples = 0
  while controller.target < controller.maximum and samples < 10_000 {
    _ = crowd.step(edit controller)
    samples += 1
  }

  samples
}

test "whatever it has been through, it climbs after a stall as fast as a new one" (
  target: Target,
  past: List<Target>,
  rate: QuickRate,
) {
  var used = Controller.new(1, 254, target)
  for best in past { _ = drive(edit used, Machine { best }, seconds: 3) }
  _ = used.observe(Sample { ..busy_second(0), waiting: 0 })
  if used.target == used.maximum { return }
  var fresh = Controller.new(1, 254, used.target)
  expect samples_to_climb(edit used, rate) <= samples_to_climb(edit fresh, rate) * 3 / 2
}

test "quick jobs on one free thread outweigh the patience that slow ones taught" {
  expect_brief_jams(Ordeal { target: 41, lesson: 1636, long: 50, ending: 3, cores: 1, rate: 2 })
}

test "a dip in the maximum to just the long jobs is followed by a stall at once" {
  var controller = Controller.new(1, 64, target: 4)
  teach_patience(edit controller, 1000)
  for maximum in [ThreadCount(2), 64] { controller.set_maximum(maximum) }
  expect stalls_in(edit controller, 5, _ => Sample { ..busy_second(0), running: 2 }) == [5]
}

test "slow jobs get 600 samples to come down to a trial's target, and no more" {
  var controller = Controller.new(1, 64, target: 64), number = 0
  while controller.target == 64 {
    number += 1
    completed = if number % 1000 == 0 { 64 } else { 0 }
    _ = controller.observe(Sample { ..busy_second(completed), running: 64 })
  }

  // One of the 64 ends, which would have let another start.
  stalls = stalls_in(edit controller, 700, n => Sample { ..busy_second(Int(n == 1)), running: 63 })
  expect stalls == [600] and controller.target == 64
}

test "a stall takes back a trial of fewer threads, and the next trial is of more" {
  var controller = Controller.new(1, 64, target: 64)
  crowd = Crowd { long: each(56, 60, 63), cores: 64, rate: 50 }
  while controller.target == 64 { _ = crowd.step(edit controller) }
  expect controller.target == 56
  for _ in 0..4 { _ = crowd.step(edit controller) }
  expect controller.observe(Sample { ..busy_second(0), running: crowd.long })
    == Change { from: 56, to: 64, reason: :stalled }
  expect controller.direction is :up
}

test "stalls that each start a long job come further and further apart" {
  var controller = Controller.new(1, 64, target: 4), running = each(4, 7), stalls = List<Int>()
  first = running
  for number in 1..=200 {
    _ = controller.observe(Sample { ..busy_second(0), running })
    if controller.target > running { stalls.push(number) }
    running = max(running, controller.target)
  }

  expect stalls == [5, 15, 35, 75, 155] and running == first + 5
}

// Keeps the controller supplied with jobs that each need about `length` samples of one core's time.
// Returns its mean target over the second half of the samples.
fn compute_steadily(edit controller: Controller, length: Int, spread: F64, samples: Int) -> Int {
  var rng = random.new(1), cores = FourCores {}, total = 0
  for number in 0..samples {
    completed = cores.compute()
    while cores.running() < controller.target {
      cores.start(F64(length) * (1.0 + spread * (rng.float() - 0.5)))
    }

    _ = controller.observe(Sample { ..busy_second(completed), running: cores.running() })
    if number >= samples / 2 { total += controller.target }
  }

  total / (samples / 2)
}

test "it still climbs down when all the jobs are slow, whether or not they end together" {
  var controller = Controller.new(1, 64, target: each(4, 40))
  length = each(5, 20, 50)
  expect compute_steadily(edit controller, length, spread: each(0.0, 1.0), 4000 * length) <= 6
}

// Tests of when the controller finds a stall, and of what it does then.
import random
import ./controller { Change, Controller, Machine, Measurement, busy_second, drive, is_heading_up }

// Silences

// Gives the controller `count` samples, and returns the numbers of those that it called stalls.
fn stalls_in(edit controller: Controller, count: Size, sample_at: fn(Int) -> Sample) -> List<Int> {
  var stalls = List<Int>()
  for number in 1..=count {
    if controller.observe(sample_at(number))?.reason == :stalled { stalls.push(number) }
  }

  stalls
}

test "a stalled pool gets more threads, ever more slowly" {
  var controller = Controller.new(1, 64, target: 4)
  expect stalls_in(edit controller, 100, _ => busy_second(0)) == [5, 15, 35, 75]
  expect controller.target == 8
}

test "it's no stall if nothing is waiting, or if blocked workers fill the pool" {
  var controller = Controller.new(1, 8, target: 4)
  sample = each(Sample { ..busy_second(0), waiting: 0 }, Sample { ..busy_second(0), blocked: 4 })
  expect stalls_in(edit controller, 100, _ => sample) == []
}

test "it learns that long jobs aren't stalls, and unlearns it when they get short" {
  var controller = Controller.new(1, 64, target: 4)

  // The gaps are 11 samples long, which is more than a patience of 5 or 10, and less than 20.
  stalls = stalls_in(edit controller, 2000, n => busy_second(if n % 12 == 0 { 4 } else { 0 }))
  expect stalls == [5, 22]
  _ = drive(edit controller, Machine { best: 4 }, 10)
  expect stalls_in(edit controller, 5, _ => busy_second(0)) == [5]
}

test "a pool that has caught up is quick to notice the next stall" {
  var controller = Controller.new(1, 64, target: 4)
  _ = stalls_in(edit controller, 100, _ => busy_second(0))
  _ = controller.observe(Sample { ..busy_second(3), waiting: 0 })
  expect stalls_in(edit controller, 5, _ => busy_second(0)) == [5]
}

test "it remembers long jobs while the pool keeps up, until it sees quick ones" {
  var controller = Controller.new(1, 64, target: 4)
  expect stalls_in(edit controller, 9, n => busy_second(if n == 9 { 4 } else { 0 })) == [5]

  // With five threads, six jobs in one sample mean that some thread finished two.
  (completed, first_stall) = each((5, 10), (6, 5))
  _ = controller.observe(Sample { ..busy_second(completed), waiting: 0 })
  expect stalls_in(edit controller, 10, _ => busy_second(0)) == [first_stall]
}

test "an overrun starts the count toward a stall afresh" {
  var controller = Controller.new(1, 64, target: 4)
  stalls = stalls_in(edit controller, 12, n => Sample { ..busy_second(0), overran: n == 5 })
  expect stalls == [10]
}

test "a measurement doesn't include the samples from before a stall" {
  var controller = Controller.new(1, 64, target: 4)
  expect stalls_in(edit controller, 5, _ => busy_second(0)) == [5]
  measured = Measurement { target: 5, jobs_per_second: 400.0 }
  expect controller.observe(busy_second(400))?.reason == :probing(measured)
}

test "stalls that each start a long job come further and further apart" {
  var controller = Controller.new(1, 64, target: 4), running = each(4, 7), stalls = List<Int>()
  first = running
  for number in 1..=200 {
    _ = controller.observe(Sample { ..busy_second(0), running })
    if controller.target > running { stalls.push(number) }
    running = max(running, controller.target)
  }

  expect stalls == [5, 15, 35, 75, 155] and running == first + 5
}

// Slow computations, which can look like stalls

// Jobs that share four cores. Each has the work that it still needs, in samples of one core's time.
type FourCores { work_left: List<F64> = [] }

fn FourCores.running(self) -> Size { @work_left.size }

fn FourCores.start(edit self, work: F64) { @work_left.push(work) }

// Lets one sample's time pass, and returns how many jobs finished.
fn FourCores.compute(edit self) -> Size {
  before = @running()
  for edit work in @work_left { work -= min(4.0 / F64(before), 1.0) }
  @work_left.retain(work => work > 0.0)
  before - @running()
}

// Runs a burst of jobs that each need `length` samples of one core's time. It ends with a sample in
// which nothing is waiting.
fn compute_burst(edit controller: Controller, jobs: Size, length: Int) {
  var waiting = jobs, cores = FourCores {}
  while waiting > 0 or cores.running() > 0 {
    while waiting > 0 and cores.running() < controller.target {
      cores.start(F64(length))
      waiting -= 1
    }

    _ = controller.observe(Sample { elapsed: 100ms, completed: cores.compute(), waiting })
  }
}

test "bursts of long computations don't carry the target away" {
  var controller = Controller.new(1, 64, target: 4)
  for _ in 0..30 { compute_burst(edit controller, jobs: 60, length: 9) }
  expect controller.target <= 8
}

type BurstSize = Size where it <= 300
type JobLength = Int where 1 <= it <= 50

// A burst that's hardly larger than the target is over before it shows how long its jobs are. So
// the bound leaves room for those, and for the threads that are added while the controller learns.
test "no series of computing bursts leaves it with many more threads than cores" (
  jobs: BurstSize,
  length: JobLength,
) {
  var controller = Controller.new(1, 254, target: 4)
  for _ in 0..40 {
    compute_burst(edit controller, jobs, length)
    expect controller.target <= 16
  }
}

// Keeps the controller supplied with jobs that each need about `length` samples of one core's time.
// Returns its mean target over the second half of the samples.
fn compute_steadily(edit controller: Controller, length: Int, spread: F64, samples: Int) -> Int {
  var rng = random.new(1), cores = FourCores {}, total = 0
  for number in 0..samples {
    completed = cores.compute()
    while cores.running() < controller.target {
      cores.start(F64(length) * (1.0 + spread * (rng.float() - 0.5)))
    }

    _ = controller.observe(Sample { ..busy_second(completed), running: cores.running() })
    if number >= samples / 2 { total += controller.target }
  }

  total / (samples / 2)
}

test "it still climbs down when all the jobs are slow, whether or not they end together" {
  var controller = Controller.new(1, 64, target: each(4, 40))
  length = each(5, 20, 50)
  expect compute_steadily(edit controller, length, spread: each(0.0, 1.0), 4000 * length) <= 6
}

// Jams

type Target = ThreadCount where it <= 60
type Lesson = Size where it <= 3000
type QuickRate = Int where 2 <= it <= 50

// Runs jobs that all end together every 100 samples, which teaches patience, and then catches up.
fn teach_patience(edit controller: Controller, samples: Lesson) {
  var running = controller.target
  for number in 1..=samples {
    completed = if number % 100 == 0 { replace(edit running, controller.target) } else { 0 }
    running = max(running, controller.target)
    _ = controller.observe(Sample { ..busy_second(completed), running })
  }

  _ = controller.observe(Sample { ..busy_second(running), waiting: 0 })
}

// A pool whose quick jobs get the threads that its long ones leave, and share `cores`.
data Crowd { long: Size, cores: ThreadCount, rate: QuickRate }

// Gives the controller a sample, and returns whether any quick job ran in it.
fn Crowd.step(self, edit controller: Controller, long_ended: Size = 0) -> Bool {
  free = max(controller.target - @long, 0)
  completed = min(free, @cores) * @rate + long_ended
  _ = controller.observe(Sample { ..busy_second(completed), running: @long + free })
  free > 0
}

// There may be more long jobs than the target from the start, as when they resume from `blocking`.
// Some of them may end one by one, too close together to leave a silence.
data Ordeal {
  target: Target,
  lesson: Lesson,
  long: Target,
  ending: Target,
  cores: ThreadCount,
  rate: QuickRate,
  dip: (Lesson, Target)? = none,
}

// Expects a quick job to start within 40 samples, whatever has left the target below the long ones.
// The limit is 610 if the controller lowered it while it could still take the jobs to be slow.
fn expect_brief_jams(ordeal: Ordeal) {
  Ordeal { target, lesson, long, ending, cores, rate, dip } = ordeal
  var controller = Controller.new(1, 254, target), without_start = 0, with_start = 0, limit = 40
  teach_patience(edit controller, lesson)

  // Long jobs that just fill a target which hasn't fallen make an ordinary stall.
  var crowd = Crowd { long: long + ending, cores, rate }
  if crowd.long == controller.target { crowd.long += 1 }
  for number in 0..600 {
    if dip is some((at, ceiling)) and number == at / 10 and ceiling < crowd.long {
      controller.set_maximum(ceiling)
      controller.set_maximum(254)
      without_start = 0
    }

    long_ended = Int(number % 4 == 3 and crowd.long > long)
    crowd.long -= long_ended
    before = controller.target
    if crowd.step(edit controller, long_ended) {
      (without_start, with_start) = (0, with_start + 1)

      // Until quick jobs have shown themselves, they look like a few slow ones that end together.
      limit = if lesson > 0 and with_start < 5 and controller.target < before { 610 } else { 40 }
    } else {
      (without_start, with_start) = (without_start + 1, 0)
    }

    expect without_start <= limit
  }
}

test "a jam holds up quick jobs for at most 40 samples, or 610 while they still look slow" (
  ordeal: Ordeal,
) {
  expect_brief_jams(ordeal)
}

test "long jobs that end one by one don't make a jam longer" {
  expect_brief_jams(
    each(
      // They break the streak of quick ones, fall to just the target, or end a measurement.
      Ordeal { target: 1, lesson: 0, long: 12, ending: 55, cores: 2, rate: 17 },
      Ordeal { target: 1, lesson: 100, long: 1, ending: 1, cores: 1, rate: 2, dip: (30, 1) },
      Ordeal { target: 1, lesson: 1668, long: 1, ending: 15, cores: 1, rate: 2 },
    )
  )
}

test "quick jobs on one free thread outweigh the patience that slow ones taught" {
  expect_brief_jams(Ordeal { target: 41, lesson: 1636, long: 50, ending: 3, cores: 1, rate: 2 })
}

test "a dip in the maximum to just the long jobs is followed by a stall at once" {
  var controller = Controller.new(1, 64, target: 4)
  teach_patience(edit controller, 1000)
  for maximum in [ThreadCount(2), 64] { controller.set_maximum(maximum) }
  expect stalls_in(edit controller, 5, _ => Sample { ..busy_second(0), running: 2 }) == [5]
}

test "slow jobs get 600 samples to come down to a trial's target, and no more" {
  var controller = Controller.new(1, 64, target: 64), number = 0
  while controller.target == 64 {
    number += 1
    completed = if number % 1000 == 0 { 64 } else { 0 }
    _ = controller.observe(Sample { ..busy_second(completed), running: 64 })
  }

  // One of the 64 ends, which would have let another start.
  stalls = stalls_in(edit controller, 700, n => Sample { ..busy_second(Int(n == 1)), running: 63 })
  expect stalls == [600] and controller.target == 64
}

// After a stall

test "a stall takes back a trial of fewer threads, and the next trial is of more" {
  var controller = Controller.new(1, 64, target: 64)
  crowd = Crowd { long: each(56, 60, 63), cores: 64, rate: 50 }
  while controller.target == 64 { _ = crowd.step(edit controller) }
  expect controller.target == 56
  for _ in 0..4 { _ = crowd.step(edit controller) }
  expect controller.observe(Sample { ..busy_second(0), running: crowd.long })
    == Change { from: 56, to: 64, reason: :stalled }
  expect is_heading_up(controller)
}

// Returns how many samples it takes to reach the maximum after a stall, when long jobs fill the
// target and every added thread helps.
fn samples_to_climb(edit controller: Controller, rate: QuickRate) -> Int {
  crowd = Crowd { long: controller.target, cores: 254, rate }
  while controller.target == crowd.long { _ = crowd.step(edit controller) }
  var samples = 0
  while controller.target < controller.maximum and samples < 10_000 {
    _ = crowd.step(edit controller)
    samples += 1
  }

  samples
}

test "whatever it has been through, it climbs after a stall as fast as a new one" (
  target: Target,
  past: List<Target>,
  rate: QuickRate,
) {
  var used = Controller.new(1, 254, target)
  for best in past { _ = drive(edit used, Machine { best }, seconds: 3) }
  _ = used.observe(Sample { ..busy_second(0), waiting: 0 })
  if used.target == used.maximum { return }
  var fresh = Controller.new(1, 254, used.target)
  expect samples_to_climb(edit used, rate) <= samples_to_climb(edit fresh, rate) * 3 / 2
}

// Chooses how many jobs a pool runs at once, by hill climbing. It measures throughput at the
// current target, tries a nearby one, and keeps that if it's better. It also raises the target when
// late jobs have overrun it, and when stalls.stet finds a stall.
//
// It reads no clock and no random numbers, so the same samples always lead to the same choices. A
// pool has one of its own. Import this module only to try it on samples of yours.

pub module

import ./settings
import ./stalls { StallWatch }

// A measurement lasts until each thread has finished about this many jobs. With fewer, it would
// mostly show which jobs happened to end just before a sample.
const jobs_per_thread = 8

// More threads are better only if throughput rises by this share of the rise in threads. So noise
// doesn't carry the target upward, and of two targets that do as well, the smaller wins.
const worthwhile_gain = 1.0 / 3.0

// A first trial moves the target by an eighth, and each one that helps doubles the stride. A
// quarter was too coarse to settle on a sharp peak.
const first_stride_divisor = 8

// A trial that fails costs throughput, so the rests between them double, up to this many
// measurements. A longer rest would be slower to notice that the jobs have changed.
const longest_rest = 8

pub type ThreadCount = settings.ThreadCount

// What happened in one interval.
pub data Sample {
  elapsed: Duration,
  completed: Size,
  // The jobs that were waiting, and those that were blocked or running, when it ended.
  waiting: Size,
  blocked: Size = 0,
  running: Size = 0,
  // Whether there was a moment in it when no job was waiting.
  ran_dry: Bool = false,
  // Whether a job was refused in it, because too many were waiting.
  overflowed: Bool = false,
  // Whether a late job started beyond the target in it.
  overran: Bool = false,
} where elapsed > 0s

// A short queue often runs dry, even while the pool is refusing most of its jobs.
internal fn Sample.keeps_up(self) -> Bool { @waiting == 0 or (@ran_dry and not @overflowed) }

pub data Measurement { target: ThreadCount, jobs_per_second: F64 }

pub type Reason =
  | probing(Measurement)  // It begins a trial, and this is the measurement to beat.
  | helped(before: Measurement, after: Measurement)  // The last trial was kept, so it goes further.
  | reverted(before: Measurement, after: Measurement)  // The last trial didn't help.
  | stalled  // Jobs are waiting, and none has finished, or been let start, for unusually long.
  | overrun(running: Size)  // Late jobs started beyond the target, and more are waiting.

pub data Change { from: ThreadCount, to: ThreadCount, reason: Reason }

type Direction = up | down

// The samples of the measurement that's under way.
data Window { elapsed: Duration = 0s, completed: Int = 0, longest_silence: Size = 0 }

pub type Controller {
  pub readonly minimum: ThreadCount,
  pub readonly maximum: ThreadCount,
  pub readonly target: ThreadCount,
  window: Window = Window {},
  // Whether the next sample's interval began before the last measurement was dropped.
  is_interval_stale: Bool = false,
  // During a trial, this is the measurement of the target that it left.
  baseline: Measurement? = none,
  direction: Direction = :up,
  rest_left: Size = 0,
  next_rest: Size = 1,
  stalls: StallWatch,
}
  claim @minimum <= @target <= @maximum
  claim 0 <= @window.completed < jobs_per_thread * (settings.most_threads + Size.largest())
  claim if @baseline is some(before) {
    @minimum <= before.target <= @maximum and is_one_step(before.target, @target)
  }

  claim if @baseline is some(before) { (@target > before.target) == (@direction is :up) }

spec fn is_one_step(from: Int, to: Int) -> Bool { from != to and to <= 2 * from and from <= 2 * to }

// Whether a change's reason names the right targets, and fits the way that it went.
spec fn is_reason_right(change: Change, sample: Sample) -> Bool {
  match change.reason {
    :probing(latest) => latest.target == change.from
    :helped(before, after) => after.target == change.from
      and is_improvement(before, after)
      and (change.to > change.from) == (after.target > before.target)
    :reverted(before, after) => after.target == change.from
      and before.target == change.to
      and not is_improvement(before, after)
    :stalled => change.to > change.from
      and sample.waiting > 0
      and (sample.completed == 0 or sample.running >= change.from)
    :overrun(running) =>
      sample.overran and running == sample.running and change.from < change.to <= running + 1
  }
}

pub fn Controller.new(
  minimum: ThreadCount,
  maximum: ThreadCount,
  target: ThreadCount,
) -> Controller {
  require minimum <= target <= maximum
  claim result.minimum == minimum and result.maximum == maximum and result.target == target

  Controller { minimum, maximum, target, stalls: StallWatch.new() }
}

// Moves the highest target, and the target too if that's now above it.
internal fn Controller.set_maximum(edit self, maximum: ThreadCount) uses nothing {
  require maximum >= @minimum
  claim @maximum == maximum and @minimum == old @minimum and @target == min(old @target, maximum)
  claim @baseline is none and @window == Window {} and @is_interval_stale

  @drop_measurement()

  // Long jobs may fill the lower target, and the others shouldn't have to wait for them.
  if maximum < @target { @stalls.reset_patience() }
  @target = min(@target, maximum)
  @maximum = maximum
}

// Forgets what has been measured, even of the interval that's under way. A trial ends where it is.
internal fn Controller.drop_measurement(edit self) uses nothing {
  claim identical(self, Controller {
    ..old self,
    baseline: none,
    window: Window {},
    is_interval_stale: true,
    stalls: (old @stalls).without_descent(),
  })

  @abandon_trial()
  @stalls.forget_descent()
  @is_interval_stale = true
}

// Forgets the samples so far, and ends any trial where it is, without judging it.
fn Controller.abandon_trial(edit self) {
  @baseline = none
  @window = Window {}
}

// Takes the next interval's sample, and returns the change that it made to the target, if any.
pub fn Controller.observe(edit self, sample: Sample) -> Change? uses nothing {
  claim if sample.waiting == 0 { @target == old @target }
  claim if sample.ran_dry and not sample.overflowed and not sample.overran {
    @target == old @target
  }

  claim @minimum == old @minimum and @maximum == old @maximum

  // Every change is reported, and one bad sample can't do more than double or halve the target.
  claim if result is some(change) {
    change.from == old @target and change.to == @target and is_one_step(change.from, change.to)
  } else {
    @target == old @target
  }

  claim if result is some(change) { is_reason_right(change, sample) }

  // A stall makes room for a job to start, or goes as far toward that as one sample can.
  claim if result is some(change) and change.reason is :stalled {
    @target > sample.running or @target == 2 * old @target
  }

  // That's room for just one more, unless it takes back a trial of fewer threads, as it always
  // does.
  claim if result is some(change) and change.reason is :stalled {
    @target <= max(max(old @target, sample.running) + 1, (old @baseline)?.target else 0)
      and @target >= ((old @baseline)?.target else 0)
  }

  // The next trial doesn't undo it.
  claim if result is some(change) and change.reason is :stalled { @direction is :up }

  // After an overrun, nothing that was measured is left to judge a target by.
  claim if sample.overran {
    @baseline is none and @window == Window {} and @stalls.silence == 0
  }

  claim if sample.overran and sample.waiting > 0 {
    @target == max(old @target, min(sample.running + 1, min(2 * old @target, @maximum)))
  }

  // A stale interval isn't measured, so it can't begin a trial or end one.
  claim if old @is_interval_stale and result is some(change) {
    change.reason is :stalled | :overrun(_)
  }

  claim not @is_interval_stale

  is_stale = replace(edit @is_interval_stale, false)
  @stalls.observe(sample, @target)
  if sample.overran { return @follow_overrun(sample) }

  // A pool that keeps up finishes jobs as fast as they come, which says nothing about its size.
  if sample.keeps_up() { return none }

  has_room = max(@target, sample.running) + sample.blocked < @maximum
  if has_room and @stalls.is_stalled(sample) { return @relieve_stall(sample) }
  if is_stale { return none }

  change = try @climb(try @measure(sample))
  if change.to < change.from { @stalls.begin_descent(change.from) }
  change
}

// Judges the trial that's under way, or rests, or begins the next.
fn Controller.climb(edit self, latest: Measurement) -> Change? {
  proved require latest.target == @target

  if @baseline.take() is some(before) { return @judge_trial(before, latest) }
  if @rest_left > 0 {
    @rest_left -= 1
    return none
  }

  @begin_trial(latest, stride: max(@target / first_stride_divisor, 1), reason: :probing(latest))
}

// Raises the target until a job can start, and takes back a trial of fewer threads.
fn Controller.relieve_stall(edit self, sample: Sample) -> Change {
  proved require max(@target, sample.running) < @maximum

  from = @target
  var to = min(max(from, sample.running) + 1, 2 * from)
  if @baseline is some(before) { to = max(to, before.target) }
  @abandon_trial()

  // Fewer threads would only stall it again, so it tries more. That can wait for a rest if it has
  // just come down from them.
  if @stalls.is_descending() and @direction is :down {
    @turn_around()
  } else {
    @direction = :up
    @rest_left = 0
  }

  @target = to
  @stalls.note_relief(has_room: to > sample.running)
  Change { from, to, reason: :stalled }
}

// More jobs ran than the target allows, so the sample doesn't measure it. But it shows how many had
// to run, and the target makes room for one more.
fn Controller.follow_overrun(edit self, sample: Sample) -> Change? {
  @abandon_trial()
  from = @target
  to = min(sample.running + 1, min(2 * from, @maximum))
  if sample.waiting == 0 or to <= from { return none }
  @target = to
  Change { from, to, reason: :overrun(sample.running) }
}

// Adds a sample to the window, and returns a measurement once that holds enough jobs.
fn Controller.measure(edit self, sample: Sample) -> Measurement? {
  elapsed = @window.elapsed + sample.elapsed
  completed = @window.completed + sample.completed
  if completed < jobs_per_thread * (@target + sample.blocked) {
    longest_silence = max(@window.longest_silence, @stalls.silence)
    @window = Window { elapsed, completed, longest_silence }
    return none
  }

  @stalls.learn_patience(@window.longest_silence)
  @window = Window {}
  Measurement { target: @target, jobs_per_second: F64(completed) / elapsed.float_seconds() }
}

fn Controller.judge_trial(edit self, before: Measurement, after: Measurement) -> Change? {
  proved require after.target == @target and @baseline is none
  proved require @minimum <= before.target <= @maximum and before.target != after.target

  if is_improvement(before, after) {
    @next_rest = 1
    stride = 2 * (after.target - before.target).abs()
    return @begin_trial(after, stride, reason: :helped(before, after))
  }

  @turn_around()
  @target = before.target
  Change { from: after.target, to: before.target, reason: :reverted(before, after) }
}

fn is_improvement(before: Measurement, after: Measurement) -> Bool {
  if after.target > before.target {
    is_worthwhile(fewer: before, more: after)
  } else {
    not is_worthwhile(fewer: after, more: before)
  }
}

fn is_worthwhile(fewer: Measurement, more: Measurement) -> Bool {
  more.jobs_per_second >= rate_needed(more.target, to_beat: fewer)
}

// Returns the least rate at which `threads` win over a smaller count. The history quotes this.
internal fn rate_needed(threads: ThreadCount, to_beat: Measurement) -> F64 {
  growth = F64(threads - to_beat.target) / F64(to_beat.target)
  to_beat.jobs_per_second * (1.0 + growth * worthwhile_gain)
}

// Moves the target by up to `stride`, or turns around if it's already at its limit.
fn Controller.begin_trial(edit self, latest: Measurement, stride: Int, reason: Reason) -> Change? {
  proved require latest.target == @target and stride > 0 and @baseline is none

  from = @target
  to = match @direction {
    :up => min(from + min(stride, from), @maximum)
    :down => max(from - min(stride, from / 2), @minimum)
  }

  if to == from {
    @turn_around()
    return none
  }

  @target = to
  @baseline = latest
  Change { from, to, reason }
}

// Rests, and then tries the other direction.
fn Controller.turn_around(edit self) {
  proved require @baseline is none

  @direction = if @direction == :up { :down } else { :up }
  @rest_left = @next_rest
  @next_rest = min(2 * @next_rest, longest_rest)
}

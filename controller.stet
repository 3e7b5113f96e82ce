// Chooses how many jobs a pool runs at once, by hill climbing. It measures throughput at the
// current target, tries a nearby one, and keeps that if it's better.
//
// It reads no clock and no random numbers, so the same samples always lead to the same choices. A
// pool has one of its own. Import this module only to try it on samples of yours.

pub module

import ./settings

// A measurement lasts until each thread has finished about this many jobs. With fewer, it would
// mostly show which jobs happened to end just before a sample.
const jobs_per_thread = 8

// More threads are better only if throughput rises by this share of the rise in threads. So noise
// doesn't carry the target upward, and of two targets that do as well, the smaller wins.
const worthwhile_gain = 1.0 / 3.0

// A first trial moves the target by an eighth, and each one that helps doubles the stride. A
// quarter was too coarse to settle on a sharp peak.
const first_stride_divisor = 8

// A trial that fails costs throughput, so the rests between them double, up to this many
// measurements. A longer rest would be slower to notice that the jobs have changed.
const longest_rest = 8

// The pool isn't taken to be stalled until at least this many samples in a row have no completions.
const least_patience = 5

// It's a stall too if no job has started for this many samples, since the target was below the jobs
// that are running. That's so however long they've shown themselves to be, and even if some end.
const longest_hold = 30

// When the controller has lowered the target itself, slow jobs get this long to come down to it.
// With much less, it could never try fewer threads for them.
const longest_descent = 600

pub type ThreadCount = settings.ThreadCount

// What happened in one interval.
pub data Sample {
  elapsed: Duration,
  completed: Size,
  // The jobs that were waiting, and those that were blocked or running, when it ended.
  waiting: Size,
  blocked: Size = 0,
  running: Size = 0,
  // Whether there was a moment in it when no job was waiting.
  ran_dry: Bool = false,
  // Whether a job was refused in it, because too many were waiting.
  overflowed: Bool = false,
  // Whether a late job started beyond the target in it.
  overran: Bool = false,
} where elapsed > 0s

pub data Measurement { target: ThreadCount, jobs_per_second: F64 }

pub type Reason =
  | probing(Measurement)  // It begins a trial, and this is the measurement to beat.
  | helped(before: Measurement, after: Measurement)  // The last trial was kept, so it goes further.
  | reverted(before: Measurement, after: Measurement)  // The last trial didn't help.
  | stalled  // Jobs are waiting, and none has finished, or been let start, for unusually long.
  | overrun(running: Size)  // Late jobs started beyond the target, and more are waiting.

pub data Change { from: ThreadCount, to: ThreadCount, reason: Reason }

type Direction = up | down

// The samples of the measurement that's under way.
data Window { elapsed: Duration = 0s, completed: Int = 0, longest_silence: Size = 0 }

// What the target was lowered from, and whether jobs were then finishing in quick succession.
data Descent { from: ThreadCount, were_jobs_quick: Bool }

pub type Controller {
  pub readonly minimum: ThreadCount,
  pub readonly maximum: ThreadCount,
  pub readonly target: ThreadCount,
  window: Window = Window {},
  // Whether the next sample's interval began before the last measurement was dropped.
  is_interval_stale: Bool = false,
  // During a trial, this is the measurement of the target that it left.
  baseline: Measurement? = none,
  direction: Direction = :up,
  rest_left: Size = 0,
  next_rest: Size = 1,
  // How many samples in a row have had no completions, and how many make a stall.
  silence: Size = 0,
  patience: Size = least_patience,
  // Whether jobs were last seen finishing with gaps between them, and not in quick succession.
  are_jobs_long: Bool = false,
  // How many samples in a row have had completions.
  streak: Size = 0,
  // The jobs that were running or blocked at the last sample. The next shows if any has started.
  under_way: Int = 0,
  // These two last until a job starts. The first counts the samples since the target was below the
  // running jobs, and the second is set if it's the controller that lowered it.
  held: Size = 0,
  descent: Descent? = none,
}
  claim @minimum <= @target <= @maximum and @patience >= least_patience
  claim 0 <= @window.completed < jobs_per_thread * (settings.most_threads + Size.largest())
  claim if @baseline is some(before) {
    @minimum <= before.target <= @maximum and is_one_step(before.target, @target)
  }

  claim if @baseline is some(before) { (@target > before.target) == (@direction is :up) }

spec fn is_one_step(from: Int, to: Int) -> Bool { from != to and to <= 2 * from and from <= 2 * to }

// Whether a change's reason names the right targets, and fits the way that it went.
spec fn is_reason_right(change: Change, sample: Sample) -> Bool {
  match change.reason {
    :probing(latest) => latest.target == change.from
    :helped(before, after) => after.target == change.from
      and is_improvement(before, after)
      and (change.to > change.from) == (after.target > before.target)
    :reverted(before, after) => after.target == change.from
      and before.target == change.to
      and not is_improvement(before, after)
    :stalled => change.to > change.from
      and sample.waiting > 0
      and (sample.completed == 0 or sample.running >= change.from)
    :overrun(running) =>
      sample.overran and running == sample.running and change.from < change.to <= running + 1
  }
}

pub fn Controller.new(
  minimum: ThreadCount,
  maximum: ThreadCount,
  target: ThreadCount,
) -> Controller {
  require minimum <= target <= maximum
  claim result.minimum == minimum and result.maximum == maximum and result.target == target

  Controller { minimum, maximum, target }
}

// Moves the highest target, and the target too if that's now above it.
internal fn Controller.set_maximum(edit self, maximum: ThreadCount) uses nothing {
  require maximum >= @minimum
  claim @maximum == maximum and @minimum == old @minimum and @target == min(old @target, maximum)
  claim @baseline is none and @window == Window {} and @is_interval_stale

  @drop_measurement()

  // Long jobs may fill the lower target, and the others shouldn't have to wait for them.
  if maximum < @target { @patience = least_patience }
  @target = min(@target, maximum)
  @maximum = maximum
}

// Forgets what has been measured, even of the interval that's under way. A trial ends where it is.
internal fn Controller.drop_measurement(edit self) uses nothing {
  claim identical(self, Controller {
    ..old self,
    baseline: none,
    window: Window {},
    is_interval_stale: true,
    descent: none,
  })

  @descent = none
  @baseline = none
  @window = Window {}
  @is_interval_stale = true
}

// Takes the next interval's sample, and returns the change that it made to the target, if any.
pub fn Controller.observe(edit self, sample: Sample) -> Change? uses nothing {
  claim if sample.waiting == 0 { @target == old @target }
  claim if sample.ran_dry and not sample.overflowed and not sample.overran {
    @target == old @target
  }

  claim @minimum == old @minimum and @maximum == old @maximum

  // Every change is reported, and one bad sample can't do more than double or halve the target.
  claim if result is some(change) {
    change.from == old @target and change.to == @target and is_one_step(change.from, change.to)
  } else {
    @target == old @target
  }

  claim if result is some(change) { is_reason_right(change, sample) }

  // A stall makes room for a job to start, or goes as far toward that as one sample can.
  claim if result is some(change) and change.reason is :stalled {
    @target > sample.running or @target == 2 * old @target
  }

  // That's room for just one more, unless it takes back a trial of fewer threads, as it always
  // does.
  claim if result is some(change) and change.reason is :stalled {
    @target <= max(max(old @target, sample.running) + 1, (old @baseline)?.target else 0)
      and @target >= ((old @baseline)?.target else 0)
  }

  // The next trial doesn't undo it.
  claim if result is some(change) and change.reason is :stalled { @direction is :up }

  // After an overrun, nothing that was measured is left to judge a target by.
  claim if sample.overran { @baseline is none and @window == Window {} and @silence == 0 }
  claim if sample.overran and sample.waiting > 0 {
    @target == max(old @target, min(sample.running + 1, min(2 * old @target, @maximum)))
  }

  // A stale interval isn't measured, so it can't begin a trial or end one.
  claim if old @is_interval_stale and result is some(change) {
    change.reason is :stalled | :overrun(_)
  }

  claim not @is_interval_stale

  is_stale = replace(edit @is_interval_stale, false)
  @note_progress(sample)
  if sample.overran { return @follow_overrun(sample) }

  // A short queue often runs dry, even while the pool is refusing most of its jobs.
  keeps_up = sample.waiting == 0 or (sample.ran_dry and not sample.overflowed)
  if sample.completed > @target + sample.blocked {
    @are_jobs_long = false
  } else if sample.completed > 0 and @silence > 0 and not keeps_up {
    @are_jobs_long = true
  }

  // A pool that keeps up finishes jobs as fast as they come, which says nothing about its size.
  if keeps_up {
    @silence = 0

    // If it forgot that the jobs are long, each burst of them would be a stall and add a thread.
    if not @are_jobs_long { @patience = least_patience }
    return none
  }

  if sample.completed == 0 { @silence += 1 } else { @silence = 0 }
  has_room = max(@target, sample.running) + sample.blocked < @maximum
  if has_room and @is_stalled(sample) { return @relieve_stall(sample) }
  if is_stale { return none }

  change = try @climb(try @measure(sample))

  // A hold that's already under way keeps the limit that it began with.
  if change.to < change.from and @held == 0 {
    were_jobs_quick = not @are_jobs_long or @streak >= least_patience
    @descent = Descent { from: change.from, were_jobs_quick }
  }

  change
}

// Judges the trial that's under way, or rests, or begins the next.
fn Controller.climb(edit self, latest: Measurement) -> Change? {
  proved require latest.target == @target

  if @baseline.take() is some(before) { return @judge_trial(before, latest) }
  if @rest_left > 0 {
    @rest_left -= 1
    return none
  }

  @begin_trial(latest, stride: max(@target / first_stride_divisor, 1), reason: :probing(latest))
}

// Keeps track of whether jobs are finishing, and whether the target is letting any start.
fn Controller.note_progress(edit self, sample: Sample) {
  if sample.completed > 0 { @streak += 1 } else { @streak = 0 }
  under_way = sample.running + sample.blocked
  has_started = sample.completed + under_way > @under_way
  @under_way = under_way
  if has_started or sample.running < @target or sample.waiting == 0 {
    @held = 0
    @descent = none
  } else if @held > 0 or sample.running > @target {
    @held += 1
  }
}

fn Controller.is_stalled(self, sample: Sample) -> Bool {
  descent = @descent else return @silence >= @patience or @held >= longest_hold

  // The jobs that are left must be the long ones, whatever patience earlier jobs have taught.
  if descent.were_jobs_quick { return @silence >= least_patience or @held >= longest_hold }
  @silence >= @patience or (@held >= longest_descent and sample.running < descent.from)
}

// Raises the target until a job can start, since no measurement will end while every worker is
// stuck. The jobs may only be long, so it waits twice as long before the next.
fn Controller.relieve_stall(edit self, sample: Sample) -> Change {
  proved require max(@target, sample.running) < @maximum

  from = @target
  var to = min(max(from, sample.running) + 1, 2 * from)
  if @baseline.take() is some(before) { to = max(to, before.target) }

  // Fewer threads would only stall it again, so it tries more. That can wait for a rest if it has
  // just come down from them.
  if @descent is not none and @direction is :down {
    @turn_around()
  } else {
    @direction = :up
    @rest_left = 0
  }

  @target = to
  @window = Window {}
  @descent = none
  if to > sample.running {
    (@silence, @held) = (0, 0)
    @patience = doubled(@patience)
  } else {
    // No sample more than doubles the target, so the next one carries on.
    @held = longest_hold
  }

  Change { from, to, reason: :stalled }
}

// More jobs ran than the target allows, so the sample doesn't measure it. But it shows how many had
// to run, and the target makes room for one more.
fn Controller.follow_overrun(edit self, sample: Sample) -> Change? {
  @baseline = none
  @window = Window {}
  @silence = 0

  from = @target
  to = min(sample.running + 1, min(2 * from, @maximum))
  if sample.waiting == 0 or to <= from { return none }
  @target = to
  Change { from, to, reason: :overrun(sample.running) }
}

// A number of samples that's too large to count is as good as forever.
fn doubled(samples: Size) -> Size { samples.plus_capped(samples) }

// Adds a sample to the window, and returns a measurement once that holds enough jobs.
fn Controller.measure(edit self, sample: Sample) -> Measurement? {
  elapsed = @window.elapsed + sample.elapsed
  completed = @window.completed + sample.completed
  if completed < jobs_per_thread * (@target + sample.blocked) {
    @window = Window { elapsed, completed, longest_silence: max(@window.longest_silence, @silence) }
    return none
  }

  // Long jobs leave long gaps between completions, and those aren't stalls.
  @patience = max(doubled(@window.longest_silence), least_patience)
  @window = Window {}
  Measurement { target: @target, jobs_per_second: F64(completed) / elapsed.float_seconds() }
}

fn Controller.judge_trial(edit self, before: Measurement, after: Measurement) -> Change? {
  proved require after.target == @target and @baseline is none
  proved require @minimum <= before.target <= @maximum and before.target != after.target

  if is_improvement(before, after) {
    @next_rest = 1
    stride = 2 * (after.target - before.target).abs()
    return @begin_trial(after, stride, reason: :helped(before, after))
  }

  @turn_around()
  @target = before.target
  Change { from: after.target, to: before.target, reason: :reverted(before, after) }
}

fn is_improvement(before: Measurement, after: Measurement) -> Bool {
  if after.target > before.target {
    is_worthwhile(fewer: before, more: after)
  } else {
    not is_worthwhile(fewer: after, more: before)
  }
}

fn is_worthwhile(fewer: Measurement, more: Measurement) -> Bool {
  more.jobs_per_second >= rate_needed(more.target, to_beat: fewer)
}

// Returns the least rate at which `threads` win over a smaller count. The history quotes this.
internal fn rate_needed(threads: ThreadCount, to_beat: Measurement) -> F64 {
  growth = F64(threads - to_beat.target) / F64(to_beat.target)
  to_beat.jobs_per_second * (1.0 + growth * worthwhile_gain)
}

// Moves the target by up to `stride`, or turns around if it's already at its limit.
fn Controller.begin_trial(edit self, latest: Measurement, stride: Int, reason: Reason) -> Change? {
  proved require latest.target == @target and stride > 0 and @baseline is none

  from = @target
  to = match @direction {
    :up => min(from + min(stride, from), @maximum)
    :down => max(from - min(stride, from / 2), @minimum)
  }

  if to == from {
    @turn_around()
    return none
  }

  @target = to
  @baseline = latest
  Change { from, to, reason }
}

// Rests, and then tries the other direction.
fn Controller.turn_around(edit self) {
  proved require @baseline is none

  @direction = if @direction == :up { :down } else { :up }
  @rest_left = @next_rest
  @next_rest = min(2 * @next_rest, longest_rest)
}

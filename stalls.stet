// Decides when a pool has stalled, which is when its waiting jobs won't start unless the target
// rises. No measurement ends while every worker is stuck, so hill climbing can't find that out.
//
// There are two signs. A *silence* is a run of samples in which no job finishes. A *jam* is a run
// in which none starts, since the target is below the jobs that are running.
import ./controller { Sample, ThreadCount }

// A silence is no stall until it has lasted at least this many samples.
const least_patience = 5

// A jam of this many samples is a stall, however long the jobs have shown themselves to be, and
// even if some end.
const longest_jam = 30

// When the controller has lowered the target itself, slow jobs get this long to come down to it.
// With much less, it could never try fewer threads for them.
const longest_descent = 600

// Jobs that have finished in each of this many samples are finishing in quick succession.
const quick_streak = 5

// Jobs are `quick` from when more finish in one sample than there are threads, and `slow` from when
// some finish after a silence. `streak` is how many samples in a row have had completions since.
type Pace = quick | slow(streak: Size)

// A jam is `being_relieved` once it has been found to be a stall, until the target is high enough
// for a job to start. That can take a few samples, since none more than doubles the target.
type Jam = clear | lasted(samples: Size) | being_relieved

// The controller has lowered the target, and no job has started since.
data Descent { from: ThreadCount, was_quick_succession: Bool }

pub type StallWatch {
  // How many samples the silence has lasted, and how many make a stall.
  pub readonly silence: Size = 0,
  patience: Size = least_patience,
  pace: Pace = :quick,
  jam: Jam = :clear,
  descent: Descent? = none,
  // The jobs that were running or blocked at the last sample. The next shows if any has started.
  under_way: Int = 0,
}
  claim @patience >= least_patience

pub fn StallWatch.new() -> StallWatch { StallWatch {} }

// Whether the latest sample shows a stall, if there's room under the ceiling to relieve one.
pub fn StallWatch.is_stalled(self, sample: Sample) -> Bool {
  jammed = match @jam {
    :clear => 0
    :lasted(samples) => samples
    :being_relieved => return true
  }

  descent = @descent else return @silence >= @patience or jammed >= longest_jam

  // The jobs that are left must be the long ones, whatever patience earlier jobs have taught.
  if descent.was_quick_succession { return @silence >= least_patience or jammed >= longest_jam }
  @silence >= @patience or (jammed >= longest_descent and sample.running < descent.from)
}

// Takes the sample of an interval in which the target was `target`.
pub fn StallWatch.observe(edit self, sample: Sample, target: ThreadCount) {
  @follow_jam(sample, target)
  @follow_pace(sample, target)
  is_silent = sample.completed == 0 and not sample.overran and not sample.keeps_up()
  if is_silent { @silence += 1 } else { @silence = 0 }

  // If it forgot that the jobs are slow, each burst of them would be a stall and add a thread.
  if sample.keeps_up() and not sample.overran and @pace is :quick { @reset_patience() }
}

fn StallWatch.follow_jam(edit self, sample: Sample, target: ThreadCount) {
  under_way = sample.running + sample.blocked
  has_started = sample.completed + under_way > @under_way
  @under_way = under_way
  if has_started or sample.running < target or sample.waiting == 0 {
    (@jam, @descent) = (:clear, none)
    return
  }

  match @jam {
    :clear => if sample.running > target { @jam = :lasted(1) }
    :lasted(samples) => @jam = :lasted(samples.plus_capped(1))
    :being_relieved => {}
  }
}

fn StallWatch.follow_pace(edit self, sample: Sample, target: ThreadCount) {
  if @pace is :slow(streak) {
    @pace = :slow(if sample.completed > 0 { streak.plus_capped(1) } else { 0 })
  }

  // More jobs ran than the target allows, so their number says nothing about their length.
  if sample.overran { return }
  if sample.completed > target + sample.blocked {
    @pace = :quick
  } else if sample.completed > 0 and @silence > 0 and not sample.keeps_up() {
    @pace = :slow(1)
  }
}

fn Pace.is_quick_succession(self) -> Bool { self is not :slow(streak) or streak >= quick_streak }

// Notes that the target was raised for a stall, and whether that was enough for a job to start.
pub fn StallWatch.note_relief(edit self, has_room: Bool) {
  @descent = none
  if has_room {
    (@silence, @jam) = (0, :clear)

    // The jobs may only be long, so it waits twice as long before the next.
    @patience = doubled(@patience)
  } else {
    @jam = :being_relieved
  }
}

// Notes the longest silence in a whole measurement. Long jobs leave long gaps between completions,
// and those aren't stalls.
pub fn StallWatch.learn_patience(edit self, longest_silence: Size) {
  @patience = max(doubled(longest_silence), least_patience)
}

pub fn StallWatch.reset_patience(edit self) { @patience = least_patience }

// Notes that the controller has lowered the target. A jam that's already under way keeps the limit
// that it began with.
pub fn StallWatch.begin_descent(edit self, from: ThreadCount) {
  if @jam is :clear {
    @descent = Descent { from, was_quick_succession: @pace.is_quick_succession() }
  }
}

pub fn StallWatch.is_descending(self) -> Bool { @descent is not none }

pub fn StallWatch.forget_descent(edit self) { @descent = none }

pub spec fn StallWatch.without_descent(self) -> StallWatch { StallWatch { ..self, descent: none } }

// A number of samples that's too large to count is as good as forever.
fn doubled(samples: Size) -> Size { samples.plus_capped(samples) }

// A thread pool that finds its own size.
//
//     locked port Jobs = pool.Pool<Job>
//
//     with Jobs = pool.Pool<Job>.new() {
//       pool.run(Jobs, handle: handle_job, hand_back: save_for_later, body: () => {
//         Jobs.submit(Job { … })
//         _ = pool.wait_until_idle(Jobs, 10s)
//       })
//     }

pub module

must only panic explicitly

// state.stet has what the threads share, and steps/ has its methods, by topic. threads.stet has
// what each thread does with them.
part state, threads
part steps/lifecycle, steps/submitting, steps/jobs, steps/blocking, steps/workers, steps/dispatch
part steps/lateness, steps/ceiling, steps/low_memory, steps/sampling, steps/stats, steps/resizes

import cores
import net { ThisCore }
import serving
import tasks { Notify }
import ./backlog { Backlog, BatchSize, Queued, Taken }
import ./controller { Controller, Sample }
import ./history { History }
import ./memory { Memory, ProcessMemory }
import ./pager { Pager }
import ./roster { Roster, ThreadId, thread_id_count }
import ./settings

pub const most_threads: Int = settings.most_threads

pub type Settings = settings.Settings
pub type ThreadCount = settings.ThreadCount
pub type Period = settings.Period
pub type SpinTime = settings.SpinTime
pub type WaitLimit = settings.WaitLimit
pub type Refused<Job> = backlog.Refused<Job>
pub type RefusalReason = backlog.RefusalReason
pub type Resize = history.Resize
pub type Cause = history.Cause

// The system wouldn't start the pool's first thread. No job was accepted, and `body` wasn't called.
pub data NoThreads {}

NoThreads is Shown {
  fn text(self) -> LogLine { "the pool couldn't start a thread" }
}

// A ceiling was refused, since it's outside the limits in the pool's settings.
pub data BadCeiling { ceiling: Int, min_threads: Int, max_threads: Int }

BadCeiling is Shown {
  fn text(self) -> LogLine {
    "the pool's ceiling has to be from {@min_threads} to {@max_threads}, and not {@ceiling}"
  }
}

// Runs the pool for as long as `body` lasts, and then returns or fails as `body` did. Meanwhile any
// thread may submit jobs, and workers lend each one to `handle`, oldest first. A panic in
// `handle` is logged, and ends only that job, unless it's in an `edit self` method of a locked port
// or inside `atomic`. That ends the program and loses the waiting jobs, so change shared state with
// `shared_state.change`. A panic in `body` does the same, unless it's inside `tasks.isolated`.
//
// Jobs go on waiting while there's no memory to start them. Don't have `handle` say `take`, or each
// call begins by copying its job, which may not fit.
//
// When `body` ends, the pool stops accepting jobs, and waits for the running ones to finish. It
// then calls `hand_back` once with those that never started, oldest first, even if there are none.
// If that call fails, so does this one. To have every job run, end `body` with `wait_until_idle`.
//
// A cancel or a deadline also closes the pool, and ends the waits of the running jobs. `hand_back`
// can then go on waiting until 5 s after the cancel, or for longer inside `tasks.uncanceled`.
//
// Only main's own task can call this.
pub fn run<Job: Owned, R: Copy + Owned, E: Copy>(
  pool: port Pool<Job>,
  handle: concurrent fn(Job),
  hand_back: fn(take List<Job>) fails E,
  body: concurrent fn() -> R fails E,
) -> R fails NoThreads | E uses tasks, Clock {
  ending = run_threads(pool, handle, body) else fail NoThreads {}

  // Otherwise, after a cancel, an attempt to save the jobs would do nothing.
  as_cleanup(() => hand_back(pool.take_unstarted()))
  match take ending {
    :returned(result) => result
    :failed(failure) => fail failure
  }
}

// Calls `wait`, and meanwhile counts this job as blocked, so that a stand-in may run other jobs.
// Put it around whatever leaves the processor unused, such as a query or a sleep. Calls may nest,
// and outside a job it only calls `wait`.
//
// Put a `tasks.isolated` of your own inside this call. If it's outside, and stops `wait`, the job
// counts as blocked until it ends.
pub fn blocking<Job: Owned, R: Owned, E>(pool: port Pool<Job>, wait: fn() -> R fails E) -> R fails E
    uses tasks {
  id = this_thread()
  if pool.block(id) is some(stand_in) { wake(stand_in) }
  result = wait() catch failure {
    pool.unblock(id)
    fail failure
  }

  pool.unblock(id)
  result
}

// Waits until no job is waiting or under way, and returns true. Returns false if `timeout` runs out
// first, or the caller is canceled. Don't call it from a job, which would be waiting for itself.
pub fn wait_until_idle<Job: Owned>(pool: port Pool<Job>, timeout: Duration = forever) -> Bool
    uses tasks {
  pool.idle_signal().wait_until(timeout, () => pool.is_idle())
}

// All that the pool's threads share, behind one lock. Each method is one short step that can't
// wait. Submitting a job takes the lock once, and so does finishing one and taking the next.

part of pool

const jobs_per_batch = 256

// What the next sample needs to know of the time since the last one.
data Interval {
  // How many jobs had ended when it began.
  ended_before: Size = 0,
  // Whether the backlog has been empty in it, or too full for a job.
  ran_dry: Bool = true,
  overflowed: Bool = false,
  // Whether a late job has started beyond the target in it.
  overran: Bool = false,
}

pub port type Pool<Job: Owned> {
  settings: Settings,
  backlog: Backlog<Job>,
  internal readonly roster: Roster,
  controller: Controller,
  resizes: History,
  panicked: Size = 0,
  interval: Interval = Interval {},
  // Each thread has its own, so that waking one leaves the others asleep.
  worker_signals: List<Notify>,
  supervisor_signal: Notify,
  pager: Pager,
  went_idle: Notify,
  // The runtime keeps the threads of retired workers for the next ones, until the pool shuts down.
  retired_threads: [Bool; thread_id_count] = [false; thread_id_count],
}
  // The workers and the target keep to the limits that the user set.
  claim @roster.ceiling <= @settings.max_threads and @backlog.limit == @settings.max_waiting
  claim @backlog.waits.late_after == @settings.late_after
  claim @controller.minimum == @settings.min_threads
    and @controller.maximum == @roster.wanted_ceiling

  claim every method except [set_ceiling] {
    @roster.wanted_ceiling == old @roster.wanted_ceiling and @roster.ceiling <= old @roster.ceiling
  }

  // So does the history.
  claim @resizes.limit == @settings.history_limit

  // Each job that has left the backlog to be run is with a worker, or has ended.
  claim @completed() >= 0 and @interval.ended_before <= @completed() + @panicked
  claim every method { @settings == old @settings }

  // Most of the counts are worked out from others. So these tie each to the steps that it's meant
  // to count, and each of those steps says what it adds.
  claim every method except [submit] { @backlog.accepted() == (old self).backlog.accepted() }
  claim every method except [take_unstarted] { @backlog.handed_back == old @backlog.handed_back }
  claim every method except [abort_job] { @panicked == old @panicked }
  claim every method except [next_job, complete_job] { @completed() == (old self).completed() }

  // The pool never grows while nothing is waiting.
  claim every method {
    if (old self).backlog.size() == 0 {
      @roster.size() <= (old self).roster.size() and @controller.target <= old @controller.target
    }
  }

  // Each change of size or ceiling adds one entry to the history, which explains it. Nothing else
  // does.
  claim every method {
    if @roster.size() != (old self).roster.size()
        or @controller.target != old @controller.target
        or @roster.ceiling != old @roster.ceiling
        or @roster.wanted_ceiling != old @roster.wanted_ceiling {
      @resizes.count == old @resizes.count + 1
        and @resizes.latest() is some(entry)
        and explains(entry, old self, self)
    } else {
      identical(@resizes, old @resizes)
    }
  }

  // Only these put a job in the backlog or take one out, and each says which.
  claim every method except [submit, next_job, put_back, take_unstarted] {
    identical(@backlog.waiting(), (old self).backlog.waiting())
  }

  claim every method except [open, close] { @backlog.is_open == old @backlog.is_open }
  claim every method {
    if (old self).is_dispatched() { @is_dispatched() }
  }

  // Nothing that the next sample needs is forgotten before it's taken.
  claim every method except [open, take_sample, begin_interval] {
    @interval.ended_before == old @interval.ended_before
      and (@interval.ran_dry or not old @interval.ran_dry)
  }

  claim every method except [submit, open, take_sample, begin_interval] {
    @interval.overflowed == old @interval.overflowed
  }

  claim every method except [next_job, open, take_sample, begin_interval] {
    @interval.overran == old @interval.overran
  }

  // The supervisor is told of each alarm that it didn't set itself.
  claim every method except [reserve_worker, attend_to_late_job] {
    @pager.alarm is none or @pager.alarm == old @pager.alarm or @pager.is_called
  }

  // Nobody would wake a worker that slept in a closed pool.
  claim @backlog.is_open or @roster.parked.size == 0

  // Nor may one sleep while there are too many, or it would hold the ceiling up.
  claim not @roster.has_surplus() or @roster.parked.size == 0

  // Each thread goes on waiting on the signal that it was given.
  claim @worker_signals.size == thread_id_count
  claim every method {
    @worker_signals == old @worker_signals
      and @supervisor_signal == old @supervisor_signal
      and @went_idle == old @went_idle
  }

claim never uses Roster.unpark_latest except [
  Roster.call,
  Roster.unpark_all,
  Pool.attend_to_late_job,
]

claim never uses Roster.unpark_all except [Pool.close, Pool.set_ceiling]

// The answer to the supervisor when it asks for a worker to start.
internal type Staffing = reserved | no_memory | done

pub fn Pool.new(settings: Settings = Settings {}) -> Pool<Job> uses tasks {
  claim result.settings == settings and result.backlog.accepted() == 0 and result.is_dispatched()
  claim result.completed() == 0 and result.panicked == 0 and result.backlog.handed_back == 0
  claim result.roster.wanted_ceiling == settings.max_threads

  new_pool(settings, jobs_per_batch)
}

fn new_pool<Job: Owned>(settings: Settings, batch_size: BatchSize) -> Pool<Job> {
  Pool {
    settings,
    backlog: Backlog.new(settings.max_waiting, batch_size, settings.late_after),
    roster: Roster.new(settings.max_threads),
    controller: Controller.new(settings.min_threads, settings.max_threads, settings.first_target()),
    resizes: History.new(settings.history_limit),
    worker_signals: List.filled_by(thread_id_count, _ => Notify.new()),
    supervisor_signal: Notify.new(),
    pager: Pager.new(),
    went_idle: Notify.new(),
  }
}

// This isn't stored, so that going from one job to the next changes nothing but the backlog.
fn Pool.completed(self) -> Int {
  @backlog.started() - @roster.running - @roster.blocked - @panicked
}

// Whether no job is waiting, running or blocked.
pub fn Pool.is_idle(self) -> Bool {
  claim result == (@backlog.accepted() == @completed() + @panicked + @backlog.handed_back)

  @backlog.is_empty() and @roster.running == 0 and @roster.blocked == 0
}

internal fn Pool.idle_signal(self) -> Notify { @went_idle }

internal fn Pool.settings(self) -> Settings { @settings }

// A step can't assume what its thread did before, since other threads' steps come in between.
fn out_of_turn(step: Str) -> never { panic("one of the pool's threads called {step} out of turn") }

internal fn Pool.open(edit self) uses tasks {
  claim @backlog.is_open

  @backlog.open()
  @retired_threads = [false; thread_id_count]
  @begin_interval()
  @dispatch()
}

internal fn Pool.is_open(self) -> Bool { @backlog.is_open }

// Stops accepting jobs and starting them, and wakes every thread so that it leaves.
internal fn Pool.close(edit self) uses tasks {
  claim not @backlog.is_open and wake(old @supervisor_signal) called
  claim every id: ThreadId { @roster.is_undisturbed(old @roster, id) }
  claim every id: ThreadId {
    if (old self).is_parked(id) { wake((old self).worker_signals[id]) called }
  }

  @backlog.close()
  @roster.unpark_all()
  @wake_called_workers()
  wake(@supervisor_signal)
}

internal fn Pool.take_unstarted(edit self) -> List<Job> uses tasks {
  claim identical(result[..], (old self).backlog.waiting().map(queued => queued.job))
  claim @backlog.size() == 0
  claim @backlog.handed_back == old @backlog.handed_back + result.size
  claim if @is_idle() { wake(old @went_idle) called }

  jobs = @backlog.hand_back()
  if @is_idle() { wake(@went_idle) }
  jobs
}

// Returns the signal that wakes this worker.
internal fn Pool.arrive(edit self, id: ThreadId) -> Notify {
  claim result == @worker_signals[id]

  if @roster.starting == 0 or @roster.activities[id] is not :absent { out_of_turn("arrive") }
  @roster.arrive(id)
  @retired_threads[id] = false
  @worker_signals[id]
}

internal fn Pool.is_parked(self, id: ThreadId) -> Bool { @roster.activities[id] is :parked }

// Returns true if the worker is no longer in the pool. It stays if it has just been called.
internal fn Pool.retire(edit self, id: ThreadId) -> Bool uses Clock, tasks {
  if not @roster.retire(id, @settings.min_threads) { return false }
  @retired_threads[id] = true
  @resizes.add(@entry_for(:retired))
  @dispatch()
  true
}

internal fn Pool.leave(edit self, id: ThreadId) uses Clock {
  if @backlog.is_open or @roster.activities[id] is not :looking { out_of_turn("leave") }
  @roster.leave(id)
  @resizes.add(@entry_for(:shut_down))
}

internal fn Pool.supervisor_signal(self) -> Notify { @supervisor_signal }

internal fn Pool.needs_supervisor(self) -> Bool { @pager.is_called or not @backlog.is_open }

// Says whether the supervisor is to start a worker, given how many there's memory for. It has to
// ask again until the answer is `done`, and then by the time of the alarm.
internal fn Pool.reserve_worker(edit self, most_workers: ThreadCount) -> Staffing
    uses Clock, tasks {
  spec is_affordable = (old self).roster.size() < most_workers
  spec is_needed = old @backlog.is_open
    and (old self).roster.needs_worker((old self).backlog.size(), old @controller.target)

  // No worker is added beyond those that there's memory for, and only that keeps a needed one back.
  claim if result is :reserved { @roster.size() <= most_workers }
  claim (result is :no_memory) == (is_needed and not is_affordable)
  claim before Pool.attend_to_late_job(_, answer, now) {
    answer == is_affordable and last Clock.monotonic returned time and time == now
  }

  claim result is not :done or (not is_needed and Pool.attend_to_late_job returned false)
  claim @roster.starting == old @roster.starting + Int(result is :reserved)
  claim every id: ThreadId { @roster.is_undisturbed(old @roster, id) }

  can_add_thread = @roster.size() < most_workers
  if not @backlog.is_open or not @roster.needs_worker(@backlog.size(), @controller.target) {
    return if @attend_to_late_job(can_add_thread, Clock.monotonic()) { :reserved } else { :done }
  }

  if not can_add_thread {
    @pager.expect_return()
    return :no_memory
  }

  // The supervisor is about to ask again, so no submit has to wake it.
  @pager.call()
  @roster.reserve()
  cause: Cause = if @roster.size() > @controller.target { :stand_in } else { :started }
  @resizes.add(@entry_for(cause))
  :reserved
}

internal fn Pool.has_retired_thread(self) -> Bool { @retired_threads.has(true) }

internal fn Pool.unreserve_worker(edit self) uses Clock {
  if @roster.starting == 0 { out_of_turn("unreserve_worker") }
  @roster.unreserve()
  @pager.expect_return()
  @resizes.add(@entry_for(:start_refused))
}

// Tells the controller what has happened since the last sample, which was `elapsed` ago.
internal fn Pool.take_sample(edit self, elapsed: Period, has_memory: Bool) uses Clock, tasks {
  claim has_memory or @controller.target == old @controller.target
  claim before Controller.observe(_, sample) {
    sample.elapsed == elapsed
      and sample.completed == (old self).completed() + old @panicked - old @interval.ended_before
      and sample.waiting == (old self).backlog.size()
      and sample.blocked == old @roster.blocked
      and sample.running == old @roster.running
      and sample.overran == old @interval.overran
      and sample.ran_dry == old @interval.ran_dry
      and sample.overflowed == old @interval.overflowed
  }

  // The next sample starts from here.
  claim if @backlog.is_open {
    @interval.ended_before == @completed() + @panicked
      and @interval.ran_dry == (@backlog.size() == 0)
      and not @interval.overflowed
      and not @interval.overran
  }

  claim if @backlog.is_open { Pool.wake_called_workers called }

  // However busy the pool is, it frees the room that a past burst took.
  claim if @backlog.is_open { Backlog.trim_to_recent_use called }

  if not @backlog.is_open { return }
  @wake_called_workers()
  sample = Sample {
    elapsed,
    completed: @completed() + @panicked - @interval.ended_before,
    waiting: @backlog.size(),
    blocked: @roster.blocked,
    running: @roster.running,
    ran_dry: @interval.ran_dry,
    overflowed: @interval.overflowed,
    overran: @interval.overran,
  }

  @begin_interval()
  @backlog.trim_to_recent_use()

  // Jobs that are waiting for memory would look like a stall, and no thread would help them.
  if not has_memory { return }
  change = @controller.observe(sample) else return
  @resizes.add(@entry_for(:retargeted(change)))
  @dispatch()
}

fn Pool.begin_interval(edit self) {
  @interval = Interval { ended_before: @completed() + @panicked, ran_dry: @backlog.size() == 0 }
}

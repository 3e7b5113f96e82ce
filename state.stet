// All that the pool's threads share, behind one lock, and the rules that every step has to keep.
// Each method, in steps/, is one short step that can't wait. Submitting a job takes the lock once,
// and so does finishing one and taking the next.

part of pool

const jobs_per_batch = 256

pub port type Pool<Job: Owned> {
  settings: Settings,
  backlog: Backlog<Job>,
  internal readonly roster: Roster,
  controller: Controller,
  resizes: History,
  panicked: Size = 0,
  interval: Interval = Interval {},
  // Each thread has its own, so that waking one leaves the others asleep.
  worker_signals: List<Notify>,
  supervisor_signal: Notify,
  pager: Pager,
  went_idle: Notify,
  // The runtime keeps the threads of retired workers for the next ones, until the pool shuts down.
  retired_threads: [Bool; thread_id_count] = [false; thread_id_count],
}
  // The workers and the target keep to the limits that the user set.
  claim @roster.ceiling <= @settings.max_threads and @backlog.limit == @settings.max_waiting
  claim @backlog.waits.late_after == @settings.late_after
  claim @controller.minimum == @settings.min_threads
    and @controller.maximum == @roster.wanted_ceiling

  claim every method except [set_ceiling] {
    @roster.wanted_ceiling == old @roster.wanted_ceiling and @roster.ceiling <= old @roster.ceiling
  }

  // So does the history.
  claim @resizes.limit == @settings.history_limit

  // Each job that has left the backlog to be run is with a worker, or has ended.
  claim @completed() >= 0 and @interval.ended_before <= @completed() + @panicked
  claim every method { @settings == old @settings }

  // Most of the counts are worked out from others. So these tie each to the steps that it's meant
  // to count, and each of those steps says what it adds.
  claim every method except [submit] { @backlog.accepted() == (old self).backlog.accepted() }
  claim every method except [take_unstarted] { @backlog.handed_back == old @backlog.handed_back }
  claim every method except [abort_job] { @panicked == old @panicked }
  claim every method except [next_job, complete_job] { @completed() == (old self).completed() }

  // The pool never grows while nothing is waiting.
  claim every method {
    if (old self).backlog.size() == 0 {
      @roster.size() <= (old self).roster.size() and @controller.target <= old @controller.target
    }
  }

  // Each change of size or ceiling adds one entry to the history, which explains it. Nothing else
  // does.
  claim every method {
    if @roster.size() != (old self).roster.size()
        or @controller.target != old @controller.target
        or @roster.ceiling != old @roster.ceiling
        or @roster.wanted_ceiling != old @roster.wanted_ceiling {
      @resizes.count == old @resizes.count + 1
        and @resizes.latest() is some(entry)
        and explains(entry, old self, self)
    } else {
      identical(@resizes, old @resizes)
    }
  }

  // Only these put a job in the backlog or take one out, and each says which.
  claim every method except [submit, next_job, put_back, take_unstarted] {
    identical(@backlog.waiting(), (old self).backlog.waiting())
  }

  claim every method except [open, close] { @backlog.is_open == old @backlog.is_open }
  claim every method {
    if (old self).is_dispatched() { @is_dispatched() }
  }

  // Nothing that the next sample needs is forgotten before it's taken.
  claim every method except [open, take_sample, begin_interval] {
    @interval.ended_before == old @interval.ended_before
      and (@interval.ran_dry or not old @interval.ran_dry)
  }

  claim every method except [submit, open, take_sample, begin_interval] {
    @interval.overflowed == old @interval.overflowed
  }

  claim every method except [next_job, open, take_sample, begin_interval] {
    @interval.overran == old @interval.overran
  }

  // The supervisor is told of each alarm that it didn't set itself.
  claim every method except [reserve_worker, attend_to_late_job] {
    @pager.alarm is none or @pager.alarm == old @pager.alarm or @pager.is_called
  }

  // Nobody would wake a worker that slept in a closed pool.
  claim @backlog.is_open or @roster.parked.size == 0

  // Nor may one sleep while there are too many, or it would hold the ceiling up.
  claim not @roster.has_surplus() or @roster.parked.size == 0

  // Each thread goes on waiting on the signal that it was given.
  claim @worker_signals.size == thread_id_count
  claim every method {
    @worker_signals == old @worker_signals
      and @supervisor_signal == old @supervisor_signal
      and @went_idle == old @went_idle
  }

pub fn Pool.new(settings: Settings = Settings {}) -> Pool<Job> uses tasks {
  claim result.settings == settings and result.backlog.accepted() == 0 and result.is_dispatched()
  claim result.completed() == 0 and result.panicked == 0 and result.backlog.handed_back == 0
  claim result.roster.wanted_ceiling == settings.max_threads

  new_pool(settings, jobs_per_batch)
}

fn new_pool<Job: Owned>(settings: Settings, batch_size: BatchSize) -> Pool<Job> {
  Pool {
    settings,
    backlog: Backlog.new(settings.max_waiting, batch_size, settings.late_after),
    roster: Roster.new(settings.max_threads),
    controller: Controller.new(settings.min_threads, settings.max_threads, settings.first_target()),
    resizes: History.new(settings.history_limit),
    worker_signals: List.filled_by(thread_id_count, _ => Notify.new()),
    supervisor_signal: Notify.new(),
    pager: Pager.new(),
    went_idle: Notify.new(),
  }
}

// This isn't stored, so that going from one job to the next changes nothing but the backlog.
fn Pool.completed(self) -> Int {
  @backlog.started() - @roster.running - @roster.blocked - @panicked
}

internal fn Pool.settings(self) -> Settings { @settings }

// A step can't assume what its thread did before, since other threads' steps come in between.
fn out_of_turn(step: Str) -> never { panic("one of the pool's threads called {step} out of turn") }

// Opening the pool, telling when it's idle, and shutting it down.

part of pool

internal fn Pool.open(edit self) uses tasks {
  claim @backlog.is_open

  @backlog.open()
  @retired_threads = [false; thread_id_count]
  @begin_interval()
  @dispatch()
}

internal fn Pool.is_open(self) -> Bool { @backlog.is_open }

// Whether no job is waiting, running or blocked.
pub fn Pool.is_idle(self) -> Bool {
  claim result == (@backlog.accepted() == @completed() + @panicked + @backlog.handed_back)

  @backlog.is_empty() and @roster.running == 0 and @roster.blocked == 0
}

internal fn Pool.idle_signal(self) -> Notify { @went_idle }

// Stops accepting jobs and starting them, and wakes every thread so that it leaves.
internal fn Pool.close(edit self) uses tasks {
  claim not @backlog.is_open and wake(old @supervisor_signal) called
  claim every id: ThreadId { @roster.is_undisturbed(old @roster, id) }
  claim every id: ThreadId {
    if (old self).is_parked(id) { wake((old self).worker_signals[id]) called }
  }

  @backlog.close()
  @roster.unpark_all()
  @wake_called_workers()
  wake(@supervisor_signal)
}

internal fn Pool.take_unstarted(edit self) -> List<Job> uses tasks {
  claim identical(result[..], (old self).backlog.waiting().map(queued => queued.job))
  claim @backlog.size() == 0
  claim @backlog.handed_back == old @backlog.handed_back + result.size
  claim if @is_idle() { wake(old @went_idle) called }

  jobs = @backlog.hand_back()
  if @is_idle() { wake(@went_idle) }
  jobs
}

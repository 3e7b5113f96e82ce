// How workers come and go. The supervisor reserves each one, and starts its thread. That arrives,
// and later retires, or leaves at shutdown. ceiling.stet has the third way to go.

part of pool

// The answer to the supervisor when it asks for a worker to start.
internal type Staffing = reserved | no_memory | done

internal fn Pool.supervisor_signal(self) -> Notify { @supervisor_signal }

internal fn Pool.needs_supervisor(self) -> Bool { @pager.is_called or not @backlog.is_open }

// Says whether the supervisor is to start a worker, given how many there's memory for. It has to
// ask again until the answer is `done`, and then by the time of the alarm.
internal fn Pool.reserve_worker(edit self, most_workers: ThreadCount) -> Staffing
    uses Clock, tasks {
  spec is_affordable = (old self).roster.size() < most_workers
  spec is_needed = old @backlog.is_open
    and (old self).roster.needs_worker((old self).backlog.size(), old @controller.target)

  // No worker is added beyond those that there's memory for, and only that keeps a needed one back.
  claim if result is :reserved { @roster.size() <= most_workers }
  claim (result is :no_memory) == (is_needed and not is_affordable)
  claim before Pool.attend_to_late_job(_, answer, now) {
    answer == is_affordable and last Clock.monotonic returned time and time == now
  }

  claim result is not :done or (not is_needed and Pool.attend_to_late_job returned false)
  claim @roster.starting == old @roster.starting + Int(result is :reserved)
  claim every id: ThreadId { @roster.is_undisturbed(old @roster, id) }

  can_add_thread = @roster.size() < most_workers
  if not @backlog.is_open or not @roster.needs_worker(@backlog.size(), @controller.target) {
    return if @attend_to_late_job(can_add_thread, Clock.monotonic()) { :reserved } else { :done }
  }

  if not can_add_thread {
    @pager.expect_return()
    return :no_memory
  }

  // The supervisor is about to ask again, so no submit has to wake it.
  @pager.call()
  @roster.reserve()
  cause: Cause = if @roster.size() > @controller.target { :stand_in } else { :started }
  @resizes.add(@entry_for(cause))
  :reserved
}

internal fn Pool.has_retired_thread(self) -> Bool { @retired_threads.has(true) }

internal fn Pool.unreserve_worker(edit self) uses Clock {
  if @roster.starting == 0 { out_of_turn("unreserve_worker") }
  @roster.unreserve()
  @pager.expect_return()
  @resizes.add(@entry_for(:start_refused))
}

// Returns the signal that wakes this worker.
internal fn Pool.arrive(edit self, id: ThreadId) -> Notify {
  claim result == @worker_signals[id]

  if @roster.starting == 0 or @roster.activities[id] is not :absent { out_of_turn("arrive") }
  @roster.arrive(id)
  @retired_threads[id] = false
  @worker_signals[id]
}

internal fn Pool.is_parked(self, id: ThreadId) -> Bool { @roster.activities[id] is :parked }

// Returns true if the worker is no longer in the pool. It stays if it has just been called.
internal fn Pool.retire(edit self, id: ThreadId) -> Bool uses Clock, tasks {
  if not @roster.retire(id, @settings.min_threads) { return false }
  @retired_threads[id] = true
  @resizes.add(@entry_for(:retired))
  @dispatch()
  true
}

internal fn Pool.leave(edit self, id: ThreadId) uses Clock {
  if @backlog.is_open or @roster.activities[id] is not :looking { out_of_turn("leave") }
  @roster.leave(id)
  @resizes.add(@entry_for(:shut_down))
}

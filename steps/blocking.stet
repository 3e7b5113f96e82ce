// A job's steps into and out of `blocking`.

part of pool

// Returns the signal of a stand-in that the caller has to wake. That takes a system call, which
// would hold up every thread if it were made here, and the stand-in might then take the core from
// the thread that has the lock.
internal fn Pool.block(edit self, id: ThreadId) -> Notify? uses tasks {
  claim every other: ThreadId {
    if (old self).is_parked(other) and not @is_parked(other) { result == @worker_signals[other] }
  }

  // The job stops counting toward the target, and no other is affected.
  claim @roster.running == old @roster.running - Int((old self).roster.is_running(id))
  claim @roster.blocking_calls(id)
    == (old self).roster.blocking_calls(id) + Int((old self).roster.has_job(id))

  claim every other: ThreadId {
    if other == id and (old self).roster.has_job(id) {
      @roster.activities[id] is :blocked(_)
    } else {
      @roster.is_undisturbed(old @roster, other)
    }
  }

  @roster.block(id)
  stand_in = @roster.call(@backlog.size(), @controller.target)
  @dispatch()
  @worker_signals[try stand_in]
}

internal fn Pool.unblock(edit self, id: ThreadId) uses tasks {
  // A job counts toward the target again when its last blocking call ends, and not before.
  claim if (old self).roster.has_job(id) {
    @roster.is_running(id) == ((old self).roster.blocking_calls(id) <= 1)
  }

  claim @roster.blocking_calls(id) == max((old self).roster.blocking_calls(id) - 1, 0)

  @roster.unblock(id)
  @set_alarm()
}

// A worker's steps in taking a job, and in reporting how it ended.

part of pool

// The answer to a worker that asks for a job. After `stop`, it's parked, or the pool has closed or
// has too many workers.
internal type Next<Job> = job(Taken<Job>) | ask_again | wait_for_memory | stop

// Counts the worker's last job as completed, if it had one, and returns its next. If there's none
// that it may run, it's parked, unless it's about to leave or may linger. Without
// the memory to run one, the jobs go on waiting, and the worker stays awake to ask again.
//
// The worker reads the clock, so that the other threads aren't kept waiting for the lock meanwhile.
internal fn Pool.next_job(
  edit self,
  id: ThreadId,
  may_linger: Bool,
  has_memory: Bool,
  now: MonotonicTime,
) -> Next<Job> uses tasks {
  spec others_running = old @roster.running - Int((old self).roster.is_running(id))
  spec has_room = others_running < old @controller.target
  spec workers_fit = (old self).roster.size() <= old @roster.wanted_ceiling
  spec is_allowed = workers_fit and (has_room or (old self).has_late_job(now))
  spec could_run = old @backlog.is_open and (old self).backlog.size() > 0 and is_allowed

  // A worker that's awake gets a job exactly when one could run, and there's memory for it.
  claim (result is :job(_)) == (could_run and not (old self).is_parked(id) and has_memory)
  claim (result is :wait_for_memory)
    == (could_run and not (old self).is_parked(id) and not has_memory)

  // No job starts after the pool has closed, or goes uncounted.
  claim if result is :job(_) { @backlog.is_open and @roster.is_running(id) }

  // Nor does any job start beyond the ceiling that was last set, even while that's held.
  claim if result is :job(_) { @roster.running + @roster.blocked <= @roster.wanted_ceiling }

  // Only a late job puts the pool over its target.
  claim if result is :job(taken) and @roster.running > @controller.target {
    @settings.late_after is some(limit) and now - taken.accepted_at >= limit
  }

  claim @interval.overran == (old @interval.overran or (result is :job(_) and not has_room))
  claim result is :job(_) or @roster.activities[id] is :looking | :parked
  claim every other: ThreadId { other == id or @roster.is_undisturbed(old @roster, other) }

  // A worker that's sent to sleep is one that can be called again.
  claim (result is :stop) == (@is_parked(id) or not @backlog.is_open or not workers_fit)
  claim if result is :ask_again { may_linger and @roster.looking == 1 }

  claim if result is :job(taken) {
    identical((old self).backlog.waiting(), [taken.queued()] + @backlog.waiting())
      and taken.waited == now - taken.accepted_at
  } else {
    identical((old self).backlog.waiting(), @backlog.waiting())
  }

  claim @completed() == (old self).completed() + Int((old self).roster.has_job(id))

  // A worker that goes straight from one job to the next changes nothing in the roster.
  if has_memory
      and @roster.is_running(id)
      and @roster.running <= @controller.target
      and not @roster.has_surplus()
      and @backlog.is_open {
    if take_job(edit @backlog, edit @interval.ran_dry, now) is some(taken) { return :job(taken) }
  }

  if @roster.activities[id] is :absent { out_of_turn("next_job") }
  @complete_job(id)
  if not @backlog.is_open or @is_parked(id) or @roster.has_surplus() { return :stop }
  if @roster.running < @controller.target or @backlog.late_wait(now) is not none {
    if not has_memory and not @backlog.is_empty() {
      @backlog.free_all_spare_room()
      return :wait_for_memory
    }

    if take_job(edit @backlog, edit @interval.ran_dry, now) is some(taken) {
      @roster.begin_job(id)
      if @roster.running > @controller.target { @interval.overran = true }
      @dispatch()
      return :job(taken)
    }

    if may_linger and @roster.looking == 1 { return :ask_again }
  }

  @roster.park(id)
  @set_alarm()
  :stop
}

// This is only half of a step, so it isn't a method, which would have to keep the pool's claims.
fn take_job<Job: Owned>(
  edit jobs: Backlog<Job>,
  edit ran_dry: Bool,
  now: MonotonicTime,
) -> Taken<Job>? {
  claim (result is none) == ((old jobs).size() == 0)
  claim if result is some(taken) {
    identical((old jobs).waiting(), [taken.queued()] + jobs.waiting())
      and jobs.started() == (old jobs).started() + 1
      and taken.waited == now - taken.accepted_at
  } else {
    identical(jobs, old jobs)
  }

  // The sample has to know if this emptied the backlog, or the pool might grow though it keeps up.
  claim ran_dry == (old ran_dry or (result is not none and jobs.size() == 0))

  taken = try jobs.take_oldest(now)
  if jobs.is_empty() { ran_dry = true }
  taken
}

internal fn Pool.complete_job(edit self, id: ThreadId) uses tasks {
  claim @completed() == (old self).completed() + Int((old self).roster.has_job(id))
  claim @roster.running == old @roster.running - Int((old self).roster.is_running(id))
  claim if @is_idle() and not (old self).is_idle() { wake(old @went_idle) called }

  if not @roster.end_job(id) { return }
  if @is_idle() { wake(@went_idle) }
}

// Counts the worker's job as having panicked. It isn't run again.
internal fn Pool.abort_job(edit self, id: ThreadId) uses tasks {
  claim @panicked == old @panicked + Int((old self).roster.has_job(id))
  claim if @is_idle() and not (old self).is_idle() { wake(old @went_idle) called }

  if not @roster.end_job(id) { return }
  @panicked += 1
  @wake_called_workers()
  if @is_idle() { wake(@went_idle) }
}

// Takes back a job whose handler was never called. It waits again, ahead of the younger ones.
internal fn Pool.put_back(edit self, id: ThreadId, take taken: Taken<Job>) uses tasks {
  spec place = (old self).backlog.older_than((old taken).number)
  spec before = (old self).backlog.waiting()

  claim identical(@backlog.waiting(), before[..place] + [(old taken).queued()] + before[place..])

  if not @roster.end_job(id) { out_of_turn("put_back") }
  @backlog.put_back(taken)
  @pager.cancel_alarm()
  @dispatch()
}

// Starting a job beyond the target once it has waited `late_after`. A worker that's awake takes a
// late job by itself. If none is, the supervisor has an alarm for it, and then finds it a worker.

part of pool

// Whether only the target would keep a waiting job from starting, with no worker about to ask.
fn Pool.is_holding_back(self) -> Bool {
  @backlog.is_open
    and @roster.running >= @controller.target
    and @roster.running + @roster.blocked < @roster.ceiling
    and @roster.looking + @roster.starting == 0
}

// Has the supervisor look when the oldest job becomes late, unless something else will.
fn Pool.set_alarm(edit self) {
  claim @is_watched()
  claim if @pager.alarm != old @pager.alarm {
    @pager.is_called and wake(old @supervisor_signal) called and @is_alarm_for_oldest()
  }

  if @settings.late_after is none or @pager.alarm is not none or not @is_holding_back() { return }

  // The supervisor may be pausing after a refused thread, which only an idle worker should cut
  // short.
  if @pager.is_called and @roster.parked.size == 0 { return }
  due = @backlog.late_at() else return
  @pager.call_with_alarm(due)
  wake(@supervisor_signal)
}

internal fn Pool.alarm(self) -> MonotonicTime? { @pager.alarm }

// Finds a worker for the oldest job if it's late, and returns true if that's a new one. Otherwise
// the supervisor can rest, with an alarm for when to look again.
//
// Only one worker is on its way at a time, so a late job can't add two. Once that one has its job,
// it sets the alarm for the next.
fn Pool.attend_to_late_job(edit self, can_add_thread: Bool, now: MonotonicTime) -> Bool {
  proved require not @backlog.is_open
    or not @roster.needs_worker(@backlog.size(), @controller.target)

  spec is_due = (old self).is_holding_back() and (old self).has_late_job(now)
  spec has_idle_worker = old @roster.parked.size > 0

  // A late job gets an idle worker if there is one, and otherwise a new one if there's memory.
  claim result == (is_due and not has_idle_worker and can_add_thread)
  claim @roster.starting == old @roster.starting + Int(result)
  claim @roster.looking == old @roster.looking + Int(is_due and has_idle_worker)
  claim every id: ThreadId { @roster.is_undisturbed(old @roster, id) }
  claim every id: ThreadId {
    if (old self).is_parked(id) and not @is_parked(id) {
      wake((old self).worker_signals[id]) called
    }
  }

  claim if result {
    @resizes.latest() is some(entry)
      and entry.cause is :late_job(waited)
      and waited == now - @backlog.waiting()[0].accepted_at
  }

  // If the job is still held back, the supervisor looks again as it becomes late, or soon for
  // memory.
  claim if @is_holding_back() and @backlog.size() > 0 and @settings.late_after is not none {
    if is_due { @pager.alarm == now + 10ms } else { @is_alarm_for_oldest() }
  }

  // An alarm that has gone off doesn't stay set, which would make the supervisor spin.
  claim if @pager.alarm is some(due) { due > now or due == MonotonicTime.distant_future() }

  // An alarm that's still to come is kept, so that the next submit needn't set one.
  if not @is_holding_back() {
    @pager.rest(alarm: @pager.pending_alarm(now))
    return false
  }

  waited = @backlog.late_wait(now) else {
    @pager.rest(alarm: @backlog.late_at() else @pager.pending_alarm(now))
    return false
  }

  if @roster.unpark_latest() is some(id) {
    wake(@worker_signals[id])
    @pager.rest(alarm: none)
    return false
  }

  if not can_add_thread {
    @pager.rest(alarm: now + retry_delay)
    return false
  }

  @pager.expect_return()
  @roster.reserve()
  @resizes.add(@entry_for(:late_job(waited)))
  true
}

// Whether a job is waiting that has waited `late_after` or longer.
spec fn Pool.has_late_job(self, now: MonotonicTime) -> Bool {
  @backlog.size() > 0
    and @settings.late_after is some(limit)
    and now - @backlog.waiting()[0].accepted_at >= limit
}

// Whether the supervisor is going to look at a job that's held back, if that can become late.
spec fn Pool.is_watched(self) -> Bool {
  needs_alarm = @settings.late_after is not none and @backlog.size() > 0 and @is_holding_back()
  not needs_alarm or @pager.alarm is not none or @pager.is_called
}

spec fn Pool.is_alarm_for_oldest(self) -> Bool {
  @backlog.size() > 0
    and @settings.late_after is some(limit)
    and @pager.alarm == @backlog.waiting()[0].accepted_at + limit
}

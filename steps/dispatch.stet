// Seeing that a job which could run has a thread on its way to it.

part of pool

// `is_dispatched` counts on the workers that have been called, so each has to be woken. Only these
// steps call one, and each has a claim about its wake.
claim never uses Roster.call except [Pool.dispatch, Pool.block]

claim never uses Roster.unpark_latest except [
  Roster.call,
  Roster.unpark_all,
  Pool.attend_to_late_job,
]

claim never uses Roster.unpark_all except [Pool.close, Pool.set_ceiling]

// Finds a worker for a job that could run now. Each method that may leave such a job ends with
// this.
fn Pool.dispatch(edit self) {
  claim @is_dispatched()
  claim every id: ThreadId { @roster.is_undisturbed(old @roster, id) }
  claim every id: ThreadId {
    if (old self).is_parked(id) and not @is_parked(id) {
      wake((old self).worker_signals[id]) called
    }
  }

  claim if @pager.is_called and not old @pager.is_called { wake(old @supervisor_signal) called }

  @set_alarm()

  // Counting the waiting jobs costs cache misses, so it's only done if the count could matter.
  if @roster.is_staffed(@controller.target) { return }
  if @roster.call(@backlog.size(), @controller.target) is some(id) { wake(@worker_signals[id]) }

  if not @pager.is_called and @roster.needs_worker(@backlog.size(), @controller.target) {
    @pager.call()
    wake(@supervisor_signal)
  }
}

// Whether all that `dispatch` does has been done.
spec fn Pool.is_dispatched(self) -> Bool {
  // The harm that this rules out is a job that could run, with no thread on its way to it.
  claim if result
      and @backlog.is_open
      and @backlog.size() > 0
      and @roster.running < @controller.target {
    @roster.looking > 0
      or @roster.starting > 0
      or @pager.is_called
      or @roster.running + @roster.blocked == @roster.ceiling
  }

  // Or a job that could become late, with no thread on its way and none due to look.
  claim if result
      and @backlog.is_open
      and @backlog.size() > 0
      and @settings.late_after is not none {
    @roster.looking > 0
      or @roster.starting > 0
      or @pager.is_called
      or @pager.alarm is not none
      or @roster.running + @roster.blocked == @roster.ceiling
  }

  waiting = @backlog.size()
  can_run = waiting > 0 and @roster.running < @controller.target
  is_worker_called = not can_run or @roster.looking > 0 or @roster.parked.size == 0
  is_start_requested = @pager.is_called or not @roster.needs_worker(waiting, @controller.target)
  not @backlog.is_open or (is_worker_called and is_start_requested and @is_watched())
}

// Makes up for a job that was stopped just after `block`, before it could wake its stand-in.
fn Pool.wake_called_workers(self) {
  claim every id: ThreadId {
    if @roster.activities[id] is :looking { wake(@worker_signals[id]) called }
  }

  if @roster.looking == 0 { return }
  for id, activity in @roster.activities {
    if activity is :looking { wake(@worker_signals[id]) }
  }
}

// A claim can't name `wake_all`, so every wake goes through this.
fn wake(signal: Notify) { signal.wake_all() }

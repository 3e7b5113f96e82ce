// Keeps track of what each worker is doing, and decides when to wake one or start another. It
// touches no thread itself.
//
// Two numbers come from outside. `waiting` is the number of jobs in the backlog, and `target` is
// how many jobs may run at once. A blocked worker doesn't count toward the target, which is what
// makes room for its stand-in, but it does count toward the ceiling.

// The number that the runtime gives a thread. It's used again after a worker has left.
pub type ThreadId = u8

// How many values a ThreadId has, which is the size of a table that has an item for each.
pub const thread_id_count = 256

// A worker that's `looking` has no job, and is about to ask for one. A job's blocking calls may
// nest or overlap, so `blocked` holds how many there are.
pub type Activity = absent | looking | running | blocked(Size) | parked

pub type Roster {
  pub readonly ceiling: Size,
  // The ceiling that was last set. If there were more workers than that, `ceiling` is held at their
  // number, and comes down to this as they go.
  pub readonly wanted_ceiling: Size,
  pub readonly activities: [Activity; thread_id_count] = [Activity.absent; thread_id_count],
  // A worker counts from the moment that it's decided on, before its thread has arrived.
  pub readonly starting: Size = 0,
  pub readonly looking: Size = 0,
  pub readonly running: Size = 0,
  pub readonly blocked: Size = 0,
  // The last to park is the first to be called, so those that aren't needed stay asleep and retire.
  pub readonly parked: List<ThreadId> = [],
}
  claim @starting + @activities.count(activity => activity is not :absent) <= @ceiling
  claim @ceiling == max(@wanted_ceiling, @starting + @looking + @running + @blocked + @parked.size)
  claim @activities.count(activity => activity is not :absent)
    == @looking + @running + @blocked + @parked.size
  claim @looking == @activities.count(activity => activity is :looking)
  claim @running == @activities.count(activity => activity is :running)
  claim @blocked == @activities.count(activity => activity is :blocked(_))
  claim every id: ThreadId {
    @parked.count(each => each == id) == Int(@activities[id] is :parked)
  }

  // `reserve` is the only way to grow.
  claim every pub method except [reserve] { @size() <= (old self).size() }
  claim every pub method except [set_ceiling] {
    @wanted_ceiling == old @wanted_ceiling and @ceiling <= old @ceiling
  }

  // A parked worker is asleep, so it can only be put to work by a step that says whom to wake.
  claim every pub method except [call, unpark_latest, unpark_all] {
    every id: ThreadId {
      if old @activities[id] is :parked { @activities[id] is :parked | :absent }
    }
  }

pub fn Roster.new(ceiling: Size) -> Roster {
  claim result.ceiling == ceiling and result.wanted_ceiling == ceiling and result.size() == 0

  Roster { ceiling, wanted_ceiling: ceiling }
}

pub fn Roster.set_ceiling(edit self, ceiling: Size) {
  claim identical(self, Roster { ..old self, wanted_ceiling: ceiling, ceiling: @ceiling })

  @ceiling = max(ceiling, @size())
  @wanted_ceiling = ceiling
}

// Whether there are more workers than the ceiling that was last set.
pub fn Roster.has_surplus(self) -> Bool { @ceiling > @wanted_ceiling }

pub fn Roster.size(self) -> Int {
  claim result == @starting + @activities.count(activity => activity is not :absent)

  @spare() + @running + @blocked
}

// The workers that have no job, and could take one.
fn Roster.spare(self) -> Int { @starting + @looking + @parked.size }

pub fn Roster.is_running(self, id: ThreadId) -> Bool { @activities[id] is :running }

pub spec fn Roster.has_job(self, id: ThreadId) -> Bool { @activities[id] is :running | :blocked(_) }

pub spec fn Roster.blocking_calls(self, id: ThreadId) -> Int {
  if @activities[id] is :blocked(calls) { calls } else { 0 }
}

// Whether a worker is doing what it was before, unless it was parked and has been called.
pub spec fn Roster.is_undisturbed(self, before: Roster, id: ThreadId) -> Bool {
  @activities[id] == before.activities[id]
    or (before.activities[id] is :parked and @activities[id] is :looking)
}

// Whether there's no worker to call or to start, however many jobs are waiting.
pub fn Roster.is_staffed(self, target: Size) -> Bool {
  @running >= target or (@looking > 0 and @running + @spare() >= target)
}

// Whether a job could run now, and none of the workers that we have can take it.
pub fn Roster.needs_worker(self, waiting: Int, target: Size) -> Bool {
  claim if waiting == 0 { not result }

  @running + @spare() < target and waiting > @spare() and @size() < @ceiling
}

// Counts a new worker, whose thread the caller starts.
pub fn Roster.reserve(edit self) {
  require @size() < @ceiling
  claim @size() == (old self).size() + 1

  @starting += 1
}

// Forgets a reserved worker whose thread couldn't be started.
pub fn Roster.unreserve(edit self) {
  require @starting > 0

  if @has_surplus() { @ceiling -= 1 }
  @starting -= 1
}

pub fn Roster.arrive(edit self, id: ThreadId) {
  require @starting > 0, @activities[id] is :absent

  @starting -= 1
  @looking += 1
  @activities[id] = :looking
}

pub fn Roster.begin_job(edit self, id: ThreadId) {
  require @activities[id] is :looking

  @looking -= 1
  @running += 1
  @activities[id] = :running
}

// Returns whether the worker had a job.
pub fn Roster.end_job(edit self, id: ThreadId) -> Bool {
  match @activities[id] {
    :running => @running -= 1
    // The job was stopped in the middle of a blocking call.
    :blocked(_) => @blocked -= 1
    :absent | :looking | :parked => return false
  }

  @looking += 1
  @activities[id] = :looking
  true
}

// Notes that a job has begun a blocking call. It does nothing for a thread that has no job.
pub fn Roster.block(edit self, id: ThreadId) {
  claim @running == old @running - Int(old @activities[id] is :running)

  match @activities[id] {
    :running => {
      @running -= 1
      @blocked += 1
      @activities[id] = :blocked(1)
    }
    :blocked(calls) => {
      more = Size.of(calls + 1) else panic("a job can't be in that many calls at once")
      @activities[id] = :blocked(more)
    }
    :absent | :looking | :parked => {}
  }
}

// Undoes one `block`. The job goes on at once, even if that puts `running` over the target.
pub fn Roster.unblock(edit self, id: ThreadId) {
  :blocked(calls) = @activities[id] else return
  if calls > 1 {
    @activities[id] = :blocked(calls - 1)
  } else {
    @blocked -= 1
    @running += 1
    @activities[id] = :running
  }
}

pub fn Roster.park(edit self, id: ThreadId) {
  require @activities[id] is :looking

  @looking -= 1
  @parked.push(id)
  @activities[id] = :parked
}

// Returns a parked worker for the caller to wake, if a job could run now.
//
// Only one is on its way at a time, and it calls the next once it has a job. So a burst of jobs
// costs their submitter one wake, and not one for each job.
pub fn Roster.call(edit self, waiting: Size, target: Size) -> ThreadId? {
  if waiting == 0 or @looking > 0 or @running >= target { return none }
  @unpark_latest()
}

pub fn Roster.unpark_all(edit self) {
  claim @parked.size == 0 and @size() == (old self).size() and @starting == old @starting
  claim @running == old @running and @blocked == old @blocked
  claim every id: ThreadId { @is_undisturbed(old self, id) }

  while @unpark_latest() is not none {}
}

// Returns a parked worker for the caller to wake, whatever the target is.
pub fn Roster.unpark_latest(edit self) -> ThreadId? {
  id = try @parked.pop()
  @looking += 1
  @activities[id] = :looking
  id
}

pub fn Roster.leave(edit self, id: ThreadId) {
  require @activities[id] is :looking

  if @has_surplus() { @ceiling -= 1 }
  @looking -= 1
  @activities[id] = :absent
}

// Removes a worker and returns true, if it's parked and that leaves at least `minimum`.
pub fn Roster.retire(edit self, id: ThreadId, minimum: Size) -> Bool {
  claim result == (old @activities[id] is :parked and (old self).size() > minimum)
  claim @size() == (old self).size() - Int(result)

  if @size() <= minimum { return false }
  position = @parked.find(id) else return false
  if @has_surplus() { @ceiling -= 1 }
  @parked.remove(position)
  @activities[id] = :absent
  true
}

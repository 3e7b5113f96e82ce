// The jobs that have been accepted and not yet started, oldest first. A job gets in only by `add`
// or `put_back`, and out only by `take_oldest` or `hand_back`.
import ./cache_line { Gap, gap }
import ./waits { Waits }

pub type RefusalReason = closed | full | low_memory

// The pool didn't accept this job, which is the caller's again.
pub data Refused<Job> { job: Job, reason: RefusalReason }

// The job is left out, since it may hold what a log mustn't.
Refused<Job> is Shown {
  fn text(self) -> LogLine {
    match @reason {
      :closed => "the pool isn't running"
      :full => "the pool already has max_waiting jobs waiting"
      :low_memory => "the process is too near its memory limit"
    }
  }
}

pub data Queued<Job> { job: Job, accepted_at: MonotonicTime }

// A job that has been taken to be run. An older job has a smaller number.
pub data Taken<Job> { job: Job, accepted_at: MonotonicTime, waited: Duration, number: Size }

pub spec fn Taken.queued(self) -> Queued<Job> { Queued { job: @job, accepted_at: @accepted_at } }

// No count can overflow while this one doesn't. At 5 million jobs a second, it lasts 450 years.
const most_jobs = Size.largest()

pub type BatchSize = Size where it > 0

// A job joins `newest`, waits in `batches` if there are many, and is taken from `oldest`. So the
// backlog never has to move all its jobs to grow.
//
// Every thread waits while one has a cache miss here. So adding a job or taking one changes just
// the size of one list, which has a cache line to itself, and the counts are worked out from those.
pub type Backlog<Job: Owned> {
  pub readonly limit: Size?,
  pub readonly is_open: Bool = false,
  batch_size: BatchSize,
  _before_oldest: Gap = gap,
  // This one is in reverse, so that the next job can be popped.
  oldest: List<Queued<Job>>,
  // The numbers of the jobs that were put back, which are at the end of `oldest`, in its order.
  put_back_numbers: List<Size> = [],
  pub readonly waits: Waits,
  _before_newest: Gap = gap,
  newest: List<Queued<Job>>,
  _before_batches: Gap = gap,
  batches: Deque<List<Queued<Job>>>,
  in_batches: Size = 0,
  // The jobs that have started, and those in `oldest`.
  released: Int = 0,
  pub readonly handed_back: Int = 0,
  // The room of emptied batches is used again. Otherwise one thread would be freeing what another
  // had allocated, which the allocator is slow to reuse.
  spare_room: List<List<Queued<Job>>>,
  // How many of those haven't been used since `trim_to_recent_use`. They're at the start.
  unused_rooms: Size = 0,
  // The most jobs that `oldest` has had since it was last shrunk. It trades rooms with `newest`, so
  // this is about the room that each has.
  largest_release: Size = 0,
  _after_batches: Gap = gap,
}
  claim @in_batches == joined(@batches.items()).size
  claim every batch in @batches.items() { batch.size > 0 }
  claim every room in @spare_room { room.size == 0 }
  claim @unused_rooms <= @spare_room.size
  claim @released >= @oldest.size >= @put_back_numbers.size and @handed_back >= 0
  claim @released + @in_batches + @newest.size + @handed_back <= most_jobs
  claim @waits.counted <= @started()

spec fn joined<Job: Owned>(batches: [List<Queued<Job>>]) -> [Queued<Job>] {
  if batches.size == 0 { [] } else { batches[0] + joined(batches[1..]) }
}

// Returns a closed backlog, so that no job is accepted until something is there to run it.
pub fn Backlog.new(
  limit: Size?,
  batch_size: BatchSize,
  late_after: Duration? = none,
) -> Backlog<Job> {
  claim not result.is_open and result.accepted() == 0 and result.limit == limit
  claim result.waits.late_after == late_after

  Backlog {
    limit,
    batch_size,
    oldest: [],
    waits: Waits.new(late_after),
    newest: [],
    batches: Deque(),
    spare_room: [],
  }
}

pub fn Backlog.size(self) -> Int { @oldest.size + @in_batches + @newest.size }

// Unlike `size`, this usually reads only the cache line that taking a job does.
pub fn Backlog.is_empty(self) -> Bool { @oldest.is_empty() and @size() == 0 }

pub fn Backlog.accepted(self) -> Int { @released + @in_batches + @newest.size + @handed_back }

pub fn Backlog.started(self) -> Int { @released - @oldest.size }

pub spec fn Backlog.waiting(self) -> [Queued<Job>] {
  @oldest.reversed() + joined(@batches.items()) + @newest
}

// Returns when the oldest waiting job was accepted.
pub fn Backlog.waiting_since(self) -> MonotonicTime? {
  claim (result is none) == (@size() == 0)
  claim if result is some(since) { since == @waiting()[0].accepted_at }

  if @oldest.last() is some(next) { return next.accepted_at }
  if @batches.first() is some(batch) { return batch[0].accepted_at }
  @newest.first()?.accepted_at
}

// Returns when the oldest waiting job is late from, if it ever is.
pub fn Backlog.late_at(self) -> MonotonicTime? {
  late_after = try @waits.late_after
  since = try @waiting_since()
  since + late_after
}

// Returns how long the oldest waiting job has waited, if it's late.
pub fn Backlog.late_wait(self, now: MonotonicTime) -> Duration? {
  if @waits.late_after is none { return none }
  since = try @waiting_since()
  if @waits.is_late(now - since) { now - since } else { none }
}

pub fn Backlog.open(edit self) {
  claim identical(self, Backlog { ..old self, is_open: true })

  @is_open = true
}

pub fn Backlog.close(edit self) {
  claim identical(self, Backlog { ..old self, is_open: false })

  @is_open = false
}

pub fn Backlog.add(edit self, take job: Job, is_memory_short: Bool) fails Refused<Job> uses Clock {
  spec has_room = (old @limit) is not some(most) or (old self).size() < most

  claim succeeds == (old @is_open and not is_memory_short and has_room)
  claim if succeeds {
    last Clock.monotonic returned accepted_at
      and identical(@waiting(), (old self).waiting() + [Queued { job: old job, accepted_at }])
  }

  claim if succeeds { @accepted() == (old self).accepted() + 1 } else { identical(self, old self) }
  claim if fails Refused { job: returned, .. } { identical(returned, old job) }
  claim if fails Refused { reason, .. } {
    reason == if not @is_open { :closed } else if is_memory_short { :low_memory } else { :full }
  }

  if not @is_open { fail Refused { job, reason: :closed } }
  if is_memory_short { fail Refused { job, reason: :low_memory } }
  if @limit is some(most) and @size() >= most { fail Refused { job, reason: :full } }
  if @accepted() == most_jobs { panic("the pool has counted all the jobs that it can") }
  if @newest.size >= @batch_size { @store_batch() }

  // A reading holds up the loads that follow it. Any earlier, it costs a submit up to 80 ns more.
  @newest.push(Queued { job, accepted_at: Clock.monotonic() })
}

fn Backlog.store_batch(edit self) {
  require not @newest.is_empty()

  // New room grows with its jobs. A whole batch of large ones could take all the memory at once.
  room = @spare_room.pop() else []
  @unused_rooms = min(@unused_rooms, @spare_room.size)
  @in_batches += @newest.size
  @batches.push_back(replace(edit @newest, room))
}

pub fn Backlog.take_oldest(edit self, now: MonotonicTime) -> Taken<Job>? {
  claim @accepted() == (old self).accepted()
  claim if result is some(taken) {
    identical((old self).waiting(), [taken.queued()] + @waiting())
      and @started() == (old self).started() + 1
      and taken.waited == now - taken.accepted_at
  } else {
    (old self).size() == 0 and @size() == 0
  }

  if @is_empty() { return none }
  if @oldest.is_empty() { @release_batch() }
  started = @started()
  number = @put_back_numbers.pop() else started
  Queued { job, accepted_at } = try @oldest.pop()
  waited = now - accepted_at
  @waits.add(waited, started)
  Taken { job, accepted_at, waited, number }
}

// Undoes `take_oldest`, even if the backlog is now full or closed. Other jobs may have been taken
// and put back since, so this one goes behind those of them that are older.
pub fn Backlog.put_back(edit self, take taken: Taken<Job>) {
  require @started() > 0

  spec place = (old self).older_than((old taken).number)
  spec before = (old self).waiting()

  claim identical(@waiting(), before[..place] + [(old taken).queued()] + before[place..])
  claim @accepted() == (old self).accepted() and @started() == (old self).started() - 1

  @waits.remove(taken.waited, @started())
  older = @older_than(taken.number)
  @put_back_numbers.insert(@put_back_numbers.size - older, taken.number)
  @oldest.insert(@oldest.size - older, Queued {
    job: take taken.job,
    accepted_at: taken.accepted_at,
  })
}

// Returns how many of the waiting jobs are older than one that was taken.
pub fn Backlog.older_than(self, number: Size) -> Size {
  @put_back_numbers.count(other => other < number)
}

// Fills `oldest` with the next jobs.
fn Backlog.release_batch(edit self) {
  require @oldest.is_empty()

  if @batches.pop_front() is some(batch) {
    @in_batches -= batch.size
    @spare_room.push(replace(edit @oldest, batch))
  } else {
    swap(edit @oldest, edit @newest)
  }

  @oldest.reverse()
  @released += @oldest.size
  if @oldest.size > @largest_release { @largest_release = @oldest.size }
}

// Removes and returns all the jobs that are waiting.
pub fn Backlog.hand_back(edit self) -> List<Job> {
  claim identical(result[..], (old self).waiting().map(queued => queued.job)) and @size() == 0
  claim @accepted() == (old self).accepted()

  count = @size()
  @handed_back += count
  @released -= @oldest.size
  @put_back_numbers = []
  var jobs = List<Job>()
  jobs.reserve(count)
  @oldest.reverse()
  append_jobs(edit jobs, replace(edit @oldest, []))
  while @batches.pop_front() is some(batch) {
    invariant identical(
      jobs + (joined(@batches.items()) + @newest).map(queued => queued.job),
      (old self).waiting().map(queued => queued.job),
    )

    append_jobs(edit jobs, batch)
  }

  @in_batches = 0
  append_jobs(edit jobs, replace(edit @newest, []))
  @free_all_spare_room()
  jobs
}

// Each batch is freed as it's moved, so that a full backlog is never in memory twice.
fn append_jobs<Job: Owned>(edit jobs: List<Job>, take batch: List<Queued<Job>>) {
  claim identical(jobs[..], old jobs + (old batch).map(queued => queued.job))

  for queued in take batch { jobs.push(take queued.job) }
}

// Frees all the spare room, however lately it was used, since it may be what's making memory short.
pub fn Backlog.free_all_spare_room(edit self) {
  claim identical(@waiting(), (old self).waiting()) and @spare_room.size == 0

  @free_rooms(@spare_room.size)
}

// Frees the room that a burst of jobs took up, and that hasn't been needed since the last call.
pub fn Backlog.trim_to_recent_use(edit self) {
  claim identical(@waiting(), (old self).waiting())
  claim @unused_rooms == @spare_room.size == old @spare_room.size - old @unused_rooms

  @free_rooms(@unused_rooms)
}

// Frees the `count` spare rooms that have gone unused for longest, and shrinks the lists that are
// in use if they have few jobs. The rooms that are left count as unused from now on.
fn Backlog.free_rooms(edit self, count: Size) {
  proved require count <= @spare_room.size
  claim identical(@waiting(), (old self).waiting())
  claim @unused_rooms == @spare_room.size == old @spare_room.size - count

  if count > 0 {
    @spare_room.remove_range(0, count)
    @spare_room.shrink_to_fit()
  }

  @unused_rooms = @spare_room.size
  if @batches.is_empty() { @batches = Deque() }

  // Shrinking a list copies its jobs, which takes memory too. So it waits until there are few.
  if @size() <= @largest_release / 4 {
    @oldest.shrink_to_fit()
    @newest.shrink_to_fit()
    @largest_release = @size()
  }
}

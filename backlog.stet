// The jobs that have been accepted and not yet started, oldest first. A job gets in only by `add`.
// It leaves by `take_oldest` or `hand_back`, or goes out on loan to a worker, which either starts
// it or puts it back.

pub type RefusalReason = closed | full

// The pool didn't accept this job, which is the caller's again.
pub data Refused<Job> { job: Job, reason: RefusalReason }

// The job is left out, since it may hold what a log mustn't.
Refused<Job> is Shown {
  fn text(self) -> LogLine {
    match @reason {
      :closed => "the pool isn't running"
      :full => "the pool already has max_waiting jobs waiting"
    }
  }
}

pub type BatchSize = Size where it > 0

// Jobs that were accepted one after another. An older batch has a lower number.
pub type Batch<Job: Owned> { pub number: Int, pub jobs: Deque<Job> }

// Jobs are kept in batches, so that one can be lent in a single step, and so that the backlog never
// has to move them all to grow.
pub type Backlog<Job: Owned> {
  // The jobs that came after the last batch. When there are enough, they become the next one.
  newest: Deque<Job>,
  pub readonly accepted: Int = 0,
  in_batches: Size = 0,
  pub readonly started: Int = 0,
  // Jobs on loan count as waiting, until we're told that they have started.
  pub readonly lent: Size = 0,
  pub readonly limit: Size?,
  pub readonly is_open: Bool = false,
  batch_size: BatchSize,
  batches: Deque<Batch<Job>>,
  batches_made: Int = 0,
  // The room of emptied batches is used again. Otherwise one thread would be freeing what another
  // had allocated, which the allocator is slow to reuse.
  spare_room: List<Deque<Job>>,
  pub readonly handed_back: Int = 0,
}
  // No job is lost or made up.
  claim @accepted == @newest.size + @in_batches + @lent + @started + @handed_back
  claim @in_batches == @batches.items().sum(batch => batch.jobs.size)
  claim every batch in @batches.items() { batch.jobs.size > 0 }
  claim every room in @spare_room { room.size == 0 }

  // The newest job is never on loan. So whether any job is waiting never depends on how far a
  // borrower has got.
  claim if @newest.size == 0 { @in_batches == 0 and @lent == 0 }

// Returns a closed backlog, so that no job is accepted until something is there to run it.
pub fn Backlog.new(limit: Size?, batch_size: BatchSize) -> Backlog<Job> {
  claim not result.is_open and result.accepted == 0 and result.limit == limit

  Backlog { newest: Deque(), limit, batch_size, batches: Deque(), spare_room: [] }
}

pub fn Backlog.size(self) -> Size { @newest.size + @in_batches + @lent }

pub fn Backlog.is_full(self) -> Bool { @limit is some(most) and @size() >= most }

// The waiting jobs, apart from those on loan.
pub spec fn Backlog.waiting(self) -> [Job] {
  @batches.items().flat_map(batch => batch.jobs.items()) + @newest.items()
}

pub fn Backlog.open(edit self) {
  claim identical(self, Backlog { ..old self, is_open: true })

  @is_open = true
}

pub fn Backlog.close(edit self) {
  claim identical(self, Backlog { ..old self, is_open: false })

  @is_open = false
}

pub fn Backlog.add(edit self, take job: Job) fails Refused<Job> {
  tested claim succeeds == (old @is_open and (@limit is not some(most) or (old self).size() < most))
  tested claim if succeeds { identical(@waiting(), (old self).waiting() + [old job]) }
  tested claim if succeeds { @accepted == old @accepted + 1 } else { identical(self, old self) }
  tested claim if fails Refused { job: returned, .. } { identical(returned, old job) }

  if not @is_open { fail Refused { job, reason: :closed } }
  if @is_full() { fail Refused { job, reason: :full } }
  if @newest.size == @batch_size {
    @in_batches += @newest.size
    jobs = replace(edit @newest, @spare_room.pop() else room_for<Job>(@batch_size))
    @batches.push_back(Batch { number: @batches_made, jobs })
    @batches_made += 1
  }

  @newest.push_back(job)
  @accepted += 1
}

fn room_for<Job: Owned>(count: Size) -> Deque<Job> {
  var room = Deque<Job>()
  room.reserve(count)
  room
}

pub fn Backlog.take_oldest(edit self) -> Job? {
  require @lent == 0
  tested claim if result is some(job) {
    identical((old self).waiting(), [job] + @waiting()) and @started == old @started + 1
  } else {
    (old self).size() == 0 and @size() == 0
  }

  edit oldest = @batches.first() else {
    job = try @newest.pop_front()
    @started += 1
    return job
  }

  job = oldest.jobs.pop_front()
  if oldest.jobs.is_empty() and @batches.pop_front() is some(emptied) {
    @spare_room.push(take emptied.jobs)
  }

  @in_batches -= 1
  @started += 1
  job
}

// How many jobs `lend` would give out, which is 0 if there's no batch.
pub fn Backlog.next_batch_size(self) -> Size { @batches.first()?.jobs.size else 0 }

// Starts the oldest job, and lends out the rest of its batch.
pub fn Backlog.lend(edit self) -> (Job, Batch<Job>) {
  require @next_batch_size() > 0
  tested claim identical((old self).waiting(), [result.0] + result.1.jobs.items() + @waiting())
  tested claim @started == old @started + 1 and @lent == old @lent + result.1.jobs.size

  var batch = @batches.pop_front() else panic("there's a batch")
  job = batch.jobs.pop_front() else panic("no batch is empty")
  @in_batches -= batch.jobs.size + 1
  @started += 1
  @lent += batch.jobs.size
  (job, batch)
}

// Notes that this many of the jobs on loan have started.
pub fn Backlog.count_started(edit self, count: Size) {
  require count <= @lent
  claim identical(self, Backlog {
    ..old self,
    lent: old @lent - count,
    started: old @started + count,
  })

  @lent -= count
  @started += count
}

// Returns what's left of a lent batch to its place, ahead of all newer jobs.
pub fn Backlog.put_back(edit self, take batch: Batch<Job>) {
  require batch.jobs.size <= @lent
  tested claim @size() == (old self).size() and @lent == old @lent - old batch.jobs.size

  if batch.jobs.is_empty() { return @spare_room.push(take batch.jobs) }
  @lent -= batch.jobs.size
  @in_batches += batch.jobs.size

  // It belongs at the front or near it, so it gets there by the front too.
  var older = List<Batch<Job>>()
  while @batches.first() is some(first) and first.number < batch.number {
    older.push(@batches.pop_front() else panic("there's a first batch"))
  }

  @batches.push_front(batch)
  while older.pop() is some(each) { @batches.push_front(each) }
}

// Removes and returns all the jobs that are waiting.
pub fn Backlog.hand_back(edit self) -> List<Job> {
  require @lent == 0
  tested claim identical(result[..], (old self).waiting()) and @size() == 0

  var jobs = List<Job>()
  jobs.reserve(@size())
  while @batches.pop_front() is some(batch) { jobs.append((take batch.jobs).into_list()) }
  jobs.append(replace(edit @newest, Deque()).into_list())
  @in_batches = 0
  @handed_back += jobs.size
  @free_if_empty()
  jobs
}

// Frees the room that a burst of jobs took up, if they've all gone.
pub fn Backlog.free_if_empty(edit self) {
  tested claim identical(@waiting(), (old self).waiting())

  if @size() > 0 { return }
  @newest = Deque()
  @batches = Deque()
  @spare_room = []
}

// The jobs that have been accepted and not yet started, oldest first. A job gets in only by `add`.
// It leaves by `take_oldest` or `hand_back`, or goes out on loan to a worker, which starts it
// unless it's recalled first.
import ./cache_line { Gap, gap }
import ./loans { Batch, Loan, Loans }
import ./roster { ThreadId }

pub type RefusalReason = closed | full

// The pool didn't accept this job, which is the caller's again.
pub data Refused<Job> { job: Job, reason: RefusalReason }

// The job is left out, since it may hold what a log mustn't.
Refused<Job> is Shown {
  fn text(self) -> LogLine {
    match @reason {
      :closed => "the pool isn't running"
      :full => "the pool already has max_waiting jobs waiting"
    }
  }
}

pub type BatchSize = Size where it > 0

// Jobs are kept in batches, so that one can be lent in a single step, and so that the backlog never
// has to move them all to grow.
//
// The fields are grouped by how often they're written, and the gaps keep the groups in separate
// cache lines. Otherwise each submit would cost every other thread a miss while it held the lock.
pub type Backlog<Job: Owned> {
  pub readonly limit: Size?,
  pub readonly is_open: Bool = false,
  batch_size: BatchSize,
  loans: Loans<Job>,

  // These change once for each batch. `lent` is the size of all the loans, as they were made.
  lent: Size = 0,
  batches: Deque<Batch<Job>>,
  batches_made: Int = 0,
  in_batches: Size = 0,
  pub readonly started: Int = 0,
  pub readonly handed_back: Int = 0,
  // The room of emptied batches is used again. Otherwise one thread would be freeing what another
  // had allocated, which the allocator is slow to reuse.
  spare_room: List<Deque<Job>>,
  _gap_before: Gap = gap,

  // The jobs that came after the last batch. When there are enough, they become the next one.
  newest: Deque<Job>,
  pub readonly accepted: Int = 0,
  _gap_after: Gap = gap,
}
  // No job is lost or made up.
  claim @accepted == @newest.size + @in_batches + @lent + @started + @handed_back
  claim @in_batches == @batches.items().sum(batch => batch.jobs.size)
  claim every batch in @batches.items() { batch.jobs.size > 0 }
  claim every room in @spare_room { room.size == 0 }

  // The newest job is never on loan. So whether any job is waiting never depends on how far a
  // borrower has got.
  claim if @newest.size == 0 { @in_batches == 0 and @lent == 0 }

// Returns a closed backlog, so that no job is accepted until something is there to run it.
pub fn Backlog.new(limit: Size?, batch_size: BatchSize) -> Backlog<Job> {
  claim not result.is_open and result.accepted == 0 and result.limit == limit

  Backlog {
    newest: Deque(),
    limit,
    batch_size,
    batches: Deque(),
    spare_room: [],
    loans: Loans.new(),
  }
}

// This looks into the borrowers' lanes, which costs each of them a cache miss. The next two
// answer the usual questions without that.
pub fn Backlog.size(self) -> Size { @newest.size + @in_batches + @loans.waiting() }

pub fn Backlog.is_empty(self) -> Bool { @newest.is_empty() }

fn Backlog.is_full(self) -> Bool {
  @limit is some(most) and @newest.size + @in_batches + @lent >= most and @size() >= most
}

// The waiting jobs, apart from those on loan.
pub spec fn Backlog.waiting(self) -> [Job] {
  @batches.items().flat_map(batch => batch.jobs.items()) + @newest.items()
}

pub fn Backlog.open(edit self) {
  claim identical(self, Backlog { ..old self, is_open: true })

  @is_open = true
}

pub fn Backlog.close(edit self) {
  claim identical(self, Backlog { ..old self, is_open: false })

  @is_open = false
}

pub fn Backlog.add(edit self, take job: Job) fails Refused<Job> {
  tested claim succeeds == (old @is_open and (@limit is not some(most) or (old self).size() < most))
  tested claim if succeeds { identical(@waiting(), (old self).waiting() + [old job]) }
  tested claim if succeeds { @accepted == old @accepted + 1 } else { identical(self, old self) }
  tested claim if fails Refused { job: returned, .. } { identical(returned, old job) }

  if not @is_open { fail Refused { job, reason: :closed } }
  if @is_full() { fail Refused { job, reason: :full } }
  if @newest.size == @batch_size {
    @in_batches += @newest.size
    jobs = replace(edit @newest, @spare_room.pop() else room_for<Job>(@batch_size))
    @batches.push_back(Batch { number: @batches_made, jobs })
    @batches_made += 1
  }

  @newest.push_back(job)
  @accepted += 1
}

fn room_for<Job: Owned>(count: Size) -> Deque<Job> {
  var room = Deque<Job>()
  room.reserve(count)
  room
}

pub fn Backlog.take_oldest(edit self) -> Job? {
  require not @has_loans()
  tested claim if result is some(job) {
    identical((old self).waiting(), [job] + @waiting()) and @started == old @started + 1
  } else {
    (old self).size() == 0 and @size() == 0
  }

  edit oldest = @batches.first() else {
    job = try @newest.pop_front()
    @started += 1
    return job
  }

  job = oldest.jobs.pop_front()
  if oldest.jobs.is_empty() and @batches.pop_front() is some(emptied) {
    @spare_room.push(take emptied.jobs)
  }

  @in_batches -= 1
  @started += 1
  job
}

pub fn Backlog.has_batch(self) -> Bool { not @batches.is_empty() }

// Starts the oldest job that isn't on loan, and lends the rest of its batch.
pub fn Backlog.lend(edit self, borrower: ThreadId, due: MonotonicTime) -> Job {
  require @has_batch()
  tested claim identical(some(result), (old self).waiting().first())
  tested claim @started == old @started + 1 and @size() == (old self).size() - 1

  var batch = @batches.pop_front() else panic("there's a batch")
  job = batch.jobs.pop_front() else panic("no batch is empty")
  @in_batches -= batch.jobs.size + 1
  @started += 1
  @lent += batch.jobs.size
  @loans.open(borrower, batch, due)
  job
}

// Starts the next job of this worker's loan. It isn't counted in `started` until the loan ends.
pub fn Backlog.take_lent(edit self, borrower: ThreadId) -> Job? { @loans.take_next(borrower) }

// How many jobs `take_lent` has started that `started` doesn't count yet.
pub fn Backlog.uncounted(self) -> Size { @lent - @loans.waiting() }

pub fn Backlog.has_loans(self) -> Bool { not @loans.all.is_empty() }

// Ends the loans that `is_wanted` picks, and returns how many jobs that adds to `started`.
pub fn Backlog.recall(edit self, is_wanted: fn(Loan) -> Bool) -> Size {
  var started = 0
  while @loans.all.find_where(is_wanted) is some(position) {
    lent = @loans.all[position].size
    batch = @loans.close(position)
    started += lent - batch.jobs.size
    @started += lent - batch.jobs.size
    @lent -= lent
    @in_batches += batch.jobs.size
    if batch.jobs.is_empty() {
      @spare_room.push(take batch.jobs)
    } else {
      insert_in_order(edit @batches, batch)
    }
  }

  started
}

// A batch that comes back belongs at the front or near it, so it gets there by the front too.
fn insert_in_order<Job: Owned>(edit batches: Deque<Batch<Job>>, take batch: Batch<Job>) {
  var older = List<Batch<Job>>()
  while batches.first() is some(first) and first.number < batch.number {
    older.push(batches.pop_front() else panic("there's a first batch"))
  }

  batches.push_front(batch)
  while older.pop() is some(each) { batches.push_front(each) }
}

// Removes and returns all the jobs that are waiting.
pub fn Backlog.hand_back(edit self) -> List<Job> {
  require not @has_loans()
  tested claim identical(result[..], (old self).waiting()) and @size() == 0

  var jobs = List<Job>()
  jobs.reserve(@size())
  while @batches.pop_front() is some(batch) { jobs.append((take batch.jobs).into_list()) }
  jobs.append(replace(edit @newest, Deque()).into_list())
  @in_batches = 0
  @handed_back += jobs.size
  @free_if_empty()
  jobs
}

// Frees the room that a burst of jobs took up, if they've all gone.
pub fn Backlog.free_if_empty(edit self) {
  tested claim identical(@waiting(), (old self).waiting())

  if not @is_empty() { return }
  @newest = Deque()
  @batches = Deque()
  @spare_room = []
}

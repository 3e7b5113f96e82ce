// The jobs that have been accepted and not yet started, oldest first. A job gets in only by `add`,
// and out only by `take_oldest` or `hand_back`.

pub type RefusalReason = closed | full

// The pool didn't accept this job, which is the caller's again.
pub data Refused<Job> { job: Job, reason: RefusalReason }

// The job is left out, since it may hold what a log mustn't.
Refused<Job> is Shown {
  fn text(self) -> LogLine {
    match @reason {
      :closed => "the pool isn't running"
      :full => "the pool already has max_waiting jobs waiting"
    }
  }
}

// Jobs are kept in batches of this many, so that the backlog's memory follows its size, and it
// never has to move them all to grow.
pub const batch_size = 64

// Jobs that were accepted one after another. An older batch has a lower number.
pub type Batch<Job: Owned> { pub number: Int, pub jobs: Deque<Job> }

pub type Backlog<Job: Owned> {
  // The jobs that came after the last batch. When there are enough, they become the next one.
  newest: Deque<Job>,
  pub readonly accepted: Int = 0,
  in_batches: Size = 0,
  pub readonly started: Int = 0,
  pub readonly limit: Size?,
  pub readonly is_open: Bool = false,
  batches: Deque<Batch<Job>>,
  batches_made: Int = 0,
  // The room of emptied batches is used again. Otherwise one thread would be freeing what another
  // had allocated, which the allocator is slow to reuse.
  spare_room: List<Deque<Job>>,
  pub readonly handed_back: Int = 0,
}
  // No job is lost or made up.
  claim @accepted == @newest.size + @in_batches + @started + @handed_back
  claim @in_batches == @batches.items().sum(batch => batch.jobs.size)
  claim every batch in @batches.items() { batch.jobs.size > 0 }
  claim every room in @spare_room { room.size == 0 }

// Returns a closed backlog, so that no job is accepted until something is there to run it.
pub fn Backlog.new(limit: Size?) -> Backlog<Job> {
  claim not result.is_open and result.accepted == 0 and result.limit == limit

  Backlog { newest: Deque(), batches: Deque(), spare_room: [], limit }
}

pub fn Backlog.size(self) -> Size { @in_batches + @newest.size }

pub spec fn Backlog.waiting(self) -> [Job] {
  @batches.items().flat_map(batch => batch.jobs.items()) + @newest.items()
}

pub fn Backlog.open(edit self) {
  claim identical(self, Backlog { ..old self, is_open: true })

  @is_open = true
}

pub fn Backlog.close(edit self) {
  claim identical(self, Backlog { ..old self, is_open: false })

  @is_open = false
}

pub fn Backlog.add(edit self, take job: Job) fails Refused<Job> {
  tested claim succeeds == (old @is_open and (@limit is not some(most) or (old self).size() < most))
  tested claim if succeeds { identical(@waiting(), (old self).waiting() + [old job]) }
  tested claim if succeeds { @accepted == old @accepted + 1 } else { identical(self, old self) }
  tested claim if fails Refused { job: returned, .. } { identical(returned, old job) }

  if not @is_open { fail Refused { job, reason: :closed } }
  if @limit is some(most) and @size() >= most { fail Refused { job, reason: :full } }
  if @newest.size == batch_size { @make_batch() }
  @newest.push_back(job)
  @accepted += 1
}

fn Backlog.make_batch(edit self) {
  var room = @spare_room.pop() else Deque<Job>()
  room.reserve(batch_size)
  @in_batches += @newest.size
  @batches.push_back(Batch { number: @batches_made, jobs: replace(edit @newest, room) })
  @batches_made += 1
}

pub fn Backlog.take_oldest(edit self) -> Job? {
  tested claim if result is some(job) {
    identical((old self).waiting(), [job] + @waiting()) and @started == old @started + 1
  } else {
    (old self).size() == 0 and @size() == 0
  }

  job = try @pop()
  @started += 1
  job
}

fn Backlog.pop(edit self) -> Job? {
  edit oldest = @batches.first() else return @newest.pop_front()
  job = oldest.jobs.pop_front()
  if oldest.jobs.is_empty() and @batches.pop_front() is some(emptied) {
    @spare_room.push(take emptied.jobs)
  }

  @in_batches -= 1
  job
}

// Removes and returns all the jobs that are waiting.
pub fn Backlog.hand_back(edit self) -> List<Job> {
  tested claim identical(result[..], (old self).waiting()) and @size() == 0

  var jobs = List<Job>()
  jobs.reserve(@size())
  while @pop() is some(job) { jobs.push(job) }
  @handed_back += jobs.size
  @free_if_empty()
  jobs
}

// Frees the room that a burst of jobs took up, if they've all gone.
pub fn Backlog.free_if_empty(edit self) {
  tested claim identical(@waiting(), (old self).waiting())

  if @size() > 0 { return }
  @newest = Deque()
  @batches = Deque()
  @spare_room = []
}

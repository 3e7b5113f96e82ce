// The jobs that have been accepted and not yet started, oldest first. A job gets in only by `add`,
// and out only by `take_oldest` or `hand_back`.

pub type RefusalReason = closed | full

// The pool didn't accept this job, which is the caller's again.
pub data Refused<Job> { job: Job, reason: RefusalReason }

// The job is left out, since it may hold what a log mustn't.
Refused<Job> is Shown {
  fn text(self) -> LogLine {
    match @reason {
      :closed => "the pool isn't running"
      :full => "the pool already has max_waiting jobs waiting"
    }
  }
}

pub type Backlog<Job: Owned> {
  jobs: Deque<Job>,
  pub readonly limit: Size?,
  pub readonly is_open: Bool = false,
  pub readonly accepted: Int = 0,
  pub readonly started: Int = 0,
  pub readonly handed_back: Int = 0,
}
  // No job is lost or made up.
  claim @accepted == @jobs.size + @started + @handed_back

// Returns a closed backlog, so that no job is accepted until something is there to run it.
pub fn Backlog.new(limit: Size?) -> Backlog<Job> {
  claim not result.is_open and result.accepted == 0 and result.limit == limit

  Backlog { jobs: Deque(), limit }
}

pub fn Backlog.size(self) -> Size { @jobs.size }

pub spec fn Backlog.waiting(self) -> [Job] { @jobs.items() }

pub fn Backlog.open(edit self) {
  claim identical(self, Backlog { ..old self, is_open: true })

  @is_open = true
}

pub fn Backlog.close(edit self) {
  claim identical(self, Backlog { ..old self, is_open: false })

  @is_open = false
}

pub fn Backlog.add(edit self, take job: Job) fails Refused<Job> {
  claim succeeds == (old @is_open and (@limit is not some(most) or (old self).size() < most))
  claim if succeeds { identical(@waiting(), (old self).waiting() + [old job]) }
  claim if succeeds { @accepted == old @accepted + 1 } else { identical(self, old self) }
  claim if fails Refused { job: returned, .. } { identical(returned, old job) }

  if not @is_open { fail Refused { job, reason: :closed } }
  if @limit is some(most) and @jobs.size >= most { fail Refused { job, reason: :full } }
  @jobs.push_back(job)
  @accepted += 1
}

pub fn Backlog.take_oldest(edit self) -> Job? {
  claim if result is some(job) {
    identical((old self).waiting(), [job] + @waiting()) and @started == old @started + 1
  } else {
    (old self).size() == 0 and @size() == 0
  }

  job = try @jobs.pop_front()
  @started += 1
  job
}

// Removes and returns all the jobs that are waiting.
pub fn Backlog.hand_back(edit self) -> List<Job> {
  claim identical(result[..], (old self).waiting()) and @size() == 0

  @handed_back += @jobs.size
  replace(edit @jobs, Deque()).into_list()
}

// Frees the room that a burst of jobs took up, if they've all gone.
pub fn Backlog.free_if_empty(edit self) {
  claim identical(@waiting(), (old self).waiting())

  if @jobs.is_empty() { @jobs = Deque() }
}

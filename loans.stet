// The batches that are on loan to workers. Each is in its borrower's own lane, so taking the next
// job from it touches no memory that another thread writes.
import ./cache_line { Gap, gap }
import ./roster { ThreadId }

// Jobs that were accepted one after another. An older batch has a lower number.
pub type Batch<Job: Owned> { pub number: Int, pub jobs: Deque<Job> }

// `size` is how many jobs were lent. After `due`, what's left of them is better run by others.
pub data Loan { borrower: ThreadId, number: Int, size: Size, due: MonotonicTime }

// The gap keeps two workers' lanes out of one cache line.
type Lane<Job: Owned> { jobs: Deque<Job>, _gap: Gap = gap }

pub type Loans<Job: Owned> {
  // There's one for each id, up to the highest that has borrowed.
  lanes: List<Lane<Job>>,
  _gap: Gap = gap,
  pub readonly all: List<Loan> = [],
}

pub fn Loans.new() -> Loans<Job> { Loans { lanes: [] } }

// How many jobs have been lent and not yet taken.
pub fn Loans.waiting(self) -> Size { @all.sum(loan => @lanes[loan.borrower].jobs.size) }

pub fn Loans.open(edit self, borrower: ThreadId, take batch: Batch<Job>, due: MonotonicTime) {
  require not @all.any(loan => loan.borrower == borrower)

  while @lanes.size <= borrower { @lanes.push(Lane { jobs: Deque() }) }
  @all.push(Loan { borrower, number: batch.number, size: batch.jobs.size, due })
  @lanes[borrower].jobs = take batch.jobs
}

pub fn Loans.take_next(edit self, borrower: ThreadId) -> Job? {
  edit lane = @lanes.get(borrower) else return none
  lane.jobs.pop_front()
}

// Ends the loan at this position in `all`, and returns what's left of its batch.
pub fn Loans.close(edit self, position: Size) -> Batch<Job> {
  require position < @all.size

  loan = @all.swap_remove(position)
  Batch { number: loan.number, jobs: replace(edit @lanes[loan.borrower].jobs, Deque()) }
}

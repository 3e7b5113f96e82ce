// Which job a worker gets. When jobs are quick and backed up, most of the cost of taking one is in
// moving the backlog's memory from core to core, so a worker borrows a batch at a time.
//
// Jobs on loan are still waiting. They're recalled as soon as their borrower blocks or stops, and
// before another worker gets anything newer if they're overdue or there's no batch left for it.

part of pool

// Gives a worker the oldest job that isn't on loan, and may lend it the ones that follow. If the
// worker was running a job, that one is completed.
fn Pool.start_job(edit self, id: ThreadId) -> Job? {
  job = if @settle_loans(id) is some(due) {
    @backlog.lend(id, due)
  } else {
    try @backlog.take_oldest()
  }

  if @backlog.is_empty() { @ran_dry = true }
  if @roster.is_running(id) {
    @completed += 1
  } else {
    @roster.begin_job(id)
    @dispatch()
  }

  job
}

// Recalls the loans that should end before this worker gets a job. Returns when its next loan will
// be due, or none if it's to take a single job, in which case no loan is left.
fn Pool.settle_loans(edit self, id: ThreadId) -> MonotonicTime? {
  if not @backlog.has_loans() and not @pace.is_quick and not @pace.is_due(@backlog.started) {
    return none
  }

  now = Clock.monotonic()
  @recall(loan => loan.borrower == id or now > loan.due)
  @pace.measure(now, @backlog.started, at_once: min(@controller.target, @cores))
  if @may_lend() { return now + @pace.batching.term() }
  @recall(_ => true)

  // It's a while before we lend again, or workers would keep taking the last batches from each
  // other.
  if @pace.is_quick { @pace.start_over(now, @backlog.started) }
  none
}

fn Pool.may_lend(self) -> Bool {
  @pace.is_quick and @backlog.has_batch() and @has_threads_to_spare()
}

// Loans let a job start ahead of older ones. If jobs wait for each other, all the borrowers but one
// could then be stuck where a strict order would have gone through. So we lend only if the ceiling
// has room for the controller to make up for those threads when it sees the stall.
fn Pool.has_threads_to_spare(self) -> Bool {
  @roster.blocked + 2 * @controller.target - 1 <= @settings.max_threads
}

// A borrower completes a job for each one that it takes from its lane.
fn Pool.recall(edit self, is_wanted: fn(Loan) -> Bool) { @completed += @backlog.recall(is_wanted) }

fn Pool.recall_from(edit self, id: ThreadId) { @recall(loan => loan.borrower == id) }

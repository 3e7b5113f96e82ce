// Tells whether jobs are quick enough to be worth lending in batches. It reads no clock itself.
import ./backlog { BatchSize }

// Tests pass other values, so that a few jobs are enough to make loans.
pub data Batching {
  size: BatchSize = 256,
  // Jobs that take longer than this spend little of their time on the pool's lock.
  quick_job: Duration = 8us,
}

// How long a borrower has for its batch, before other workers take the rest.
pub fn Batching.term(self) -> Duration { @quick_job * @size }

pub type Pace {
  pub readonly batching: Batching,
  pub readonly is_quick: Bool = false,
  // When the timing that's under way began, and how many jobs had started by then.
  began: MonotonicTime = MonotonicTime.distant_past(),
  started: Int = 0,
}

pub fn Pace.new(batching: Batching) -> Pace { Pace { batching } }

// Whether a batch's worth of jobs have started since they were last timed.
pub fn Pace.is_due(self, started: Int) -> Bool { started - @started >= @batching.size }

// `started` is how many jobs have ever started, and `at_once` is how many can compute at a time.
pub fn Pace.measure(edit self, now: MonotonicTime, started: Int, at_once: Int) {
  is_late = (now - @began) * at_once > @batching.term()
  if not is_late and not @is_due(started) { return }
  @start_over(now, started)
  @is_quick = not is_late
}

// Has the jobs count as slow until they've been timed again.
pub fn Pace.start_over(edit self, now: MonotonicTime, started: Int) {
  @is_quick = false
  @began = now
  @started = started
}

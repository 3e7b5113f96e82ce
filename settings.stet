import cores

// The runtime has a fixed number of threads to give, and the supervisor takes one of them.
pub const most_threads = cores.most_threads - 1

pub type ThreadCount = Int where 1 <= it <= most_threads
pub type Period = Duration where it > 0s
pub type SpinTime = Duration where it >= 0s
pub type WaitLimit = Duration where it >= 1ms

pub data Settings {
  // The pool never aims for fewer threads than this, and this many are kept when they're idle.
  min_threads: ThreadCount = 1,
  // The first ceiling on workers, stand-ins included, and the highest that can be set.
  max_threads: ThreadCount = 64,
  // The pool's first target. If it's none, that's the number of cores, within the two limits above.
  initial_threads: ThreadCount? = none,
  // How often throughput is sampled.
  sample_interval: Period = 100ms,
  // A worker that has had no job for this long retires.
  idle_timeout: Period = 10s,
  // Waking a worker costs the submitter a system call, so the last one that's awake looks for a job
  // for up to this long before it sleeps. If it's zero, no worker spins.
  max_spin: SpinTime = 250us,
  // While this many jobs are waiting, more are refused. If it's none, there's no limit.
  max_waiting: Size? = none,
  // The history keeps this many of its latest entries.
  history_limit: Size = 10_000,
  // A job that has waited this long is late, and starts even beyond the target. If it's none, no
  // job is ever late.
  late_after: WaitLimit? = none,
}
  where history_limit > 0,
    min_threads <= max_threads,
    initial_threads is not some(initial) or min_threads <= initial <= max_threads

internal fn Settings.first_target(self) -> ThreadCount {
  @initial_threads else cores.count().clamp(@min_threads, @max_threads)
}

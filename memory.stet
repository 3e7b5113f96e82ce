// When the process is too near its memory limit for the pool to go on as usual.
import net { Metric }
import runtime
import serving { Split }
import tasks
import ./settings { ThreadCount, most_threads }

// It leaves room below the point where jobs can't start, for the accepted ones to run in.
const short_percent = 70

// A thread was measured at 110 to 140 KB. The runtime never frees one, even after its worker has
// retired.
const thread_size = 144 << 10

// Whether to refuse jobs. Waiting jobs count, as does the one that's being submitted. What handlers
// have allocated doesn't, since it's freed when they end.
//
// This isn't on the Memory port, because it's `submit` that asks. That's called from the user's
// code, so each program would have to provide the port, which `run` does only for the pool's own
// code. A test sets the answer with `runtime.simulate_memory_shortage`.
pub fn is_short() -> Bool uses tasks {
  // The exact figure takes a microsecond with 64 threads, so it's only read when it could matter.
  // The quick one may be 10 ms old, which is why this leaves a margin.
  if is_use_within(Split.half) is some(true) { return false }
  serving.lasts_past(short_percent, pages: 0)
}

// Whether all the memory in use is within a share of the limit, or none if the runtime doesn't say.
fn is_use_within(share: Split) -> Bool? {
  try runtime.read(:memory) <= share.of(try runtime.read(:memory_limit))
}

// Returns none if the runtime doesn't say.
fn bytes(what: Metric) -> Size? { Size.of(try runtime.read(what)) }

// Returns how many workers to allow, given the limit and the bytes that can still be used before no
// job starts. It's at least one, or no job would ever run and free its memory.
fn workers_within(limit: Int, room: Int) -> ThreadCount {
  // However much of its 70% the rest of the program goes on to use, jobs can still start.
  claim result == 1 or 8 * (100 * result * thread_size + short_percent * limit) <= 7 * 100 * limit

  // Nor do they fill the room that's left, even if none of them has been counted yet.
  claim result == 1 or 2 * result * thread_size <= room

  // Memory holds back no worker while there's plenty.
  claim if limit >= 215 << 20 and room >= 72 << 20 { result == most_threads }

  (min(limit / 6, room / 2) / thread_size).clamp(1, most_threads)
}

// What the workers and the supervisor ask. It's a port so that a test can say when memory runs out,
// which a simulation can't.
pub port Memory {
  // Whether a job that started now would have room to run.
  can_start_job() -> Bool

  // No worker is added while the pool has this many.
  most_workers() -> ThreadCount
}

pub data ProcessMemory {}

pub ProcessMemory is Memory {
  // Past seven eighths of the limit, the runtime stops an isolated call that allocates much, and a
  // little further on it stops any. So every waiting job would be started only to be stopped.
  fn can_start_job(self) -> Bool { is_use_within(Split.calls) else true }

  fn most_workers(self) -> ThreadCount {
    limit = bytes(:memory_limit) else return most_threads

    // The first may be 10 ms old, and dozens of threads can start in that time.
    used = max(bytes(:memory) else 0, bytes(:memory_long_lived) else 0)
    workers_within(limit, room: Split.calls.of(limit) - used)
  }
}

// When the process is too near its memory limit for the pool to go on as usual.
import runtime
import serving { Split }
import tasks

// It leaves room below the point where jobs can't start, for the accepted ones to run in.
const short_percent = 70

// Whether to refuse jobs. Waiting jobs count, as does the one that's being submitted. What handlers
// have allocated doesn't, since it's freed when they end.
pub fn is_short() -> Bool uses tasks {
  // The exact figure takes a microsecond with 64 threads, so it's only read when it could matter.
  // The quick one may be 10 ms old, which is why this leaves a margin.
  if is_use_within(Split.half) is some(true) { return false }
  serving.lasts_past(short_percent, pages: 0)
}

// Whether all the memory in use is within a share of the limit, or none if the runtime doesn't say.
fn is_use_within(share: Split) -> Bool? {
  try runtime.read(:memory) <= share.of(try runtime.read(:memory_limit))
}

// It's a port so that a test can say when memory runs out, which a simulation can't.
pub port Memory {
  // Whether a job that started now would have room to run.
  can_start_job() -> Bool
}

pub data ProcessMemory {}

pub ProcessMemory is Memory {
  // Past seven eighths of the limit, the runtime stops an isolated call that allocates much, and a
  // little further on it stops any. So every waiting job would be started only to be stopped.
  fn can_start_job(self) -> Bool { is_use_within(Split.calls) else true }
}

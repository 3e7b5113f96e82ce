// What a submit does when memory is short. memory.stet has how that's measured.

part of pool

// Whether to refuse a job for memory. The queue's own spare room may be what's making it short, as
// it is after a flood of small jobs. So this frees that, and asks again before it says yes.
fn is_memory_short<Job: Owned>(edit jobs: Backlog<Job>) -> Bool {
  if not memory.is_short() { return false }
  jobs.free_all_spare_room()
  memory.is_short()
}

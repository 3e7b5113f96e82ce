// Follows a burst of jobs with a light load, and exits with a failure unless the burst's memory is
// freed meanwhile. It's meant to run with STET_MEMORY=100M.
import pool { Settings }
import runtime
import tasks
import ./rules { check }

const mb = 1 << 20

data Job { id: Int = 0, millis: Int = 0, allocates: Int = 0, items: List<Int> = [] }

locked port Jobs = pool.Pool<Job>

fn pause(time: Duration) { _ = tasks.sleep(time) }

fn handle(job: Job) {
  if job.millis > 0 { pause(1ms * job.millis) }
  if job.allocates > 0 {
    bytes = List.filled(job.allocates, u8(1))
    Console.print("allocated {bytes.count(byte => byte == 1)}")
  }
}

fn drain() {
  check("the pool gets through its jobs", pool.wait_until_idle(Jobs, 60s))
}

fn memory_in_use() -> Int { runtime.read(:memory) else panic("the runtime doesn't say") }

fn burst_and_trickle() {
  for _ in 0..4 { Jobs.submit(Job { millis: 450 }) }
  for id in 0..1_000_000 { Jobs.submit(Job { id }) }
  drain()
  for _ in 0..100 {
    Jobs.submit(Job {})
    pause(50ms)
  }

  check("under 10 MB is in use, and not {memory_in_use() / mb}", memory_in_use() < 10 * mb)
  Jobs.submit(Job { allocates: 35 * mb })
  drain()
  check("each job completes", Jobs.stats().completed == Jobs.stats().accepted)
}

fn main() {
  with Jobs = pool.Pool<Job>.new(Settings { initial_threads: 4 }) {
    pool.run(Jobs, handle: handle, hand_back: _ => {}, body: burst_and_trickle)
  }
}

// Has a job waiting while the process is over its memory limit, where the runtime would stop any
// handler. It exits with a failure unless the job runs once there's memory again.
// test/no_spinning.sh checks that the pool uses little processor time meanwhile.
import pool
import tasks

locked port Jobs = pool.Pool<Text>

// It's meant to run with STET_MEMORY=100M.
const ballast_size = 110 << 20

fn handle(job: Text) {
  if job == "slow" { _ = tasks.sleep(500ms) }
}

fn wait_while_short_of_memory() {
  // The slow job keeps the other waiting until the memory has gone.
  Jobs.submit("slow")
  Jobs.submit("job")
  _ = tasks.sleep(200ms)
  ballast = List.filled(ballast_size, u8(1))
  _ = tasks.sleep(2.3s)
  Console.print("{Jobs.stats().waiting} waiting behind {ballast.count(byte => byte == 1)} bytes")
}

fn main() -> u8 {
  with Jobs = pool.Pool<Text>.new(pool.Settings { max_threads: 1 }) {
    pool.run(Jobs, handle: handle, hand_back: _ => {}, body: () => {
      wait_while_short_of_memory()
      _ = pool.wait_until_idle(Jobs, 60s)
    })

    if Jobs.stats().completed == 2 { 0 } else { 1 }
  }
}

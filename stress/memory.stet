// Submits a job while the process is over its memory limit, where the runtime stops any worker that
// asks for one. It exits with a failure unless the job runs once there's memory again.
import pool
import tasks

locked port Jobs = pool.Pool<Text>

// It's meant to run with STET_MEMORY=100M.
const ballast_size = 110 << 20

fn submit_while_short_of_memory() {
  ballast = List.filled(ballast_size, u8(1))
  Jobs.submit("job")
  _ = tasks.sleep(2s)
  Console.print("{Jobs.stats().waiting} waiting behind {ballast.count(byte => byte == 1)} bytes")
}

fn main() -> u8 {
  with Jobs = pool.Pool<Text>.new() {
    pool.run(Jobs, handle: _ => {}, hand_back: _ => {}, body: () => {
      submit_while_short_of_memory()
      _ = pool.wait_until_idle(Jobs, 60s)
    })

    if Jobs.stats().completed == 1 { 0 } else { 1 }
  }
}

// Gives a pool reason to start 254 workers, and exits with a failure unless its jobs all complete.
// It prints the most workers that it had. It's meant to run under a small STET_MEMORY.
import pool { Settings, most_threads }
import tasks

data Job { takes: Duration, blocks: Bool }

locked port Jobs = pool.Pool<Job>

// Why the pool wants more workers.
type Growth = stand_ins | target

type BrokenRule { rule: Text }

BrokenRule is Shown {
  fn text(self) -> Text { "it's false that {@rule}" }
}

fn check(rule: Str, holds: Bool) {
  if not holds { fail BrokenRule { rule } }
}

fn pause(time: Duration) { _ = tasks.sleep(time) }

fn handle(job: Job) {
  if job.blocks { pool.blocking(Jobs, () => pause(job.takes)) } else { pause(job.takes) }
}

fn submit(count: Int, job: Job) {
  for _ in 0..count {
    Jobs.submit(job) catch _ { check("each job is accepted", false) }
  }
}

fn drain(timeout: Duration) {
  check("the pool gets through its jobs", pool.wait_until_idle(Jobs, timeout))
  check("each job completes", Jobs.stats().completed == Jobs.stats().accepted)
}

fn settings_for(growth: Growth) -> Settings {
  match growth {
    :stand_ins => Settings { max_threads: most_threads, initial_threads: 4 }
    :target => Settings { max_threads: most_threads, initial_threads: most_threads }
  }
}

fn alone(blocks: Bool) {
  for count in [2000, 1] {
    submit(count, Job { takes: 100ms, blocks })
    drain(10s)
  }
}

fn main() {
  [growth_name] = Env.args().map(arg => arg.text()) else panic("wrong arguments")
  growth = Growth.from_name(growth_name) else panic("there's no such growth")
  with Jobs = pool.Pool<Job>.new(settings_for(growth)) {
    pool.run(Jobs, handle: handle, hand_back: _ => {}, body: () => alone(growth is :stand_ins))
    Console.print("{Jobs.history(0).map(entry => entry.threads).max() else 0}")
  }
}

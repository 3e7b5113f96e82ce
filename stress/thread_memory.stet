// Gives a pool reason to start 254 workers, and exits with a failure unless its jobs all complete.
// It prints the most workers that it had. It's meant to run under a small STET_MEMORY.
//
// The first argument is why the pool grows. Each of any others is a burst of jobs, during which the
// rest of the program holds that percentage of the limit.
import pool { Settings, most_threads }
import runtime
import tasks
import ./rules { BrokenRule, check }

// The ballast is in pieces, since the runtime would round one large list up by megabytes.
const piece_size = 16 << 10

data Job { takes: Duration, blocks: Bool }

locked port Jobs = pool.Pool<Job>

// Why the pool wants more workers.
type Growth = stand_ins | target | lateness

fn pause(time: Duration) { _ = tasks.sleep(time) }

fn handle(job: Job) {
  if job.blocks { pool.blocking(Jobs, () => pause(job.takes)) } else { pause(job.takes) }
}

fn submit(count: Int, job: Job) {
  for _ in 0..count {
    Jobs.submit(job) catch _ { check("each job is accepted", false) }
  }
}

fn drain(timeout: Duration) {
  check("the pool gets through its jobs", pool.wait_until_idle(Jobs, timeout))
  check("each job completes", Jobs.stats().completed == Jobs.stats().accepted)
}

fn settings_for(growth: Growth) -> Settings {
  match growth {
    :stand_ins => Settings { max_threads: most_threads, initial_threads: 4 }
    :target => Settings { max_threads: most_threads, initial_threads: most_threads }
    :lateness => Settings { max_threads: most_threads, initial_threads: 4, late_after: 1ms }
  }
}

fn run(body: concurrent fn() fails BrokenRule) {
  pool.run(Jobs, handle: handle, hand_back: _ => {}, body: body)
}

fn alone(blocks: Bool) {
  for count in [2000, 1] {
    submit(count, Job { takes: 100ms, blocks })
    drain(10s)
  }
}

fn beside_ballast(percent: Int, blocks: Bool) {
  limit = runtime.read(:memory_limit) else panic("there's no limit")
  pieces = limit / 100 * percent / piece_size
  var ballast = List<List<u8>>()

  // The jobs are accepted before the memory goes, and no worker starts until it has.
  atomic Jobs {
    submit(300, Job { takes: 50ms, blocks })
    ballast.grow_by(pieces, List.filled(piece_size, u8(1)))
  }

  drain(30s)

  // The program is well under the 70% at which jobs are refused, so the threads mustn't pass that.
  if percent <= 55 {
    submit(1, Job { takes: 0s, blocks })
    drain(30s)
  }

  check("the ballast is kept until now", ballast.count(piece => piece[0] == 1) == pieces)
}

fn main() {
  args = Env.args().map(arg => arg.text())
  growth = Growth.from_name(args[0]) else panic("there's no such growth")
  percents = args[1..].map(arg => arg.to_int() else panic("that isn't a number"))
  blocks = growth is :stand_ins
  with Jobs = pool.Pool<Job>.new(settings_for(growth)) {
    if percents.is_empty() { run(() => alone(blocks)) }
    for percent in percents { run(() => beside_ballast(percent, blocks)) }
    Console.print("{Jobs.history(0).map(entry => entry.threads).max() else 0}")
  }
}

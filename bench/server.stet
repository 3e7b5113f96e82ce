// Times a busy server's work through one pool with the default settings, and then a quiet stretch,
// in which what counts is the cost of each submit.
import clock { FineClock }
import pool
import tasks

const busy_jobs = 10_000_000
const burst = 1000
const most_waiting = 50_000
const quiet_jobs = 20_000
const quiet_gap_ns = 50_000

// A step of `compute` takes about 1.9 ns, so a job takes 0.2 to 2 µs.
const least_steps = 107
const most_steps = 1070

// The seed decides what a job does.
data Job { seed: u64, is_follow_up: Bool = false }

locked port Jobs = pool.Pool<Job>

fn scramble(seed: u64) -> u64 {
  product = (seed +% 1) *% 0x9e3779b97f4a7c15
  (product ^ (product >> 32)) *% 0xd6e8feb86659fd93
}

fn compute(seed: u64, steps: Int) {
  var state = seed | 1
  for _ in 0..steps { state = (state *% 6364136223846793005) ^ (state >> 7) }
  if state == 0 {
    Log.line("this only keeps the loop from being optimized away")
  }
}

fn handle(job: Job) {
  bits = scramble(job.seed)
  draw = Int(bits >> 24)
  compute(bits, least_steps + draw % (most_steps - least_steps))
  if not job.is_follow_up and (draw >> 12) % 4 == 0 {
    Jobs.submit(Job { seed: bits, is_follow_up: true }) catch _ { panic("a follow-up was refused") }
  }

  if (draw >> 16) % 1000 == 0 { _ = pool.blocking(Jobs, () => tasks.sleep(1ms)) }
}

fn time_busy_stretch() {
  start = Clock.monotonic()
  for first in 0..busy_jobs by burst {
    while Jobs.stats().waiting > most_waiting and tasks.sleep(100us) is :woke {}
    for number in first..first + burst { Jobs.submit(Job { seed: u64(number) }) }
  }

  _ = pool.wait_until_idle(Jobs)
  stats = Jobs.stats()
  Console.print("busy: {stats.completed} jobs in {(Clock.monotonic() - start).ms()} ms")
  Console.print("  on {stats.threads} threads, with a target of {stats.target}")
}

fn time_quiet_stretch() {
  var costs = List<Int>()
  for number in 0..quiet_jobs {
    start = FineClock.nanos()
    Jobs.submit(Job { seed: u64(busy_jobs + number) })
    costs.push(FineClock.nanos() - start)
    while FineClock.nanos() - start < quiet_gap_ns {}
  }

  _ = pool.wait_until_idle(Jobs)
  costs.sort()
  Console.print("quiet: {costs.sum() / quiet_jobs} ns a submit")
  Console.print("  median {costs[quiet_jobs / 2]} ns, 99% under {costs[quiet_jobs * 99 / 100]} ns")
}

fn main() {
  with Jobs = pool.Pool<Job>.new() {
    pool.run(Jobs, handle: handle, hand_back: _ => {}, body: () => {
      time_busy_stretch()
      time_quiet_stretch()
    })
  }
}

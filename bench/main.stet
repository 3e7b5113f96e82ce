// Times submission, and compares the pool's own choice of size with fixed ones.
import clock { FineClock }
import pool { Settings }
import tasks

data Job { steps: Int = 0, sleep: Duration = 0s, declares: Bool = false }

locked port Jobs = pool.Pool<Job>

// Each step takes a nanosecond or two.
fn compute(steps: Int) {
  var state: u64 = 1
  for _ in 0..steps { state = (state *% 6364136223846793005) ^ (state >> 7) }
  if state == 0 {
    Log.line("this only keeps the loop from being optimized away")
  }
}

fn handle(job: Job) {
  compute(job.steps)
  if job.declares {
    _ = pool.blocking(Jobs, () => tasks.sleep(job.sleep))
  } else if job.sleep > 0s {
    _ = tasks.sleep(job.sleep)
  }
}

// Submits `count` copies of a job as fast as it can, and waits until all have run.
fn time_flood(name: Str, settings: Settings, job: Job, count: Int) {
  with Jobs = pool.Pool<Job>.new(settings) {
    pool.run(Jobs, handle: handle, hand_back: _ => {}, body: () => {
      start = Clock.monotonic()
      for _ in 0..count { Jobs.submit(job) }
      submit_ns = (Clock.monotonic() - start).micros() * 1000 / count
      _ = pool.wait_until_idle(Jobs)
      rate = (F64(count) / (Clock.monotonic() - start).float_seconds()).to_fixed(0)
      Console.print("{name.pad_end(28)} {rate.pad_start(8)} jobs/s, {submit_ns} ns a submit")
    })
  }
}

// Submits jobs `gap` apart, so that the workers keep falling asleep and have to be woken.
fn time_trickle(gap: Duration, count: Int) {
  with Jobs = pool.Pool<Job>.new() {
    pool.run(Jobs, handle: handle, hand_back: _ => {}, body: () => {
      var total_ns = 0
      for _ in 0..count {
        start = FineClock.nanos()
        Jobs.submit(Job {})
        end = FineClock.nanos()
        total_ns += end - start
        while FineClock.nanos() - end < gap.micros() * 1000 {}
      }

      Console.print("one job every {gap}: {total_ns / count} ns a submit")
    })
  }
}

fn fixed(size: pool.ThreadCount) -> Settings { Settings { min_threads: size, max_threads: size } }

fn compare(name: Str, job: Job, count: Int) {
  time_flood("{name}, self-sizing", Settings {}, job, count)
  time_flood("{name}, 4 threads", fixed(4), job, count)
  time_flood("{name}, 64 threads", fixed(64), job, count)
}

fn main() {
  for gap in [2us, 20us, 200us] { time_trickle(gap, 1s / gap) }
  compare("empty", Job {}, 10_000_000)
  compare("computing", Job { steps: 50_000 }, 150_000)
  compare("waiting", Job { steps: 50_000, sleep: 1ms }, 60_000)
  compare("declared waits", Job { steps: 50_000, sleep: 1ms, declares: true }, 60_000)
}

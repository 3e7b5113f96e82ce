// Tests of a pool that is short of memory, and of the memory that its queue keeps. The scripts in
// test/ try these under real limits.
import runtime
import sim

with Seen = Observations {}

// Between two times, there's memory for only so many workers, and perhaps none to start a job.
data Shortage { from: MonotonicTime, until: MonotonicTime, stops_jobs: Bool, workers: ThreadCount }

fn Shortage.is_on(self) -> Bool { @from <= now() < @until }

Shortage is Memory {
  fn can_start_job(self) -> Bool { not (@stops_jobs and @is_on()) }

  fn most_workers(self) -> ThreadCount {
    if @is_on() { @workers } else { most_threads }
  }
}

fn no_memory(from: Duration, until: Duration) -> Shortage {
  Shortage { from: now() + from, until: now() + until, stops_jobs: true, workers: 1 }
}

fn memory_for(workers: ThreadCount, until: Duration) -> Shortage {
  Shortage { from: now(), until: now() + until, stops_jobs: false, workers }
}

// Refusing jobs

test "jobs are refused while memory is short, and the accepted ones run" with Jobs = fixed_pool(1) {
  run_jobs(() => {
    submit_jobs(2, takes: 1s)
    runtime.simulate_memory_shortage(true)
    expect Jobs.submit(Job { id: 2 }) fails Refused { job: Job { id: 2, .. }, reason: :low_memory }
    expect wait_until_idle(Jobs)
    runtime.simulate_memory_shortage(false)
    submit(Job { id: 3 })
    expect wait_until_idle(Jobs)
  })

  expect Seen.all().ended == [0, 1, 3]
}

test "a refusal for memory is no reason to add threads, even if the queue is full too"
    with Jobs = Pool<Job>.new(Settings { initial_threads: 1, max_waiting: 1 }) {
  (is_short, target) = each((true, 1), (false, 2))
  Jobs.open()
  Jobs.submit(Job { id: 0 })
  add_worker(1)
  for id in 1..20 {
    expect ask_for_job(1) is :job(_)
    Jobs.submit(Job { id })
  }

  runtime.simulate_memory_shortage(is_short)
  expect Jobs.submit(Job { id: 20 }) fails Refused { reason, .. }
    and (reason is :low_memory) == is_short
  Jobs.take_sample(100ms, has_memory: true)
  expect Jobs.stats().target == target
}

// Starting jobs

test "jobs wait for memory in their order, and their worker looks every 10 ms" {
  sim.set_max_delay(0ms)
  with Jobs = fixed_pool(1), Memory = no_memory(from: 5ms, until: 1s) {
    Jobs.open()
    submit_jobs(3, takes: 10ms)
    add_worker(1)
    tasks.limit_waits(995ms, () => run_until_parked(Jobs, 1, do_job))
    expect Jobs.stats() is Stats { completed: 1, waiting: 2, running: 0, .. }
    expect Memory.can_start_job.calls.size == 100
    run_until_parked(Jobs, 1, do_job)
    expect Seen.all().ended == [0, 1, 2] and Jobs.is_parked(1)
  }
}

test "a worker with no job to wait for sleeps, even without memory" with Jobs = fixed_pool(1) {
  Jobs.open()
  Jobs.submit(Job { id: 0 })
  add_worker(1)
  expect ask_for_job(1) is :job(_)
  expect ask_for_job(1, has_memory: false) == :stop and Jobs.is_idle()
}

test "jobs that wait for memory aren't a stall" {
  sim.set_max_delay(0ms)
  settings = Settings { initial_threads: 1 }
  with Jobs = Pool<Job>.new(settings), Crew = cores.Crew<Role>.new(), Memory = no_memory(0s, 1h) {
    Jobs.open()
    submit_jobs(2, takes: 0s)
    reserve_worker()
    tasks.limit_waits(5s, () => supervise(Jobs))
    expect Jobs.stats().target == 1
  }
}

// Adding workers

test "no worker is added beyond those there's memory for, and the rest come once there's more" {
  sim.set_max_delay(0ms)
  (target, blocks, late_after) = each((8, false, forever), (1, true, 5ms), (1, false, 5ms))
  with Jobs = pool_of(target, ceiling: 8, late_after),
      Memory = memory_for(workers: 3, until: 200ms) {
    run_jobs_on(most_workers: 8, () => {
      for id in 0..99 {
        submit(Job { id, takes: 1s, blocks })
        pause(2ms)
      }

      // The supervisor has looked every 10 ms, and not for each submit.
      expect Seen.all().began.size == 3 and Memory.most_workers.calls.size <= 30
      pause(13ms)
      expect Seen.all().began.size == 8
    })

    expect causes().all(cause => cause is not :start_refused)
  }
}

test "late jobs add no worker until there's memory to start them" {
  sim.set_max_delay(0ms)
  start = now()
  with Jobs = pool_of(1, ceiling: 8, late_after: 20ms), Memory = no_memory(5ms, until: 200ms) {
    run_jobs_on(most_workers: 8, () => {
      submit(Job { id: 0, takes: 1s })
      pause(6ms)
      for id in 1..=3 { submit(Job { id, takes: 500ms }) }
      pause(194ms)
      expect workers_started() == 1

      // The supervisor has looked every 10 ms, and a few times before the jobs were late.
      expect Memory.can_start_job.calls.size + Memory.most_workers.calls.size <= 25
      pause(11ms)
      expect Jobs.stats() is Stats { running: 4, threads: 4, .. }
    })

    expect start_times(start) == [0ms, 206ms, 206ms, 206ms]
    expect Jobs.stats() is Stats { waits: [1, 0, 0, 3, 0, 0], started_late: 3, .. }
  }
}

test "jobs that race for the few workers that there's memory for are all run" {
  settings = Settings {
    initial_threads: 3,
    sample_interval: 5ms,
    idle_timeout: 2ms,
    late_after: 2ms,
  }

  with Jobs = Pool<Job>.new(settings), Memory = memory_for(workers: 2, until: 1h) {
    simulate(only: [], () => run_jobs_on(most_workers: 64, () => {
      for id in 0..6 {
        submit(Job { id, takes: 3ms, blocks: id % 2 == 0 })
        pause(1ms * Sim.below(8))
      }

      expect wait_until_idle(Jobs, 10s)
    }))

    expect Seen.all().ended.size == 6 and Jobs.history(0).all(entry => entry.threads <= 2)
  }
}

// Freeing the queue's room

// Submits jobs, and then has the pool's one worker run them until `left` are waiting. Returns how
// many bytes the queue had to allocate for them.
fn run_burst(edit state: Pool<Int>, count: Int = 1_000_000, left: Int = 0) -> Int {
  allocated = sim.bytes_allocated(() => for job in 0..count { state.submit(job) })
  if state.reserve_worker(most_threads) is :reserved { _ = state.arrive(1) }
  while left == 0 or state.backlog.size() > left {
    if state.next_job(1, may_linger: false, has_memory: true, now: now()) is not :job(_) { break }
  }

  expect left > 0 or state.is_idle()
  allocated
}

test "an idle pool frees the room that a burst took" {
  var state = Pool<Int>.new(Settings { max_threads: 1 })
  state.open()
  first = run_burst(edit state)
  for _ in 0..2 { state.take_sample(100ms, has_memory: true) }

  // If it still had the room, the next burst would use it again.
  expect first >= 8_000_000 and run_burst(edit state) == first
}

type FewJobs = Size where it <= 300

// In each interval some jobs are submitted, and the queue is run down to a length that may not be
// zero. The burst fills many batches, or else one that's very large.
test "whatever light load follows a burst, the pool frees the room that the burst took" (
  loads: [(FewJobs, FewJobs); 3],
) {
  var state = new_pool<Int>(Settings { max_threads: 1 }, batch_size: each(16, 256, 1 << 20))
  state.open()
  _ = run_burst(edit state, 20_000, left: loads[0].1)
  for (count, left) in loads {
    _ = run_burst(edit state, count, left)
    state.take_sample(100ms, has_memory: true)
  }

  // A waiting job takes 16 bytes, and the room that's left is for under a tenth of these.
  expect run_burst(edit state, 20_000) >= 16 * 18_000
}

test "bursts that keep coming use the same room" {
  var state = Pool<Int>.new(Settings { max_threads: 1 })
  state.open()
  first = run_burst(edit state, 20_000)
  for _ in 0..5 {
    state.take_sample(100ms, has_memory: true)
    expect run_burst(edit state, 20_000) < first / 20
  }
}

// Tests of how a whole pool sizes itself.
import sim

with Seen = Observations {}, Cores = Load {}

// Samples

test "the first target is the number of cores, within the limits" {
  roomy = Pool<Job>.new(Settings { max_threads: most_threads })
  expect roomy.stats().target == min(cores.count(), most_threads)
  expect Pool<Job>.new(Settings { max_threads: 1 }).stats().target == 1
  expect fixed_pool(most_threads).stats().target == most_threads
}

test "samples are as far apart as was set" {
  sim.set_max_delay(0ms)
  sample_interval = each(10ms, 1m)
  with Jobs = Pool<Job>.new(Settings { initial_threads: 1, sample_interval }) {
    run_jobs(() => {
      // The first sample began with nothing waiting, and the next five make a stall.
      submit_jobs(2, takes: sample_interval * 7)
      pause(sample_interval * 6 - 1ms)
      expect Jobs.stats().target == 1
      pause(2ms)
      expect Jobs.stats().target == 2
    })
  }
}

// It shows twice the time that the timers have counted, so every sample seems to be late.
locked type FastClock { start: MonotonicTime }

FastClock is Clock {
  forward now

  fn monotonic(self) -> MonotonicTime { @start + (Clock.monotonic() - @start) * 2 }

  fn monotonic_micros(self) -> Int { Clock.monotonic_micros() * 2 }
}

test "a sample that's late is judged by the time that it really took" {
  sim.set_max_delay(0ms)
  start = Clock.monotonic()
  with Clock = FastClock { start }, Jobs = Pool<Job>.new(Settings { initial_threads: 1 }) {
    run_jobs(() => {
      submit_jobs(100, takes: 10ms)
      pause(250ms)
    })

    :retargeted(change) = Jobs.history(1)[0].cause else panic("the target didn't move")
    expect change.reason is :probing(latest) and latest.jobs_per_second == 50.0
  }
}

// Climbing

test "a pool of jobs that wait climbs to its ceiling" {
  with Jobs = Pool<Job>.new(Settings { initial_threads: 1, max_threads: 8 }) {
    run_jobs(() => {
      submit_jobs(1000, takes: 10ms)
      expect wait_until_idle(Jobs, 3s)
    })

    expect Seen.all().most_at_once == 8 and is_each_job_settled_once()
    expect is_history_sound(first_target: 1, ceiling: 8)
  }
}

test "a pool of jobs that get in each other's way climbs down" {
  with Jobs = Pool<Job>.new(Settings { initial_threads: 12, sample_interval: 500ms }) {
    sim.set_max_delay(0ms)
    run_jobs_with(
      // It's as if they shared two processors.
      handle: _ => pause(5ms * max(Jobs.stats().running, 2)),
      body: () => {
        submit_jobs(2000, takes: 0s)
        pause(6s)
        expect Jobs.stats().target == 2 and Jobs.stats().running == 2
      },
    )
  }
}

test "a pool that keeps up stays as it is" {
  with Jobs = Pool<Job>.new(Settings { initial_threads: 2 }) {
    run_jobs(
      () => for round in 0..100 {
        for id in 0..8 { submit(Job { id: round * 8 + id, takes: 5ms }) }
        pause(47ms)
        expect Jobs.stats().target == 2
      }
    )
  }
}

// Offers a job of 10 ms every millisecond, which takes about ten threads to keep up with. Returns
// how many were refused.
fn offer_jobs(count: Int) -> Int {
  var refused = 0
  for id in 0..count {
    Jobs.submit(Job { id, takes: 10ms }) catch _ { refused += 1 }
    pause(1ms)
  }

  refused
}

test "a pool with a short queue climbs, and doesn't go on refusing jobs" {
  sim.set_max_delay(0ms)
  with Jobs = Pool<Job>.new(Settings { initial_threads: 2, max_waiting: 1 }) {
    run_jobs(() => {
      _ = offer_jobs(1500)
      expect offer_jobs(500) == 0
    })
  }
}

test "whatever its queue's limit, a pool finds the threads to take the jobs that it's offered" {
  sim.set_max_delay(0ms)
  settings = Settings { initial_threads: each(1, 4), max_waiting: each(1, 2, 3, 8, 100) }
  with Jobs = Pool<Job>.new(settings) {
    run_jobs(() => {
      _ = offer_jobs(1500)
      expect offer_jobs(500) == 0
    })
  }
}

// Stalls and long jobs

test "a job gets past one that's stuck without saying so" {
  with Jobs = Pool<Job>.new(Settings { initial_threads: 1 }) {
    run_jobs(() => {
      submit(Job { id: 0, takes: 5s })
      pause(2s)
      expect Jobs.stats() is Stats { target: 1, threads: 1, .. }
      submit(Job { id: 1 })
      pause(1s)
      expect Seen.all().ended == [1]
    })
  }
}

test "a stall starts a job even if resumed ones keep the pool over its target" {
  sim.set_max_delay(0ms)
  with Jobs = Pool<Job>.new(Settings { initial_threads: 1 }) {
    run_jobs_with(
      handle: job => {
        if job.blocks { blocking(Jobs, () => pause(10ms)) }
        pause(job.takes)
      },
      body: () => {
        for id in 0..3 { submit(Job { id, takes: 1m, blocks: true }) }
        pause(50ms)
        submit(Job { id: 3 })

        // The stall comes after 5 samples, and the target then doubles in each until there's room.
        pause(500ms)
        expect Jobs.stats() is Stats { target: 1, running: 3, waiting: 1, .. }
        pause(100ms)
        expect Jobs.stats() is Stats { target: 2, running: 3, waiting: 1, .. }
        pause(100ms)
        expect Jobs.stats() is Stats { target: 4, completed: 1, .. }
      },
    )
  }
}

test "the count toward a stall goes on at the ceiling, so one comes as soon as that's raised" {
  sim.set_max_delay(0ms)
  start = now()
  with Jobs = Pool<Job>.new(Settings { initial_threads: 4, max_threads: 8 }) {
    run_jobs(() => {
      Jobs.set_ceiling(4)
      submit_jobs(4, takes: 1h)
      submit(Job { id: 4, takes: 10ms })
      pause(10.05s)
      Jobs.set_ceiling(8)
      expect wait_until_idle(Jobs)
    })

    expect start_times(start)[4] == 10.1s
    expect history_lines().filter(line => line.starts_with("target")) == [
      "target 4 -> 5: jobs are waiting and none is finishing "
        + "(threads 4, target 5, blocked 0, waiting 1)",
    ]
  }
}

fn empties_within(limit: Duration) -> Bool {
  deadline = Clock.monotonic() + limit
  while Jobs.stats().waiting > 0 {
    if Clock.monotonic() >= deadline { return false }
    pause(100ms)
  }

  true
}

test "a climb down that passes the long jobs doesn't stop the short ones"
    with Jobs = Pool<Job>.new(Settings { initial_threads: 4 }) {
  sim.set_max_delay(0ms)
  run_jobs(() => {
    submit_jobs(5000, takes: 10ms)
    submit_jobs(30, takes: 1h)
    submit_jobs(20_000, takes: 2ms, computes: true)
    expect empties_within(40s)
  })
}

test "the two threads that long jobs leave free are kept busy"
    with Jobs = Pool<Job>.new(Settings { initial_threads: 64 }) {
  sim.set_max_delay(0ms)
  run_jobs(() => {
    submit_jobs(62, takes: 1h)
    submit_jobs(20_000, takes: 10ms)
    expect empties_within(150s)
  })
}

test "a job starts soon after a dip in the ceiling has left the target below the long ones"
    with Jobs = Pool<Job>.new(Settings { initial_threads: 16 }) {
  sim.set_max_delay(0ms)
  run_jobs(() => {
    submit_jobs(16, takes: 1h)
    for ceiling in [3, 64] {
      pause(1s)
      Jobs.set_ceiling(ceiling)
    }

    submit_jobs(1, takes: 10ms)
    expect empties_within(5s)
  })
}

test "a pool that has been used before climbs after a stall"
    with Jobs = Pool<Job>.new(Settings { initial_threads: 4 }) {
  sim.set_max_delay(0ms)
  run_jobs(() => {
    submit_jobs(100, takes: 10ms)
    submit_jobs(100, takes: 20ms)
    expect wait_until_idle(Jobs)
    submit_jobs(4, takes: 10m)
    submit_jobs(20_000, takes: 10ms)
    expect empties_within(15s)
  })
}

test "a job starts soon after a dip, even if earlier stalls have made the pool patient"
    with Jobs = Pool<Job>.new(Settings { initial_threads: 4 }) {
  sim.set_max_delay(0ms)
  run_jobs(() => {
    submit_jobs(12, takes: 10m)
    expect empties_within(3m)
    submit_jobs(1, takes: 10ms)
    for ceiling in [3, 64] {
      pause(1s)
      Jobs.set_ceiling(ceiling)
    }

    expect empties_within(1s)
  })
}

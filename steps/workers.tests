// Tests of how workers start, spin and retire.
import sim

with Seen = Observations {}, Memory = ProcessMemory {}

// Starting

test "threads start only for jobs that are waiting" with Jobs = fixed_pool(4) {
  run_jobs(() => {
    pause(1s)
    expect Jobs.stats().threads == 0
    submit_jobs(2, takes: 2s)
    pause(1s)
    expect Jobs.stats().threads == 2
    submit_jobs(9, takes: 2s)
    expect wait_until_idle(Jobs)
  })

  expect Seen.all().most_at_once == 4
}

test "a thread that's refused for good is recorded, and asked for again" {
  // Outside `with_threads`, a crew refuses every start.
  with Jobs = fixed_pool(1), Crew = cores.Crew<Role>.new() {
    Jobs.open()
    submit(Job { id: 0 })
    expect not start_workers(Jobs)
    expect Jobs.history(0).map(entry => entry.cause) == [:started, :start_refused]
    expect Jobs.stats() is Stats { threads: 0, waiting: 1, .. } and Jobs.needs_supervisor()
  }
}

test "a refused thread is asked for every 10 ms" {
  sim.set_max_delay(0ms)
  with Jobs = fixed_pool(1), Crew = cores.Crew<Role>.new() {
    Jobs.open()
    submit(Job { id: 0 })
    start = Clock.now()
    tasks.limit_waits(35ms, () => supervise(Jobs))
    refusals = Jobs.history(0).filter(entry => entry.cause is :start_refused)
    expect refusals.map(entry => entry.at - start) == [0ms, 10ms, 20ms, 30ms]
  }
}

// Spinning

test "only the last worker that's awake lingers" with Jobs = fixed_pool(2) {
  Jobs.open()
  for id in [u8(1), 2] {
    Jobs.submit(Job { id })
    add_worker(id)
    expect ask_for_job(id, may_linger: true) is :job(taken) and taken.job.id == id
  }

  expect ask_for_job(1, may_linger: true) == :ask_again
  expect ask_for_job(2, may_linger: true) == :stop and Jobs.is_parked(2)

  // It's there to take the next job, so nobody is woken for that.
  Jobs.submit(Job { id: 3 })
  expect Jobs.is_parked(2)
  expect ask_for_job(1, may_linger: true) is :job(taken) and taken.job.id == 3
  expect ask_for_job(1) == :stop and Jobs.is_parked(1)
}

// Each reading takes a microsecond, as it can on a machine that needs a system call for it.
locked type SlowClock { readings: Int = 0, start: MonotonicTime }

SlowClock is Clock {
  forward now

  fn monotonic(edit self) -> MonotonicTime {
    @readings += 1
    @start + 1us * @readings
  }

  fn monotonic_micros(edit self) -> Int {
    @readings += 1
    @readings
  }
}

test "the last worker spins for 250 µs, or as long as was set, however slow its tries are" {
  (settings, spin_time) = each(
    (Settings {}, 250us),
    (Settings { max_spin: 20us }, 20us),
    (Settings { max_spin: 20ms }, 20ms),
  )

  start = Clock.monotonic()
  with Clock = SlowClock { start }, Jobs = Pool<Job>.new(settings) {
    Jobs.open()
    submit(Job { id: 0 })
    add_worker(1)

    // The job takes 1 ms, which mustn't count. Nor must the readings that time waits, of which
    // there's one to submit the job, one to take it, and one in the step that parks the worker.
    run_until_parked(Jobs, 1, _ => for _ in 0..1000 { _ = Clock.monotonic() })
    expect spin_time <= Clock.monotonic() - start - 1ms - 3us <= spin_time + 5us
    expect Jobs.is_parked(1)
  }
}

test "no worker spins between jobs if max_spin is zero" {
  max_spin = each(0s, 250us, forever)
  with Jobs = Pool<Job>.new(Settings { max_spin }) {
    run_jobs(() => {
      for id in 0..20 {
        submit(Job { id })
        pause(300us)
      }

      expect wait_until_idle(Jobs)
    })

    expect Seen.all().ended.sorted() == Seen.all().accepted
    expect Jobs.next_job.calls.any(call => call.result is some(:ask_again)) == (max_spin > 0s)
  }
}

test "a negative max_spin is ruled out" {
  expect SpinTime.of(0s - 1us) is none and SpinTime.of(0s) == 0s
}

// Retiring

test "idle workers retire, down to the minimum" {
  with Jobs = Pool<Job>.new(Settings { min_threads: 2, max_threads: 5, initial_threads: 5 }) {
    run_jobs(() => {
      submit_jobs(5, takes: 1s)
      pause(10s)
      expect Jobs.stats().threads == 5
      pause(2s)
      expect Jobs.stats().threads == 2
      pause(1m)
      expect Jobs.stats().threads == 2
    })
  }
}

test "a trickle of jobs keeps only one worker" {
  with Jobs = Pool<Job>.new(Settings { max_threads: 4, initial_threads: 4 }) {
    run_jobs(() => {
      submit_jobs(4, takes: 1s)
      for id in 4..20 {
        pause(1s)
        submit(Job { id })
      }

      expect Jobs.stats().threads == 1
    })
  }
}

test "a worker retires after the idle timeout that was set" {
  sim.set_max_delay(0ms)
  idle_timeout = each(50ms, 1m)
  with Jobs = Pool<Job>.new(Settings { initial_threads: 2, idle_timeout }) {
    run_jobs(() => {
      submit_jobs(2, takes: 10ms)
      expect wait_until_idle(Jobs)
      pause(idle_timeout - 1ms)
      expect Jobs.stats().threads == 2
      pause(2ms)
      expect Jobs.stats().threads == 1
    })
  }
}

test "a job that arrives as a worker retires is run" {
  with Jobs = Pool<Job>.new(Settings { max_threads: 2, initial_threads: 2, idle_timeout: 5ms }) {
    simulate(only: [], () => run_jobs(() => {
      for round in 0..3 {
        for id in 0..2 { submit(Job { id: round * 2 + id, takes: 5ms }) }
        expect wait_until_idle(Jobs, 1s)
        pause(1ms * Sim.below(10))
      }
    }))

    expect Seen.all().ended.sorted() == [0, 1, 2, 3, 4, 5]
    expect is_history_sound(first_target: 2, ceiling: 2)

    // A thread that's still on its way out isn't one that the system refused.
    expect Jobs.history(0).all(entry => entry.cause is not :start_refused)
  }
}

test "the supervisor stops counting on a retired worker's thread once it's used again or gone"
    with Jobs = pool_of(2, ceiling: 2) {
  Jobs.open()
  for id in [u8(1), 2] {
    Jobs.submit(Job { id })
    add_worker(id)
    expect ask_for_job(id) is :job(_)
  }

  expect ask_for_job(2) == :stop
  expect Jobs.retire(2) and Jobs.has_retired_thread()
  if each(true, false) {
    Jobs.submit(Job { id: 3 })
    add_worker(2)
  } else {
    Jobs.close()
    Jobs.open()
  }

  expect not Jobs.has_retired_thread()
}

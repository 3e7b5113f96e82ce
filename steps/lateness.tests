// Tests of `late_after`.
import sim

with Seen = Observations {}, Memory = ProcessMemory {}

// When jobs start

test "a late_after under 1 ms is ruled out" {
  expect WaitLimit.of(999us) is none and WaitLimit.of(1ms) == 1ms
}

test "late jobs start beyond the target" with Jobs = pool_of(2, ceiling: 8, late_after: 20ms) {
  sim.set_max_delay(0ms)
  start = now()
  run_jobs(() => {
    submit_jobs(5, takes: 300ms)
    pause(15ms)
    expect Jobs.stats().oldest_wait == 15ms
    expect wait_until_idle(Jobs)
    expect causes() == [:started, :started, :late_job(20ms), :late_job(20ms), :late_job(20ms)]
  })

  expect start_times(start) == [0ms, 0ms, 20ms, 20ms, 20ms]
  expect Jobs.stats() is Stats { target: 2, waits: [2, 0, 3, 0, 0, 0], started_late: 3, .. }
}

test "without late_after, jobs wait for room under the target" with Jobs = pool_of(2, ceiling: 8) {
  sim.set_max_delay(0ms)
  start = now()
  run_jobs(() => {
    submit_jobs(5, takes: 300ms)
    expect wait_until_idle(Jobs)
  })

  expect start_times(start) == [0ms, 0ms, 300ms, 300ms, 600ms]
  expect Jobs.stats() is Stats { waits: [2, 0, 0, 3, 0, 0], started_late: 0, .. }
}

test "late jobs stop at the ceiling" with Jobs = pool_of(2, ceiling: 3, late_after: 20ms) {
  sim.set_max_delay(0ms)
  start = now()
  run_jobs(() => {
    submit_jobs(5, takes: 300ms)
    expect wait_until_idle(Jobs)
  })

  expect start_times(start) == [0ms, 0ms, 20ms, 300ms, 300ms]
  expect Jobs.stats().waits == [2, 0, 1, 2, 0, 0] and workers_started() == 3
}

test "late jobs are handed back with the rest"
    with Jobs = pool_of(2, ceiling: 3, late_after: 20ms) {
  sim.set_max_delay(0ms)
  run_jobs(() => {
    submit_jobs(5, takes: 300ms)
    pause(100ms)
  })

  expect Seen.all().handed_back == [3, 4]
  expect Jobs.stats() is Stats { waits: [2, 0, 1, 0, 0, 0], started_late: 1, .. }
}

test "a worker beyond the target takes no job until it's late"
    with Jobs = pool_of(1, ceiling: 8, late_after: 50ms) {
  sim.set_max_delay(0ms)
  start = now()
  run_jobs(() => {
    submit(Job { id: 0, takes: 200ms })
    submit(Job { id: 1, takes: 10ms })
    pause(30ms)
    submit(Job { id: 2, takes: 10ms })
    expect wait_until_idle(Jobs)
  })

  expect start_times(start) == [0ms, 50ms, 80ms] and workers_started() == 2
}

test "a late job gets past resumed ones that are waiting for it" {
  sim.set_max_delay(0ms)
  start = now()
  with Jobs = Pool<Job>.new(Settings { initial_threads: 4, late_after: 20ms }) {
    run_jobs_with(
      handle: job => {
        do_job(job)
        while not Seen.all().ended.has(8) { pause(10ms) }
      },
      body: () => {
        for id in 0..8 { submit(Job { id, takes: 200ms, blocks: true }) }
        pause(250ms)
        submit(Job { id: 8 })
        expect wait_until_idle(Jobs, 1s)
      },
    )

    expect start_times(start)[8] == 270ms and Jobs.stats().completed == 9
  }
}

test "a late job gets an idle worker at once, even just after a thread was refused"
    with Jobs = pool_of(1, ceiling: 8, late_after: 20ms) {
  sim.set_max_delay(0ms)
  (start, began) = (now(), Clock.now())
  run_jobs_on(most_workers: 2, () => {
    submit(Job { id: 0, takes: 1s })
    submit(Job { id: 1, takes: 25ms })
    pause(2ms)
    submit(Job { id: 2, takes: 1ms })
    pause(26ms)
    submit(Job { id: 3 })
    expect wait_until_idle(Jobs)
  })

  refusals = Jobs.history(0).filter(entry => entry.cause is :start_refused)
  expect refusals.map(entry => entry.at - began) == [22ms, 32ms, 42ms]
  expect start_times(start) == [0ms, 20ms, 45ms, 48ms]
}

test "a job is held back by one that resumes before its worker has come"
    with Jobs = pool_of(1, ceiling: 2, late_after: 20ms) {
  sim.set_max_delay(0ms)
  Jobs.open()
  for id in [u8(1), 2] {
    Jobs.submit(Job { id })
    add_worker(id)
    if id == 2 { break }
    expect ask_for_job(id) is :job(_)
    _ = Jobs.block(id)
  }

  expect Jobs.reserve_worker(most_threads) is :done
  Jobs.unblock(1)
  expect ask_for_job(2) == :stop
  expect Jobs.alarm() == now() + 20ms and Jobs.needs_supervisor()
}

test "a late job that's put back adds no second worker, and is counted once" {
  sim.set_max_delay(0ms)
  sim.allow_panics(3)
  start = now()
  with Jobs = pool_of(1, ceiling: 8, late_after: 20ms) {
    run_jobs_with(
      handle: job => {
        if job.id == 1 and now() < start + 50ms { stop_before_handler() }
        do_job(job)
      },
      body: () => {
        submit_jobs(2, takes: 1s)
        expect wait_until_idle(Jobs)
      },
    )

    expect start_times(start) == [0ms, 50ms] and workers_started() == 2
    expect Jobs.stats() is Stats { waits: [1, 0, 1, 0, 0, 0], started_late: 1, .. }
  }
}

// Raising the target

test "a steady stream of long jobs raises the target until none is late" {
  sim.set_max_delay(0ms)
  start = now()
  with Jobs = Pool<Job>.new(Settings { initial_threads: 4, late_after: 50ms }) {
    run_jobs(() => {
      for id in 0..500 {
        submit(Job { id, takes: 500ms })
        pause(20ms)
      }

      expect wait_until_idle(Jobs)
    })

    for id, began in start_times(start) {
      submitted = 20ms * id
      expect began - submitted <= 50ms
      expect submitted <= 6s or began - submitted < 50ms
    }

    expect 25 <= Jobs.stats().target <= 32 and is_history_sound(first_target: 4, ceiling: 64)
  }
}

test "a start beyond the target is reported in one sample, which needs memory to count"
    with Jobs = pool_of(2, ceiling: 8, late_after: 20ms) {
  (has_memory, target) = each((true, 3), (false, 2))
  Jobs.open()
  for id in 0..5 { Jobs.submit(Job { id }) }
  pause(20ms)
  for id in [u8(1), 2, 3] {
    // Jobs that are late but have room under the target don't count.
    Jobs.take_sample(100ms, has_memory: true)
    expect Jobs.stats().target == 2
    add_worker(id)
    expect ask_for_job(id) is :job(_)
  }

  // Nor does a blocked job count as running.
  _ = Jobs.block(1)
  Jobs.take_sample(100ms, has_memory)
  expect Jobs.stats().target == target
  Jobs.unblock(1)
  Jobs.take_sample(100ms, has_memory: true)
  expect Jobs.stats().target == target
}

test "a late start in one run doesn't raise the target in the next" {
  sim.set_max_delay(0ms)
  with Jobs = Pool<Job>.new(Settings { initial_threads: 1, late_after: 20ms }) {
    run_jobs(() => {
      submit_jobs(2, takes: 30ms)
      expect wait_until_idle(Jobs)
    })

    expect Jobs.stats() is Stats { started_late: 1, target: 1, .. }
    run_jobs(() => {
      pause(95ms)
      submit_jobs(2, takes: 1s)
      pause(10ms)
      expect Jobs.stats() is Stats { target: 1, running: 1, waiting: 1, .. }
    })
  }
}

// Waking the supervisor

test "the supervisor sleeps while the pool is idle or at its ceiling, or no job is late yet" {
  sim.set_max_delay(0ms)
  (jobs, late_after) = each((1, 1ms), (5, 1ms), (5, 1m), (5, forever))
  with Jobs = pool_of(1, ceiling: 2, late_after) {
    run_jobs(() => {
      submit_jobs(jobs, takes: if jobs == 1 { 0s } else { 1m })
      pause(10ms)
      steps = Jobs.reserve_worker.calls.size + Jobs.next_job.calls.size
      pause(5s)
      expect Jobs.reserve_worker.calls.size + Jobs.next_job.calls.size == steps
    })
  }
}

test "submits wake the supervisor about once in each late_after, however many there are" {
  sim.set_max_delay(0ms)
  with Jobs = pool_of(1, ceiling: 8, late_after: 150ms) {
    run_jobs(
      () => for round in 0..100 {
        // The second of these has to wait, and the queue then empties.
        for id in 0..2 { submit(Job { id: round * 2 + id, takes: 1ms }) }
        pause(3ms)
      }
    )

    expect Jobs.reserve_worker.calls.size <= 10 and Jobs.stats().started_late == 0
  }
}

// Against a plain version, and in races

type FewThreads = ThreadCount where it <= 3

// The plain version of when jobs start, in milliseconds. Each goes in its turn, as soon as there's
// room under the ceiling, and either it's late or there's room under the target.
fn plain_starts(arrivals: [Arrival], target: Int, ceiling: Int, late_after: Int) -> List<Int> {
  var starts = List<Int>(), submitted = 0
  for arrival in arrivals {
    submitted += arrival.gap
    var time = max(submitted, starts.last() else 0)
    loop {
      var under_way = 0, running = 0
      for id, began in starts {
        if began + arrivals[id].takes <= time { continue }
        under_way += 1
        running += Int(not arrivals[id].blocks)
      }

      if under_way < ceiling and (running < target or time - submitted >= late_after) { break }
      time += 1
    }

    starts.push(time)
  }

  starts
}

test "jobs start when a plain version says, whenever they come and however long they take" (
  arrivals: List<Arrival>,
  target: FewThreads,
  headroom: FewThreads,
  patience: Millis,
) {
  sim.set_max_delay(0ms)
  (ceiling, late_after) = (target + headroom, patience + 1)
  settings = Settings {
    initial_threads: target,
    max_threads: ceiling,
    sample_interval: 1h,
    idle_timeout: 15ms,
    late_after: 1ms * late_after,
  }

  // The gaps are shortened, so that jobs back up.
  jobs = arrivals.map(arrival => Arrival { ..arrival, gap: arrival.gap / 4 })
  start = now()
  with Jobs = Pool<Job>.new(settings) {
    run_jobs(() => {
      for id, job in jobs {
        pause(1ms * job.gap)
        submit(Job { id, takes: 1ms * job.takes, blocks: job.blocks })
      }

      expect wait_until_idle(Jobs)
    })

    starts = plain_starts(jobs, target, ceiling, late_after)
    expect start_times(start).map(time => time.ms()) == starts

    var submitted = 0, late = 0
    for id, job in jobs {
      submitted += job.gap
      late += Int(starts[id] - submitted >= late_after)
    }

    expect Jobs.stats().started_late == late
    expect causes().count(cause => cause is :late_job(_)) <= late
    expect is_each_job_settled_once() and is_history_sound(first_target: target, ceiling)
  }
}

test "late jobs that race with blocks, retirements, samples and a shutdown break no rule" {
  settings = Settings {
    initial_threads: 1,
    max_threads: 4,
    sample_interval: 5ms,
    idle_timeout: 2ms,
    late_after: 2ms,
  }

  with Jobs = Pool<Job>.new(settings) {
    simulate(() => run_jobs(() => {
      for id in 0..8 {
        submit(Job { id, takes: 6ms, blocks: id % 3 == 1 })
        pause(1ms * Sim.below(3))
      }

      _ = wait_until_idle(Jobs, 3ms * Sim.below(10))
    }))

    expect is_each_job_settled_once() and Seen.all().most_at_once <= 4
    expect is_history_sound(first_target: 1, ceiling: 4)
  }
}

test "however its threads race, the pool misses no late job"
    with Jobs = pool_of(1, ceiling: 4, late_after: 2ms) {
  simulate(only: [], () => run_jobs(() => {
    submit(Job { id: 0, takes: 1m })
    for id in 1..=6 {
      submit(Job { id, takes: 1ms * Sim.below(3), blocks: id == 3 })
      pause(1ms * Sim.below(4))
    }

    pause(10s)
    expect Seen.all().ended.size == 6
  }))
}

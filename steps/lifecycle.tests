// Tests of shutdown, cancels, `hand_back` and `wait_until_idle`.
import sim

with Seen = Observations {}, Memory = ProcessMemory {}

// Shutting down

test "running jobs finish at shutdown, and the rest come back" with Jobs = fixed_pool(2) {
  sim.set_max_delay(0ms)
  run_jobs(() => {
    submit_jobs(5, takes: 10s)
    expect not wait_until_idle(Jobs, 1s)
  })

  expect Seen.all().ended.sorted() == [0, 1] and Seen.all().handed_back == [2, 3, 4]
}

test "a body that fails loses no job, and cuts none short" with Jobs = fixed_pool(1) {
  start = Clock.monotonic()
  expect run_jobs(() => {
    submit_jobs(3, takes: 10s)
    pause(1s)
    fail Broken {}
  }) fails Broken {}

  expect Seen.all().ended == [0] and Seen.all().handed_back == [1, 2]
  expect Clock.monotonic() - start >= 10s
}

test "a body that's isolated can panic, and lose no job" with Jobs = fixed_pool(1) {
  sim.allow_panics(1)
  expect run_jobs(() => tasks.isolated(() => {
    submit_jobs(3, takes: 10s)
    pause(1s)
    if Jobs.is_open() { panic("the body is broken") }
  })) fails tasks.StopReport(_)

  expect Seen.all().ended == [0] and Seen.all().handed_back == [1, 2]
}

test "without a supervisor, the pool closes and the body isn't run" {
  with Jobs = fixed_pool(1), Crew = cores.Crew<Role>.new() {
    expect run_body(Jobs, () => submit(Job { id: 0 })) is none
    expect Seen.all().accepted == [] and not Jobs.is_open()
  }
}

type Culprit = body | hand_back

test "hand_back is called even with no jobs, and its failure outranks the body's" {
  does_body_fail = each(false, true)
  var sizes = List<Int>()
  with Jobs = Pool<Job>.new() {
    expect run(
      Jobs,
      handle: do_job,
      hand_back: jobs => {
        sizes.push(jobs.size)
        fail Culprit.hand_back
      },
      body: () => if does_body_fail { fail Culprit.body },
    ) fails Culprit.hand_back
  }

  expect sizes == [0]
}

test "jobs that submit more as the pool shuts down lose none" with Jobs = pool_of(2, ceiling: 3) {
  simulate(
    () => run_jobs_with(
      handle: job => {
        for child in 1..=2 {
          submit(Job { id: job.id * 2 + child, takes: 2ms, blocks: child == 1 }) catch _ {}
        }

        do_job(job)
      },
      body: () => {
        submit(Job { id: 0 })
        pause(1ms * Sim.below(20))
      },
    )
  )

  expect is_each_job_settled_once() and Seen.all().most_at_once <= 3
  expect is_history_sound(first_target: 2, ceiling: 3)
}

test "workers that race with each other and a shutdown leave just the newest jobs" {
  with Jobs = pool_of(2, ceiling: 4, batch_size: 3) {
    simulate(() => run_jobs(() => {
      for id in 0..12 { submit(Job { id, takes: 1ms, blocks: id % 4 == 1 }) }
      _ = wait_until_idle(Jobs, 3ms * Sim.below(10))
    }))

    seen = Seen.all()
    expect is_each_job_settled_once() and seen.most_at_once <= 4
    expect seen.handed_back == seen.accepted.last_items(seen.handed_back.size)
    expect is_history_sound(first_target: 2, ceiling: 4)
  }
}

// Cancels

test "after a cancel, waiting jobs come back and aren't started" with Jobs = fixed_pool(1) {
  tasks.limit_waits(1s, () => run_jobs(() => {
    submit_jobs(3, takes: 10s)
    expect not wait_until_idle(Jobs)
  }))

  expect Seen.all().began == [0] and Seen.all().handed_back == [1, 2]
}

test "a cancel closes a pool that has no workers, though the body goes on"
    with Jobs = fixed_pool(1) {
  tasks.limit_waits(1s, () => run_jobs(() => {
    pause(1m)
    as_cleanup(() => pause(1s))
    expect Jobs.submit(Job { id: 0 }) fails Refused { reason: :closed, .. }
  }))
}

test "a worker that's the first to see a cancel starts no more jobs" with Jobs = fixed_pool(1) {
  // There's no supervisor here to close the pool.
  Jobs.open()
  submit_jobs(2, takes: 10s)
  reserve_worker()
  tasks.limit_waits(1s, () => work(Jobs, do_job))
  expect Jobs.stats() is Stats { completed: 1, waiting: 1, threads: 0, .. } and not Jobs.is_open()
}

test "after a cancel, there's still time to save what's handed back" with Jobs = fixed_pool(1) {
  tasks.limit_waits(
    1s,
    () => run(
      Jobs,
      handle: do_job,
      hand_back: jobs => if tasks.sleep(100ms) is :woke { Seen.take_back(jobs) },
      body: () => {
        submit_jobs(3, takes: 10s)
        pause(1m)
      },
    ),
  )

  expect Seen.all().handed_back == [1, 2]
}

test "after a cancel, a slow job uses up hand_back's time, unless that's uncanceled"
    with Jobs = fixed_pool(1) {
  sim.set_max_delay(0ms)
  (takes, is_uncanceled, has_time) = each((7s, false, false), (7s, true, true), (2s, false, true))
  var calls = List<(List<Int>, Bool)>()
  tasks.limit_waits(
    1s,
    () => run(
      Jobs,
      handle: job => tasks.uncanceled(1m, () => pause(job.takes)),
      hand_back: jobs => {
        start = now()
        if is_uncanceled { tasks.uncanceled(1m, () => pause(100ms)) } else { pause(100ms) }
        calls.push((jobs.map(job => job.id), now() - start == 100ms))
      },
      body: () => {
        submit_jobs(3, takes)
        pause(1m)
      },
    ),
  )

  expect calls == [([1, 2], has_time)]
}

// Waiting until it's idle

test "wait_until_idle waits as long as it's told" with Jobs = pool_of(1, ceiling: 1) {
  sim.set_max_delay(0ms)
  start = Clock.monotonic()
  run_jobs(() => {
    submit(Job { id: 0, takes: 3h })
    expect not wait_until_idle(Jobs, 2h) and Clock.monotonic() - start == 2h
    expect wait_until_idle(Jobs) and Clock.monotonic() - start == 3h
  })
}

test "wait_until_idle has no limit of its own" with Jobs = pool_of(1, ceiling: 1) {
  run_jobs(() => {
    submit(Job { id: 0, takes: 100h })
    expect wait_until_idle(Jobs)
  })
}

test "a task that waits for the pool to be idle is woken when the jobs are handed back"
    with Jobs = fixed_pool(1) {
  start = Clock.monotonic()
  _ = tasks.all(
    () => run_jobs(() => {
      submit_jobs(3, takes: 10s)
      pause(2s)
    }),
    () => {
      pause(1s)
      expect wait_until_idle(Jobs, 1h)
    },
  )

  expect Seen.all().handed_back == [1, 2] and Clock.monotonic() - start < 11s
}

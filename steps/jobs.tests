// Tests of the order of jobs, and of those whose call is stopped.
import sim

with Seen = Observations {}, Memory = ProcessMemory {}

// Order

test "one worker runs the jobs in order" with Jobs = fixed_pool(1) {
  run_jobs(() => {
    submit_jobs(5, takes: 1s)
    expect wait_until_idle(Jobs)
  })

  expect Seen.all().ended == [0, 1, 2, 3, 4]
  expect Jobs.stats().completed == 5 and Jobs.stats().threads == 0
}

test "jobs keep their order through blocks and panics"
    with Jobs = pool_of(1, ceiling: 4, batch_size: 3) {
  sim.allow_panics(10)
  run_jobs(() => {
    for id in 0..70 {
      submit(Job { id, takes: 20ms, blocks: id % 5 == 0, panics: id % 7 == 0 })
    }

    expect wait_until_idle(Jobs)
  })

  expect Seen.all().began == Seen.all().accepted
  expect Jobs.stats() is Stats { completed: 60, panicked: 10, .. }
}

test "jobs that wait for each other get through with no thread to spare" {
  with Jobs = pool_of(2, ceiling: 2, batch_size: 3) {
    run_jobs_with(
      // Each even job waits for the next one to begin.
      handle: job => {
        do_job(job)
        while not Seen.all().began.has(job.id | 1) { pause(10ms) }
      },
      body: () => {
        submit_jobs(60, takes: 1ms)
        expect wait_until_idle(Jobs, 1m)
      },
    )
  }
}

// Panics

test "a panic ends only its own job, which isn't run again" with Jobs = fixed_pool(1) {
  sim.allow_panics(2)
  run_jobs(() => {
    for id in 0..4 { submit(Job { id, panics: id % 2 == 1 }) }
    expect wait_until_idle(Jobs)
  })

  expect Seen.all().began == [0, 1, 2, 3]
  expect Jobs.stats() is Stats { completed: 2, panicked: 2, running: 0, threads: 0, .. }
}

test "a job that panics isn't run again, even if it has wiped out its mark" {
  sim.allow_panics(1)
  outcome = call_handler(0, job => {
    serving.set_hint(:progress(0))
    if job == 0 { panic("the job is broken") }
  })

  expect outcome == :stopped
}

test "a job whose call is stopped after the handler returned counts as completed" {
  sim.allow_panics(1)
  outcome = call_handler(0, _ => {
    serving.set_hint(:progress(handler_returned))
    out_of_memory()
  })

  expect outcome == :returned
}

test "wherever a worker is stopped, a job whose handler returns counts as completed" {
  with Jobs = pool_of(2, ceiling: 2, batch_size: 3) {
    simulate(
      () => run_jobs_with(
        // It makes no call at which it could be stopped.
        handle: _ => {},
        body: () => {
          submit_jobs(5, takes: 0s)
          _ = wait_until_idle(Jobs, 5ms * Sim.below(5))
        },
      )
    )

    expect Jobs.stats().panicked == 0
    expect Jobs.stats().completed + Seen.all().handed_back.size == 5
  }
}

// Jobs that are put back

test "a worker that's stopped before the handler tries again every 10 ms, and loses no job" {
  tries = each(1..5)
  sim.set_max_delay(0ms)
  sim.allow_panics(tries)
  mended_at = Clock.monotonic() + 10ms * tries
  with Jobs = fixed_pool(1) {
    Jobs.open()
    submit_jobs(2, takes: 0s)
    reserve_worker()
    tasks.limit_waits(10ms * tries + 1ms, () => work(Jobs, job => {
      if Clock.monotonic() < mended_at { stop_before_handler() }
      do_job(job)
    }))

    expect sim.panic_count() == tries and Seen.all().began == [0, 1]
    expect Jobs.stats() is Stats { completed: 2, panicked: 0, .. }
  }
}

test "jobs that workers race to put back are handed back oldest first" with Jobs = fixed_pool(3) {
  sim.allow_panics(100)
  simulate(
    only: [],
    () => run_jobs_with(
      handle: _ => {
        pause(1ms * Sim.below(4))
        stop_before_handler()
      },
      body: () => {
        submit_jobs(5, takes: 0s)
        pause(1ms * Sim.below(30))
      },
    ),
  )

  expect Seen.all().handed_back == [0, 1, 2, 3, 4]
  expect Jobs.stats() is Stats { completed: 0, panicked: 0, handed_back: 5, .. }
}

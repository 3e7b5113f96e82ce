// Tests of blocked jobs and their stand-ins.
import sim

with Seen = Observations {}

test "a blocked worker gets a stand-in, which retires later" with Jobs = pool_of(1, ceiling: 8) {
  run_jobs(() => {
    submit(Job { id: 0, takes: 5s, blocks: true })
    pause(1s)
    expect Jobs.stats() is Stats { threads: 1, blocked: 1, running: 0, .. }
    submit(Job { id: 1 })
    pause(1s)
    expect Seen.all().ended == [1] and Jobs.stats().threads == 2
    expect wait_until_idle(Jobs)
    expect Seen.all().ended == [1, 0]
    pause(11s)
    expect Jobs.stats().threads == 1
  })
}

test "a parked worker stands in at once" with Jobs = pool_of(1, ceiling: 2) {
  run_jobs(() => {
    // These leave two workers parked.
    for id in 0..2 { submit(Job { id, takes: 100ms, blocks: true }) }
    expect wait_until_idle(Jobs)
    atomic Jobs {
      Jobs.submit(Job { id: 2, takes: 5s, blocks: true })
      Jobs.submit(Job { id: 3 })
    }

    pause(100ms)
    expect Seen.all().ended[2..] == [3]
  })
}

test "stand-ins stop at the ceiling" with Jobs = pool_of(1, ceiling: 4) {
  run_jobs(() => {
    for id in 0..12 { submit(Job { id, takes: 1s, blocks: true }) }
    expect wait_until_idle(Jobs)
  })

  expect Seen.all().most_at_once == 4
}

test "once nothing is blocked, the stand-ins take no more jobs" with Jobs = pool_of(1, ceiling: 4) {
  sim.set_max_delay(0ms)
  run_jobs(() => {
    for id in 0..10 { submit(Job { id, takes: 10ms, blocks: id < 3 }) }
    pause(35ms)
    expect Jobs.stats() is Stats { threads: 4, running: 1, blocked: 0, .. }
  })
}

test "a job is unblocked however its wait ends" with Jobs = pool_of(1, ceiling: 2) {
  sim.allow_panics(1)
  run_jobs_with(
    handle: job => {
      expect blocking(Jobs, () => blocking(Jobs, () => Jobs.stats().blocked)) == 1
      blocking(Jobs, () => {
        if job.id == 0 { fail Broken {} }
      }) catch _ {}

      expect Jobs.stats().blocked == 0
      blocking(Jobs, () => {
        if job.panics { panic("the wait is broken") }
      })
    },
    body: () => {
      expect blocking(Jobs, () => Jobs.stats().blocked) == 0
      submit(Job { id: 0, panics: true })
      expect wait_until_idle(Jobs)
    },
  )

  expect Jobs.stats() is Stats { blocked: 0, running: 0, panicked: 1, .. }
}

test "a job that outlives a panic in its wait is blocked until it ends, and no longer" {
  sim.allow_panics(1)
  with Jobs = fixed_pool(1) {
    run_jobs_with(
      handle: job => {
        tasks.isolated(() => blocking(Jobs, () => {
          if job.panics { panic("the wait is broken") }
        })) catch tasks.StopReport(_) {}

        expect Jobs.stats().blocked == Int(job.panics)
      },
      body: () => {
        for id in 0..2 { submit(Job { id, panics: id == 0 }) }
        expect wait_until_idle(Jobs)
      },
    )

    expect Jobs.stats() is Stats { completed: 2, blocked: 0, .. }
  }
}

test "a stand-in is woken even if the job that called it is stopped first" {
  with Jobs = pool_of(1, ceiling: 2) {
    sim.allow_panics(1)
    run_jobs_with(
      handle: job => {
        if job.panics {
          expect Jobs.block(this_thread()) is not none
          panic("this is where `blocking` would wake it")
        }

        do_job(job)
      },
      body: () => {
        // These leave two workers parked.
        for id in 0..2 { submit(Job { id, takes: 100ms, blocks: true }) }
        expect wait_until_idle(Jobs)
        atomic Jobs {
          Jobs.submit(Job { id: 2, panics: true })
          for id in 3..5 { Jobs.submit(Job { id, takes: 1s, blocks: true }) }
        }

        pause(500ms)
        expect Jobs.stats() is Stats { blocked: 2, waiting: 0, .. }
      },
    )
  }
}

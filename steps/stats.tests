// Tests of the statistics on how long jobs wait. test/printing.sh has how they print.
import sim

with Seen = Observations {}

test "oldest_wait is how long the next job has waited" with Jobs = fixed_pool(1) {
  sim.set_max_delay(0ms)
  run_jobs(() => {
    submit_jobs(2, takes: 100ms)
    pause(30ms)
    submit(Job { id: 2, takes: 100ms })
    expect Jobs.stats().oldest_wait == 30ms
    pause(100ms)
    expect Jobs.stats().oldest_wait == 100ms
    pause(100ms)
    expect Jobs.stats() is Stats { oldest_wait: 0s, running: 1, .. }
  })
}

test "waits counts each job that has started, and a second run adds to it"
    with Jobs = pool_of(2, ceiling: 8) {
  sim.set_max_delay(0ms)
  for runs in 1..=2 {
    run_jobs(() => {
      submit_jobs(5, takes: 300ms)
      expect wait_until_idle(Jobs)
    })

    expect Jobs.stats().waits == [2 * runs, 0, 0, 3 * runs, 0, 0]
    expect Jobs.stats().started_late == 0
  }
}

test "a job that's put back keeps its first time, and is counted by its last start"
    with Jobs = fixed_pool(1) {
  sim.set_max_delay(0ms)
  Jobs.open()
  Jobs.submit(Job { id: 0 })
  add_worker(1)
  pause(6ms)
  :job(taken) = ask_for_job(1) else panic("there's no job")
  expect Jobs.stats().waits == [0, 1, 0, 0, 0, 0]
  Jobs.put_back(1, taken)
  pause(6ms)
  expect Jobs.stats().waits == [0; 6] and Jobs.stats().oldest_wait == 12ms
  expect ask_for_job(1) is :job(_)
  expect Jobs.stats().waits == [0, 0, 1, 0, 0, 0]
}

test "started_late counts the jobs that waited late_after or longer, over all runs"
    with Jobs = pool_of(1, ceiling: 1, late_after: 20ms) {
  sim.set_max_delay(0ms)
  for runs in 1..=2 {
    run_jobs(() => {
      submit_jobs(4, takes: 10ms)
      expect wait_until_idle(Jobs)
    })

    expect Jobs.stats().started_late == 2 * runs
  }
}

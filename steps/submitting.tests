// Tests of refusals. Those for memory are in low_memory.tests.

with Seen = Observations {}

test "jobs are refused unless the pool is running" with Jobs = fixed_pool(1) {
  for _ in 0..2 {
    expect Jobs.submit(Job { id: 7 }) fails Refused { job: Job { id: 7, .. }, reason: :closed }
    run_jobs(() => {
      submit_jobs(1, takes: 0s)
      expect wait_until_idle(Jobs)
    })
  }

  expect Seen.all().ended == [0, 0]
}

test "a full pool refuses a job"
    with Jobs = Pool<Job>.new(Settings { max_threads: 1, max_waiting: 1 }) {
  run_jobs(() => {
    submit(Job { id: 0, takes: 10s })
    pause(1s)
    submit(Job { id: 1 })
    expect Jobs.submit(Job { id: 2 }) fails Refused { reason: :full, .. }
  })

  expect is_each_job_settled_once()
}

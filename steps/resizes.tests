// Tests of a whole pool's history. history.tests has its wording.

with Seen = Observations {}

test "the history says why each worker came and went" with Jobs = pool_of(1, ceiling: 8) {
  run_jobs(() => {
    submit(Job { id: 0, takes: 5s, blocks: true })
    submit(Job { id: 1 })
    pause(20s)
  })

  expect Jobs.history(0).map(entry => entry.cause) == [:started, :stand_in, :retired, :shut_down]
  expect Jobs.history(3).map(entry => entry.number) == [3]
}

test "the history keeps as many entries as was set" {
  with Jobs = Pool<Job>.new(Settings { initial_threads: 3, history_limit: 2 }) {
    run_jobs(() => {
      submit_jobs(3, takes: 100ms)
      expect wait_until_idle(Jobs)
    })

    expect Jobs.history(0).map(entry => entry.number) == [4, 5] and Jobs.history(6) == []
  }
}

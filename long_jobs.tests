// Tests of whole pools whose short jobs have to get past long ones, by a test's clock.
import sim
import tasks
import ./pool { Pool, Refused, Settings, ThreadCount }

// Jobs sleep without saying that they're blocked. One that `computes` shares four cores with the
// others that do, so it takes longer if more than four are running when it starts.
data Job { takes: Duration, computes: Bool = false }

locked port Jobs = Pool<Job>

type Load { computing: Int = 0 }

fn Load.add(edit self, jobs: Int) -> Int {
  @computing += jobs
  @computing
}

locked port Cores = Load { add }

with Cores = Load {}

fn pause(time: Duration) { _ = tasks.sleep(time) }

fn handle(job: Job) {
  if not job.computes { return pause(job.takes) }
  pause(job.takes * max(Cores.add(1), 4) / 4)
  _ = Cores.add(-1)
}

fn run(body: concurrent fn() fails Refused<Job> | pool.BadCeiling) {
  sim.set_max_delay(0ms)
  pool.run(Jobs, handle: handle, hand_back: _ => {}, body: body)
}

fn pool_from(target: ThreadCount) -> Pool<Job> { Pool.new(Settings { initial_threads: target }) }

fn submit(count: Int, takes: Duration, computes: Bool = false) {
  for _ in 0..count { Jobs.submit(Job { takes, computes }) }
}

fn empties_within(limit: Duration) -> Bool {
  deadline = Clock.monotonic() + limit
  while Jobs.stats().waiting > 0 {
    if Clock.monotonic() >= deadline { return false }
    pause(100ms)
  }

  true
}

test "a climb down that passes the long jobs doesn't stop the short ones" with Jobs = pool_from(4) {
  run(() => {
    submit(5000, 10ms)
    submit(30, 1h)
    submit(20_000, 2ms, computes: true)
    expect empties_within(40s)
  })
}

test "the two threads that long jobs leave free are kept busy" with Jobs = pool_from(64) {
  run(() => {
    submit(62, 1h)
    submit(20_000, 10ms)
    expect empties_within(150s)
  })
}

test "a job starts soon after a dip in the ceiling has left the target below the long ones"
    with Jobs = pool_from(16) {
  run(() => {
    submit(16, 1h)
    for ceiling in [3, 64] {
      pause(1s)
      Jobs.set_ceiling(ceiling)
    }

    submit(1, 10ms)
    expect empties_within(5s)
  })
}

test "a pool that has been used before climbs after a stall" with Jobs = pool_from(4) {
  run(() => {
    submit(100, 10ms)
    submit(100, 20ms)
    expect pool.wait_until_idle(Jobs)
    submit(4, 10m)
    submit(20_000, 10ms)
    expect empties_within(15s)
  })
}

test "a job starts soon after a dip, even if earlier stalls have made the pool patient"
    with Jobs = pool_from(4) {
  run(() => {
    submit(12, 10m)
    expect empties_within(3m)
    submit(1, 10ms)
    for ceiling in [3, 64] {
      pause(1s)
      Jobs.set_ceiling(ceiling)
    }

    expect empties_within(1s)
  })
}

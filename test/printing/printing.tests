// What a program gets when it prints or logs the pool's values. test/printing.sh runs these in one
// that has added the package, where fewer types can be printed than in this project.
import pool { Settings }
import sim
import tasks

locked port Jobs = pool.Pool<Int>

fn expect_stats(expected: Str) {
  stats = Jobs.stats()
  line: LogLine = "{stats}"
  expect "{stats}" == expected and "{line}" == expected
}

test "a new pool's statistics" with Jobs = pool.Pool<Int>.new(Settings { initial_threads: 4 }) {
  expect_stats(
    "Stats \{ target: 4, threads: 0, accepted: 0, waiting: 0, running: 0, blocked: 0, completed: 0, "
      + "panicked: 0, handed_back: 0, oldest_wait: 0s, waits: [0, 0, 0, 0, 0, 0], started_late: 0, "
      + "ceiling: 64 }"
  )
}

test "the statistics while jobs wait, and after they've started late" {
  sim.set_max_delay(0ms)
  settings = Settings { initial_threads: 2, max_threads: 8, late_after: 20ms, sample_interval: 1h }
  with Jobs = pool.Pool<Int>.new(settings) {
    pool.run(Jobs, handle: _ => _ = tasks.sleep(300ms), hand_back: _ => {}, body: () => {
      for job in 0..5 { Jobs.submit(job) }
      _ = tasks.sleep(15ms)
      expect_stats(
        "Stats \{ target: 2, threads: 2, accepted: 5, waiting: 3, running: 2, blocked: 0, completed: 0, "
          + "panicked: 0, handed_back: 0, oldest_wait: 15ms, waits: [2, 0, 0, 0, 0, 0], started_late: 0, "
          + "ceiling: 8 }"
      )
      expect pool.wait_until_idle(Jobs)
    })

    expect_stats(
      "Stats \{ target: 2, threads: 0, accepted: 5, waiting: 0, running: 0, blocked: 0, completed: 5, "
        + "panicked: 0, handed_back: 0, oldest_wait: 0s, waits: [2, 0, 3, 0, 0, 0], started_late: 3, "
        + "ceiling: 8 }"
    )
  }
}

// This program can print a record of its own by its parts, which is how Stats should read.
data Stats {
  target: Int,
  threads: Int,
  accepted: Int,
  waiting: Int,
  running: Int,
  blocked: Int,
  completed: Int,
  panicked: Int,
  handed_back: Int,
  oldest_wait: Duration,
  waits: [Size; 6],
  started_late: Int,
  ceiling: Int,
}

test "any statistics read as a record of their fields" (stats: pool.Stats) {
  plain = Stats {
    target: stats.target,
    threads: stats.threads,
    accepted: stats.accepted,
    waiting: stats.waiting,
    running: stats.running,
    blocked: stats.blocked,
    completed: stats.completed,
    panicked: stats.panicked,
    handed_back: stats.handed_back,
    oldest_wait: stats.oldest_wait,
    waits: stats.waits,
    started_late: stats.started_late,
    ceiling: stats.ceiling,
  }

  line: LogLine = "{stats} and {[stats]}"
  expect "{stats} and {[stats]}" == "{plain} and {[plain]}"
  expect "{line}" == "{plain} and {[plain]}"
}

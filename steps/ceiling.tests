// Tests of `set_ceiling`.
import sim

with Seen = Observations {}

// What it limits

test "a lower ceiling takes the target down with it" with Jobs = pool_of(6, ceiling: 8) {
  sim.set_max_delay(0ms)
  start = now()
  run_jobs(() => {
    Jobs.set_ceiling(3)
    expect Jobs.stats().target == 3 and "{Jobs.stats()}".ends_with("started_late: 0, ceiling: 3 }")
    expect history_lines()
      == ["ceiling 8 -> 3: set by the program (threads 0, target 3, blocked 0, waiting 0)"]
    submit_jobs(5, takes: 100ms)
    expect wait_until_idle(Jobs)
  })

  expect start_times(start) == [0ms, 0ms, 0ms, 100ms, 100ms]
  expect is_history_sound(first_target: 6, ceiling: 8)
}

test "stand-ins stop at a lower ceiling, and start when it's raised"
    with Jobs = pool_of(2, ceiling: 8) {
  sim.set_max_delay(0ms)
  (second_ceiling, later) = each((3, 100ms), (8, 40ms))
  start = now()
  run_jobs(() => {
    Jobs.set_ceiling(3)
    for id in 0..6 { submit(Job { id, takes: 100ms, blocks: true }) }
    pause(40ms)
    Jobs.set_ceiling(second_ceiling)
    expect wait_until_idle(Jobs)
  })

  expect start_times(start) == [0ms, 0ms, 0ms, later, later, later] and Jobs.stats().target == 2
}

test "late jobs stop at a lower ceiling, and start when it's raised"
    with Jobs = pool_of(1, ceiling: 8, late_after: 20ms) {
  sim.set_max_delay(0ms)
  start = now()
  run_jobs(() => {
    Jobs.set_ceiling(2)
    submit_jobs(4, takes: 300ms)
    pause(50ms)
    Jobs.set_ceiling(3)
    expect wait_until_idle(Jobs)
  })

  expect start_times(start) == [0ms, 20ms, 50ms, 300ms]
}

test "a ceiling that's out of range, or no different, changes nothing" {
  with Jobs = Pool<Job>.new(Settings { min_threads: 2, max_threads: 8, sample_interval: 1h }) {
    for ceiling in [0, 1, 9, -1, Int.min_value(), Int.max_value()] {
      expect Jobs.set_ceiling(ceiling) fails BadCeiling(refusal)
        and "{refusal}" == "the pool's ceiling has to be from 2 to 8, and not {ceiling}"
    }

    Jobs.set_ceiling(8)
    expect Jobs.stats().ceiling == 8 and Jobs.history(0) == []
    Jobs.set_ceiling(2)
    expect Jobs.stats().ceiling == 2
  }
}

test "a job can set the ceiling, and a pool that's run again keeps it"
    with Jobs = pool_of(2, ceiling: 8) {
  run_jobs_with(handle: _ => Jobs.set_ceiling(3) catch _ {}, body: () => {
    submit(Job { id: 0 })
    expect wait_until_idle(Jobs)
  })

  run_jobs(() => expect Jobs.stats().ceiling == 3)
  Jobs.set_ceiling(5)
  run_jobs(() => expect Jobs.stats().ceiling == 5)
  expect is_history_sound(first_target: 2, ceiling: 8)
}

// A ceiling below the number of workers

test "a ceiling below the jobs under way cuts none short, and comes down as they end"
    with Jobs = pool_of(4, ceiling: 8) {
  sim.set_max_delay(0ms)
  start = now()
  run_jobs(() => {
    for id in 0..7 { submit(Job { id, takes: 100ms * (id + 1) }) }
    pause(50ms)
    Jobs.set_ceiling(2)
    for size in [4, 3, 2, 2] {
      stats = Jobs.stats()
      expect (stats.ceiling, stats.threads, stats.running, stats.target) == (size, size, size, 2)
      pause(100ms)
    }

    expect wait_until_idle(Jobs)
    expect history_lines()[4..] == [
      "ceiling 8 -> 2: set by the program, but held at 4 until workers leave "
        + "(threads 4, target 2, blocked 0, waiting 3)",
      "a worker left to lower the ceiling (threads 3, target 2, blocked 0, waiting 3)",
      "a worker left to lower the ceiling (threads 2, target 2, blocked 0, waiting 3)",
    ]
  })

  expect start_times(start)[4..] == [300ms, 400ms, 800ms] and Seen.all().ended.size == 7
}

test "blocked jobs count toward a lower ceiling, even if the next job is late or under the target"
    with Jobs = pool_of(1, ceiling: 8, late_after: each(20ms, forever)) {
  sim.set_max_delay(0ms)
  start = now()
  run_jobs(() => {
    for id in 0..2 { submit(Job { id, takes: 300ms, blocks: true }) }
    for id in 2..4 { submit(Job { id, takes: 100ms }) }
    pause(10ms)
    Jobs.set_ceiling(2)
    expect wait_until_idle(Jobs)
  })

  expect start_times(start) == [0ms, 0ms, 0ms, 300ms]
}

test "idle workers leave at once for a lower ceiling, and no more than have to"
    with Jobs = pool_of(6, ceiling: 8) {
  sim.set_max_delay(0ms)
  run_jobs(() => {
    submit_jobs(6, takes: 10ms)
    pause(1s)
    Jobs.set_ceiling(3)
    pause(1ms)
    expect Jobs.stats() is Stats { threads: 3, ceiling: 3, .. }

    // The rest have gone back to sleep.
    steps = Jobs.next_job.calls.size
    pause(1s)
    expect Jobs.next_job.calls.size == steps
  })

  expect is_history_sound(first_target: 6, ceiling: 8)
}

test "the idle workers that a lower ceiling leaves begin their idle_timeout again" {
  sim.set_max_delay(0ms)
  with Jobs = Pool<Job>.new(Settings { initial_threads: 6 }) {
    run_jobs(() => {
      submit_jobs(6, takes: 10ms)
      pause(5s)
      Jobs.set_ceiling(3)
      pause(9.9s)
      expect Jobs.stats().threads == 3
      pause(200ms)
      expect Jobs.stats().threads == 1
    })

    expect history_lines().last_items(3) == [
      "an idle worker retired (threads 2, target 3, blocked 0, waiting 0)",
      "an idle worker retired (threads 1, target 3, blocked 0, waiting 0)",
      "a worker left at shutdown (threads 0, target 3, blocked 0, waiting 0)",
    ]
  }
}

test "a ceiling that's held can be set back" with Jobs = pool_of(4, ceiling: 4) {
  sim.set_max_delay(0ms)
  run_jobs(() => {
    submit_jobs(8, takes: 100ms)
    pause(50ms)
    for ceiling in [2, 2, 4] { Jobs.set_ceiling(ceiling) }
    expect wait_until_idle(Jobs)
    expect causes()[4..] == [:ceiling_set(4, 2), :ceiling_set(2, 4)]
    expect Jobs.stats() is Stats { threads: 4, ceiling: 4, target: 2, .. }
  })
}

test "a worker that was told to stop goes on if the ceiling is raised before it has left"
    with Jobs = pool_of(2, ceiling: 2) {
  Jobs.open()
  for id in 0..3 { Jobs.submit(Job { id }) }
  for id in [u8(1), 2] { add_worker(id) }

  Jobs.set_ceiling(1)
  expect ask_for_job(1, may_linger: true) == :stop
  Jobs.set_ceiling(2)
  expect not Jobs.dismiss(1) and not Jobs.is_parked(1)
  expect ask_for_job(1, may_linger: true) is :job(_)
}

// What the controller makes of it

fn highest_target() -> Int? { Jobs.history(0).map(entry => entry.target).max() }

test "the target climbs to a lower ceiling, and on when that's raised" {
  sim.set_max_delay(0ms)
  with Jobs = Pool<Job>.new(Settings { initial_threads: 4, max_threads: 16 }) {
    run_jobs(() => {
      Jobs.set_ceiling(6)
      submit_jobs(20_000, takes: 10ms)
      pause(3s)
      Jobs.set_ceiling(16)
      expect highest_target() == 6
      pause(5s)
      expect highest_target() == 16
    })

    expect is_history_sound(first_target: 4, ceiling: 16)
  }
}

test "a new ceiling drops the trial that's under way, but the same ceiling doesn't" {
  sim.set_max_delay(0ms)
  ceiling = each(12, 16)
  with Jobs = Pool<Job>.new(Settings { initial_threads: 4, max_threads: 16 }) {
    run_jobs(() => {
      submit_jobs(20_000, takes: 10ms)
      while Jobs.stats().target == 4 { pause(7ms) }
      Jobs.set_ceiling(ceiling)
      expect Jobs.stats().target == 5
      pause(1s)
    })

    changes = causes().filter_map(cause => if cause is :retargeted(change) { change } else { none })
    expect (changes[0].from, changes[0].to, changes[1].from) == (4, 5, 5)
    if ceiling == 16 {
      expect changes[1].reason is :helped(before, _) and before.target == 4
    } else {
      expect changes[1].reason is :probing(latest) and latest.target == 5
      expect changes.all(change => match change.reason {
        :helped(before, _) | :reverted(before, _) => before.target != 4
        else => true
      })
    }
  }
}

test "the jobs of workers that leave for a lower ceiling aren't measured" {
  sim.set_max_delay(0ms)
  with Jobs = Pool<Job>.new(Settings { initial_threads: 40 }) {
    run_jobs(() => {
      for id in 0..400 {
        submit(Job { id, takes: if id < 40 { 355ms } else { 10ms } })
      }

      pause(50ms)
      Jobs.set_ceiling(2)

      // This leaves room for a trial to begin with the first measurement.
      pause(10ms)
      Jobs.set_ceiling(3)
      pause(1s)
    })

    first = Jobs.history(0).first_where(entry => entry.cause is :retargeted(_))
    expect first?.cause is some(:retargeted(change))
      and change.reason is :probing(latest)
      and (latest.target, latest.jobs_per_second) == (2, 200.0)
  }
}

// Against a plain version, and in races

type SmallCeiling = ThreadCount where it <= 5
type Action = arrive(Arrival) | set(gap: Millis, ceiling: SmallCeiling)

// An action's times are taken as seconds, so that an extra millisecond can keep it from coming just
// as a job ends, when either could be first. The gaps are shortened, so that jobs back up.
fn Action.gap(self) -> Duration {
  match self {
    :arrive(arrival) => 1s * (arrival.gap / 4) + 1ms
    :set(gap, _) => 1s * (gap / 4) + 1ms
  }
}

// This is like `plain_starts` in lateness.tests, but the ceiling begins at 5 and changes. A job
// goes by the one that was last set, and the target is no higher than any that has been.
fn plain_starts_under(
  actions: [Action],
  first_target: Int,
  late_after: Duration,
) -> List<Duration> {
  var jobs = List<(Duration, Arrival)>(), ceilings = [(0s, 5)].list(), clock = 0s
  for action in actions {
    clock += action.gap()
    match action {
      :arrive(arrival) => jobs.push((clock, arrival))
      :set(_, ceiling) => ceilings.push((clock, ceiling))
    }
  }

  var starts = List<Duration>(), ends = List<(Duration, Bool)>()
  for (submitted, job) in jobs {
    var time = max(submitted, starts.last() else 0s)
    events = ends.map(end => end.0) + ceilings.map(set => set.0) + [submitted + late_after]
    loop {
      var ceiling = 5, target = first_target
      for (at, set) in ceilings {
        if at <= time { (ceiling, target) = (set, min(target, set)) }
      }

      under_way = ends.count(((end, _)) => end > time)
      running = ends.count(((end, blocks)) => end > time and not blocks)
      if under_way < ceiling and (running < target or time - submitted >= late_after) { break }
      time = events.filter(event => event > time).min() else panic("the job never starts")
    }

    starts.push(time)
    ends.push((time + 1s * job.takes, job.blocks))
  }

  starts
}

test "jobs start when a plain version says, whenever the ceiling is set" (
  actions: List<Action>,
  target: SmallCeiling,
  patience: Millis?,
) {
  sim.set_max_delay(0ms)
  late_after = patience.map(millis => WaitLimit(1s * (millis + 1)))
  settings = Settings {
    initial_threads: target,
    max_threads: 5,
    sample_interval: 1000h,
    idle_timeout: 15s,
    late_after,
  }

  start = now()
  with Jobs = Pool<Job>.new(settings) {
    run_jobs(() => {
      for id, action in actions {
        pause(action.gap())
        match action {
          :arrive(job) => submit(Job { id, takes: 1s * job.takes, blocks: job.blocks })
          :set(_, ceiling) => Jobs.set_ceiling(ceiling)
        }

        expect Jobs.stats().threads <= Jobs.stats().ceiling
      }

      expect wait_until_idle(Jobs)
    })

    expect start_times(start) == plain_starts_under(actions, target, late_after else forever)
    expect is_each_job_settled_once() and is_history_sound(first_target: target, ceiling: 5)
  }
}

fn set_any_ceiling() {
  Jobs.set_ceiling(1 + Sim.below(4)) catch _ { panic("the ceiling was refused") }
}

test "ceilings that jobs and the body race to set, up to a shutdown, break no rule" {
  settings = Settings {
    initial_threads: 3,
    max_threads: 4,
    sample_interval: 5ms,
    idle_timeout: 2ms,
    late_after: 2ms,
  }

  with Jobs = Pool<Job>.new(settings) {
    simulate(
      () => run_jobs_with(
        handle: job => {
          if job.id % 3 == 2 { set_any_ceiling() }
          do_job(job)
        },
        body: () => {
          for id in 0..8 { submit(Job { id, takes: 4ms, blocks: id % 3 == 1 }) }
          for _ in 0..3 {
            pause(1ms * Sim.below(6))
            set_any_ceiling()
          }

          _ = wait_until_idle(Jobs, 3ms * Sim.below(10))
        },
      )
    )

    seen = Seen.all()
    expect is_each_job_settled_once() and is_history_sound(first_target: 3, ceiling: 4)
    expect seen.handed_back == seen.accepted.last_items(seen.handed_back.size)
  }
}

test "however its threads race, the pool comes down to its ceiling and strands no job"
    with Jobs = pool_of(2, ceiling: 4) {
  simulate(only: [], () => run_jobs(() => {
    for id in 0..6 {
      submit(Job { id, takes: 1ms * Sim.below(4), blocks: id % 2 == 0 })
      pause(1ms * Sim.below(2))
      set_any_ceiling()
    }

    // This is too soon for a worker to have retired, or to have woken by itself.
    Jobs.set_ceiling(1)
    pause(5s)
    expect Jobs.stats() is Stats { completed: 6, threads: 1, ceiling: 1, .. }
  }))

  expect causes().all(cause => cause is not :start_refused)
}

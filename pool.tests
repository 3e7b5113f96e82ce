import runtime
import sim

// A job sleeps, and says that it's blocked only if it `blocks`. One that `computes` shares four
// cores with the others that do, so it takes longer if more than four are running when it starts.
data Job {
  id: Int,
  takes: Duration = 0s,
  blocks: Bool = false,
  computes: Bool = false,
  panics: Bool = false,
}

data Broken {}

locked port Jobs = Pool<Job>

// What happened to the jobs, as seen from outside the pool.
type Observations {
  accepted: List<Int> = [],
  began: List<Int> = [],
  began_at: Map<Int, MonotonicTime> = Map(),
  ended: List<Int> = [],
  handed_back: List<Int> = [],
  under_way: Set<Int> = Set(),
  most_at_once: Int = 0,
}

fn Observations.accept(edit self, id: Int) { @accepted.push(id) }

fn Observations.begin(edit self, id: Int, time: MonotonicTime) {
  @began.push(id)
  @began_at[id] = time
  @under_way.add(id)
  @most_at_once = max(@most_at_once, @under_way.size)
}

fn Observations.exit(edit self, id: Int) { _ = @under_way.swap_remove(id) }

fn Observations.end(edit self, id: Int) { @ended.push(id) }

fn Observations.take_back(edit self, jobs: [Job]) { @handed_back.append(jobs.map(job => job.id)) }

fn Observations.all(self) -> Observations { self }

locked port Seen = Observations { accept, begin, exit, end, take_back, all }

type Load { computing: Int = 0 }

fn Load.add(edit self, jobs: Int) -> Int {
  @computing += jobs
  @computing
}

locked port Cores = Load { add }

with Seen = Observations {}, Cores = Load {}, Memory = ProcessMemory {}

// Returns a pool whose target can't move, since it's both the least and the most.
fn fixed_pool(size: ThreadCount) -> Pool<Job> {
  Pool.new(Settings { min_threads: size, max_threads: size })
}

// Returns a pool that has room above its target for stand-ins and late jobs. It isn't sampled
// within a test's time, so the target stays put. With a small `batch_size`, a few jobs fill several
// batches.
fn pool_of(
  target: ThreadCount,
  ceiling: ThreadCount,
  late_after: WaitLimit? = none,
  batch_size: BatchSize = jobs_per_batch,
) -> Pool<Job> {
  settings = Settings {
    initial_threads: target,
    max_threads: ceiling,
    sample_interval: 1h,
    late_after,
  }

  new_pool(settings, batch_size)
}

// Notes that a job is no longer under way, even if a simulation stops it.
unique type UnderWay { id: Int } cleanup Seen.exit(id)

fn do_job(job: Job) {
  _under_way = UnderWay { id: job.id }
  Seen.begin(job.id, now())
  if job.blocks {
    blocking(Jobs, () => pause(job.takes))
  } else if job.computes {
    pause(job.takes * max(Cores.add(1), 4) / 4)
    _ = Cores.add(-1)
  } else {
    pause(job.takes)
  }

  Seen.end(job.id)
  if job.panics { panic("job {job.id} is broken") }
}

fn run_jobs<E: Copy>(body: concurrent fn() fails E) fails NoThreads | E {
  run_jobs_with(handle: do_job, body: body)
}

fn run_jobs_with<E: Copy>(handle: concurrent fn(Job), body: concurrent fn() fails E)
    fails NoThreads | E {
  run(Jobs, handle: handle, hand_back: jobs => Seen.take_back(jobs), body: body)
}

fn submit(job: Job) {
  Jobs.submit(job)
  Seen.accept(job.id)
}

fn submit_jobs(count: Int, takes: Duration, computes: Bool = false) {
  for id in 0..count { submit(Job { id, takes, computes }) }
}

// These three take the threads' steps by hand, for a test that opens the pool without running it.
fn reserve_worker() { expect Jobs.reserve_worker(most_threads) is :reserved }

fn add_worker(id: ThreadId) {
  reserve_worker()
  _ = Jobs.arrive(id)
}

fn ask_for_job(id: ThreadId, may_linger: Bool = false, has_memory: Bool = true) -> Next<Job> {
  Jobs.next_job(id, may_linger, has_memory, now())
}

fn now() -> MonotonicTime { Clock.monotonic() }

fn pause(time: Duration) { _ = tasks.sleep(time) }

fn is_each_job_settled_once() -> Bool {
  seen = Seen.all()
  stats = Jobs.stats()
  settled = seen.began + seen.handed_back
  if stats.accepted != stats.completed + stats.panicked + seen.handed_back.size { return false }
  if stats.waits.sum() != stats.completed + stats.panicked { return false }
  if stats.panicked == 0 { return settled.sorted() == seen.accepted.sorted() }

  // A simulation can stop a job at any call, even before it has told `Seen` what it did.
  unseen = stats.accepted - settled.size
  Set.of(settled).size == settled.size and 0 <= unseen <= stats.panicked
}

// Replays the history of a pool that has shut down. Returns whether its entries account for every
// change, and show that the pool grew only under its ceiling and while jobs were waiting.
fn is_history_sound(first_target: Int, ceiling: Int) -> Bool {
  var threads = 0, target = first_target, last_set = ceiling
  for number, entry in Jobs.history(0) {
    has_grown = entry.threads > threads or entry.target > target
    if entry.threads > max(threads, last_set) { return false }
    match entry.cause {
      :started | :stand_in | :late_job(_) => threads += 1
      :start_refused | :retired | :shut_down => threads -= 1
      :dismissed => if threads > last_set { threads -= 1 } else { return false }
      :retargeted(change) => target += change.to - change.from
      :ceiling_set(from, to) => {
        if from != last_set or to == from { return false }
        (last_set, target) = (to, min(target, to))
      }
    }

    if (entry.number, entry.threads, entry.target) != (number, threads, target) { return false }
    if threads > ceiling or target > last_set or (has_grown and entry.waiting == 0) { return false }
  }

  stats = Jobs.stats()
  threads == 0 and (stats.threads, stats.target, stats.ceiling) == (0, target, last_set)
}

// It looks to the pool as if the runtime had stopped this call before it reached the handler.
fn stop_before_handler() {
  serving.set_hint(:progress(0))
  out_of_memory()
}

// Between two times, there's memory for only so many workers, and perhaps none to start a job.
data Shortage { from: MonotonicTime, until: MonotonicTime, stops_jobs: Bool, workers: ThreadCount }

fn Shortage.is_on(self) -> Bool { @from <= now() < @until }

Shortage is Memory {
  fn can_start_job(self) -> Bool { not (@stops_jobs and @is_on()) }

  fn most_workers(self) -> ThreadCount {
    if @is_on() { @workers } else { most_threads }
  }
}

fn no_memory(from: Duration, until: Duration) -> Shortage {
  Shortage { from: now() + from, until: now() + until, stops_jobs: true, workers: 1 }
}

fn memory_for(workers: ThreadCount, until: Duration) -> Shortage {
  Shortage { from: now(), until: now() + until, stops_jobs: false, workers }
}

test "jobs wait for memory in their order, and their worker looks every 10 ms" {
  sim.set_max_delay(0ms)
  with Jobs = fixed_pool(1), Memory = no_memory(from: 5ms, until: 1s) {
    Jobs.open()
    submit_jobs(3, takes: 10ms)
    add_worker(1)
    tasks.limit_waits(995ms, () => run_until_parked(Jobs, 1, do_job))
    expect Jobs.stats() is Stats { completed: 1, waiting: 2, running: 0, .. }
    expect Memory.can_start_job.calls.size == 100
    run_until_parked(Jobs, 1, do_job)
    expect Seen.all().ended == [0, 1, 2] and Jobs.is_parked(1)
  }
}

test "a worker with no job to wait for sleeps, even without memory" with Jobs = fixed_pool(1) {
  Jobs.open()
  Jobs.submit(Job { id: 0 })
  add_worker(1)
  expect ask_for_job(1) is :job(_)
  expect ask_for_job(1, has_memory: false) == :stop and Jobs.is_idle()
}

test "jobs that wait for memory aren't a stall" {
  sim.set_max_delay(0ms)
  settings = Settings { initial_threads: 1 }
  with Jobs = Pool<Job>.new(settings), Crew = cores.Crew<Role>.new(), Memory = no_memory(0s, 1h) {
    Jobs.open()
    submit_jobs(2, takes: 0s)
    reserve_worker()
    tasks.limit_waits(5s, () => supervise(Jobs))
    expect Jobs.stats().target == 1
  }
}

test "jobs are refused while memory is short, and the accepted ones run" with Jobs = fixed_pool(1) {
  run_jobs(() => {
    submit_jobs(2, takes: 1s)
    runtime.simulate_memory_shortage(true)
    expect Jobs.submit(Job { id: 2 }) fails Refused { job: Job { id: 2, .. }, reason: :low_memory }
    expect wait_until_idle(Jobs)
    runtime.simulate_memory_shortage(false)
    submit(Job { id: 3 })
    expect wait_until_idle(Jobs)
  })

  expect Seen.all().ended == [0, 1, 3]
}

test "a refusal for memory is no reason to add threads, even if the queue is full too"
    with Jobs = Pool<Job>.new(Settings { initial_threads: 1, max_waiting: 1 }) {
  (is_short, target) = each((true, 1), (false, 2))
  Jobs.open()
  Jobs.submit(Job { id: 0 })
  add_worker(1)
  for id in 1..20 {
    expect ask_for_job(1) is :job(_)
    Jobs.submit(Job { id })
  }

  runtime.simulate_memory_shortage(is_short)
  expect Jobs.submit(Job { id: 20 }) fails Refused { reason, .. }
    and (reason is :low_memory) == is_short
  Jobs.take_sample(100ms, has_memory: true)
  expect Jobs.stats().target == target
}

// Submits jobs, and then has the pool's one worker run them until `left` are waiting. Returns how
// many bytes the queue had to allocate for them.
fn run_burst(edit state: Pool<Int>, count: Int = 1_000_000, left: Int = 0) -> Int {
  allocated = sim.bytes_allocated(() => for job in 0..count { state.submit(job) })
  if state.reserve_worker(most_threads) is :reserved { _ = state.arrive(1) }
  while left == 0 or state.backlog.size() > left {
    if state.next_job(1, may_linger: false, has_memory: true, now: now()) is not :job(_) { break }
  }

  expect left > 0 or state.is_idle()
  allocated
}

test "an idle pool frees the room that a burst took" {
  var state = Pool<Int>.new(Settings { max_threads: 1 })
  state.open()
  first = run_burst(edit state)
  for _ in 0..2 { state.take_sample(100ms, has_memory: true) }

  // If it still had the room, the next burst would use it again.
  expect first >= 8_000_000 and run_burst(edit state) == first
}

type FewJobs = Size where it <= 300

// In each interval some jobs are submitted, and the queue is run down to a length that may not be
// zero. The burst fills many batches, or else one that's very large.
test "whatever light load follows a burst, the pool frees the room that the burst took" (
  loads: [(FewJobs, FewJobs); 3],
) {
  var state = new_pool<Int>(Settings { max_threads: 1 }, batch_size: each(16, 256, 1 << 20))
  state.open()
  _ = run_burst(edit state, 20_000, left: loads[0].1)
  for (count, left) in loads {
    _ = run_burst(edit state, count, left)
    state.take_sample(100ms, has_memory: true)
  }

  // A waiting job takes 16 bytes, and the room that's left is for under a tenth of these.
  expect run_burst(edit state, 20_000) >= 16 * 18_000
}

test "bursts that keep coming use the same room" {
  var state = Pool<Int>.new(Settings { max_threads: 1 })
  state.open()
  first = run_burst(edit state, 20_000)
  for _ in 0..5 {
    state.take_sample(100ms, has_memory: true)
    expect run_burst(edit state, 20_000) < first / 20
  }
}

// Returns how long after `start` each job began, in the order of their ids.
fn start_times(start: MonotonicTime) -> List<Duration> {
  Seen.all().began_at.entry_list().sorted_by(entry => entry.key).map(entry => entry.value - start)
}

fn causes() -> List<Cause> { Jobs.history(0).map(entry => entry.cause) }

fn workers_started() -> Int {
  causes().count(cause => cause is :started | :stand_in | :late_job(_))
}

// This is `run_jobs`, but with the test's own Memory, on a system that has threads for only so many
// workers.
fn run_jobs_on(most_workers: ThreadCount, body: concurrent fn() fails Refused<Job>) {
  with Crew = cores.Crew<Role>.new(most_workers + 1) {
    ending = cores.with_threads(
      Crew,
      () => run_body(Jobs, body),
      role => match role {
        :supervisor => supervise(Jobs)
        :worker => work(Jobs, do_job)
      },
    )

    expect ending is some(:returned(_))
  }
}

test "late jobs add no worker until there's memory to start them" {
  sim.set_max_delay(0ms)
  start = now()
  with Jobs = pool_of(1, ceiling: 8, late_after: 20ms), Memory = no_memory(5ms, until: 200ms) {
    run_jobs_on(most_workers: 8, () => {
      submit(Job { id: 0, takes: 1s })
      pause(6ms)
      for id in 1..=3 { submit(Job { id, takes: 500ms }) }
      pause(194ms)
      expect workers_started() == 1

      // The supervisor has looked every 10 ms, and a few times before the jobs were late.
      expect Memory.can_start_job.calls.size + Memory.most_workers.calls.size <= 25
      pause(11ms)
      expect Jobs.stats() is Stats { running: 4, threads: 4, .. }
    })

    expect start_times(start) == [0ms, 206ms, 206ms, 206ms]
    expect Jobs.stats() is Stats { waits: [1, 0, 0, 3, 0, 0], started_late: 3, .. }
  }
}

type Millis = Int where 0 <= it <= 40

data Arrival { gap: Millis, takes: Millis, blocks: Bool }

fn history_lines() -> List<Text> { Jobs.history(0).map(entry => "{entry}") }

test "a lower ceiling takes the target down with it" with Jobs = pool_of(6, ceiling: 8) {
  sim.set_max_delay(0ms)
  start = now()
  run_jobs(() => {
    Jobs.set_ceiling(3)
    expect Jobs.stats().target == 3 and "{Jobs.stats()}".ends_with("started_late: 0, ceiling: 3 }")
    expect history_lines()
      == ["ceiling 8 -> 3: set by the program (threads 0, target 3, blocked 0, waiting 0)"]
    submit_jobs(5, takes: 100ms)
    expect wait_until_idle(Jobs)
  })

  expect start_times(start) == [0ms, 0ms, 0ms, 100ms, 100ms]
  expect is_history_sound(first_target: 6, ceiling: 8)
}

test "stand-ins stop at a lower ceiling, and start when it's raised"
    with Jobs = pool_of(2, ceiling: 8) {
  sim.set_max_delay(0ms)
  (second_ceiling, later) = each((3, 100ms), (8, 40ms))
  start = now()
  run_jobs(() => {
    Jobs.set_ceiling(3)
    for id in 0..6 { submit(Job { id, takes: 100ms, blocks: true }) }
    pause(40ms)
    Jobs.set_ceiling(second_ceiling)
    expect wait_until_idle(Jobs)
  })

  expect start_times(start) == [0ms, 0ms, 0ms, later, later, later] and Jobs.stats().target == 2
}

test "late jobs stop at a lower ceiling, and start when it's raised"
    with Jobs = pool_of(1, ceiling: 8, late_after: 20ms) {
  sim.set_max_delay(0ms)
  start = now()
  run_jobs(() => {
    Jobs.set_ceiling(2)
    submit_jobs(4, takes: 300ms)
    pause(50ms)
    Jobs.set_ceiling(3)
    expect wait_until_idle(Jobs)
  })

  expect start_times(start) == [0ms, 20ms, 50ms, 300ms]
}

test "a ceiling that's out of range, or no different, changes nothing" {
  with Jobs = Pool<Job>.new(Settings { min_threads: 2, max_threads: 8, sample_interval: 1h }) {
    for ceiling in [0, 1, 9, -1, Int.min_value(), Int.max_value()] {
      expect Jobs.set_ceiling(ceiling) fails BadCeiling(refusal)
        and "{refusal}" == "the pool's ceiling has to be from 2 to 8, and not {ceiling}"
    }

    Jobs.set_ceiling(8)
    expect Jobs.stats().ceiling == 8 and Jobs.history(0) == []
    Jobs.set_ceiling(2)
    expect Jobs.stats().ceiling == 2
  }
}

test "a job can set the ceiling, and a pool that's run again keeps it"
    with Jobs = pool_of(2, ceiling: 8) {
  run_jobs_with(handle: _ => Jobs.set_ceiling(3) catch _ {}, body: () => {
    submit(Job { id: 0 })
    expect wait_until_idle(Jobs)
  })

  run_jobs(() => expect Jobs.stats().ceiling == 3)
  Jobs.set_ceiling(5)
  run_jobs(() => expect Jobs.stats().ceiling == 5)
  expect is_history_sound(first_target: 2, ceiling: 8)
}

fn highest_target() -> Int? { Jobs.history(0).map(entry => entry.target).max() }

test "the target climbs to a lower ceiling, and on when that's raised" {
  sim.set_max_delay(0ms)
  with Jobs = Pool<Job>.new(Settings { initial_threads: 4, max_threads: 16 }) {
    run_jobs(() => {
      Jobs.set_ceiling(6)
      submit_jobs(20_000, takes: 10ms)
      pause(3s)
      Jobs.set_ceiling(16)
      expect highest_target() == 6
      pause(5s)
      expect highest_target() == 16
    })

    expect is_history_sound(first_target: 4, ceiling: 16)
  }
}

test "a new ceiling drops the trial that's under way, but the same ceiling doesn't" {
  sim.set_max_delay(0ms)
  ceiling = each(12, 16)
  with Jobs = Pool<Job>.new(Settings { initial_threads: 4, max_threads: 16 }) {
    run_jobs(() => {
      submit_jobs(20_000, takes: 10ms)
      while Jobs.stats().target == 4 { pause(7ms) }
      Jobs.set_ceiling(ceiling)
      expect Jobs.stats().target == 5
      pause(1s)
    })

    changes = causes().filter_map(cause => if cause is :retargeted(change) { change } else { none })
    expect (changes[0].from, changes[0].to, changes[1].from) == (4, 5, 5)
    if ceiling == 16 {
      expect changes[1].reason is :helped(before, _) and before.target == 4
    } else {
      expect changes[1].reason is :probing(latest) and latest.target == 5
      expect changes.all(change => match change.reason {
        :helped(before, _) | :reverted(before, _) => before.target != 4
        else => true
      })
    }
  }
}

test "a ceiling below the jobs under way cuts none short, and comes down as they end"
    with Jobs = pool_of(4, ceiling: 8) {
  sim.set_max_delay(0ms)
  start = now()
  run_jobs(() => {
    for id in 0..7 { submit(Job { id, takes: 100ms * (id + 1) }) }
    pause(50ms)
    Jobs.set_ceiling(2)
    for size in [4, 3, 2, 2] {
      stats = Jobs.stats()
      expect (stats.ceiling, stats.threads, stats.running, stats.target) == (size, size, size, 2)
      pause(100ms)
    }

    expect wait_until_idle(Jobs)
    expect history_lines()[4..] == [
      "ceiling 8 -> 2: set by the program, but held at 4 until workers leave "
        + "(threads 4, target 2, blocked 0, waiting 3)",
      "a worker left to lower the ceiling (threads 3, target 2, blocked 0, waiting 3)",
      "a worker left to lower the ceiling (threads 2, target 2, blocked 0, waiting 3)",
    ]
  })

  expect start_times(start)[4..] == [300ms, 400ms, 800ms] and Seen.all().ended.size == 7
}

test "blocked jobs count toward a lower ceiling, even if the next job is late or under the target"
    with Jobs = pool_of(1, ceiling: 8, late_after: each(20ms, forever)) {
  sim.set_max_delay(0ms)
  start = now()
  run_jobs(() => {
    for id in 0..2 { submit(Job { id, takes: 300ms, blocks: true }) }
    for id in 2..4 { submit(Job { id, takes: 100ms }) }
    pause(10ms)
    Jobs.set_ceiling(2)
    expect wait_until_idle(Jobs)
  })

  expect start_times(start) == [0ms, 0ms, 0ms, 300ms]
}

test "idle workers leave at once for a lower ceiling, and no more than have to"
    with Jobs = pool_of(6, ceiling: 8) {
  sim.set_max_delay(0ms)
  run_jobs(() => {
    submit_jobs(6, takes: 10ms)
    pause(1s)
    Jobs.set_ceiling(3)
    pause(1ms)
    expect Jobs.stats() is Stats { threads: 3, ceiling: 3, .. }

    // The rest have gone back to sleep.
    steps = Jobs.next_job.calls.size
    pause(1s)
    expect Jobs.next_job.calls.size == steps
  })

  expect is_history_sound(first_target: 6, ceiling: 8)
}

test "a ceiling that's held can be set back" with Jobs = pool_of(4, ceiling: 4) {
  sim.set_max_delay(0ms)
  run_jobs(() => {
    submit_jobs(8, takes: 100ms)
    pause(50ms)
    for ceiling in [2, 2, 4] { Jobs.set_ceiling(ceiling) }
    expect wait_until_idle(Jobs)
    expect causes()[4..] == [:ceiling_set(4, 2), :ceiling_set(2, 4)]
    expect Jobs.stats() is Stats { threads: 4, ceiling: 4, target: 2, .. }
  })
}

test "a worker that was told to stop goes on if the ceiling is raised before it has left"
    with Jobs = pool_of(2, ceiling: 2) {
  Jobs.open()
  for id in 0..3 { Jobs.submit(Job { id }) }
  for id in [u8(1), 2] { add_worker(id) }

  Jobs.set_ceiling(1)
  expect ask_for_job(1, may_linger: true) == :stop
  Jobs.set_ceiling(2)
  expect not Jobs.dismiss(1) and not Jobs.is_parked(1)
  expect ask_for_job(1, may_linger: true) is :job(_)
}

test "the jobs of workers that leave for a lower ceiling aren't measured" {
  sim.set_max_delay(0ms)
  with Jobs = Pool<Job>.new(Settings { initial_threads: 40 }) {
    run_jobs(() => {
      for id in 0..400 {
        submit(Job { id, takes: if id < 40 { 355ms } else { 10ms } })
      }

      pause(50ms)
      Jobs.set_ceiling(2)

      // This leaves room for a trial to begin with the first measurement.
      pause(10ms)
      Jobs.set_ceiling(3)
      pause(1s)
    })

    first = Jobs.history(0).first_where(entry => entry.cause is :retargeted(_))
    expect first?.cause is some(:retargeted(change))
      and change.reason is :probing(latest)
      and (latest.target, latest.jobs_per_second) == (2, 200.0)
  }
}

type SmallCeiling = ThreadCount where it <= 5

type Action = arrive(Arrival) | set(gap: Millis, ceiling: SmallCeiling)

// An action's times are taken as seconds, so that an extra millisecond can keep it from coming just
// as a job ends, when either could be first. The gaps are shortened, so that jobs back up.
fn Action.gap(self) -> Duration {
  match self {
    :arrive(arrival) => 1s * (arrival.gap / 4) + 1ms
    :set(gap, _) => 1s * (gap / 4) + 1ms
  }
}

// This is like `plain_starts`, but the ceiling begins at 5 and changes. A job goes by the one that
// was last set, and the target is no higher than any that has been.
fn plain_starts_under(
  actions: [Action],
  first_target: Int,
  late_after: Duration,
) -> List<Duration> {
  var jobs = List<(Duration, Arrival)>(), ceilings = [(0s, 5)].list(), clock = 0s
  for action in actions {
    clock += action.gap()
    match action {
      :arrive(arrival) => jobs.push((clock, arrival))
      :set(_, ceiling) => ceilings.push((clock, ceiling))
    }
  }

  var starts = List<Duration>(), ends = List<(Duration, Bool)>()
  for (submitted, job) in jobs {
    var time = max(submitted, starts.last() else 0s)
    events = ends.map(end => end.0) + ceilings.map(set => set.0) + [submitted + late_after]
    loop {
      var ceiling = 5, target = first_target
      for (at, set) in ceilings {
        if at <= time { (ceiling, target) = (set, min(target, set)) }
      }

      under_way = ends.count(((end, _)) => end > time)
      running = ends.count(((end, blocks)) => end > time and not blocks)
      if under_way < ceiling and (running < target or time - submitted >= late_after) { break }
      time = events.filter(event => event > time).min() else panic("the job never starts")
    }

    starts.push(time)
    ends.push((time + 1s * job.takes, job.blocks))
  }

  starts
}

test "jobs start when a plain version says, whenever the ceiling is set" (
  actions: List<Action>,
  target: SmallCeiling,
  patience: Millis?,
) {
  sim.set_max_delay(0ms)
  late_after = patience.map(millis => WaitLimit(1s * (millis + 1)))
  settings = Settings {
    initial_threads: target,
    max_threads: 5,
    sample_interval: 1000h,
    idle_timeout: 15s,
    late_after,
  }

  start = now()
  with Jobs = Pool<Job>.new(settings) {
    run_jobs(() => {
      for id, action in actions {
        pause(action.gap())
        match action {
          :arrive(job) => submit(Job { id, takes: 1s * job.takes, blocks: job.blocks })
          :set(_, ceiling) => Jobs.set_ceiling(ceiling)
        }

        expect Jobs.stats().threads <= Jobs.stats().ceiling
      }

      expect wait_until_idle(Jobs)
    })

    expect start_times(start) == plain_starts_under(actions, target, late_after else forever)
    expect is_each_job_settled_once() and is_history_sound(first_target: target, ceiling: 5)
  }
}

fn set_any_ceiling() {
  Jobs.set_ceiling(1 + Sim.below(4)) catch _ { panic("the ceiling was refused") }
}

test "ceilings that jobs and the body race to set, up to a shutdown, break no rule" {
  settings = Settings {
    initial_threads: 3,
    max_threads: 4,
    sample_interval: 5ms,
    idle_timeout: 2ms,
    late_after: 2ms,
  }

  with Jobs = Pool<Job>.new(settings) {
    simulate(
      () => run_jobs_with(
        handle: job => {
          if job.id % 3 == 2 { set_any_ceiling() }
          do_job(job)
        },
        body: () => {
          for id in 0..8 { submit(Job { id, takes: 4ms, blocks: id % 3 == 1 }) }
          for _ in 0..3 {
            pause(1ms * Sim.below(6))
            set_any_ceiling()
          }

          _ = wait_until_idle(Jobs, 3ms * Sim.below(10))
        },
      )
    )

    seen = Seen.all()
    expect is_each_job_settled_once() and is_history_sound(first_target: 3, ceiling: 4)
    expect seen.handed_back == seen.accepted.last_items(seen.handed_back.size)
  }
}

test "however its threads race, the pool comes down to its ceiling and strands no job"
    with Jobs = pool_of(2, ceiling: 4) {
  simulate(only: [], () => run_jobs(() => {
    for id in 0..6 {
      submit(Job { id, takes: 1ms * Sim.below(4), blocks: id % 2 == 0 })
      pause(1ms * Sim.below(2))
      set_any_ceiling()
    }

    // This is too soon for a worker to have retired, or to have woken by itself.
    Jobs.set_ceiling(1)
    pause(5s)
    expect Jobs.stats() is Stats { completed: 6, threads: 1, ceiling: 1, .. }
  }))

  expect causes().all(cause => cause is not :start_refused)
}

test "no worker is added beyond those there's memory for, and the rest come once there's more" {
  sim.set_max_delay(0ms)
  (target, blocks, late_after) = each((8, false, forever), (1, true, 5ms), (1, false, 5ms))
  with Jobs = pool_of(target, ceiling: 8, late_after),
      Memory = memory_for(workers: 3, until: 200ms) {
    run_jobs_on(most_workers: 8, () => {
      for id in 0..99 {
        submit(Job { id, takes: 1s, blocks })
        pause(2ms)
      }

      // The supervisor has looked every 10 ms, and not for each submit.
      expect Seen.all().began.size == 3 and Memory.most_workers.calls.size <= 30
      pause(13ms)
      expect Seen.all().began.size == 8
    })

    expect causes().all(cause => cause is not :start_refused)
  }
}

test "jobs that race for the few workers that there's memory for are all run" {
  settings = Settings {
    initial_threads: 3,
    sample_interval: 5ms,
    idle_timeout: 2ms,
    late_after: 2ms,
  }

  with Jobs = Pool<Job>.new(settings), Memory = memory_for(workers: 2, until: 1h) {
    simulate(only: [], () => run_jobs_on(most_workers: 64, () => {
      for id in 0..6 {
        submit(Job { id, takes: 3ms, blocks: id % 2 == 0 })
        pause(1ms * Sim.below(8))
      }

      expect wait_until_idle(Jobs, 10s)
    }))

    expect Seen.all().ended.size == 6 and Jobs.history(0).all(entry => entry.threads <= 2)
  }
}

test "the idle workers that a lower ceiling leaves begin their idle_timeout again" {
  sim.set_max_delay(0ms)
  with Jobs = Pool<Job>.new(Settings { initial_threads: 6 }) {
    run_jobs(() => {
      submit_jobs(6, takes: 10ms)
      pause(5s)
      Jobs.set_ceiling(3)
      pause(9.9s)
      expect Jobs.stats().threads == 3
      pause(200ms)
      expect Jobs.stats().threads == 1
    })

    expect history_lines().last_items(3) == [
      "an idle worker retired (threads 2, target 3, blocked 0, waiting 0)",
      "an idle worker retired (threads 1, target 3, blocked 0, waiting 0)",
      "a worker left at shutdown (threads 0, target 3, blocked 0, waiting 0)",
    ]
  }
}

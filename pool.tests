import runtime
import sim

// A job sleeps, and says that it's blocked only if it `blocks`. One that `computes` shares four
// cores with the others that do, so it takes longer if more than four are running when it starts.
data Job {
  id: Int,
  takes: Duration = 0s,
  blocks: Bool = false,
  computes: Bool = false,
  panics: Bool = false,
}

data Broken {}

locked port Jobs = Pool<Job>

// What happened to the jobs, as seen from outside the pool.
type Observations {
  accepted: List<Int> = [],
  began: List<Int> = [],
  began_at: Map<Int, MonotonicTime> = Map(),
  ended: List<Int> = [],
  handed_back: List<Int> = [],
  under_way: Set<Int> = Set(),
  most_at_once: Int = 0,
}

fn Observations.accept(edit self, id: Int) { @accepted.push(id) }

fn Observations.begin(edit self, id: Int, time: MonotonicTime) {
  @began.push(id)
  @began_at[id] = time
  @under_way.add(id)
  @most_at_once = max(@most_at_once, @under_way.size)
}

fn Observations.exit(edit self, id: Int) { _ = @under_way.swap_remove(id) }

fn Observations.end(edit self, id: Int) { @ended.push(id) }

fn Observations.take_back(edit self, jobs: [Job]) { @handed_back.append(jobs.map(job => job.id)) }

fn Observations.all(self) -> Observations { self }

locked port Seen = Observations { accept, begin, exit, end, take_back, all }

type Load { computing: Int = 0 }

fn Load.add(edit self, jobs: Int) -> Int {
  @computing += jobs
  @computing
}

locked port Cores = Load { add }

with Seen = Observations {}, Cores = Load {}, Memory = ProcessMemory {}

// Returns a pool whose target can't move, since it's both the least and the most.
fn fixed_pool(size: ThreadCount) -> Pool<Job> {
  Pool.new(Settings { min_threads: size, max_threads: size })
}

// Returns a pool that has room above its target for stand-ins and late jobs. It isn't sampled
// within a test's time, so the target stays put. With a small `batch_size`, a few jobs fill several
// batches.
fn pool_of(
  target: ThreadCount,
  ceiling: ThreadCount,
  late_after: WaitLimit? = none,
  batch_size: BatchSize = jobs_per_batch,
) -> Pool<Job> {
  settings = Settings {
    initial_threads: target,
    max_threads: ceiling,
    sample_interval: 1h,
    late_after,
  }

  new_pool(settings, batch_size)
}

// Notes that a job is no longer under way, even if a simulation stops it.
unique type UnderWay { id: Int } cleanup Seen.exit(id)

fn do_job(job: Job) {
  _under_way = UnderWay { id: job.id }
  Seen.begin(job.id, now())
  if job.blocks {
    blocking(Jobs, () => pause(job.takes))
  } else if job.computes {
    pause(job.takes * max(Cores.add(1), 4) / 4)
    _ = Cores.add(-1)
  } else {
    pause(job.takes)
  }

  Seen.end(job.id)
  if job.panics { panic("job {job.id} is broken") }
}

fn run_jobs<E: Copy>(body: concurrent fn() fails E) fails NoThreads | E {
  run_jobs_with(handle: do_job, body: body)
}

fn run_jobs_with<E: Copy>(handle: concurrent fn(Job), body: concurrent fn() fails E)
    fails NoThreads | E {
  run(Jobs, handle: handle, hand_back: jobs => Seen.take_back(jobs), body: body)
}

fn submit(job: Job) {
  Jobs.submit(job)
  Seen.accept(job.id)
}

fn submit_jobs(count: Int, takes: Duration, computes: Bool = false) {
  for id in 0..count { submit(Job { id, takes, computes }) }
}

// These three take the threads' steps by hand, for a test that opens the pool without running it.
fn reserve_worker() { expect Jobs.reserve_worker(most_threads) is :reserved }

fn add_worker(id: ThreadId) {
  reserve_worker()
  _ = Jobs.arrive(id)
}

fn ask_for_job(id: ThreadId, may_linger: Bool = false, has_memory: Bool = true) -> Next<Job> {
  Jobs.next_job(id, may_linger, has_memory, now())
}

fn now() -> MonotonicTime { Clock.monotonic() }

fn pause(time: Duration) { _ = tasks.sleep(time) }

fn is_each_job_settled_once() -> Bool {
  seen = Seen.all()
  stats = Jobs.stats()
  settled = seen.began + seen.handed_back
  if stats.accepted != stats.completed + stats.panicked + seen.handed_back.size { return false }
  if stats.waits.sum() != stats.completed + stats.panicked { return false }
  if stats.panicked == 0 { return settled.sorted() == seen.accepted.sorted() }

  // A simulation can stop a job at any call, even before it has told `Seen` what it did.
  unseen = stats.accepted - settled.size
  Set.of(settled).size == settled.size and 0 <= unseen <= stats.panicked
}

// Replays the history of a pool that has shut down. Returns whether its entries account for every
// change, and show that the pool grew only under its ceiling and while jobs were waiting.
fn is_history_sound(first_target: Int, ceiling: Int) -> Bool {
  var threads = 0, target = first_target, last_set = ceiling
  for number, entry in Jobs.history(0) {
    has_grown = entry.threads > threads or entry.target > target
    if entry.threads > max(threads, last_set) { return false }
    match entry.cause {
      :started | :stand_in | :late_job(_) => threads += 1
      :start_refused | :retired | :shut_down => threads -= 1
      :dismissed => if threads > last_set { threads -= 1 } else { return false }
      :retargeted(change) => target += change.to - change.from
      :ceiling_set(from, to) => {
        if from != last_set or to == from { return false }
        (last_set, target) = (to, min(target, to))
      }
    }

    if (entry.number, entry.threads, entry.target) != (number, threads, target) { return false }
    if threads > ceiling or target > last_set or (has_grown and entry.waiting == 0) { return false }
  }

  stats = Jobs.stats()
  threads == 0 and (stats.threads, stats.target, stats.ceiling) == (0, target, last_set)
}

// It looks to the pool as if the runtime had stopped this call before it reached the handler.
fn stop_before_handler() {
  serving.set_hint(:progress(0))
  out_of_memory()
}

// Between two times, there's memory for only so many workers, and perhaps none to start a job.
data Shortage { from: MonotonicTime, until: MonotonicTime, stops_jobs: Bool, workers: ThreadCount }

fn Shortage.is_on(self) -> Bool { @from <= now() < @until }

Shortage is Memory {
  fn can_start_job(self) -> Bool { not (@stops_jobs and @is_on()) }

  fn most_workers(self) -> ThreadCount {
    if @is_on() { @workers } else { most_threads }
  }
}

fn no_memory(from: Duration, until: Duration) -> Shortage {
  Shortage { from: now() + from, until: now() + until, stops_jobs: true, workers: 1 }
}

fn memory_for(workers: ThreadCount, until: Duration) -> Shortage {
  Shortage { from: now(), until: now() + until, stops_jobs: false, workers }
}

test "jobs wait for memory in their order, and their worker looks every 10 ms" {
  sim.set_max_delay(0ms)
  with Jobs = fixed_pool(1), Memory = no_memory(from: 5ms, until: 1s) {
    Jobs.open()
    submit_jobs(3, takes: 10ms)
    add_worker(1)
    tasks.limit_waits(995ms, () => run_until_parked(Jobs, 1, do_job))
    expect Jobs.stats() is Stats { completed: 1, waiting: 2, running: 0, .. }
    expect Memory.can_start_job.calls.size == 100
    run_until_parked(Jobs, 1, do_job)
    expect Seen.all().ended == [0, 1, 2] and Jobs.is_parked(1)
  }
}

test "a worker with no job to wait for sleeps, even without memory" with Jobs = fixed_pool(1) {
  Jobs.open()
  Jobs.submit(Job { id: 0 })
  add_worker(1)
  expect ask_for_job(1) is :job(_)
  expect ask_for_job(1, has_memory: false) == :stop and Jobs.is_idle()
}

test "jobs that wait for memory aren't a stall" {
  sim.set_max_delay(0ms)
  settings = Settings { initial_threads: 1 }
  with Jobs = Pool<Job>.new(settings), Crew = cores.Crew<Role>.new(), Memory = no_memory(0s, 1h) {
    Jobs.open()
    submit_jobs(2, takes: 0s)
    reserve_worker()
    tasks.limit_waits(5s, () => supervise(Jobs))
    expect Jobs.stats().target == 1
  }
}

test "jobs are refused while memory is short, and the accepted ones run" with Jobs = fixed_pool(1) {
  run_jobs(() => {
    submit_jobs(2, takes: 1s)
    runtime.simulate_memory_shortage(true)
    expect Jobs.submit(Job { id: 2 }) fails Refused { job: Job { id: 2, .. }, reason: :low_memory }
    expect wait_until_idle(Jobs)
    runtime.simulate_memory_shortage(false)
    submit(Job { id: 3 })
    expect wait_until_idle(Jobs)
  })

  expect Seen.all().ended == [0, 1, 3]
}

test "a refusal for memory is no reason to add threads, even if the queue is full too"
    with Jobs = Pool<Job>.new(Settings { initial_threads: 1, max_waiting: 1 }) {
  (is_short, target) = each((true, 1), (false, 2))
  Jobs.open()
  Jobs.submit(Job { id: 0 })
  add_worker(1)
  for id in 1..20 {
    expect ask_for_job(1) is :job(_)
    Jobs.submit(Job { id })
  }

  runtime.simulate_memory_shortage(is_short)
  expect Jobs.submit(Job { id: 20 }) fails Refused { reason, .. }
    and (reason is :low_memory) == is_short
  Jobs.take_sample(100ms, has_memory: true)
  expect Jobs.stats().target == target
}

// Submits jobs, and then has the pool's one worker run them until `left` are waiting. Returns how
// many bytes the queue had to allocate for them.
fn run_burst(edit state: Pool<Int>, count: Int = 1_000_000, left: Int = 0) -> Int {
  allocated = sim.bytes_allocated(() => for job in 0..count { state.submit(job) })
  if state.reserve_worker(most_threads) is :reserved { _ = state.arrive(1) }
  while left == 0 or state.backlog.size() > left {
    if state.next_job(1, may_linger: false, has_memory: true, now: now()) is not :job(_) { break }
  }

  expect left > 0 or state.is_idle()
  allocated
}

test "an idle pool frees the room that a burst took" {
  var state = Pool<Int>.new(Settings { max_threads: 1 })
  state.open()
  first = run_burst(edit state)
  for _ in 0..2 { state.take_sample(100ms, has_memory: true) }

  // If it still had the room, the next burst would use it again.
  expect first >= 8_000_000 and run_burst(edit state) == first
}

type FewJobs = Size where it <= 300

// In each interval some jobs are submitted, and the queue is run down to a length that may not be
// zero. The burst fills many batches, or else one that's very large.
test "whatever light load follows a burst, the pool frees the room that the burst took" (
  loads: [(FewJobs, FewJobs); 3],
) {
  var state = new_pool<Int>(Settings { max_threads: 1 }, batch_size: each(16, 256, 1 << 20))
  state.open()
  _ = run_burst(edit state, 20_000, left: loads[0].1)
  for (count, left) in loads {
    _ = run_burst(edit state, count, left)
    state.take_sample(100ms, has_memory: true)
  }

  // A waiting job takes 16 bytes, and the room that's left is for under a tenth of these.
  expect run_burst(edit state, 20_000) >= 16 * 18_000
}

test "bursts that keep coming use the same room" {
  var state = Pool<Int>.new(Settings { max_threads: 1 })
  state.open()
  first = run_burst(edit state, 20_000)
  for _ in 0..5 {
    state.take_sample(100ms, has_memory: true)
    expect run_burst(edit state, 20_000) < first / 20
  }
}

// Returns how long after `start` each job began, in the order of their ids.
fn start_times(start: MonotonicTime) -> List<Duration> {
  Seen.all().began_at.entry_list().sorted_by(entry => entry.key).map(entry => entry.value - start)
}

fn causes() -> List<Cause> { Jobs.history(0).map(entry => entry.cause) }

fn workers_started() -> Int {
  causes().count(cause => cause is :started | :stand_in | :late_job(_))
}

// This is `run_jobs`, but with the test's own Memory, on a system that has threads for only so many
// workers.
fn run_jobs_on(most_workers: ThreadCount, body: concurrent fn() fails Refused<Job>) {
  with Crew = cores.Crew<Role>.new(most_workers + 1) {
    ending = cores.with_threads(
      Crew,
      () => run_body(Jobs, body),
      role => match role {
        :supervisor => supervise(Jobs)
        :worker => work(Jobs, do_job)
      },
    )

    expect ending is some(:returned(_))
  }
}

test "late jobs add no worker until there's memory to start them" {
  sim.set_max_delay(0ms)
  start = now()
  with Jobs = pool_of(1, ceiling: 8, late_after: 20ms), Memory = no_memory(5ms, until: 200ms) {
    run_jobs_on(most_workers: 8, () => {
      submit(Job { id: 0, takes: 1s })
      pause(6ms)
      for id in 1..=3 { submit(Job { id, takes: 500ms }) }
      pause(194ms)
      expect workers_started() == 1

      // The supervisor has looked every 10 ms, and a few times before the jobs were late.
      expect Memory.can_start_job.calls.size + Memory.most_workers.calls.size <= 25
      pause(11ms)
      expect Jobs.stats() is Stats { running: 4, threads: 4, .. }
    })

    expect start_times(start) == [0ms, 206ms, 206ms, 206ms]
    expect Jobs.stats() is Stats { waits: [1, 0, 0, 3, 0, 0], started_late: 3, .. }
  }
}

type Millis = Int where 0 <= it <= 40

data Arrival { gap: Millis, takes: Millis, blocks: Bool }

fn history_lines() -> List<Text> { Jobs.history(0).map(entry => "{entry}") }

test "no worker is added beyond those there's memory for, and the rest come once there's more" {
  sim.set_max_delay(0ms)
  (target, blocks, late_after) = each((8, false, forever), (1, true, 5ms), (1, false, 5ms))
  with Jobs = pool_of(target, ceiling: 8, late_after),
      Memory = memory_for(workers: 3, until: 200ms) {
    run_jobs_on(most_workers: 8, () => {
      for id in 0..99 {
        submit(Job { id, takes: 1s, blocks })
        pause(2ms)
      }

      // The supervisor has looked every 10 ms, and not for each submit.
      expect Seen.all().began.size == 3 and Memory.most_workers.calls.size <= 30
      pause(13ms)
      expect Seen.all().began.size == 8
    })

    expect causes().all(cause => cause is not :start_refused)
  }
}

test "jobs that race for the few workers that there's memory for are all run" {
  settings = Settings {
    initial_threads: 3,
    sample_interval: 5ms,
    idle_timeout: 2ms,
    late_after: 2ms,
  }

  with Jobs = Pool<Job>.new(settings), Memory = memory_for(workers: 2, until: 1h) {
    simulate(only: [], () => run_jobs_on(most_workers: 64, () => {
      for id in 0..6 {
        submit(Job { id, takes: 3ms, blocks: id % 2 == 0 })
        pause(1ms * Sim.below(8))
      }

      expect wait_until_idle(Jobs, 10s)
    }))

    expect Seen.all().ended.size == 6 and Jobs.history(0).all(entry => entry.threads <= 2)
  }
}

// The helpers that the pool's tests share. The tests are in steps/, beside the code of their topic.
// Each of those files provides `Seen` for itself.

// Jobs

// A job sleeps, and says that it's blocked only if it `blocks`. One that `computes` shares four
// cores with the others that do, so it takes longer if more than four are running when it starts.
data Job {
  id: Int,
  takes: Duration = 0s,
  blocks: Bool = false,
  computes: Bool = false,
  panics: Bool = false,
}

data Broken {}

locked port Jobs = Pool<Job>

// Notes that a job is no longer under way, even if a simulation stops it.
unique type UnderWay { id: Int } cleanup Seen.exit(id)

fn do_job(job: Job) {
  _under_way = UnderWay { id: job.id }
  Seen.begin(job.id, now())
  if job.blocks {
    blocking(Jobs, () => pause(job.takes))
  } else if job.computes {
    pause(job.takes * max(Cores.add(1), 4) / 4)
    _ = Cores.add(-1)
  } else {
    pause(job.takes)
  }

  Seen.end(job.id)
  if job.panics { panic("job {job.id} is broken") }
}

type Load { computing: Int = 0 }

fn Load.add(edit self, jobs: Int) -> Int {
  @computing += jobs
  @computing
}

locked port Cores = Load { add }

// It looks to the pool as if the runtime had stopped this call before it reached the handler.
fn stop_before_handler() {
  serving.set_hint(:progress(0))
  out_of_memory()
}

type Millis = Int where 0 <= it <= 40

// A job in a test that generates them. It's submitted `gap` after the one before.
data Arrival { gap: Millis, takes: Millis, blocks: Bool }

// Building and running a pool

// Returns a pool whose target can't move, since it's both the least and the most.
fn fixed_pool(size: ThreadCount) -> Pool<Job> {
  Pool.new(Settings { min_threads: size, max_threads: size })
}

// Returns a pool that has room above its target for stand-ins and late jobs. It isn't sampled
// within a test's time, so the target stays put. With a small `batch_size`, a few jobs fill several
// batches.
fn pool_of(
  target: ThreadCount,
  ceiling: ThreadCount,
  late_after: WaitLimit? = none,
  batch_size: BatchSize = jobs_per_batch,
) -> Pool<Job> {
  settings = Settings {
    initial_threads: target,
    max_threads: ceiling,
    sample_interval: 1h,
    late_after,
  }

  new_pool(settings, batch_size)
}

fn run_jobs<E: Copy>(body: concurrent fn() fails E) fails NoThreads | E {
  run_jobs_with(handle: do_job, body: body)
}

fn run_jobs_with<E: Copy>(handle: concurrent fn(Job), body: concurrent fn() fails E)
    fails NoThreads | E {
  run(Jobs, handle: handle, hand_back: jobs => Seen.take_back(jobs), body: body)
}

// This is `run_jobs`, but with the test's own Memory, on a system that has threads for only so many
// workers.
fn run_jobs_on(most_workers: ThreadCount, body: concurrent fn() fails Refused<Job>) {
  with Crew = cores.Crew<Role>.new(most_workers + 1) {
    ending = cores.with_threads(
      Crew,
      () => run_body(Jobs, body),
      role => match role {
        :supervisor => supervise(Jobs)
        :worker => work(Jobs, do_job)
      },
    )

    expect ending is some(:returned(_))
  }
}

fn submit(job: Job) {
  Jobs.submit(job)
  Seen.accept(job.id)
}

fn submit_jobs(count: Int, takes: Duration, computes: Bool = false) {
  for id in 0..count { submit(Job { id, takes, computes }) }
}

fn now() -> MonotonicTime { Clock.monotonic() }

fn pause(time: Duration) { _ = tasks.sleep(time) }

// Taking the threads' steps by hand, in a pool that's open but isn't being run

fn reserve_worker() { expect Jobs.reserve_worker(most_threads) is :reserved }

fn add_worker(id: ThreadId) {
  reserve_worker()
  _ = Jobs.arrive(id)
}

fn ask_for_job(id: ThreadId, may_linger: Bool = false, has_memory: Bool = true) -> Next<Job> {
  Jobs.next_job(id, may_linger, has_memory, now())
}

// What happened

// What happened to the jobs, as seen from outside the pool.
type Observations {
  accepted: List<Int> = [],
  began: List<Int> = [],
  began_at: Map<Int, MonotonicTime> = Map(),
  ended: List<Int> = [],
  handed_back: List<Int> = [],
  under_way: Set<Int> = Set(),
  most_at_once: Int = 0,
}

fn Observations.accept(edit self, id: Int) { @accepted.push(id) }

fn Observations.begin(edit self, id: Int, time: MonotonicTime) {
  @began.push(id)
  @began_at[id] = time
  @under_way.add(id)
  @most_at_once = max(@most_at_once, @under_way.size)
}

fn Observations.exit(edit self, id: Int) { _ = @under_way.swap_remove(id) }

fn Observations.end(edit self, id: Int) { @ended.push(id) }

fn Observations.take_back(edit self, jobs: [Job]) { @handed_back.append(jobs.map(job => job.id)) }

fn Observations.all(self) -> Observations { self }

locked port Seen = Observations { accept, begin, exit, end, take_back, all }

// Returns how long after `start` each job began, in the order of their ids.
fn start_times(start: MonotonicTime) -> List<Duration> {
  Seen.all().began_at.entry_list().sorted_by(entry => entry.key).map(entry => entry.value - start)
}

fn causes() -> List<Cause> { Jobs.history(0).map(entry => entry.cause) }

fn history_lines() -> List<Text> { Jobs.history(0).map(entry => "{entry}") }

fn workers_started() -> Int {
  causes().count(cause => cause is :started | :stand_in | :late_job(_))
}

fn is_each_job_settled_once() -> Bool {
  seen = Seen.all()
  stats = Jobs.stats()
  settled = seen.began + seen.handed_back
  if stats.accepted != stats.completed + stats.panicked + seen.handed_back.size { return false }
  if stats.waits.sum() != stats.completed + stats.panicked { return false }
  if stats.panicked == 0 { return settled.sorted() == seen.accepted.sorted() }

  // A simulation can stop a job at any call, even before it has told `Seen` what it did.
  unseen = stats.accepted - settled.size
  Set.of(settled).size == settled.size and 0 <= unseen <= stats.panicked
}

// Replays the history of a pool that has shut down. Returns whether its entries account for every
// change, and show that the pool grew only under its ceiling and while jobs were waiting.
fn is_history_sound(first_target: Int, ceiling: Int) -> Bool {
  var threads = 0, target = first_target, last_set = ceiling
  for number, entry in Jobs.history(0) {
    has_grown = entry.threads > threads or entry.target > target
    if entry.threads > max(threads, last_set) { return false }
    match entry.cause {
      :started | :stand_in | :late_job(_) => threads += 1
      :start_refused | :retired | :shut_down => threads -= 1
      :dismissed => if threads > last_set { threads -= 1 } else { return false }
      :retargeted(change) => target += change.to - change.from
      :ceiling_set(from, to) => {
        if from != last_set or to == from { return false }
        (last_set, target) = (to, min(target, to))
      }
    }

    if (entry.number, entry.threads, entry.target) != (number, threads, target) { return false }
    if threads > ceiling or target > last_set or (has_grown and entry.waiting == 0) { return false }
  }

  stats = Jobs.stats()
  threads == 0 and (stats.threads, stats.target, stats.ceiling) == (0, target, last_set)
}

// What the pool's threads do. The workers run jobs, and one supervisor samples their throughput and
// starts more of them, so that a submitter never has to.

part of pool

// How long the supervisor waits after the system has refused it a thread, or there was no memory
// for one, and a worker after it couldn't start a job.
const retry_delay = 10ms

// While it waits for a retired worker's thread, its pauses double from one of these to the other.
const first_thread_wait = 50us
const longest_thread_wait = 1s

// The last worker that's awake looks for a job until `max_spin` has passed. It stops after this
// many tries if it has the only core, or if the clock stands still, as a test's does while a thread
// spins.
const tries_before_parking = 64

// Each try takes the lock, and may hold up a submit. So the pauses between them grow to this many
// spins, which take a few microseconds.
const longest_pause = 128

// How far an isolated call has got, which the runtime reports if it stops one. That's 0 at first.
// A shared value wouldn't do for this, since a change to one is itself a place to be stopped.
const handler_called = 1
const handler_returned = 2

internal type Outcome = returned | stopped | never_called

type Role = supervisor | worker

locked port Crew = cores.Crew<Role>

// How the body ended. A failure is carried as a value, or it would cancel the running jobs.
type Ending<R, E> = returned(R) | failed(E)

// Keeps the pool open while `body` runs, and returns once every thread has left. Returns none if
// the supervisor couldn't start.
fn run_threads<Job: Owned, R: Copy + Owned, E: Copy>(
  pool: port Pool<Job>,
  handle: concurrent fn(Job),
  body: concurrent fn() -> R fails E,
) -> Ending<R, E>? {
  // The roster keeps to the ceiling. The runtime keeps to the highest that can be set, and its
  // limit includes the supervisor.
  with Crew = cores.Crew<Role>.new(pool.settings().max_threads + 1), Memory = ProcessMemory {} {
    cores.with_threads(
      Crew,
      () => run_body(pool, body),
      role => match role {
        :supervisor => supervise(pool)
        :worker => work(pool, handle)
      },
    )
  }
}

fn this_thread() -> ThreadId {
  u8.of(ThisCore.me()) else panic("the runtime has more threads than `cores.most_threads`")
}

internal fn run_body<Job: Owned, R: Copy + Owned, E: Copy>(
  pool: port Pool<Job>,
  body: concurrent fn() -> R fails E,
) -> Ending<R, E>? {
  pool.open()
  if not Crew.start(:supervisor) {
    pool.close()
    return none
  }

  ending = Ending<R, E>.returned(body()) catch failure { Ending<R, E>.failed(failure) }
  pool.close()
  ending
}

fn supervise<Job: Owned>(pool: port Pool<Job>) {
  signal = pool.supervisor_signal()
  interval = pool.settings().sample_interval
  var sampled_at = Clock.monotonic()
  while pool.is_open() {
    now = Clock.monotonic()
    if now - sampled_at >= interval {
      pool.take_sample(now - sampled_at, Memory.can_start_job())
      sampled_at = now
    }

    if start_workers(pool) {
      var rest = interval - (now - sampled_at)
      if pool.alarm() is some(due) { rest = min(rest, due - Clock.monotonic()) }
      _ = signal.wait_until(rest, () => pool.needs_supervisor())
    } else {
      _ = signal.wait_until(retry_delay, () => not pool.is_open() or pool.alarm() is not none)
    }

    if tasks.is_canceled() { pool.close() }
  }
}

// Starts the workers that are needed. Returns false if the system refused one, or there's no memory
// for it.
internal fn start_workers<Job: Owned>(pool: port Pool<Job>) -> Bool {
  loop {
    match pool.reserve_worker(Memory.most_workers()) {
      :reserved => if not start_worker(pool) {
        pool.unreserve_worker()
        return false
      }
      :no_memory => return false
      :done => return true
    }
  }
}

// The runtime counts a retired worker until its thread has returned, and meanwhile may turn down
// the next. That isn't the system's refusal, so this waits for the thread.
fn start_worker<Job: Owned>(pool: port Pool<Job>) -> Bool {
  claim before Crew.start(role) { role is :worker and not Crew.start returned true }
  claim result == (Crew.start returned true)

  var delay = first_thread_wait
  loop {
    is_thread_due = pool.has_retired_thread()
    if Crew.start(:worker) { return true }
    if not is_thread_due or delay > longest_thread_wait { return false }
    _ = as_cleanup(() => tasks.sleep(delay))
    delay *= 2
  }
}

internal fn work<Job: Owned>(pool: port Pool<Job>, handle: concurrent fn(Job)) {
  id = this_thread()
  signal = pool.arrive(id)
  idle_timeout = pool.settings().idle_timeout
  while pool.is_open() {
    run_until_parked(pool, id, handle)
    if pool.dismiss(id) { return }
    was_called = signal.wait_until(idle_timeout, () => not pool.is_parked(id))
    if tasks.is_canceled() { pool.close() } else if not was_called and pool.retire(id) { return }
  }

  pool.leave(id)
}

internal fn run_until_parked<Job: Owned>(
  pool: port Pool<Job>,
  id: ThreadId,
  handle: concurrent fn(Job),
) {
  // With one core, a worker that spins only keeps the submitter from running.
  most_spins = if cores.count() > 1 { longest_pause } else { 0 }
  max_spin = pool.settings().max_spin
  var tries = 0, may_linger = max_spin > 0s, deadline = Clock.monotonic()
  loop {
    // After a cancel, a job's waits would all end at once. It's better handed back than half done.
    if tasks.is_canceled() { return pool.complete_job(id) }
    began = Clock.monotonic()
    match pool.next_job(id, may_linger, Memory.can_start_job(), began) {
      :job(taken) => {
        match call_handler(taken.job, handle) {
          :returned => {}  // Asking for the next job reports this.
          :stopped => pool.abort_job(id)
          :never_called => {
            pool.put_back(id, taken)
            _ = tasks.sleep(retry_delay)
          }
        }

        (tries, may_linger) = (0, max_spin > 0s)
      }
      :ask_again => {
        if tries == 0 { deadline = began + max_spin }
        tries = min(tries + 1, tries_before_parking)
        spin(min(tries * tries, most_spins), deadline)
        now = Clock.monotonic()
        may_linger =
          now < deadline and (tries < tries_before_parking or (most_spins > 0 and now > began))
      }
      :wait_for_memory => _ = tasks.sleep(retry_delay)
      :stop => return
    }
  }
}

// Only the handler is isolated, so the runtime never stops one of the worker's own steps. The job
// stays outside, where a stop can't destroy it.
internal fn call_handler<Job: Owned>(job: Job, handle: concurrent fn(Job)) -> Outcome {
  tasks.isolated(() => call_with_progress(job, handle)) catch tasks.StopReport(report) {
    // Only the handler can panic, so that job has run, whatever it did to the mark.
    if report.progress == 0 and report.reason is not :panic { return :never_called }
    if report.progress != handler_returned { return :stopped }
  }

  :returned
}

internal fn call_with_progress<Job: Owned>(job: Job, handle: fn(Job)) {
  serving.set_hint(:progress(handler_called))
  handle(job)
  serving.set_hint(:progress(handler_returned))
}

// Lets a moment pass, without a system call and without touching what other threads use.
fn spin(count: Int, deadline: MonotonicTime) {
  for _ in 0..count {
    if Clock.monotonic() >= deadline { break }
  }

  _ = tasks.sleep(0s)
}

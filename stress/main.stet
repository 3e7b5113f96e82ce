// Runs a pool hard on real threads, and exits with a failure if it breaks a rule. Jobs submit more
// jobs, block and panic, workers keep retiring, and each round shuts down in the middle of it all.
// In some rounds, jobs also keep setting the ceiling.
import pool { Settings }
import tasks
import ./ledger { Book, Ledger }
import ./rules { check }

const ceiling = 12

// It can't be copied, and it owns memory that has to get from thread to thread.
unique type Job { id: Int, label: Text }

// A handler can't fail, so it notes here that a ceiling was refused, or wasn't kept to.
type Faults { count: Int = 0 }

fn Faults.add(edit self) { @count += 1 }

fn Faults.is_empty(self) -> Bool { @count == 0 }

locked port CeilingFaults = Faults { add, is_empty }
locked port Jobs = pool.Pool<Job>

// A job whose label was damaged is left unsettled.
fn settle(job: Job) {
  if job.label == "job {job.id}" { Book.settle(job.id) }
}

fn submit() {
  id = Book.new_id()
  Jobs.submit(Job { id, label: "job {id}" }) catch refused { settle(refused.job) }
}

fn handle(job: Job) {
  settle(job)
  if job.id % 3 == 0 { submit() }
  if job.id % 101 == 0 { _ = pool.blocking(Jobs, () => tasks.sleep(1ms)) }
  if job.id % 50_000 == 777 { panic("this panic is part of the test") }
}

fn set_any_ceiling() {
  Jobs.set_ceiling(1 + Random.below(ceiling)) catch _ { CeilingFaults.add() }
  stats = Jobs.stats()
  if stats.threads > stats.ceiling or stats.target > stats.ceiling { CeilingFaults.add() }
}

fn submit_in_bursts(bursts: Int) {
  for _ in 0..bursts {
    check("the pool gets through its jobs", pool.wait_until_idle(Jobs, 60s))
    _ = tasks.sleep(1us * Random.below(4000))
    for _ in 0..Random.below(5000) { submit() }
  }
}

// Runs one pool, and returns its counts.
fn run_round(bursts: Int, late_after: pool.WaitLimit?, moves_ceiling: Bool = false) -> pool.Stats {
  settings = Settings {
    max_threads: ceiling,
    sample_interval: 1ms,
    idle_timeout: 1ms,
    max_waiting: 3000,
    history_limit: 10_000_000,
    late_after,
  }

  with Book = Ledger.new(), CeilingFaults = Faults {}, Jobs = pool.Pool<Job>.new(settings) {
    first_target = Jobs.stats().target
    pool.run(
      Jobs,
      handle: job => {
        if moves_ceiling and job.id % 211 == 0 { set_any_ceiling() }
        handle(job)
      },
      hand_back: jobs => for job in jobs { settle(job) },
      body: () => submit_in_bursts(bursts),
    )

    check("each job is run, refused or handed back exactly once", Book.mistakes() == 0)
    check("each ceiling is accepted and kept to", CeilingFaults.is_empty())
    check_history(first_target)
    stats = Jobs.stats()
    check("each job's wait is counted once", stats.waits.sum() == stats.completed + stats.panicked)
    late = if late_after is none { 0 } else { stats.waits[1..].sum() }
    check("just the jobs that waited 1 ms can be late", stats.started_late == late)
    stats
  }
}

fn check_history(first_target: Int) {
  var threads = 0, target = first_target, last_set = ceiling
  for entry in Jobs.history(0) {
    check("the pool keeps to its ceiling", entry.threads <= ceiling)
    if entry.cause is :ceiling_set(from, to) {
      check("no change of the ceiling goes unrecorded", from == last_set)
      last_set = to
    }

    check(
      "the pool grows only under the ceiling that was set",
      entry.threads <= max(threads, last_set),
    )
    check("the target keeps to the ceiling that was set", entry.target <= last_set)
    check("no worker comes or goes unrecorded", (entry.threads - threads).abs() <= 1)
    if entry.threads > threads or entry.target > target {
      check("the pool grows only while jobs are waiting", entry.waiting > 0)
    }

    (threads, target) = (entry.threads, entry.target)
  }

  check("every worker leaves", threads == 0)
}

fn main() {
  rounds = List.filled_by(20, _ => run_round(bursts: 25, late_after: none))
    + List.filled_by(10, _ => run_round(bursts: 25, late_after: 1ms))
    + List.filled_by(4, _ => run_round(bursts: 25, late_after: none, moves_ceiling: true))
    + List.filled_by(4, _ => run_round(bursts: 25, late_after: 1ms, moves_ceiling: true))
  completed = rounds.sum(stats => stats.completed)
  panicked = rounds.sum(stats => stats.panicked)
  handed_back = rounds.sum(stats => stats.handed_back)
  Console.print("{completed} completed, {panicked} panicked, {handed_back} handed back")
  check("jobs ended in all three ways", completed > 0 and panicked > 0 and handed_back > 0)
  check("some jobs were late", rounds.any(stats => stats.started_late > 0))
}

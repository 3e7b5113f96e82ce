// Runs a pool near the process's memory limit, and exits with a failure if it breaks a rule. The
// argument names the case. It's meant to run with STET_MEMORY=100M.
import net { ProcessCounters }
import pool { Settings }
import serving
import tasks
import ./ledger { Book, Ledger }
import ./rules { BrokenRule, check }

const mb = 1 << 20

data Job { id: Int, bytes: List<u8>, is_slow: Bool }

locked port Jobs = pool.Pool<Job>

// Memory that's still held after `body` has ended.
type Hoard { bytes: List<u8> = [] }

fn Hoard.keep(edit self, take bytes: List<u8>) { @bytes = bytes }

locked port Ballast = Hoard { keep }

// The runtime may stop a job at any call of a locked port, but not as it adds to one of these.
const counters = serving.Counters.new(2)
const calls = counters.id(0)
const returns = counters.id(1)

fn add_one(counter: Int) {
  if ProcessCounters.take(counter, 1, Int.max_value()) { ProcessCounters.keep(counter, 1) }
}

fn handle(job: Job) {
  add_one(calls)
  Book.settle(job.id)
  if job.is_slow { _ = tasks.sleep(300ms) }
  add_one(returns)
}

// Returns why the job was refused, if it was.
fn offer(size: Size, is_slow: Bool = false) -> pool.RefusalReason? {
  Jobs.submit(Job { id: Book.new_id(), bytes: List.filled(size, u8(1)), is_slow }) catch refused {
    check("a refused job comes back whole", refused.job.bytes.count(byte => byte == 1) == size)
    Book.settle(refused.job.id)
    return refused.reason
  }

  none
}

// Gives each of the four workers a slow job, so that the next jobs have to wait.
fn occupy_workers() {
  for _ in 0..4 {
    check("a slow job is accepted", offer(0, is_slow: true) is none)
  }

  while Book.mistakes() > 0 and tasks.sleep(1ms) is :woke {}
  _ = tasks.sleep(10ms)
}

fn hold(size: Size, time: Duration) {
  ballast = List.filled(size, u8(1))
  _ = tasks.sleep(time)
  check("the ballast is kept until now", ballast.count(byte => byte == 1) == size)
}

fn drain() {
  check("the pool gets through its jobs", pool.wait_until_idle(Jobs, 5s))
}

// Runs `body` with a new pool, and then checks the rules that hold in every case.
fn with_pool(body: concurrent fn() fails BrokenRule) {
  pool.run(
    Jobs,
    handle: handle,
    hand_back: jobs => for job in jobs { Book.settle(job.id) },
    body: body,
  )

  check("each job is run, refused or handed back exactly once", Book.mistakes() == 0)
  (called, returned) = (ProcessCounters.count(calls), ProcessCounters.count(returns))
  check("`completed` counts the calls that returned", Jobs.stats().completed == returned)
  check("`panicked` counts the calls that didn't", Jobs.stats().panicked == called - returned)
}

fn three_large_jobs() {
  with_pool(() => {
    for _ in 0..3 { _ = offer(32 * mb) }
    drain()
  })

  check("no job panicked", Jobs.stats().panicked == 0)
}

fn large_job_behind(ballast: Size) {
  with_pool(() => {
    occupy_workers()
    check("the large job is accepted", offer(20 * mb) is none)
    hold(ballast, 2s)
    drain()
  })

  check("all five jobs ran", Jobs.stats().completed == 5)
}

// Jobs of several sizes are waiting when `body` takes the process to `percent` of its limit.
fn squeeze(percent: Int) {
  sizes = [0, 10, 100_000, 2 * mb, 20 * mb, 10]
  with_pool(() => {
    occupy_workers()
    for size in sizes {
      check("a job is accepted while there's room", offer(size) is none)
    }

    hold(percent * mb - sizes.sum(), 500ms)
    drain()
  })

  check("no job panicked", Jobs.stats().panicked == 0)
}

fn shut_down_while_short() {
  with_pool(() => {
    occupy_workers()
    for size in [20 * mb, 10] { check("a job is accepted", offer(size) is none) }
    Ballast.keep(List.filled(80 * mb, u8(1)))
    check("the jobs wait for memory", not pool.wait_until_idle(Jobs, 1.5s))
  })

  check("they're handed back", Jobs.stats().handed_back == 2)
  check("waiting for memory adds no threads", Jobs.stats().target == 4)
}

fn flood_behind_slow_jobs() {
  with_pool(() => {
    occupy_workers()
    refusals = List.filled_by(12_000, _ => offer(10_000)).filter_map(reason => reason)
    drain()
    check("some jobs are refused", not refusals.is_empty())
    check("they're refused for memory", refusals.all(reason => reason is :low_memory))
    check("one more job is accepted", offer(10_000) is none)
    drain()
  })

  check("every accepted job runs", Jobs.stats().completed == Jobs.stats().accepted)
}

fn number(arg: Str) -> Int { arg.to_int() else panic("that isn't a number") }

fn main() {
  with Book = Ledger.new(),
      Ballast = Hoard {},
      Jobs = pool.Pool<Job>.new(Settings { initial_threads: 4 }) {
    match Env.args().map(arg => arg.text()) {
      ["three-large"] => three_large_jobs()
      ["behind", size] => large_job_behind(number(size) * mb)
      ["shut-down"] => shut_down_while_short()
      ["flood"] => flood_behind_slow_jobs()
      ["squeeze", percent] => squeeze(number(percent))
      else => panic("there's no such case")
    }
  }
}

// Claims about the order in which the pool's threads take their steps. The pool's functions take
// the port and the user's code as parameters, whose calls a claim can't name. So each function
// here calls the real one, with a port and with code that have names.
import serving
import ./memory
import ./pool

locked port Jobs = pool.Pool<Int>

data Broken {}

// The code that a user gives the pool.
port User {
  body() fails Broken
  handle(job: Int)
  hand_back(jobs: [Int]) fails Broken
  wait() fails Broken
}

pub fn run() {
  // Whether `body` returns or fails, the pool hands back what's left, once.
  claim User.hand_back.calls.size <= 1
  claim if not fails pool.NoThreads { User.hand_back called }
  claim if fails pool.NoThreads { User.body never called }
  claim before User.hand_back(jobs) { last Jobs.take_unstarted returned left and left == jobs }

  // By then it has closed, so no job can be added, and its threads have left.
  claim before Jobs.take_unstarted() { Jobs.close called and pool.run_threads returned _ }
  claim Jobs.take_unstarted.calls.size <= 1 and Jobs.open.calls.size <= 1

  // It doesn't succeed after a failure of the user's.
  claim if succeeds { User.body returned _ and User.hand_back returned _ }

  pool.run(
    Jobs,
    handle: job => User.handle(job),
    hand_back: jobs => User.hand_back(jobs),
    body: () => User.body(),
  )
}

pub fn run_body() {
  // The pool is open while `body` runs, and is closed afterward however that ends.
  claim before User.body() { Jobs.open called and Jobs.close never called }
  claim after Jobs.open returned _ { Jobs.close called }

  _ = pool.run_body(Jobs, () => User.body())
}

pub fn start_workers() {
  // Each worker that's reserved gets one try at a thread, and is forgotten if that's refused.
  claim before pool.start_worker(_) {
    last Jobs.reserve_worker returned :reserved
      and pool.start_worker.calls.size + 1 == Jobs.reserve_worker.calls.size
  }

  claim before Jobs.unreserve_worker() {
    last pool.start_worker returned false and Jobs.unreserve_worker never called
  }

  claim after pool.start_worker returned false { Jobs.unreserve_worker called }

  // It says truly how many workers there's memory for.
  claim before Jobs.reserve_worker(most_workers) {
    last memory.Memory.most_workers returned answer and answer == most_workers
  }

  _ = pool.start_workers(Jobs)
}

pub fn work() {
  // A worker arrives once, and asks for jobs under that id until it has gone.
  claim Jobs.arrive.calls.size == 1
  claim before pool.run_until_parked(_, id, _) {
    Jobs.arrive(id) returned _
      and not Jobs.retire returned true
      and not Jobs.dismiss returned true
      and Jobs.leave never called
  }

  claim before Jobs.retire(id) { Jobs.arrive(id) returned _ }
  claim before Jobs.dismiss(id) { Jobs.arrive(id) returned _ }
  claim before Jobs.abort_job(id) { Jobs.arrive(id) returned _ }

  // Each time that it's told to stop, it asks whether it's one too many.
  claim before pool.run_until_parked(_, _, _) {
    Jobs.dismiss.calls.size == pool.run_until_parked.calls.size
  }

  // Unless it retires or is dismissed, it leaves, once it has seen that the pool is closed.
  claim before Jobs.leave(id) {
    Jobs.arrive(id) returned _
      and last Jobs.is_open returned false
      and not Jobs.retire returned true
      and not Jobs.dismiss returned true
      and Jobs.leave never called
  }

  claim Jobs.leave called or Jobs.retire returned true or Jobs.dismiss returned true

  pool.work(Jobs, job => User.handle(job))
}

pub fn run_until_parked(id: u8) {
  // A worker tries the handler once with each job that it's given, before it asks for another.
  claim before pool.call_handler<Int>(job, _) {
    last Jobs.next_job returned :job(given) and given.job == job
  }

  claim before pool.call_handler(_, _) { pool.call_handler.calls.size + 1 == jobs_given() }
  claim before Jobs.next_job(_, _, _, _) { pool.call_handler.calls.size == jobs_given() }
  claim pool.call_handler.calls.size == jobs_given()

  // A job goes back to wait just when its handler was never called, and counts as panicked just
  // when its handler was stopped. Either is reported before the next step could count it as
  // completed.
  claim before Jobs.put_back(asker, taken) {
    asker == id
      and last pool.call_handler returned :never_called
      and last Jobs.next_job returned :job(given)
      and given == taken
  }

  claim before Jobs.abort_job(asker) { asker == id and last pool.call_handler returned :stopped }
  claim before Jobs.next_job(_, _, _, _) { is_each_stop_reported() }
  claim before Jobs.complete_job(_) { is_each_stop_reported() }

  // It says truly whether there's memory for a job, and what the time is.
  claim before Jobs.next_job(_, _, has_memory, _) {
    last memory.Memory.can_start_job returned answer and answer == has_memory
  }

  claim before Jobs.next_job(_, _, _, now) { last Clock.monotonic returned time and time == now }

  // It has no job when it returns.
  claim before Jobs.next_job(asker, _, _, _) { asker == id and Jobs.complete_job never called }
  claim Jobs.complete_job(id) called or last Jobs.next_job returned :stop

  pool.run_until_parked(Jobs, id, job => User.handle(job))
}

spec fn jobs_given() -> Int {
  Jobs.next_job.calls.count(call => call.result is some(:job(_)))
}

spec fn is_each_stop_reported() -> Bool {
  Jobs.put_back.calls.size
      == pool.call_handler.calls.count(call => call.result is some(:never_called))
    and Jobs.abort_job.calls.size
      == pool.call_handler.calls.count(call => call.result is some(:stopped))
}

pub fn call_handler(job: Int) -> pool.Outcome {
  // The handler is called with that job, at most once.
  claim before User.handle(given) { given == job and User.handle never called }

  pool.call_handler(job, given => User.handle(given))
}

pub fn call_with_progress(job: Int) {
  claim User.handle(job) called and User.handle.calls.size == 1

  // A stop's report has the latest mark, so one has to come before the handler, and the other only
  // once it has returned.
  claim before User.handle(_) { serving.set_hint(:progress(1)) returned _ }
  claim before serving.set_hint(mark) {
    if User.handle returned _ { mark is :progress(2) } else { mark is :progress(1) }
  }

  claim serving.set_hint(:progress(2)) called

  pool.call_with_progress(job, given => User.handle(given))
}

pub fn blocking() {
  // The stand-in is woken before the job starts to wait.
  claim before User.wait() {
    Jobs.block called and after Jobs.block returned some(stand_in) { pool.wake(stand_in) called }
  }

  // The job is blocked for just as long as it waits, even if the wait fails.
  claim before User.wait() { Jobs.unblock never called }
  claim after Jobs.block(id) returned _ { Jobs.unblock(id) called }
  claim Jobs.block.calls.size == 1 and Jobs.unblock.calls.size == 1 and User.wait.calls.size == 1

  pool.blocking(Jobs, () => User.wait())
}

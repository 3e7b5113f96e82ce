// A proof that no step is out of turn, however the threads' steps are interleaved, if each thread
// keeps its own in order. proved.stet has the claims about that order. Nothing here is ever run.
import ./backlog { Taken }
import ./pool { Period, Pool, Settings, ThreadCount }
import ./roster { ThreadId, thread_id_count }

// How far a worker has got, judging only by its own steps. One that's `leaving` had no job when it
// saw that the pool had closed.
pub type Stage = outside | free | in_job | leaving

// `due` counts the workers that have been reserved, and have neither arrived nor been refused.
pub data Progress { due: Size, stages: [Stage; thread_id_count] }

pub type PoolStep = open | close | submit | set_ceiling(Int) | take_unstarted
pub type SupervisorStep = take_sample(Period, Bool) | reserve_worker(ThreadCount) | unreserve_worker
pub type JobStep = complete_job | abort_job | block | unblock
pub type WorkerStep = arrive | retire | dismiss | see_closed | leave

// Whether the pool is as each thread would expect from its own steps.
pub spec fn agrees(state: Pool<Int>, progress: Progress) -> Bool {
  state.roster.starting == progress.due and every id: ThreadId {
    match progress.stages[id] {
      :outside => state.roster.activities[id] is :absent
      :free => state.roster.activities[id] is :looking | :parked
      :in_job => state.roster.has_job(id)
      :leaving => state.roster.activities[id] is :looking and not state.is_open()
    }
  }
}

pub fn start(settings: Settings) -> Pool<Int> {
  claim agrees(result, Progress { due: 0, stages: [Stage.outside; thread_id_count] })

  Pool.new(settings)
}

// Each of the rest takes any step that may come next.

pub fn pool_step(edit state: Pool<Int>, progress: Progress, step: PoolStep) {
  proved require agrees(state, progress)
  claim agrees(state, progress)
  claim pool.out_of_turn never called

  match step {
    :open => if progress.stages.all(stage => stage is :outside) { state.open() }
    :close => state.close()
    :submit => state.submit(0) catch _ {}
    :set_ceiling(ceiling) => state.set_ceiling(ceiling) catch _ {}
    :take_unstarted => _ = state.take_unstarted()
  }
}

pub fn supervisor_step(edit state: Pool<Int>, edit progress: Progress, step: SupervisorStep) {
  proved require agrees(state, progress)
  claim agrees(state, progress)
  claim pool.out_of_turn never called

  match step {
    :take_sample(elapsed, has_memory) => state.take_sample(elapsed, has_memory)
    :reserve_worker(most) => if state.reserve_worker(most) is :reserved { progress.due += 1 }
    :unreserve_worker => if progress.due > 0 {
      state.unreserve_worker()
      progress.due -= 1
    }
  }
}

pub fn ask_for_job(
  edit state: Pool<Int>,
  edit progress: Progress,
  id: ThreadId,
  may_linger: Bool,
  has_memory: Bool,
  now: MonotonicTime,
) {
  proved require agrees(state, progress)
  claim agrees(state, progress)
  claim pool.out_of_turn never called

  if progress.stages[id] is not :free | :in_job { return }
  progress.stages[id] = if state.next_job(id, may_linger, has_memory, now) is :job(_) {
    :in_job
  } else {
    :free
  }
}

pub fn job_step(edit state: Pool<Int>, edit progress: Progress, id: ThreadId, step: JobStep) {
  proved require agrees(state, progress)
  claim agrees(state, progress)
  claim pool.out_of_turn never called

  stage = progress.stages[id]
  match step {
    :complete_job => {
      state.complete_job(id)
      if stage is :in_job { progress.stages[id] = :free }
    }
    :abort_job => {
      state.abort_job(id)
      if stage is :in_job { progress.stages[id] = :free }
    }
    :block => _ = state.block(id)
    :unblock => state.unblock(id)
  }
}

pub fn put_back(edit state: Pool<Int>, edit progress: Progress, id: ThreadId, taken: Taken<Int>) {
  proved require agrees(state, progress)
  claim agrees(state, progress)
  claim pool.out_of_turn never called

  if progress.stages[id] is not :in_job { return }
  state.put_back(id, taken)
  progress.stages[id] = :free
}

pub fn worker_step(edit state: Pool<Int>, edit progress: Progress, id: ThreadId, step: WorkerStep) {
  proved require agrees(state, progress)
  claim agrees(state, progress)
  claim pool.out_of_turn never called

  stage = progress.stages[id]
  match step {
    :arrive => if progress.due > 0 and stage is :outside {
      _ = state.arrive(id)
      progress.due -= 1
      progress.stages[id] = :free
    }
    :retire => if state.retire(id) { progress.stages[id] = :outside }
    :dismiss => if state.dismiss(id) { progress.stages[id] = :outside }
    :see_closed => if stage is :free and not state.is_open() { progress.stages[id] = :leaving }
    :leave => if stage is :leaving {
      state.leave(id)
      progress.stages[id] = :outside
    }
  }
}

type Limit = Size where it <= 12
type SmallBatchSize = BatchSize where it <= 3

// A step may be repeated enough times to fill or empty a few batches.
type Repeats = Size where it <= 9

type Worker = ThreadId where it <= 2

type Step =
  | open
  | add(Repeats)
  | take_oldest(Repeats)
  | lend(Worker)
  | take_lent(Worker)
  | recall(Worker)
  | close
  | hand_back
  | free_if_empty

// The model is the plain version: one list of every waiting job, lent or not, oldest first.
test "a backlog agrees with a plain list" (
  limit: Limit?,
  batch_size: SmallBatchSize,
  steps: List<Step>,
) {
  var backlog = Backlog<Int>.new(limit, batch_size), loans = Map<Worker, Deque<Int>>()
  var model = List<Int>(), is_open = true, job = 0

  // The newest jobs aren't in a batch yet.
  var batch_of = Map<Int, Int>(), batches = 0
  backlog.open()
  for step in steps {
    if step is :take_oldest(_) | :hand_back {
      _ = backlog.recall(_ => true)
      loans = Map()
    }

    match step {
      :open => {
        backlog.open()
        is_open = true
      }
      :add(count) => for _ in 0..count {
        job += 1
        if not is_open {
          expect backlog.add(job) fails Refused { reason: :closed, .. }
        } else if model.size == limit {
          expect backlog.add(job) fails Refused { reason: :full, .. }
        } else {
          backlog.add(job)
          if model.count(each => not batch_of.has(each)) == batch_size {
            for each in model { _ = batch_of.get_or_insert(each, batches) }
            batches += 1
          }

          model.push(job)
        }
      }
      :take_oldest(count) => for _ in 0..count {
        expect backlog.take_oldest() == model.first()
        if not model.is_empty() { model.remove(0) }
      }
      :lend(worker) => if backlog.has_batch() and not loans.has(worker) {
        at_home = model.filter(each => not loans.any((_, jobs) => jobs.has(each)))
        rest = at_home[1..].filter(each => batch_of.get(each) == batch_of.get(at_home[0]))
        expect backlog.lend(worker, due: MonotonicTime.distant_future()) == at_home[0]
        model.retain(each => each != at_home[0])
        loans[worker] = Deque.of(rest)
      }
      :take_lent(worker) => {
        next = if edit loans.get(worker) is some(jobs) { jobs.pop_front() } else { none }
        expect backlog.take_lent(worker) == next
        model.retain(each => each != next)
      }
      :recall(worker) => {
        _ = backlog.recall(loan => loan.borrower == worker)
        _ = loans.swap_remove(worker)
      }
      :close => {
        backlog.close()
        is_open = false
      }
      :free_if_empty => backlog.free_if_empty()
      :hand_back => {
        expect backlog.hand_back() == model
        model.clear()
      }
    }

    expect backlog.size() == model.size and backlog.is_empty() == model.is_empty()
    expect backlog.accepted
      == model.size + backlog.started + backlog.uncounted() + backlog.handed_back
  }
}

test "batches that come back in any order are taken oldest first" {
  order = each([0, 1, 2], [2, 1, 0], [1, 2, 0], [0, 2, 1])
  var backlog = Backlog<Int>.new(none, batch_size: 3)
  backlog.open()
  for job in 0..13 { backlog.add(job) }
  for worker in 0..3 {
    expect backlog.lend(u8(worker), due: MonotonicTime.distant_future()) == 3 * worker
  }

  expect backlog.take_lent(1) == 4 and backlog.uncounted() == 1
  for worker in order {
    expect backlog.recall(loan => loan.borrower == worker) == Int(worker == 1)
  }

  expect backlog.hand_back() == [1, 2, 5, 7, 8, 9, 10, 11, 12]
}

test "a refused job comes back" {
  var backlog = Backlog<Text>.new(none, batch_size: 2)
  expect backlog.add("early") fails Refused { job: "early", reason: :closed }
}

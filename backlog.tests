type Limit = Size where it <= 12
type SmallBatchSize = BatchSize where it <= 3

// A step may be repeated enough times to fill or empty a few batches.
type Repeats = Size where it <= 9

// A step on a loan picks one of those that are out.
type Step =
  | open
  | add(Repeats)
  | take_oldest(Repeats)
  | lend
  | start_lent(loan: u8)
  | put_back(loan: u8)
  | close
  | hand_back
  | free_if_empty

// The model is the plain version: one list of every waiting job, lent or not, oldest first.
test "a backlog agrees with a plain list" (
  limit: Limit?,
  batch_size: SmallBatchSize,
  steps: List<Step>,
) {
  var backlog = Backlog<Int>.new(limit, batch_size), loans = List<Batch<Int>>()
  var model = List<Int>(), is_open = true, job = 0
  backlog.open()
  for step in steps {
    if step is :take_oldest(_) | :hand_back {
      while loans.pop() is some(batch) { backlog.put_back(batch) }
    }

    match step {
      :open => {
        backlog.open()
        is_open = true
      }
      :add(count) => for _ in 0..count {
        job += 1
        if not is_open {
          expect backlog.add(job) fails Refused { reason: :closed, .. }
        } else if model.size == limit {
          expect backlog.add(job) fails Refused { reason: :full, .. }
        } else {
          backlog.add(job)
          model.push(job)
        }
      }
      :take_oldest(count) => for _ in 0..count {
        expect backlog.take_oldest() == model.first()
        if not model.is_empty() { model.remove(0) }
      }
      :lend => if backlog.next_batch_size() > 0 {
        at_home = model.filter(each => not loans.any(batch => batch.jobs.has(each)))
        (first, rest) = backlog.lend()
        expect first == at_home[0] and rest.jobs.into_list() == at_home[1..=rest.jobs.size]
        model.retain(each => each != first)
        loans.push(rest)
      }
      :start_lent(loan) => if loans.size > 0
          and loans[loan % loans.size].jobs.pop_front() is some(next) {
        backlog.count_started(1)
        model.retain(each => each != next)
      }
      :put_back(loan) => if loans.size > 0 { backlog.put_back(loans.remove(loan % loans.size)) }
      :close => {
        backlog.close()
        is_open = false
      }
      :free_if_empty => backlog.free_if_empty()
      :hand_back => {
        expect backlog.hand_back() == model
        model.clear()
      }
    }

    expect backlog.size() == model.size
  }
}

test "batches that come back in any order are taken oldest first" {
  order = each([0, 1, 2], [2, 1, 0], [1, 2, 0], [0, 2, 1])
  var backlog = Backlog<Int>.new(none, batch_size: 2), loans = List<Batch<Int>>()
  backlog.open()
  for job in 0..9 { backlog.add(job) }
  for _ in 0..3 { loans.push(backlog.lend().1) }
  for position in order { backlog.put_back(loans[position]) }
  expect backlog.hand_back() == [1, 3, 5, 6, 7, 8]
}

test "a refused job comes back" {
  var backlog = Backlog<Text>.new(none, batch_size: 2)
  expect backlog.add("early") fails Refused { job: "early", reason: :closed }
}

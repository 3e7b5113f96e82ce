type Step = open | add(Repeats) | take_oldest(Repeats) | close | hand_back | free_if_empty

// A step may be repeated enough times to fill or empty two batches.
type Repeats = Size where it <= 2 * batch_size + 1

table Limit    | jobs: Size {
  zero         | 0
  one          | 1
  two          | 2
  three        | 3
  one_batch    | batch_size
  over_a_batch | batch_size + 3
}

test "a backlog agrees with a plain list" (choice: Limit?, steps: List<Step>) {
  limit = choice?.jobs
  var backlog = Backlog<Int>.new(limit), model = List<Int>(), is_open = true, job = 0
  backlog.open()
  for step in steps {
    match step {
      :open => {
        backlog.open()
        is_open = true
      }
      :add(count) => for _ in 0..count {
        job += 1
        if not is_open {
          expect backlog.add(job) fails Refused { reason: :closed, .. }
        } else if model.size == limit {
          expect backlog.add(job) fails Refused { reason: :full, .. }
        } else {
          backlog.add(job)
          model.push(job)
        }
      }
      :take_oldest(count) => for _ in 0..count {
        expect backlog.take_oldest() == model.first()
        if not model.is_empty() { model.remove(0) }
      }
      :close => {
        backlog.close()
        is_open = false
      }
      :free_if_empty => backlog.free_if_empty()
      :hand_back => {
        expect backlog.hand_back() == model
        model.clear()
      }
    }

    expect backlog.size() == model.size
  }
}

test "a refused job comes back" {
  var backlog = Backlog<Text>.new(none)
  expect backlog.add("early") fails Refused { job: "early", reason: :closed }
}

type Limit = Size where it <= 12
type SmallBatchSize = BatchSize where it <= 3

// A step may be repeated enough times to fill or empty a few batches.
type Repeats = Size where it <= 9

type Step = open | add(Repeats) | take_oldest(Repeats) | close | hand_back | free_if_empty

// The model is the plain version: one list of the waiting jobs, and a count of each step.
test "a backlog agrees with a plain list" (
  limit: Limit?,
  batch_size: SmallBatchSize,
  steps: List<Step>,
) {
  var backlog = Backlog<Int>.new(limit, batch_size), model = List<Int>(), is_open = true
  var accepted = 0, started = 0, handed_back = 0
  backlog.open()
  for step in steps {
    match step {
      :open => {
        backlog.open()
        is_open = true
      }
      :add(count) => for _ in 0..count {
        job = accepted
        if not is_open {
          expect backlog.add(job) fails Refused { reason: :closed, .. }
        } else if model.size == limit {
          expect backlog.add(job) fails Refused { reason: :full, .. }
        } else {
          backlog.add(job)
          model.push(job)
          accepted += 1
        }
      }
      :take_oldest(count) => for _ in 0..count {
        expect backlog.take_oldest() == model.first()
        if model.is_empty() { continue }
        model.remove(0)
        started += 1
      }
      :close => {
        backlog.close()
        is_open = false
      }
      :free_if_empty => backlog.free_if_empty()
      :hand_back => {
        expect backlog.hand_back() == model
        handed_back += model.size
        model.clear()
      }
    }

    expect backlog.size() == model.size and backlog.is_empty() == model.is_empty()
    expect backlog.accepted() == accepted and backlog.started() == started
    expect backlog.handed_back == handed_back
  }
}

test "a refused job comes back" {
  var backlog = Backlog<Text>.new(none, batch_size: 2)
  expect backlog.add("early") fails Refused { job: "early", reason: :closed }
}

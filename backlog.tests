type Step = open | add | take_oldest | close | hand_back | free_if_empty
type Limit = Size where it <= 3

test "a backlog agrees with a plain list" (limit: Limit?, steps: List<Step>) {
  var backlog = Backlog<Int>.new(limit), model = List<Int>(), is_open = true
  backlog.open()
  for job, step in steps {
    match step {
      :open => {
        backlog.open()
        is_open = true
      }
      :add => if not is_open {
        expect backlog.add(job) fails Refused { reason: :closed, .. }
      } else if model.size == limit {
        expect backlog.add(job) fails Refused { reason: :full, .. }
      } else {
        backlog.add(job)
        model.push(job)
      }
      :take_oldest => {
        expect backlog.take_oldest() == model.first()
        if not model.is_empty() { model.remove(0) }
      }
      :close => {
        backlog.close()
        is_open = false
      }
      :free_if_empty => backlog.free_if_empty()
      :hand_back => {
        expect backlog.hand_back() == model
        model.clear()
      }
    }

    expect backlog.size() == model.size
  }
}

test "a refused job comes back" {
  var backlog = Backlog<Text>.new(none)
  expect backlog.add("early") fails Refused { job: "early", reason: :closed }
}

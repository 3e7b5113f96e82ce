import tasks

type Limit = Size where it <= 12
type SmallBatchSize = BatchSize where it <= 3

// A step may be repeated enough times to fill or empty a few batches.
type Repeats = Size where it <= 9

// With a `late_after` of 50 ms, two of these are in one band, and only the second is late.
table Wait | time: Duration {
  brief    | 0s
  short    | 5ms
  in_time  | 49999us
  late     | 50ms
  long     | 1s
  longest  | 1h
}

type Step =
  | open
  | add(Repeats)
  | add_without_memory
  | take_oldest(Repeats, wait: Wait)
  | put_back(which: List<u8>)
  | close
  | hand_back
  | free_all_spare_room
  | trim_to_recent_use

// The model is the plain version: one list of the waiting jobs, and a count of each step.
test "a backlog agrees with a plain list" (
  limit: Limit?,
  batch_size: SmallBatchSize,
  has_wait_limit: Bool,
  steps: List<Step>,
) {
  late_after: Duration? = if has_wait_limit { 50ms } else { none }
  var backlog = Backlog<Int>.new(limit, batch_size, late_after), model = List<Int>(), is_open = true
  var accepted = 0, started = 0, handed_back = 0, with_workers = List<Taken<Int>>()
  var accepted_at = List<MonotonicTime>(), waited = Map<Int, Duration>()
  backlog.open()
  for step in steps {
    match step {
      :open => {
        backlog.open()
        is_open = true
      }
      :add(count) => for _ in 0..count {
        job = accepted
        if not is_open {
          expect backlog.add(job, is_memory_short: false) fails Refused { reason: :closed, .. }
        } else if limit is some(most) and model.size >= most {
          expect backlog.add(job, is_memory_short: false) fails Refused { reason: :full, .. }
        } else {
          backlog.add(job, is_memory_short: false)
          model.push(job)
          accepted += 1
          accepted_at.push(Clock.monotonic())
          _ = tasks.sleep(1ms)
        }
      }
      :add_without_memory => {
        expect backlog.add(-1, is_memory_short: true) fails Refused { job: -1, reason }
          and reason == if is_open { :low_memory } else { :closed }
      }
      :take_oldest(count, wait) => for _ in 0..count {
        since = model.first().map(job => accepted_at[job]) else Clock.monotonic()
        taken = backlog.take_oldest(now: since + wait.time)
        expect taken?.job == model.first()
        with_workers.push(taken else continue)
        waited[model.remove(0)] = wait.time
        started += 1
      }
      :put_back(which) => for choice in which {
        if with_workers.is_empty() { break }
        taken = with_workers.remove(Int(choice) % with_workers.size)
        backlog.put_back(taken)
        _ = waited.swap_remove(taken.job)

        // An older job is a smaller Int.
        model.push(taken.job)
        model.sort()
        started -= 1
      }
      :close => {
        backlog.close()
        is_open = false
      }
      :free_all_spare_room => backlog.free_all_spare_room()
      :trim_to_recent_use => backlog.trim_to_recent_use()
      :hand_back => {
        expect backlog.hand_back() == model
        handed_back += model.size
        model.clear()

        // A pool's workers have all left by now.
        with_workers.clear()
      }
    }

    expect backlog.size() == model.size and backlog.is_empty() == model.is_empty()
    expect backlog.accepted() == accepted and backlog.started() == started
    expect backlog.handed_back == handed_back
    expect backlog.waiting_since() == model.first().map(job => accepted_at[job])
    expect backlog.waits.late_count(started)
      == waited.count((_, wait) => has_wait_limit and wait >= 50ms)
    for band, count in backlog.waits.counts(started) {
      expect count == waited.count((_, wait) => waits.band_of(wait) == band)
    }
  }
}

test "a refused job comes back" {
  var backlog = Backlog<Text>.new(none, batch_size: 2)
  expect backlog.add("early", is_memory_short: false) fails Refused {
    job: "early",
    reason: :closed,
  }
}

test "jobs that are put back in any order are taken oldest first" {
  var backlog = Backlog<Int>.new(limit: 4, batch_size: 2)
  backlog.open()
  for job in 0..4 { backlog.add(job, is_memory_short: false) }
  taken =
    List.filled_by(3, _ => backlog.take_oldest(Clock.monotonic()) else panic("a job is missing"))
  backlog.add(4, is_memory_short: false)
  order = each([0, 1, 2], [0, 2, 1], [1, 0, 2], [1, 2, 0], [2, 0, 1], [2, 1, 0])
  for at in order { backlog.put_back(taken[at]) }
  expect backlog.take_oldest(Clock.monotonic()) == taken[0]
  expect backlog.hand_back() == [1, 2, 3, 4]
}

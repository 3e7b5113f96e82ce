fn Roster.reserve_if_needed(edit self, waiting: Size, target: Size) -> Bool {
  is_needed = @needs_worker(waiting, target)
  if is_needed { @reserve() }
  is_needed
}

// Returns a roster whose workers 1 to `count` are each running a job.
fn busy_roster(count: ThreadId, ceiling: Size) -> Roster {
  var roster = Roster.new(ceiling)
  for id in 1..=count {
    roster.reserve()
    roster.arrive(id)
    roster.begin_job(id)
  }

  roster
}

fn Roster.finish_and_park(edit self, id: ThreadId) {
  _ = @end_job(id)
  @park(id)
}

test "it reserves a worker for each waiting job, up to the target and the ceiling" {
  waiting = each(0..5)
  target = each(1..5)
  var roster = Roster.new(3)
  while roster.reserve_if_needed(waiting, target) {}
  expect roster.size() == min(waiting, min(target, 3))
}

test "a thread that couldn't start gives up its place" {
  var roster = Roster.new(1)
  expect roster.reserve_if_needed(waiting: 1, target: 1)
  roster.unreserve()
  expect roster.size() == 0 and roster.needs_worker(waiting: 1, target: 1)
}

test "a parked worker is used before a new one" {
  var roster = busy_roster(2, ceiling: 8)
  roster.finish_and_park(2)
  expect not roster.needs_worker(waiting: 1, target: 8)
  expect roster.needs_worker(waiting: 2, target: 8)
}

test "workers are called one at a time, starting with the last to park" {
  var roster = busy_roster(3, ceiling: 8)
  for id in [u8(3), 1, 2] { roster.finish_and_park(id) }
  expect roster.call(waiting: 0, target: 2) is none
  expect roster.call(waiting: 9, target: 2) == 2
  expect roster.call(waiting: 9, target: 2) is none
  roster.begin_job(2)
  expect roster.call(waiting: 8, target: 2) == 1
  roster.begin_job(1)
  expect roster.call(waiting: 7, target: 2) is none
}

test "only a parked worker retires, and not below the minimum" {
  var roster = busy_roster(3, ceiling: 8)
  expect not roster.retire(1, minimum: 1)
  for id in [u8(1), 2, 3] { roster.finish_and_park(id) }
  expect roster.call(waiting: 1, target: 3) == 3
  expect not roster.retire(3, minimum: 1)
  expect roster.retire(1, minimum: 2)
  expect not roster.retire(2, minimum: 2)
  expect roster.size() == 2
}

test "a blocked worker makes room for a stand-in, but not above the ceiling" {
  var roster = busy_roster(2, ceiling: 3)
  expect not roster.needs_worker(waiting: 9, target: 2)
  roster.block(1)
  roster.block(2)
  expect not roster.needs_worker(waiting: 0, target: 2)
  expect roster.reserve_if_needed(waiting: 9, target: 2)
  expect not roster.reserve_if_needed(waiting: 9, target: 2)
}

test "a worker is blocked until its last blocking call ends" {
  var roster = busy_roster(1, ceiling: 3)
  roster.block(1)
  roster.block(1)
  roster.unblock(1)
  expect roster.blocked == 1 and roster.running == 0
  roster.unblock(1)
  expect roster.blocked == 0 and roster.running == 1
}

test "a new ceiling that the workers fit under applies at once" {
  ceiling = each(2..7)
  var roster = busy_roster(2, ceiling: 4)
  roster.set_ceiling(ceiling)
  expect roster.ceiling == ceiling and not roster.has_surplus()
  while roster.reserve_if_needed(waiting: 9, target: 9) {}
  expect roster.size() == ceiling
}

test "a ceiling below the workers comes down as they go, however they go" {
  var roster = busy_roster(4, ceiling: 8)
  expect roster.reserve_if_needed(waiting: 1, target: 8)
  roster.set_ceiling(2)
  expect roster.ceiling == 5 and roster.has_surplus()
  roster.unreserve()
  expect roster.ceiling == 4 and not roster.reserve_if_needed(waiting: 9, target: 8)
  roster.finish_and_park(4)
  expect roster.retire(4, minimum: 1) and roster.ceiling == 3
  for id in [u8(3), 2] {
    _ = roster.end_job(id)
    roster.leave(id)
    expect roster.ceiling == 2 and not roster.has_surplus()
  }
}

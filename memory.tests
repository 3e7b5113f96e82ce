const mb = 1 << 20

test "workers' threads take up to a sixth of the limit, and half of the room that's left" {
  expect workers_within(limit: 24 * mb, room: 20 * mb) == 28
  expect workers_within(limit: 54 * mb, room: 40 * mb) == 64
  expect workers_within(limit: 100 * mb, room: 9 * mb) == 32
  expect workers_within(limit: 100 * mb, room: each(0, -50 * mb)) == 1
}

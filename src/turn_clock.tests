test "the time that's left is rounded up" {
  (elapsed, left) = each((0s, 3), (1us, 3), (1s - 1us, 3), (1s, 2), (3s - 1us, 1), (3s, 0), (5s, 0))
  now = Clock.monotonic()
  expect TurnClock(3, now).seconds_left(now + elapsed) == left
}

type Gap = Int where 0 <= it <= 4  // in seconds

test "a message is admitted unless five were in the ten seconds before it" (gaps: List<Gap>) {
  var pace = Pace(), admitted = List<MonotonicTime>(), now = Clock.monotonic()
  for gap in gaps {
    now += 1s * gap
    has_room = admitted.count(time => time > now - 10s) < 5
    expect pace.admit(now) == has_room
    if has_room { admitted.push(now) }
  }
}

test "a message stops counting when it's ten seconds old, and a refused one never counts" {
  var pace = Pace()
  start = Clock.monotonic()
  for delay in [0s, 9s, 9s, 9s, 9s] { expect pace.admit(start + delay) }
  for _ in 0..5 { expect not pace.admit(start + 10s - 1us) }
  expect pace.admit(start + 10s)
  expect not pace.admit(start + 19s - 1us)
  expect pace.admit(start + 19s)
}

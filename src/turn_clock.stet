// The time that's left of one turn.
pub type TurnSeconds = Int where 1 <= it <= 3600

pub const usual_limit: TurnSeconds = 300

pub type TurnClock { pub readonly limit: TurnSeconds, pub readonly ends_at: MonotonicTime }

pub fn TurnClock.new(limit: TurnSeconds, now: MonotonicTime) -> TurnClock {
  TurnClock { limit, ends_at: now + Duration.from_seconds(limit) }
}

pub fn TurnClock.restart(edit self, now: MonotonicTime) { self = TurnClock(@limit, now) }

// This is rounded up. A turn can outlast its time by a moment, until the server notices.
pub fn TurnClock.seconds_left(self, now: MonotonicTime) -> Int {
  if now >= @ends_at { 0 } else { (@ends_at - now).round_up(1s).seconds() }
}

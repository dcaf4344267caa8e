// The time that's left of one turn.
pub type TurnSeconds = Int where 1 <= it <= 3600

pub const usual_limit: TurnSeconds = 300
const least_limit_with_warning = 60
pub const warning_seconds = 30
const longest_pause = 3s

pub type TurnClock {
  pub readonly limit: TurnSeconds,
  pub readonly ends_at: MonotonicTime,
  pub readonly owes_warning: Bool,
}

// The turn has all of its time from `now`, and a warning to come if it's a minute or more.
pub spec fn TurnClock.is_fresh(self, limit: Int, now: MonotonicTime) -> Bool {
  @limit == limit and @ends_at == now + 1s * @limit and @owes_warning == (limit >= 60)
}

pub fn TurnClock.new(limit: TurnSeconds, now: MonotonicTime) -> TurnClock {
  claim result.is_fresh(limit, now)

  ends_at = now + Duration.from_seconds(limit)
  TurnClock { limit, ends_at, owes_warning: limit >= least_limit_with_warning }
}

pub fn TurnClock.restart(edit self, now: MonotonicTime) { self = TurnClock(@limit, now) }

// When it next has something to do, which is to warn the mover or else to end the turn.
pub fn TurnClock.due_at(self) -> MonotonicTime {
  if @owes_warning { @ends_at - Duration.from_seconds(warning_seconds) } else { @ends_at }
}

// Returns whether the warning was still owed.
pub fn TurnClock.take_warning(edit self) -> Bool { replace(edit @owes_warning, false) }

// How long a player's moves are refused once the server has folded for them. It leaves them at
// least half of their next turn.
pub fn TurnClock.pause_after_miss(self) -> Duration {
  min(longest_pause, Duration.from_seconds(@limit) / 2)
}

// This is rounded up. A turn can outlast its time by a moment, until the server notices.
pub fn TurnClock.seconds_left(self, now: MonotonicTime) -> Int {
  if now >= @ends_at { 0 } else { (@ends_at - now).round_up(1s).seconds() }
}

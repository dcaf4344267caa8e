// What players may say to their table, and how often.

const max_messages = 5
const period = 10s

// Other players see a message, so it has nothing that could end its line or steer a terminal.
pub type Message = Text where 1 <= it.size <= 200 and it.bytes.all(byte => byte is ' '..='~')

// When a seat passed on its last few messages, oldest first.
pub type Pace { said_at: List<MonotonicTime> = [] } where said_at.size <= max_messages

pub fn Pace.new() -> Pace { Pace {} }

// Counts one more message, or returns false if that would be too many.
pub fn Pace.admit(edit self, now: MonotonicTime) -> Bool {
  if @said_at.size == max_messages {
    if now - @said_at[0] < period { return false }
    _ = @said_at.remove(0)
  }

  @said_at.push(now)
  true
}

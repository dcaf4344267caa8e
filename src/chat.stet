// What players may say to their table, and how often.

const max_messages = 5
const period = 10s

// Other players see a message, so it has nothing that could end its line or steer a terminal.
pub type Message = Text where 1 <= it.size <= 200 and it.bytes.all(byte => byte is ' '..='~')

// When a seat passed on its last few messages, oldest first.
pub type Pace { said_at: List<MonotonicTime> = [] } where said_at.size <= max_messages

pub fn Pace.new() -> Pace { Pace {} }

// Counts one more message, or returns false if that would be too many.
pub fn Pace.admit(edit self, now: MonotonicTime) -> Bool {
  claim result == (old @said_at.size < 5 or now - (old @said_at)[0] >= 10s)
  claim @said_at == if result { (old @said_at).last_items(4) + [now] } else { old @said_at }

  if @said_at.size == max_messages {
    if now - @said_at[0] < period { return false }
    _ = @said_at.remove(0)
  }

  @said_at.push(now)
  true
}

// Whatever came before, the sixth of six messages is at least ten seconds after the first. Refusals
// in between would change nothing. Nothing calls this.
pub fn six_messages_take_ten_seconds(take pace: Pace, times: [MonotonicTime; 6]) -> Bool {
  claim result

  are_admitted = pace.admit(times[0])
    and pace.admit(times[1])
    and pace.admit(times[2])
    and pace.admit(times[3])
    and pace.admit(times[4])
    and pace.admit(times[5])
  not are_admitted or times[5] - times[0] >= 10s
}

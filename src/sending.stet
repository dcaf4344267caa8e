// Writes to a client without going deaf to it. The listener's own `send` reads nothing while it
// waits, so a player who was slow to take their replies would seem to have gone quiet.
import tasks
import server/listener { Connection, EndReason }

const max_read_ahead = 96 << 10  // This has to fit in a connection's memory, beside its output.
const check_interval = 100ms

// Sends all of the bytes. While that waits, it calls `on_line` as whole lines arrive, and leaves
// them in the connection's buffer to be run later. Once it's the client who's being slow, it also
// keeps calling `on_slow`, with a time up to which it has looked for lines.
pub fn send(
  edit connection: Connection,
  bytes: [u8],
  timeout: Duration,
  on_line: concurrent fn(),
  on_slow: concurrent fn(MonotonicTime),
) {
  if bytes.is_empty() { return }
  socket = connection.socket
  :sent(count) = Net.write_some(socket, bytes) else fail EndReason.aborted
  if count == bytes.size { return }

  counts_unacked = Net.unacked_bytes(socket) > 0  // Not every system does.
  outcome = tasks.cancel_when_with(
    edit connection,
    () => tasks.idle_write_timeout(timeout, () => Net.write(socket, bytes[count..])),
    reader => {
      var is_first_check = true
      while tasks.sleep(check_interval) is :woke {
        now = Clock.monotonic()
        if has_new_line(edit reader) { on_line() }

        // On a busy server, the write may be waiting for its turn, and not for the client.
        has_taken_all = counts_unacked and Net.unacked_bytes(socket) == 0
        if not is_first_check and not has_taken_all { on_slow(now) }
        is_first_check = false
      }
    },
  )
  if outcome is not :sent { fail EndReason.aborted }
}

// Whether the input that has just arrived ends a line. If there's more than fits, the rest might,
// so that counts too.
fn has_new_line(edit connection: Connection) -> Bool {
  seen = connection.buffered_size()
  not read_ahead(edit connection, max_read_ahead) or connection.buffered()[seen..].has('\n')
}

// Buffers the input that has arrived, without waiting. Returns false if it stopped at the limit.
pub fn read_ahead(edit connection: Connection, limit: Size) -> Bool {
  while Net.peek(connection.socket) is :has_input {
    if connection.buffered_size() >= limit { return false }

    // The next read fails in the same way, once the lines before it have been run.
    connection.fill_buffer() catch _ { break }
  }

  true
}

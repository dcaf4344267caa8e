// Writes to a client without going deaf to it. The listener's own `send` reads nothing while it
// waits, so a player who was slow to take their replies would seem to have gone quiet.
import tasks
import server/listener { Connection, EndReason }

const max_read_ahead = 96 << 10  // This has to fit in a connection's memory, beside its output.
const check_interval = 100ms

// Sends all of the bytes. While that waits, it calls `on_line` as whole lines arrive, and leaves
// them in the connection's buffer to be run later.
pub fn send(edit connection: Connection, bytes: [u8], timeout: Duration, on_line: concurrent fn()) {
  if bytes.is_empty() { return }
  socket = connection.socket
  :sent(count) = Net.write_some(socket, bytes) else fail EndReason.aborted
  if count == bytes.size { return }

  outcome = tasks.cancel_when_with(
    edit connection,
    () => tasks.idle_write_timeout(timeout, () => Net.write(socket, bytes[count..])),
    reader => {
      while tasks.sleep(check_interval) is :woke {
        if read_ahead(edit reader) { on_line() }
      }
    },
  )
  if outcome is not :sent { fail EndReason.aborted }
}

// Buffers the input that has arrived, without waiting. Returns whether it ends a line. If there's
// more than fits, the rest might, so that counts too.
fn read_ahead(edit connection: Connection) -> Bool {
  seen = connection.buffered_size()
  while Net.peek(connection.socket) is :has_input {
    if connection.buffered_size() >= max_read_ahead { return true }

    // The next read fails in the same way, once the lines before it have been run.
    connection.fill_buffer() catch _ { break }
  }

  connection.buffered()[seen..].has('\n')
}

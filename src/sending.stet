// Writes to a client without going deaf to it. The listener's own `send` reads nothing while it
// waits, so a player who was slow to take their replies would seem to have gone quiet.
import tasks
import server/listener { Connection, EndReason }
import ./catch_up
import ./seating { ClientId }

const batch_size = 64 << 10

// The replies to a burst of lines go out together, once there are enough or it has all been run.
pub fn is_batch_ready(connection: Connection, unsent: Str) -> Bool {
  unsent.size >= batch_size or not connection.buffered().has('\n')
}

// Sends all of the bytes, unless the client takes none of them for as long as the timeout.
pub fn send(edit connection: Connection, client: ClientId, bytes: [u8], timeout: Duration) {
  if bytes.is_empty() { return }
  socket = connection.socket
  :sent(count) = Net.write_some(socket, bytes) else fail EndReason.aborted
  if count == bytes.size { return }

  outcome = catch_up.during_write(edit connection, client, () => {
    tasks.idle_write_timeout(timeout, () => Net.write(socket, bytes[count..]))
  })

  if outcome is not :sent { fail EndReason.aborted }
}

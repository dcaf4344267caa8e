// Talks to the built server a line at a time.
import net
import server/listener { Connection }

// It reads ahead, so whatever has arrived but hasn't been read is lost when it's dropped.
pub type LineClient { pub connection: Connection }

// The socket stays its caller's. A read fails if nothing comes for as long as `patience`.
pub fn LineClient.new(socket: net.Conn, patience: Duration = 60s) -> LineClient {
  LineClient { connection: listener.wrap_outgoing(socket.id(), patience) }
}

pub fn LineClient.send(edit self, text: Str) {
  @connection.send(text)
  @connection.flush()
}

pub fn LineClient.read_line(edit self) -> Text { @connection.read_line(1000).utf8_lossy() }

// Returns the first line that starts with these words, and skips those before it.
pub fn LineClient.read_until(edit self, start: Str) -> Text {
  loop {
    line = @read_line()
    if line.starts_with(start) { return line }
  }
}

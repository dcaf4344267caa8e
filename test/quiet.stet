// Leaves many private tables quiet in mid-game, against the built server and the real clock.
import net
import tasks
import ./support/built_server { with_server }
import ./support/line_client { LineClient }

const tables = 100
const timeout = 2s

// Starts a game alone, and then says nothing more, or else never finishes a long line.
fn go_quiet(port: net.Port, table_number: Int) {
  socket = net.connect("127.0.0.1", port)
  var client = LineClient(socket)
  sent_at = Clock.monotonic()
  client.send("join table{table_number} ann {"p".repeat(16)}\nstart pocket\n")
  _ = client.read_until("Your turn.")
  answered_at = Clock.monotonic()
  if table_number % 2 == 0 { client.send("x".repeat(100_000)) }

  line = client.read_line()
  if line != "Your table has been quiet for too long. Goodbye." { panic("it was sent: {line}") }
  if Clock.monotonic() < sent_at + timeout { panic("a table was cleared early") }
  if Clock.monotonic() > answered_at + timeout + 1s { panic("a table was cleared late") }

  _ = client.connection.read_some(1) catch :closed { return }
  panic("something came after the goodbye")
}

fn main() {
  with_server(table_timeout: timeout, port => {
    // The second round finds every name free again.
    for _ in 0..2 {
      tasks.each_index(tables, table_number => go_quiet(port, table_number))
    }
  })
}

// Has everyone at many full tables send the longest messages at once, during games on the largest
// map, against the built server.
import net
import tasks
import server/listener { Connection }
import ./support/built_server { with_server }

const tables = 50
const seats = 4
const too_fast = "Refused: you're talking too fast."

fn read_line(edit connection: Connection) -> Text { connection.read_line(1000).utf8_lossy() }

// It's all letters and digits, so the server has to look for a key at every place in it.
fn message(table_number: Int, seat: Int) -> Text { "T{table_number}S{seat}".pad_end(200, 'x') }

// Every player says six things, and expects five from each seat and one refusal.
fn talk(edit connection: Connection, table_number: Int, seat: Int) {
  connection.send("say {message(table_number, seat)}\n".repeat(6))
  heard = List.filled_by(5 * seats + 1, _ => read_line(edit connection))
  if not heard.has(too_fast) { panic("a sixth message wasn't refused") }
  for speaker in 0..seats {
    due = "p{speaker} says: {message(table_number, speaker)}"
    if heard.count(line => line == due) != 5 { panic("a player was sent: {heard}") }
  }
}

fn play(port: net.Port, table_number: Int, seat: Int) -> net.Conn {
  socket = net.connect("127.0.0.1", port)
  var connection = listener.wrap_outgoing(socket.id(), 60s)
  connection.send("join table{table_number} p{seat} plumtree7\n")
  loop {
    line = read_line(edit connection)
    if line == "Your turn." or line.starts_with("Waiting for") { break }
    if line.starts_with("p{seat} sits down") and line.count(",") == seats - 1 {
      connection.send("start atlas\n")
    }
  }

  talk(edit connection, table_number, seat)
  socket  // It stays open, or the others would hear that this player is away.
}

fn main() {
  with_server(port => {
    _ = tasks.map_index(tables * seats, index => play(port, index / seats, index % seats))
  })
}

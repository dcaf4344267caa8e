// Has everyone at many full tables send the longest messages at once, during games on the largest
// map, against the built server.
import net
import tasks
import ./support/built_server { with_server }
import ./support/line_client { LineClient }

const tables = 50
const seats = 4
const too_fast = "Refused: you're talking too fast."

// It's all letters and digits, so the server has to look for a key at every place in it.
fn message(table_number: Int, seat: Int) -> Text { "T{table_number}S{seat}".pad_end(200, 'x') }

// Every player says six things, and expects five from each seat and one refusal.
fn talk(edit client: LineClient, table_number: Int, seat: Int) {
  client.send("say {message(table_number, seat)}\n".repeat(6))
  heard = List.filled_by(5 * seats + 1, _ => client.read_line())
  if not heard.has(too_fast) { panic("a sixth message wasn't refused") }
  for speaker in 0..seats {
    due = "p{speaker} says: {message(table_number, speaker)}"
    if heard.count(line => line == due) != 5 { panic("a player was sent: {heard}") }
  }
}

fn play(port: net.Port, table_number: Int, seat: Int) -> net.Conn {
  socket = net.connect("127.0.0.1", port)
  var client = LineClient(socket)
  client.send("join table{table_number} p{seat} plumtree7\n")
  loop {
    line = client.read_line()
    if line == "Your turn." or line.starts_with("Waiting for") { break }
    if line.starts_with("p{seat} sits down") and line.count(",") == seats - 1 {
      client.send("start atlas\n")
    }
  }

  talk(edit client, table_number, seat)
  socket  // It stays open, or the others would hear that this player is away.
}

fn main() {
  with_server(port => {
    _ = tasks.map_index(tables * seats, index => play(port, index / seats, index % seats))
  })
}

// Plays whole games against the built server over real sockets: many tables at once, each with the
// most players and the largest map.
import net
import tasks
import ./support/built_server { with_server }
import ./support/line_client { LineClient }

const tables = 25
const seats = 4

// Joins a table and plays at random, with an unfold now and then. Returns the game's last word.
fn play(port: net.Port, table_number: Int, seat: Int) -> Text {
  socket = net.connect("127.0.0.1", port)
  var client = LineClient(socket)
  client.send("join table{table_number} p{seat}\n")

  loop {
    line = client.read_line()
    if line.starts_with("Game over") { return line }

    if line.starts_with("p{seat} sits down") and line.count(",") == seats - 1 {
      client.send("start atlas\n")
    } else if line == "Your turn." {
      client.send(if Random.below(4) == 0 { "unfold\n" } else { "folds\n" })
    } else if line == "Refused: the map is flat." or line.starts_with("Refused: you've used all") {
      client.send("folds\n")
    } else if line.starts_with("Folds that can be made") {
      folds = client.read_line()
      choices = folds.split(',').list()
      client.send("fold {choices[Random.below(choices.size)]}\n")
    } else if line.starts_with("Refused") {
      panic("a fair move was refused: {line}")
    }
  }
}

fn main() {
  with_server(port => {
    endings = tasks.map_index(tables * seats, index => play(port, index / seats, index % seats))
    for at_table in endings.chunks(seats) {
      if at_table.any(ending => ending != at_table[0]) { panic("a table disagrees about who won") }
    }
  })
}

// Plays whole games against the built server over real sockets: many tables at once, each with the
// most players and the largest map.
//
// This runs in an empty folder, with the program's path in PROGRAM and a free port in PORT.
import exec
import net
import settings
import tasks
import unix
import server/listener

const tables = 25
const seats = 4

// Joins a table and plays at random, with an unfold now and then. Returns the game's last word.
fn play(port: net.Port, table_number: Int, seat: Int) -> Text {
  socket = net.connect("127.0.0.1", port)
  var connection = listener.wrap_outgoing(socket.id(), 60s)
  connection.send("join table{table_number} p{seat}\n")

  loop {
    line = connection.read_line(1000).utf8_lossy()
    if line.starts_with("Game over") { return line }

    if line.starts_with("p{seat} sits down") and line.count(",") == seats - 1 {
      connection.send("start atlas\n")
    } else if line == "Your turn." {
      connection.send(if Random.below(4) == 0 { "unfold\n" } else { "folds\n" })
    } else if line == "Refused: the map is flat." or line.starts_with("Refused: you've used all") {
      connection.send("folds\n")
    } else if line.starts_with("Folds that can be made") {
      folds = connection.read_line(1000).utf8_lossy()
      choices = folds.split(',').list()
      connection.send("fold {choices[Random.below(choices.size)]}\n")
    } else if line.starts_with("Refused") {
      panic("a fair move was refused: {line}")
    }
  }
}

fn main() {
  program = Env.get("PROGRAM") else panic("PROGRAM isn't set")
  port = settings.port("PORT") else panic("PORT isn't set")
  command = exec.any_program(program, ["--listen", "127.0.0.1:{port}"])
  :started(server) = exec.start(command, exec.Start { output: :pipe, error: :inherit })
    else panic("the server didn't start")
  if Exec.stream(server, :output)?.next() is none { panic("the server didn't start") }

  endings = tasks.map_index(tables * seats, index => play(port, index / seats, index % seats))
  for at_table in endings.chunks(seats) {
    if at_table.any(ending => ending != at_table[0]) { panic("a table disagrees about who won") }
  }

  // On Windows, :term is a kill.
  stopped = exec.stop(server, :term, 10s)
  if stopped is not :exited(0) and Process.system() is not :windows {
    panic("the server didn't stop cleanly")
  }
}

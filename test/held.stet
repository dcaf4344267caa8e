// Deserts one more table than can be held, each with a game on the largest map, against the built
// server.
//
// This runs in an empty folder, with the program's path in PROGRAM and a free port in PORT.
import exec
import net
import settings

const max_held = 1000

// Sends the lines on a new connection, and then hangs up. Returns all that the server sent, which
// it finishes only once it has dealt with the connection's end.
fn visit(port: net.Port, lines: Str) -> Text {
  socket = net.connect("127.0.0.1", port)
  socket.add(lines)
  Net.shutdown(socket)

  var heard = List<u8>()
  while socket.next() is some(bytes) { heard.append(bytes) }
  heard.utf8_lossy()
}

// Starts a game alone and drops out of it. Returns the line that should take the seat back.
fn desert(port: net.Port, table_number: Int) -> Text {
  heard = visit(port, "join table{table_number} ann\nstart atlas\nfold D right\n")
  rest = heard.cut_text("If you're cut off, type: ").1 else panic("no key was sent: {heard}")
  "{rest.cut('\n').0}\n"
}

fn main() {
  program = Env.get("PROGRAM") else panic("PROGRAM isn't set")
  port = settings.port("PORT") else panic("PORT isn't set")
  command = exec.any_program(program, ["--listen", "127.0.0.1:{port}"])
  :started(server) = exec.start(command, exec.Start { output: :pipe, error: :inherit })
    else panic("the server didn't start")
  if Exec.stream(server, :output)?.next() is none { panic("the server didn't start") }

  rejoins = List.filled_by(max_held + 1, table_number => desert(port, table_number))
  for table_number, rejoin in rejoins {
    heard = visit(port, rejoin)
    due = if table_number < max_held { "ann is back." } else { "no seat there has that key." }
    if not heard.contains(due) { panic("table {table_number} was sent: {heard}") }
  }

  _ = exec.stop(server, :term, 10s)
}

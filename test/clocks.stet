// Lets the time run out at many tables at once, on the largest map, against the built server and
// the real clock.
import net
import tasks
import ./support/built_server { with_server }
import ./support/key_notice { rejoin_in }
import ./support/line_client { LineClient }

const tables = 100
const limit = 2s

// Starts a game, and drops both of its players, which stops its clock. Returns ann's way back in.
fn set_up(port: net.Port, table_number: Int) -> Text {
  sockets = List.filled_by(2, _ => net.connect("127.0.0.1", port))
  var ann = LineClient(sockets[0])
  var bob = LineClient(sockets[1])
  ann.send("join table{table_number} ann\n")
  _ = ann.read_until("ann sits down")
  bob.send("join table{table_number} bob\nstart atlas {limit.seconds()}\n")

  notice = ann.read_until("Your key is")
  for socket in sockets {
    Net.shutdown(socket)
    while socket.next() is not none {}
  }

  rejoin_in(notice)
}

// Ann comes back, which starts the clock, and then nobody moves.
fn stall(port: net.Port, rejoin: Str) {
  socket = net.connect("127.0.0.1", port)
  var ann = LineClient(socket)
  sent_at = Clock.monotonic()
  ann.send(rejoin)
  _ = ann.read_until("ann is back.")

  var turn_seen_at = Clock.monotonic()
  for turn, news in [
    "ann is out of time, so the server folds B left.",
    "bob is out of time, so the server folds B left.",
    "ann is out of time again.",
  ] {
    _ = ann.read_until(news)
    now = Clock.monotonic()
    if now < sent_at + limit * (turn + 1) { panic("the clock acted early") }
    if now > turn_seen_at + limit + 1s { panic("the clock acted late") }
    turn_seen_at = now
  }

  _ = ann.read_until("You left")
}

fn main() {
  with_server(port => {
    rejoins = List.filled_by(tables, table_number => set_up(port, table_number))
    tasks.each_index(tables, table_number => stall(port, rejoins[table_number]))
  })
}

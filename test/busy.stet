// Plays at a few tables while thousands of connections from the same address each deal a game on
// the largest map, against the built server and the real clock.
import net
import tasks
import ./support/built_server { with_server }
import ./support/line_client { LineClient }

const burst_size = 2500  // This keeps the server busy for about seven seconds.
const patience = 5m

// Expects that this line is the next to be sent. Returns when it came.
fn expect_line(socket: net.Conn, due: Str) -> MonotonicTime {
  line = LineClient(socket, patience).read_line()
  if line != due { panic("in place of {due}, a player was sent: {line}") }
  Clock.monotonic()
}

fn connect(port: net.Port) -> net.Conn {
  socket = net.connect("127.0.0.1", port)
  _ = LineClient(socket, patience).read_until("Folding the Road Map")
  socket
}

// Returns when the last of it was answered.
fn burst(crowd: [net.Conn]) -> MonotonicTime {
  for number, socket in crowd { socket.add("join f{number} m\nstart atlas\nleave\n") }
  for socket in crowd { _ = LineClient(socket, patience).read_until("You left") }
  Clock.monotonic()
}

type Game { ann: net.Conn, bob: net.Conn, started_at: MonotonicTime }

fn start_game(port: net.Port, table_name: Str, seconds: Int) -> Game {
  (ann, bob) = (connect(port), connect(port))
  ann.add("join {table_name} ann plumtree7\n")
  _ = LineClient(ann, patience).read_until("ann sits down")
  bob.add("join {table_name} bob plumtree7\n")
  _ = LineClient(bob, patience).read_until("bob sits down")

  started_at = Clock.monotonic()
  ann.add("start pocket {seconds}\n")
  _ = LineClient(ann, patience).read_until("Your turn.")
  _ = LineClient(bob, patience).read_until("Waiting for ann.")
  Game { ann, bob, started_at }
}

// Ann asks for the folds this many times just before she moves.
fn move_in_time(game: Game, questions: Size) {
  _ = tasks.sleep(1s)
  game.ann.add("folds\n".repeat(questions) + "fold 1 down\n")
  _ = expect_line(game.bob, "ann folds 1 down.")

  var ann = LineClient(game.ann, patience)
  var line = ann.read_line(), answers = 0
  while line.starts_with("Folds that can be made") or line.starts_with("  ") {
    if line.starts_with("Folds") { answers += 1 }
    line = ann.read_line()
  }

  if answers != questions or line != "ann folds 1 down." {
    panic("after {answers} answers, ann was sent: {line}")
  }
}

// Returns when both players had been told of the server's fold.
fn run_out_of_time(game: Game) -> MonotonicTime {
  news = "ann is out of time, so the server folds B left."
  if expect_line(game.bob, news) < game.started_at + 3s { panic("the clock acted early") }
  expect_line(game.ann, news)
}

fn try_clocks(port: net.Port, crowd: [net.Conn]) {
  games = ["den", "attic", "porch"].map(table_name => start_game(port, table_name, 3))
  (answered_at, _, _, folded_at) = tasks.all(
    () => burst(crowd),
    () => move_in_time(games[0], 0),
    () => move_in_time(games[1], 20),
    () => run_out_of_time(games[2]),
  )
  if folded_at > max(answered_at, games[2].started_at + 3s) + 1s { panic("the clock acted late") }

  // The clock waits only for lines that could be moves, and only for those that have come so far.
  try_flood(port, "hall", "folds", 1s)
  try_flood(port, "loft", "fold Z left", 5s)
}

fn discard(socket: net.Conn) {
  var bytes = List<u8>()
  while Net.read(socket, edit bytes, 64 << 10) is :ok(_) { bytes.clear() }
}

// Ann sends one line over and over, faster than it can be run, and takes her replies at once.
fn try_flood(port: net.Port, table_name: Str, line: Str, delay: Duration) {
  game = start_game(port, table_name, 1)
  lines = "{line}\n".repeat(1000)
  folded_at = tasks.cancel_when(
    () => expect_line(game.bob, "ann is out of time, so the server folds B left."),
    () => {
      _ = tasks.all(() => while Net.write(game.ann, lines) is :sent {}, () => discard(game.ann))
    },
  )
  if folded_at > game.started_at + 1s + delay { panic("a flood of {line} held up the clock") }
}

// Ann types all through the burst, and then stops.
fn try_quiet_table(port: net.Port, crowd: [net.Conn]) {
  game = start_game(port, "den", 300)
  var sent_at = List<MonotonicTime>()
  _ = tasks.cancel_when_with(
    edit sent_at,
    () => burst(crowd),
    times => loop {
      times.push(Clock.monotonic())
      game.ann.add("time\n") catch _ { return }
      if tasks.sleep(500ms) is not :woke { return }
    },
  )

  var ann = LineClient(game.ann, patience)
  for _ in sent_at {
    line = ann.read_line()
    if not line.starts_with("ann has ") { panic("while she was typing, ann was sent: {line}") }
  }

  goodbye = "Your table has been quiet for too long. Goodbye."
  quiet_for = expect_line(game.bob, goodbye) - sent_at[sent_at.size - 1]
  if not 3s <= quiet_for <= 4s { panic("the table was cleared after {quiet_for}") }
  if ann.read_line() != goodbye { panic("ann wasn't sent the goodbye") }
}

fn connect_crowd(port: net.Port) -> List<net.Conn> {
  tasks.map_index(burst_size, max_tasks: 50, _ => connect(port))
}

fn main() {
  with_server(port => try_clocks(port, connect_crowd(port)))
  with_server(table_timeout: 3s, port => try_quiet_table(port, connect_crowd(port)))
}

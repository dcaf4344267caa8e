// How a scene seats its players and plays their game. Each is on a connection with their own name.
import server/scenarios
import ./client { receive, send }
import ./replies { key_in }

// Seats each player at the table, on a connection with their name, and reads all that they're sent.
pub fn seat(table_name: Str, names: [Str]) {
  for name in names {
    expect send(name, "join {table_name} {name}").contains("{name} sits down")
  }

  for name in names { _ = receive(name) }
}

// Starts a game on the 4 by 3 map, and returns the first view that each player gets.
pub fn start_pocket_game(names: [Str]) -> List<Text> {
  seat("kitchen", names)
  names.map(name => if name == names[0] { send(name, "start pocket") } else { receive(name) })
}

// Seats ann and bob at den, and starts a pocket game. Returns when that was, and their keys.
pub fn start_timed_game(seconds: Int) -> (Int, List<Text>) {
  seat("den", ["ann", "bob"])
  started_at = scenarios.now()
  (started_at, [key_in(send("ann", "start pocket {seconds}")), key_in(receive("bob"))])
}

// Sends a move, and returns what each of the players is then sent.
pub fn play(names: [Str], mover: Int, move: Str) -> List<Text> {
  reply = send(names[mover], move)
  expect not reply.starts_with("Refused")
  names.map(name => if name == names[mover] { copy reply } else { receive(name) })
}

// These finish the 4 by 3 map.
pub const finishing_folds: List<Text> = ["fold B right", "fold A right", "fold 1 down", "fold 2 up"]

// Plays one round from the flat map, and returns what each of the players is sent at its end.
pub fn play_round(names: [Str], leader: Int) -> List<Text> {
  var views = List<Text>()
  for turn, fold in finishing_folds { views = play(names, (leader + turn) % names.size, fold) }
  views
}

// Expects that ann and bob, one of whom is the speaker, are each sent just the message.
pub fn expect_passed_on(speaker: Str, message: Str) {
  expect send(speaker, "say {message}") == "{speaker} says: {message}\n"
  expect receive(if speaker == "ann" { "bob" } else { "ann" }) == "{speaker} says: {message}\n"
}

// How a scene seats its players and plays their game. Each is on a connection with their own name.
import server/scenarios
import ./client { receive, send }
import ./replies { key_in }

// Seats each player at the table, on a connection with their name, and reads all that they're sent.
pub fn seat(table_name: Str, names: [Str]) {
  for name in names {
    expect send(name, "join {table_name} {name}").contains("{name} sits down")
  }

  for name in names { _ = receive(name) }
}

// `openings` has all that each player was sent at the start, which ends with their first view.
pub data StartedGame { started_at: Int, openings: List<Text>, keys: List<Text> }

// Seats the players at den, where the first starts a game on the 4 by 3 map.
pub fn start_game(names: [Str] = ["ann", "bob"], seconds: Int? = none) -> StartedGame {
  seat("den", names)
  line = if seconds is some(limit) { "start pocket {limit}" } else { "start pocket" }
  started_at = scenarios.now()
  openings = names.map(name => if name == names[0] { send(name, line) } else { receive(name) })
  StartedGame { started_at, openings, keys: openings.map(opening => key_in(opening)) }
}

// Sends a move, and returns what each of the players is then sent.
pub fn play(names: [Str], mover: Int, move: Str) -> List<Text> {
  reply = send(names[mover], move)
  expect not reply.starts_with("Refused")
  names.map(name => if name == names[mover] { copy reply } else { receive(name) })
}

// These finish the 4 by 3 map.
pub const finishing_folds: List<Text> = ["fold B right", "fold A right", "fold 1 down", "fold 2 up"]

// Plays one round from the flat map, and returns what each of the players is sent at its end.
pub fn play_round(names: [Str], leader: Int) -> List<Text> {
  var views = List<Text>()
  for turn, fold in finishing_folds { views = play(names, (leader + turn) % names.size, fold) }
  views
}

// Expects that ann and bob, one of whom is the speaker, are each sent just the message.
pub fn expect_passed_on(speaker: Str, message: Str) {
  expect send(speaker, "say {message}") == "{speaker} says: {message}\n"
  expect receive(if speaker == "ann" { "bob" } else { "ann" }) == "{speaker} says: {message}\n"
}

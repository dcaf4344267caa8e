// How a scene seats its players and plays their game. Each is on a connection with their own name.
import server/scenarios
import ./client { receive, send }
import /test/support/key_notice { key_in }

// Seats each player at the table, on a connection with their name, and reads all that they're sent.
pub fn seat(table_name: Str, names: [Str]) {
  for name in names {
    expect send(name, "join {table_name} {name}").contains("{name} sits down")
  }

  for name in names { _ = receive(name) }
}

// `openings` has all that each player was sent at the start, which ends with their first view.
pub data StartedGame { started_at: Int, openings: List<Text>, keys: List<Text> }

// Seats the players at den, where the first starts a game on the 4 by 3 map.
pub fn start_game(names: [Str] = ["ann", "bob"], seconds: Int? = none) -> StartedGame {
  seat("den", names)
  line = if seconds is some(limit) { "start pocket {limit}" } else { "start pocket" }
  started_at = scenarios.now()
  openings = names.map(name => if name == names[0] { send(name, line) } else { receive(name) })
  StartedGame { started_at, openings, keys: openings.map(opening => key_in(opening)) }
}

// Sends a move, and returns what each of the players is then sent.
pub fn play(names: [Str], mover: Int, move: Str) -> List<Text> {
  reply = send(names[mover], move)
  expect not reply.starts_with("Refused")
  names.map(name => if name == names[mover] { copy reply } else { receive(name) })
}

// Expects that the mover has just been told that it's their turn, and the others to wait for it.
pub fn expect_turn(names: [Str], mover: Int, views: [Text]) {
  for player, view in views {
    expect view.ends_with(
      if player == mover { "Your turn.\n" } else { "Waiting for {names[mover]}.\n" }
    )
  }
}

// The players make these moves in turn. Returns what each of them is sent for the last one.
pub fn play_in_turn(names: [Str], first: Int, moves: [Str]) -> List<Text> {
  var views = List<Text>()
  for turn, move in moves {
    mover = (first + turn) % names.size
    if turn > 0 { expect_turn(names, mover, views) }
    views = play(names, mover, move)
  }

  views
}

// These finish the 4 by 3 map.
pub const finishing_folds: List<Text> = ["fold B right", "fold A right", "fold 1 down", "fold 2 up"]

// These leave it one fold from finished, which is the server's "2 up" if the time runs out.
pub const all_but_last_fold: List<Text> = [
  "fold A right", "fold A right", "fold A right", "fold 1 down",
]

// Plays one round from the flat map, and returns what each of the players is sent at its end.
pub fn play_round(names: [Str], leader: Int) -> List<Text> {
  play_in_turn(names, leader, finishing_folds)
}

// Expects that ann and bob, one of whom is the speaker, are each sent just the message.
pub fn expect_passed_on(speaker: Str, message: Str) {
  expect send(speaker, "say {message}") == "{speaker} says: {message}\n"
  expect receive(if speaker == "ann" { "bob" } else { "ann" }) == "{speaker} says: {message}\n"
}

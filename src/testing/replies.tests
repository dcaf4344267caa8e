// What the server says, and how a scene reads it.

pub const not_a_command = "Refused: that isn't a command. Type help for the list.\n"
pub const not_seated = "Refused: you aren't at a table. Type join TABLE NAME.\n"
pub const needs_password = "Refused: that table needs its password.\n"
pub const bad_password = "Refused: a password is 8 to 16 letters, digits, - or _.\n"
pub const wrong_key = "Refused: no seat there has that key.\n"
pub const just_folded = "Refused: the server has just folded for you. Look, and then try again.\n"
pub const bad_message = "Refused: a message is 1 to 200 plain letters, digits, marks and spaces.\n"
pub const too_fast = "Refused: you're talking too fast.\n"
pub const tells_password = "Refused: that message has the table's password in it.\n"
pub const tells_key = "Refused: that message has a seat's key in it.\n"
pub const folded_for_ann = "ann is out of time, so the server folds B left."
pub const folded_for_bob = "bob is out of time, so the server folds B left."
pub const seat_moved = "Your seat has moved to another connection. Goodbye.\n"
pub const table_goodbye = "Your table has been quiet for too long. Goodbye.\n"

// The journeys in a view, each as "Ashby to Brook".
pub fn journeys_in(view: Str) -> List<Text> {
  view.lines()
    .filter(line => line.starts_with("  *"))
    .map(line => line.words().list()[1..4].join(" "))
}

pub fn folds_in(list: Str) -> List<Text> {
  list.lines()[1..].flat_map(line => line.split(',').map(fold => "{fold.trim()}"))
}

pub fn board_in(view: Str) -> List<Text> {
  view.lines().filter(line => line.contains("|") or line.contains("+--")).map(line => "{line}")
}

// The pairs that `finishing_folds` press together, worked out by hand.
const pressed: List<Text> = [
  "Ashby to Dale", "Alder to Denby", "Amble to Dover",
  "Brook to Cove", "Barrow to Corfe", "Birch to Chalk",
  "Marsh to Nook", "Mead to Nairn", "Milton to Newby",
  "Oak to Oban", "Olney to Pine",
]

// What the journeys in a view will score, if the round is played with `finishing_folds`.
pub fn points_for(view: Str) -> Int {
  view.lines().filter(line => line.starts_with("  *")).sum(line => {
    words = line.words().list()
    if pressed.has(words[1..4].join(" ")) { words[4].to_int() else panic("no points") } else { 0 }
  })
}

pub data Scored { points: Int, total: Int }

// Reads "ann scores 4 points, for a total of 6:".
pub fn score_in(ending: Str, name: Str) -> Scored {
  line = ending.lines().first_where(line => line.starts_with("{name} scores "))
  numbers = line?.trim_suffix(":").words().filter_map(word => word.to_int())
  some([points, total]) = numbers else panic("{name} wasn't scored")
  Scored { points, total }
}

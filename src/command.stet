// Reads the lines that players type. Case and extra spaces don't matter, except in a message.
import ./board
import ./chat { Message }
import ./journeys { MapSize }
import ./paper { Direction, Fold, Way }
import ./password { Password }
import ./seat_key { Key }
import ./turn_clock { TurnSeconds }

// Other players see a name, so it has nothing that could pass for a message or steer a terminal.
pub type Name = Text
  where 1 <= it.size <= 16 and it.bytes.all(byte => byte is 'a'..='z' | '0'..='9' | '-' | '_')

pub type Move = fold(Fold) | unfold

// What a player may ask at any point in a game. It costs nothing, and the others aren't told.
pub type Question = look | preview(Fold) | folds | pile(column: Int, row: Int) | flat_map | time

pub type Command =
  | join(table_name: Name, player_name: Name, password: Password?)
  | rejoin(table_name: Text, key: Key?)  // The key is none if what was typed couldn't be one.
  | start(MapSize, TurnSeconds)
  | play(Move)
  | ask(Question)
  | say(Message)
  | leave
  | help
  | quit

// A line that isn't a command, with advice for whoever typed it.
pub data BadLine { advice: Text }

pub const help = """
  Take turns folding one map until it's a single pile. A journey scores if its two
  towns are then face to face, with no layer between. Each player leads one round.

    join TABLE NAME       sit down at a table, which is set up if it's new
    join TABLE NAME PASSWORD
                          the same for a private table, which keeps out anyone
                          who doesn't give its password, of 8 to 16 letters,
                          digits, - or _
    rejoin TABLE KEY      take your seat back, with the key that you got at the start
    start [SIZE] [SECONDS]
                          begin a game on a pocket, touring (usual) or atlas map,
                          with 1 to 3600 seconds a turn (usually 300)
    fold B right          fold columns A to B over to the right
    fold E left           fold column E and all beyond it over to the left
    fold 1 down           the same for rows, with down or up
    fold B right under    fold them underneath, so that the undersides meet
    fold B right 1        fold just the top layer (with under, the bottom one).
                          Layers are counted in column B's thickest pile
    unfold                undo the last fold, for 1 point, at most twice a round
    try B right           see in private what a fold would do, without making it
    folds                 list the folds that can be made now
    look                  show the stack and your journeys again
    pile B2               list a pile's layers, from the top down
    map                   show the map as it's printed, lying flat
    time                  show how long is left of this turn. Alone, you have no clock
    say MESSAGE           tell everyone at your table, in 1 to 200 plain letters,
                          digits, marks and spaces. You may send five messages
                          in any ten seconds, but not the table's password or a key
    leave                 get up from the table, even during a game
    quit                  leave, and close the connection

  A move is in time once it has reached the server, even if that's too busy to answer
  yet. If you run out of time, the server folds for you. It then refuses your moves
  for three seconds, or half a turn if that's less. If you miss your next turn too,
  you leave the table.

  If you're cut off during a game, your seat is held, but at most 1,000 tables are
  held with everyone away. Each counts against the address of its last player to
  drop. To make room, the address with the most loses its most recently deserted one.
  """

const fold_advice = "write a column and left or right, or a row and up or down, and then "
  + "perhaps under and a number of layers, as in B right or 3 up under 2"

pub fn parse(line: Str) -> Command {
  lowered = line.lower_ascii()
  words = lowered.words().list()
  match words {
    ["join", table_name, name] => :join(parse_name(table_name), parse_name(name), none)
    ["join", table_name, name, word] =>
      :join(parse_name(table_name), parse_name(name), parse_password(word))
    ["join", ..] => fail BadLine { advice: "write join TABLE NAME, as in: join kitchen ann" }
    ["rejoin", table_name, _, ..] => :rejoin(table_name, seat_key.parse(words[2..].join(" ")))
    ["rejoin", ..] => fail BadLine { advice: "write rejoin TABLE KEY" }
    ["start"] => :start(:touring, turn_clock.usual_limit)
    ["start", limit] if limit[0] is '0'..='9' | '+' | '-' | '.' =>
      :start(:touring, parse_limit(limit))
    ["start", size] => :start(parse_size(size), turn_clock.usual_limit)
    ["start", size, limit] => :start(parse_size(size), parse_limit(limit))
    ["fold", ..] => :play(:fold(parse_fold(words[1..]) else fail BadLine { advice: fold_advice }))
    ["unfold"] => :play(:unfold)
    ["look"] => :ask(:look)
    ["try", ..] => :ask(:preview(parse_fold(words[1..]) else fail BadLine { advice: fold_advice }))
    ["folds"] => :ask(:folds)
    ["pile", place] if parse_pile(place) is some(question) => :ask(question)
    ["pile", ..] => fail BadLine { advice: "write a column and a row, as in: pile B2" }
    ["map"] => :ask(:flat_map)
    ["time"] => :ask(:time)
    ["say", ..] => :say(parse_message(line.trim_start()["say".size..]))
    ["leave"] => :leave
    ["help"] => :help
    ["quit"] => :quit
    else => fail BadLine { advice: "that isn't a command. Type help for the list" }
  }
}

fn parse_name(word: Str) -> Name {
  Name.of(word) else fail BadLine { advice: "a name is 1 to 16 letters, digits, - or _" }
}

fn parse_password(word: Str) -> Password {
  password.parse(word) else fail BadLine { advice: "a password is 8 to 16 letters, digits, - or _" }
}

fn parse_size(word: Str) -> MapSize {
  MapSize.from_name(word) else fail BadLine { advice: "the sizes are pocket, touring and atlas" }
}

fn parse_limit(word: Str) -> TurnSeconds {
  if word.to_int() is some(seconds) and TurnSeconds.of(seconds) is some(limit) { return limit }
  fail BadLine { advice: "a turn is 1 to 3600 seconds" }
}

fn parse_message(rest: Str) -> Message {
  Message.of(rest.trim_chars(" "))
    else fail BadLine { advice: "a message is 1 to 200 plain letters, digits, marks and spaces" }
}

// Reads LINE DIRECTION [WAY] [LAYERS].
fn parse_fold(words: [Str]) -> Fold? {
  [line_word, direction_word, ..] = words else return none
  direction = try Direction.from_name(direction_word)
  line = try if direction.axis is :x { parse_column(line_word) } else { parse_row(line_word) }
  fold = Fold { direction, line }

  match words[2..] {
    [] => fold
    [word] if Way.from_name(word) is some(way) => Fold { ..fold, way }
    [layers] => Fold { ..fold, layers: try parse_count(layers) }
    [way, layers] => Fold { ..fold, way: try Way.from_name(way), layers: try parse_count(layers) }
    else => none
  }
}

fn parse_pile(word: Str) -> Question? {
  letter = word.first_bytes(1)
  :pile(try parse_column(letter), try parse_row(word[letter.size..]))
}

fn parse_column(word: Str) -> Int? {
  if word.size == 1 and word[0] is 'a'..='z' { Int(word[0] - 'a') } else { none }
}

fn parse_row(word: Str) -> Int? { (try parse_count(word)) - 1 }

fn parse_count(word: Str) -> Int? {
  count = try word.to_int()
  if count >= 1 { count } else { none }
}

// Writes a fold that was allowed as a player would type it, after the word fold.
pub fn fold_text(fold: Fold) -> Text {
  line = if fold.direction.axis is :x { board.column_letter(fold.line) } else { "{fold.line + 1}" }
  way = if fold.way is :under { " under" } else { "" }
  layers = if fold.layers is some(count) { " {count}" } else { "" }
  "{line} {fold.direction.name}{way}{layers}"
}

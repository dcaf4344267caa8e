// The words in which players are told about a game. `names` and `is_away` are by seat.
import ./board
import ./command { Move, Question }
import ./game { Game, Outcome }
import ./journeys { MapSize }
import ./paper { Fold }
import ./round { Score }

// What the player in one seat sees.
pub fn view(playing: Game, names: [Text], is_away: [Bool], seat: Size) -> Text {
  current = playing.round
  hand = current.secret_hand(seat)
  players = List.filled_by(names.size, other => {
    unfolds = current.unfolds_left(other).with_noun("unfold", "unfolds")
    mark = if is_away[other] { ", away" } else { "" }
    "  {names[other]}: {points(playing.totals()[other])}, {unfolds} left{mark}"
  })

  [
    "\nRound {playing.round_number} of {playing.round_count()}",
    players.join("\n"),
    board.surfaces(current.stack, hand),
    board.journey_list(current.stack, hand),
    if current.turn == seat { "Your turn." } else { "Waiting for {names[current.turn]}." },
  ].join("\n")
}

pub data NoSuchPile {}
pub data NoClock {}

// Answers the player in one seat. `seconds_left` is none if the game has no clock.
pub fn answer(
  playing: Game,
  names: [Text],
  is_away: [Bool],
  seat: Size,
  question: Question,
  seconds_left: Int?,
) -> Text {
  current = playing.round
  hand = current.secret_hand(seat)
  match question {
    :look => view(playing, names, is_away, seat)
    :preview(fold) => {
      stack = current.preview(fold)
      [
        "Folding {command.fold_text(fold)} would give:",
        board.surfaces(stack, hand),
        board.journey_list(stack, hand),
        "Nothing has been folded.",
      ].join("\n")
    }
    :folds => fold_list(current.possible_folds())
    :pile(column, row) => board.cross_section(current.stack, hand, column, row)
      else fail NoSuchPile {}
    :flat_map => "The map as it's printed:\n{board.surfaces(playing.size.flat(), hand)}"
    :time => "{names[current.turn]} has {seconds(seconds_left else fail NoClock {})} left."
  }
}

// Folds that move the same line in the same direction share a line of the list.
fn fold_list(folds: [Fold]) -> Text {
  var lines: List<Text> = ["Folds that can be made now:"]
  for group in folds.chunks_by(fold => (fold.direction, fold.line)) {
    lines.push("  {group.map(command.fold_text).join(", ")}")
  }

  lines.join("\n")
}

pub fn opening(name: Str, size: MapSize, limit: Int?) -> Text {
  pace = if limit is some(count) { ", with {seconds(count)} a turn" } else { "" }
  "{name} starts a game on the {size.name} map{pace}."
}

pub fn move(name: Str, played: Move, is_forced: Bool) -> Text {
  match played {
    :fold(fold) if is_forced =>
      "{name} is out of time, so the server folds {command.fold_text(fold)}."
    :fold(fold) => "{name} folds {command.fold_text(fold)}."
    :unfold => "{name} pays {points(round.unfold_price)} to undo the last fold."
  }
}

pub fn departure(name: Str) -> Text { "{name} leaves the table." }

// The end of a round, when everyone's journeys are shown.
pub fn outcome(names: [Text], ended: Outcome) -> Text {
  var lines: List<Text> = ["The bundle is finished.", board.surfaces(ended.bundle, [])]
  for seat, score in ended.scores {
    lines.push(
      "{names[seat]} scores {points(score.points())}, for a total of {ended.totals[seat]}:"
    )
    lines.append(score_lines(score))
  }

  if ended.winners is some(seats) { lines.push(game_over(names, ended.totals, seats)) }
  lines.join("\n")
}

// The end of a game whose last leader has left without folding.
pub fn early_end(names: [Text], totals: [Int], winners: [Size]) -> Text {
  "Everyone else has led a round, so this one won't be played.\n{game_over(names, totals, winners)}"
}

fn game_over(names: [Text], totals: [Int], winners: [Size]) -> Text {
  who = winners.map(seat => names[seat]).join(" and ")
  verb = if winners.size == 1 { "wins" } else { "share the win" }
  "Game over: {who} {verb}, with {points(totals[winners[0]])}.\nType start to play again."
}

fn score_lines(score: Score) -> List<Text> {
  var lines = score.completed.map(journey => "  +{journey.points()} {board.journey_name(journey)}")
  for journey in score.missed { lines.push("   0 {board.journey_name(journey)}, missed") }
  for _ in 0..score.unfolds { lines.push("  -{round.unfold_price} for an unfold") }
  lines
}

fn points(count: Int) -> Text { count.with_noun("point", "points") }

// `with_noun` would write 3,600, which isn't how a limit is typed.
fn seconds(count: Int) -> Text {
  if count == 1 { "1 second" } else { "{count} seconds" }
}

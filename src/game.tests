fn finish_round(edit game: Game) -> Outcome {
  loop {
    fold = game.round.possible_folds()[0]
    if game.fold(game.round.turn, fold) is some(outcome) { return outcome }
  }
}

expect winners([3, 7, -1]) == [1]
expect winners([-2, -2]) == [0, 1]

test "each player leads one round, and the totals add up" {
  var game = Game(:pocket, 3), totals: List<Int> = [0, 0, 0]
  for leader in 0..3 {
    expect game.round.turn == leader and game.round.stack == MapSize.pocket.flat()
    expect (game.round_number, game.round_count()) == (leader + 1, 3)
    expect game.settle() is none

    outcome = finish_round(edit game)
    for seat, score in outcome.scores { totals[seat] += score.points() }
    expect outcome.totals == totals
    expect outcome.winners == if leader == 2 { winners(totals) } else { none }
  }
}

test "a player who leaves takes their round with them, unless they've begun it" {
  (leaver, is_begun) = (each(0, 1, 2), each(false, true))
  round_count = if leaver == 0 and is_begun { 3 } else { 2 }
  var game = Game(:pocket, 3)
  if is_begun { _ = game.fold(0, Fold { direction: :right, line: 0 }) }
  kept =
    [0, 1, 2].filter(seat => seat != leaver).map(seat => copy game.round.secret_hand(Size(seat)))
  expect game.remove_player(Size(leaver)) is none
  expect game.round.secret_hand(0) == kept[0] and game.round.secret_hand(1) == kept[1]

  expect game.round_count() == round_count
  for number in 1..=round_count {
    expect (finish_round(edit game).winners is not none) == (number == round_count)
  }
}

test "the last round can't be scored a second time" {
  var game = Game(:pocket, 1)
  outcome = finish_round(edit game)
  expect game.fold(0, Fold { direction: :right, line: 0 }) fails :finished
  expect game.unfold(0) fails :finished
  expect game.totals() == outcome.totals
}

// A game of three in its second round. In the first, nobody had a journey, and seats 0, 1 and 2
// unfolded once, twice and never.
fn uneven_game() -> Game {
  hands = List.filled(3, List<Journey>())
  var game = Game { ..Game(:pocket, 3), round: Round(MapSize.pocket.flat(), hands, 0) }
  for is_unfold in [false, true, false, true, false, false, false, true] {
    if is_unfold {
      game.unfold(game.round.turn)
    } else {
      expect game.fold(game.round.turn, game.round.possible_folds()[0]) is none
    }
  }

  expect finish_round(edit game).totals == [-1, -2, 0]
  game
}

test "when a player leaves, the others keep their own totals" {
  (leaver, kept) = each((0, [-2, 0]), (1, [-1, 0]), (2, [-1, -2]))
  var game = uneven_game()
  expect game.remove_player(Size(leaver)) is none
  expect game.totals() == kept

  outcome = finish_round(edit game)
  for seat, score in outcome.scores {
    expect score.unfolds == 0 and outcome.totals[seat] == kept[seat] + score.points()
  }
}

test "if the last leader leaves before folding, the best total that's left wins" {
  var game = uneven_game()
  _ = finish_round(edit game)
  for seat, total in [3, 8, 20] { game.standings[seat].total = total }
  expect game.remove_player(2) == [1]
}

import ./journeys { MapSize }
import ./towns { Side, Town }

fn journey(a: (Size, Side), b: (Size, Side)) -> Journey {
  Journey {
    ends: Pair(Town { column: a.0, row: 0, side: a.1 }, Town { column: b.0, row: 0, side: b.1 }),
  }
}

// A strip of four panels. Seat 0 wants the fronts of A and D together, and of B and C. Seat 1 wants
// the backs of A and B.
fn strip_round() -> Round {
  hands: List<List<Journey>> = [
    [journey((0, :front), (3, :front)), journey((1, :front), (2, :front))],
    [journey((0, :back), (1, :back))],
  ]
  Round(paper.flat(4, 1), hands, 0)
}

fn empty_handed(columns: Size, rows: Size, players: Size, leader: Size) -> Round {
  Round(paper.flat(columns, rows), List.filled(players, List<Journey>()), leader)
}

const in_half = Fold { direction: :right, line: 1 }
const first_over = Fold { direction: :right, line: 0 }

fn Round.points(self) -> List<Int>? { (try @scores()).map(score => score.points()) }

test "players take turns, and the finished bundle is scored" {
  var round = strip_round()
  expect round.fold(1, in_half) fails :not_your_turn
  round.fold(0, in_half)
  expect round.unfold(0) fails :not_your_turn
  expect round.points() is none

  round.fold(1, first_over)
  expect round.points() == [5, 2]
  expect round.fold(0, first_over) fails :finished
  expect round.unfold(0) fails :finished
}

test "a journey whose towns are parted again doesn't score" {
  var round = strip_round()
  round.fold(0, in_half)
  round.fold(1, Fold { direction: :left, line: 1, layers: 1 })
  round.fold(0, Fold { ..first_over, way: :under })
  expect round.points() == [2, 2]
}

test "an unfold costs a point, and each player has two" {
  var round = strip_round()
  expect round.unfold(0) fails :nothing_to_unfold
  for fold in [in_half, first_over] {
    round.fold(0, fold)
    round.unfold(1)
    expect round.stack == paper.flat(4, 1)
  }

  round.fold(0, in_half)
  expect round.unfold(1) fails :no_unfolds_left
  round.fold(1, first_over)
  expect round.points() == [5, 0]
}

test "a fold that was just undone can't be redone, even from the other side" {
  var round = strip_round()
  round.fold(0, in_half)
  round.unfold(1)
  expect round.fold(0, each(in_half, Fold { direction: :left, line: 2 })) fails :repeats_undone_fold
  expect not round.possible_folds().has(in_half)
  round.fold(0, Fold { ..in_half, way: :under })
}

test "when a player leaves, the turn stays with the same player or passes to the next" {
  (turn, leaver, expected) = each((1, 0, 0), (1, 1, 1), (1, 2, 1), (2, 2, 0), (0, 0, 0))
  var round = empty_handed(4, 1, 3, Size(turn))
  round.remove_player(Size(leaver))
  expect round.turn == expected
}

test "there's always a move, and every round ends" (wishes: [(Bool, u16); 28]) {
  set_time_limit(120s)
  (size, players) = each((MapSize.pocket, 3), (MapSize.touring, 4), (MapSize.atlas, 4))
  var round = empty_handed(size.columns, size.rows, players, 0), seen = List<Stack>()

  // Each fold bends at least one more of the map's creases, and each unfold adds two moves.
  most_moves = (size.columns - 1) + (size.rows - 1) + 2 * (2 * players)
  for (wants_to_unfold, choice) in wishes[..most_moves] {
    if round.stack.is_finished() { break }
    folds = round.possible_folds()
    expect not folds.is_empty() and round.first_fold() == folds[0]
    if wants_to_unfold and round.unfolds_left(round.turn) > 0 and seen.pop() is some(previous) {
      round.unfold(round.turn)
      expect round.stack == previous
    } else {
      seen.push(round.stack)
      round.fold(round.turn, folds[Int(choice) % folds.size])
    }
  }

  expect round.stack.is_finished()
}

// A slow model of paper, which shares no code with paper.stet. It keeps each pile as a list, tries
// lifting every number of layers from every pile, and keeps the results in which the paper is
// whole.
import ./journeys { MapSize }
import ./paper { Fold, Stack }
import ./round { Round }

// Places are in half panels, so that a panel's center and the middles of its edges are whole.
// `east` and `south` are 1 or -1, for the way in which the print's own east and south now point.
data Piece { column: Int, row: Int, x: Int, y: Int, east: Int, south: Int }

// The pieces in one order from the bottom up, which gives the order within each pile.
type Model = List<Piece>

fn flat_model(columns: Size, rows: Size) -> Model {
  var model = Model()
  for row in 0..rows {
    for column in 0..columns {
      model.push(Piece { column, row, x: 2 * column + 1, y: 2 * row + 1, east: 1, south: 1 })
    }
  }

  model
}

// If b comes just after a on the flat map, they still meet along their edge.
fn meets(a: Piece, b: Piece) -> Bool {
  if b.row == a.row and b.column == a.column + 1 {
    a.x + a.east == b.x - b.east and a.y == b.y and a.south == b.south
  } else if b.column == a.column and b.row == a.row + 1 {
    a.y + a.south == b.y - b.south and a.x == b.x and a.east == b.east
  } else {
    true
  }
}

fn is_whole(model: Model) -> Bool { model.all(a => model.all(b => meets(a, b))) }

// Each pair of neighbors that's folded together, by their places on the flat map.
fn bends(model: Model) -> Set<(Int, Int, Int, Int)> {
  var found = Set<(Int, Int, Int, Int)>()
  for a in model {
    for b in model {
      is_neighbor = (a.column - b.column).abs() + (a.row - b.row).abs() == 1
      if is_neighbor and a.x == b.x and a.y == b.y { found.add((a.column, a.row, b.column, b.row)) }
    }
  }

  found
}

// The pieces that have been lifted so far, and where each piece so far ends up, lifted or not.
data Attempt { lifted: List<Piece> = [], placed: List<Piece> = [] }

fn Attempt.fits(self, piece: Piece) -> Bool {
  @placed.all(other => meets(piece, other) and meets(other, piece))
}

// Every set of these pieces that could be lifted with none left lying on it. `pieces` are in order
// from the outside in. An attempt is dropped as soon as it tears, or the flat atlas would have
// 2^42.
fn liftable(pieces: [Piece], is_upright: Bool, crease: Int) -> List<List<Piece>> {
  var attempts: List<Attempt> = [Attempt {}]
  for at, piece in pieces {
    cover = pieces[..at].filter(other => other.x == piece.x and other.y == piece.y)
    swung = mirrored(piece, is_upright, crease)
    var longer = List<Attempt>()
    for attempt in attempts {
      if attempt.fits(piece) {
        longer.push(Attempt { ..attempt, placed: attempt.placed + [piece] })
      }

      if attempt.fits(swung) and cover.all(other => attempt.lifted.has(other)) {
        longer.push(Attempt { lifted: attempt.lifted + [piece], placed: attempt.placed + [swung] })
      }
    }

    attempts = longer
  }

  attempts.map(attempt => attempt.lifted)
}

fn model_folds(model: Model) -> List<Model> {
  var results = List<Model>()
  for is_over in [true, false] {
    outside_in = if is_over { model.reversed() } else { copy model }
    for is_upright in [true, false] {
      place = model.map(piece => if is_upright { piece.x } else { piece.y })
      for crease in (place.min() else 0) + 1..(place.max() else 0) by 2 {
        for is_low in [true, false] {
          side = outside_in.filter(p => ((if is_upright { p.x } else { p.y }) < crease) == is_low)
          for lifted in liftable(side, is_upright, crease) {
            flap = lifted.map(piece => mirrored(piece, is_upright, crease))
            rest = model.filter(piece => not lifted.has(piece))
            next = if is_over { rest + flap } else { flap.reversed() + rest }
            if lifted.is_empty() or not is_whole(next) { continue }
            if bends(next).has_all(bends(model)) { results.push(next) }
          }
        }
      }
    }
  }

  results
}

fn mirrored(piece: Piece, is_upright: Bool, crease: Int) -> Piece {
  if is_upright {
    return Piece { ..piece, x: 2 * crease - piece.x, east: -piece.east }
  }

  Piece { ..piece, y: 2 * crease - piece.y, south: -piece.south }
}

// A form in which two models of the same stack are equal.
fn by_pile(model: Model) -> Model { model.sorted_by(piece => (piece.x, piece.y)) }

fn model_of(stack: Stack) -> Model {
  by_pile(stack.panels.sorted_by(panel => panel.height).map(panel => Piece {
    column: panel.column,
    row: panel.row,
    x: 2 * panel.x.at + 1,
    y: 2 * panel.y.at + 1,
    east: if panel.x.is_mirrored { -1 } else { 1 },
    south: if panel.y.is_mirrored { -1 } else { 1 },
  }))
}

// Folds a map to the end, and compares the folds that are on offer at each step with the model's.
fn compare_with_model(columns: Size, rows: Size, choices: [u16], opening: [Fold] = []) {
  var stack = paper.flat(columns, rows)
  expect model_of(stack) == by_pile(flat_model(columns, rows))
  for fold in opening { stack = stack.folded(fold) }

  for choice in choices {
    expected = Set.of(model_folds(model_of(stack)).map(by_pile))
    results = Round(stack, [[]], 0).possible_folds().map(fold => stack.folded(fold))
    expect Set.of(results.map(model_of)) == expected
    expect results.size == expected.size
    expect results.is_empty() == stack.is_finished()
    if results.is_empty() { return }
    stack = results[Int(choice) % results.size]
  }

  // Each fold bends at least one more of the map's creases, and there's a choice for each crease.
  expect stack.is_finished()
}

test "the folds that are allowed are just those that the model can make" (choices: [u16; 8]) {
  (columns, rows) = each((4, 3), (2, 5), (9, 1))
  compare_with_model(columns, rows, choices)
}

test "the model agrees on the touring map" (choices: [u16; 8]) {
  set_time_limit(120s)
  compare_with_model(MapSize.touring.columns, MapSize.touring.rows, choices)
}

test "the model agrees on the atlas map" (choices: [u16; 12]) {
  set_time_limit(120s)
  compare_with_model(MapSize.atlas.columns, MapSize.atlas.rows, choices)
}

// Random play seldom builds a thick pile while there's still a choice of layers.
test "the model agrees on piles of 6, 12 and 24 layers" (choices: [u16; 7]) {
  set_time_limit(120s)
  var opening = List.filled(5, Fold { direction: :down, line: 0 })
  for line in [3, 1] { opening.push(Fold { direction: :right, line }) }
  compare_with_model(8, 6, choices, opening[..each(5, 6, 7)])
}

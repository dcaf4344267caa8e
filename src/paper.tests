fn after(columns: Size, rows: Size, folds: [Fold]) -> Stack {
  var stack = flat(columns, rows)
  for fold in folds { stack = stack.folded(fold) }
  stack
}

// Lists each pile from the top down. A panel is named by its place on the flat map, in capitals if
// its front is up.
fn Stack.sketch(self) -> Text {
  rows = List.filled_by(@extent(:y), row => {
    List.filled_by(@extent(:x), column => @pile(column, row).map(label).join(" ")).join(" | ")
  })

  rows.join(" / ")
}

fn label(panel: Panel) -> Text {
  letters = if panel.is_front_up() { "ABCDEFGH" } else { "abcdefgh" }
  "{letters[panel.column..panel.column + 1]}{panel.row + 1}"
}

fn right(line: Int, layers: Int? = none) -> Fold { Fold { direction: :right, line, layers } }
fn left(line: Int, layers: Int? = none) -> Fold { Fold { direction: :left, line, layers } }
fn down(line: Int, layers: Int? = none) -> Fold { Fold { direction: :down, line, layers } }
fn up(line: Int, layers: Int? = none) -> Fold { Fold { direction: :up, line, layers } }
fn under(fold: Fold) -> Fold { Fold { ..fold, way: :under } }

test "a flap lands mirrored and turned over, on top or underneath" {
  expect flat(3, 2).sketch() == "A1 | B1 | C1 / A2 | B2 | C2"
  expect after(3, 1, [right(0)]).sketch() == "a1 B1 | C1"
  expect after(3, 1, [under(right(0))]).sketch() == "B1 a1 | C1"
  expect after(3, 1, [right(1)]).sketch() == "b1 C1 | a1"
  expect after(3, 1, [left(1)]).sketch() == "c1 | b1 A1"
  expect after(2, 2, [up(1)]).sketch() == "a2 A1 | b2 B1"
}

test "a second fold reverses the layers that it carries" {
  bundle = after(2, 2, [right(0), down(0)])
  expect bundle.sketch() == "b1 A1 a2 B2"
  expect bundle.is_finished()
  expect not after(2, 2, [right(0)]).is_finished()
}

test "some of the layers can be folded" {
  expect after(4, 1, [right(1)]).sketch() == "b1 C1 | a1 D1"
  expect after(4, 1, [right(1), left(1, 1)]).sketch() == "A1 b1 C1 | D1"
  expect after(4, 1, [right(1), under(left(1, 1))]).sketch() == "b1 C1 d1 | a1"
}

test "layers are counted where the paper is thickest" {
  stack = after(4, 3, [down(0), right(1), left(1, 2)])
  expect stack.sketch() == "a1 A2 b2 B1 c1 C2 | d1 D2 / A3 b3 C3 | D3"
}

test "a fold that would tear the paper is refused" {
  expect after(4, 1, [right(1), right(0, 1)]) fails :tears
  expect after(2, 2, [right(0), down(0, 1)]) fails :tears
}

test "a flap that's tucked under another is refused" {
  // Column G lies on the far end of the flap A to B.
  stack = after(7, 1, [right(2), left(3)])
  expect stack.sketch() == "c1 D1 | b1 E1 | g1 a1 F1"
  expect stack.folded(left(1, 1)) fails :passes_through
}

test "a fold can't open an earlier one" {
  stack = after(6, 1, [right(2), left(2, 1)])
  expect stack.sketch() == "c1 D1 | A1 b1 E1 | F1"
  expect stack.folded(right(1, 1)) fails :reopens
}

test "a fold needs a crease inside the bundle, and layers that are there" {
  expect flat(3, 2)
    .folded(each(right(2), right(-1), left(0), left(3), down(1), up(0))) fails :no_crease
  expect flat(3, 2).folded(right(Int.max_value())) fails :no_crease
  expect flat(3, 2).folded(right(0, each(0, 2, Int.min_value()))) fails :no_such_layers
}

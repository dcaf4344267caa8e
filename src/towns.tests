import ./paper { Fold }
import ./round { Round }

fn all_towns(columns: Size, rows: Size) -> List<Town> {
  paper.flat(columns, rows).panels.flat_map(panel => [facing_up(panel), facing_down(panel)])
}

// Asks about every pair of towns, and names those that touch.
fn touching(stack: Stack, columns: Size, rows: Size) -> List<Pair> {
  everywhere = all_towns(columns, rows)
  pairs = Set.of(everywhere.flat_map(a => everywhere.map(b => Pair(a, b))))
  pairs.keys().filter(pair => pair.touches_in(stack))
}

fn named(pairs: [Pair]) -> Text {
  pairs.map(pair => "{pair.first.name()}-{pair.second.name()}").sorted().join(" ")
}

test "every town has its own name, short enough for the board" {
  names = all_towns(8, 6).map(town => "{town.name()}")
  expect Set.of(names).size == 96
  expect names.all(name => name.size <= 6)
}

test "folding over presses the fronts together, and folding under the backs" {
  flat = paper.flat(3, 1)
  expect touching(flat, 3, 1).is_empty()
  expect named(touching(flat.folded(Fold { direction: :right, line: 0 }), 3, 1)) == "Ashby-Brook"

  tucked = flat.folded(Fold { direction: :right, line: 0, way: :under })
  expect named(touching(tucked, 3, 1)) == "Marsh-Nook"
}

test "towns that face each other through a layer don't touch" {
  // Cove faces Brook, but Ashby's panel is between them, so Cove meets the back of that.
  stack = paper.flat(3, 1)
    .folded(Fold { direction: :right, line: 0 })
    .folded(Fold { direction: :left, line: 1 })
  expect named(touching(stack, 3, 1)) == "Ashby-Brook Marsh-Cove"
}

test "lifting a layer parts the towns beneath it" {
  halved = paper.flat(4, 1).folded(Fold { direction: :right, line: 1 })
  expect named(touching(halved, 4, 1)) == "Ashby-Dale Brook-Cove"

  lifted = halved.folded(Fold { direction: :left, line: 1, layers: 1 })
  expect named(touching(lifted, 4, 1)) == "Brook-Cove Marsh-Nook"
}

test "contacts lists just the pairs that touch" (choices: [u16; 5]) {
  var stack = paper.flat(4, 3)
  for choice in choices {
    folds = Round(stack, [[]], 0).possible_folds()
    if folds.is_empty() { break }
    stack = stack.folded(folds[Int(choice) % folds.size])
    expect named(contacts(stack)) == named(touching(stack, 4, 3))
  }

  expect contacts(stack).size == 11
}

import ./towns { Town }

fn from_corner_to(column: Size, row: Size) -> Journey {
  Journey {
    ends: Pair(Town { column, row, side: :back }, Town { column: 0, row: 0, side: :front }),
  }
}

expect from_corner_to(0, 1).points() == 2
expect from_corner_to(1, 1).points() == 3
expect from_corner_to(3, 0).points() == 3
expect from_corner_to(2, 2).points() == 5

test "every hand is worth the same, and could all be completed in one bundle" {
  (size, count, points) =
    each((MapSize.pocket, 4, 10), (MapSize.touring, 5, 15), (MapSize.atlas, 7, 23))
  var hands = Set<List<Journey>>()
  for _ in 0..20 {
    (hand, bundle) = deal_with_bundle(size)
    expect hand.size == count and Set.of(hand).size == count
    expect hand.sum(journey => journey.points()) == points
    expect bundle.is_finished() and hand.all(journey => journey.ends.touches_in(bundle))
    hands.add(hand)
  }

  expect hands.size > 15
}

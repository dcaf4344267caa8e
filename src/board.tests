import ./paper { Fold }
import ./towns { Pair, Side }

fn town(column: Size, row: Size, side: Side) -> Town { Town { column, row, side } }

fn sample_hand() -> List<Journey> {
  [
    Journey { ends: Pair(town(0, 0, :front), town(1, 0, :front)) },
    Journey { ends: Pair(town(0, 1, :back), town(2, 1, :front)) },
    Journey { ends: Pair(town(1, 1, :front), town(2, 0, :back)) },
  ]
}

fn sample_stack() -> Stack { paper.flat(3, 2).folded(Fold { direction: :right, line: 0 }) }

test "the board shows the outer faces, each pile's thickness and the player's own towns" {
  expect surfaces(sample_stack(), sample_hand())
    == [
      "           A        B",
      "       +--(2)---+--------+",
      "1  top |Marsh   |Cove    |",
      " under |Nook    |Oak*3   |",
      "       +--(2)---+--------+",
      "2  top |Mead*2  |Corfe*2 |",
      " under |Nairn   |Oban    |",
      "       +--------+--------+",
    ].join("\n")
}

test "the list of journeys says where each town is" {
  expect journey_list(sample_stack(), sample_hand()) == """
    Your journeys:
      *1 Ashby to Brook    2 points  TOUCHING
      *2 Mead to Corfe     3 points  A2 top, B2 top
      *3 Barrow to Oak     3 points  A2 inside, B1 under
    """
}

test "the largest map fits a terminal of 80 columns" {
  expect surfaces(paper.flat(8, 6), sample_hand()).lines().all(line => line.size <= 80)
}

test "a cross-section shows the faces that are hidden" {
  expect cross_section(sample_stack(), sample_hand(), 0, 0) == """
    Pile A1, from the top down:
      layer  1   Marsh    faces up, Ashby*1  faces down
      layer  2   Brook*1  faces up, Nook     faces down
    """

  (column, row) = each((2, 0), (0, 2), (-1, 0), (0, Int.max_value()))
  expect cross_section(sample_stack(), sample_hand(), column, row) is none
}

// Draws a stack as one player sees it. It's given only that player's hand, so it can't show more.
import ./journeys { Journey }
import ./paper { Panel, Stack }
import ./towns { Town }

const cell_width = 8  // a town's name, and the mark of its journey
const margin = "       "

// The bundle's columns are lettered from the left, and its rows are numbered from the top.
pub fn column_letter(column: Int) -> Text { "{Char(u8(Int('A') + column))}" }

pub fn pile_name(column: Int, row: Int) -> Text { "{column_letter(column)}{row + 1}" }

// Both visible surfaces, with the underside as if seen through the table, so that the places match.
pub fn surfaces(stack: Stack, hand: [Journey]) -> Text {
  columns = stack.extent(:x)
  letters = List.filled_by(columns, column => "    {column_letter(column)}    ")
  var lines: List<Text> = ["{margin}{letters.join("").trim_end()}"]

  for row in 0..stack.extent(:y) {
    piles = List.filled_by(columns, column => stack.pile(column, row))
    tops = piles.map(pile => cell(towns.facing_up(pile[0]), hand))
    bottoms = piles.map(pile => cell(towns.facing_down(pile[pile.size - 1]), hand))
    lines.push("{margin}+{piles.map(pile => border(pile.size)).join("+")}+")
    lines.push("{row + 1}  top |{tops.join("|")}|")
    lines.push(" under |{bottoms.join("|")}|")
  }

  lines.push("{margin}+{"{border(1)}+".repeat(columns)}")
  lines.join("\n")
}

// A pile of several layers has their number in its upper border.
fn border(layers: Size) -> Text {
  (if layers > 1 { "--({layers})" } else { "" }).pad_end(cell_width, '-')
}

fn cell(town: Town, hand: [Journey]) -> Text { marked(town, hand).pad_end(cell_width) }

// A town on one of the player's journeys carries that journey's number. No town is on two.
fn marked(town: Town, hand: [Journey]) -> Text {
  index = hand.find_where(journey => journey.ends.has(town)) else return "{town.name()}"
  "{town.name()}*{index + 1}"
}

pub fn journey_name(journey: Journey) -> Text {
  "{journey.ends.first.name()} to {journey.ends.second.name()}"
}

// The player's journeys, with where each town is now.
pub fn journey_list(stack: Stack, hand: [Journey]) -> Text {
  var lines: List<Text> = ["Your journeys:"]
  for index, journey in hand {
    state = if journey.ends.touches_in(stack) {
      "TOUCHING"
    } else {
      "{whereabouts(stack, journey.ends.first)}, {whereabouts(stack, journey.ends.second)}"
    }

    name = journey_name(journey).pad_end(16)
    lines.push("  *{index + 1} {name}  {journey.points()} points  {state}")
  }

  lines.join("\n")
}

fn whereabouts(stack: Stack, town: Town) -> Text {
  panel = stack.panels.first_where(panel => town.is_on(panel)) else panic("the town is on the map")
  (column, row) = (panel.x.at - stack.start(:x), panel.y.at - stack.start(:y))
  "{pile_name(column, row)} {depth_word(stack.pile(column, row), town)}"
}

fn depth_word(pile: [Panel], town: Town) -> Str {
  if towns.facing_up(pile[0]) == town { return "top" }
  if towns.facing_down(pile[pile.size - 1]) == town { "under" } else { "inside" }
}

// A pile's layers from the top down, each with its two faces. Returns none if it's off the bundle.
pub fn cross_section(stack: Stack, hand: [Journey], column: Int, row: Int) -> Text? {
  if not (0 <= column < stack.extent(:x) and 0 <= row < stack.extent(:y)) { return none }

  var lines: List<Text> = ["Pile {pile_name(column, row)}, from the top down:"]
  for index, panel in stack.pile(column, row) {
    (upper, lower) = (cell(towns.facing_up(panel), hand), cell(towns.facing_down(panel), hand))
    lines.push("  layer {"{index + 1}".pad_start(2)}   {upper} faces up, {lower} faces down")
  }

  lines.join("\n")
}

// The towns, one on each side of each panel, and which of them touch in a stack.
import ./paper { Panel, Stack }

pub type Side = front | back

// A town is known by where it's printed on the flat map.
pub data Town { column: Size, row: Size, side: Side }

// Names for the largest map, a column to a line. A smaller map is its top left corner. A name's
// initial gives away its column and side, which helps players to find it.
const front_names = [
  ["Ashby", "Alder", "Amble", "Arden", "Avon", "Axford"],
  ["Brook", "Barrow", "Birch", "Bexley", "Bodmin", "Burley"],
  ["Cove", "Corfe", "Chalk", "Clay", "Crewe", "Culver"],
  ["Dale", "Denby", "Dover", "Drift", "Dunmow", "Digby"],
  ["Elm", "Easton", "Eden", "Egton", "Epping", "Exton"],
  ["Fern", "Falcon", "Filey", "Flint", "Foxley", "Frome"],
  ["Glen", "Garth", "Goole", "Gorse", "Grange", "Gull"],
  ["Heath", "Harbor", "Hilton", "Holly", "Hurst", "Hythe"],
]

const back_names = [
  ["Marsh", "Mead", "Milton", "Moss", "Muker", "Mytton"],
  ["Nook", "Nairn", "Newby", "Nidd", "Norton", "Nutley"],
  ["Oak", "Oban", "Olney", "Orton", "Otley", "Oxbow"],
  ["Pine", "Perth", "Peel", "Plover", "Poole", "Priory"],
  ["Reed", "Raven", "Ripon", "Rowan", "Rushey", "Rye"],
  ["Sedge", "Salt", "Shaw", "Slate", "Sorrel", "Stow"],
  ["Thorn", "Tarn", "Tenby", "Tilney", "Torver", "Truro"],
  ["Wells", "Wadham", "Whitby", "Willow", "Wold", "Wren"],
]

pub fn Town.name(self) -> Str {
  if @side is :front { front_names[@column][@row] } else { back_names[@column][@row] }
}

pub fn facing_up(panel: Panel) -> Town {
  Town {
    column: panel.column,
    row: panel.row,
    side: if panel.is_front_up() { :front } else { :back },
  }
}

pub fn facing_down(panel: Panel) -> Town {
  Town {
    column: panel.column,
    row: panel.row,
    side: if panel.is_front_up() { :back } else { :front },
  }
}

pub fn Town.is_on(self, panel: Panel) -> Bool { panel.column == @column and panel.row == @row }

// Two towns, in an order that doesn't depend on which is uppermost.
pub type Pair { pub readonly first: Town, pub readonly second: Town }

pub fn Pair.new(a: Town, b: Town) -> Pair {
  is_in_order = (a.column, a.row, Int(a.side)) <= (b.column, b.row, Int(b.side))
  if is_in_order { Pair { first: a, second: b } } else { Pair { first: b, second: a } }
}

pub fn Pair.has(self, town: Town) -> Bool { town == @first or town == @second }

// Whether the two towns are face to face, with no layer between them.
pub fn Pair.touches_in(self, stack: Stack) -> Bool {
  claim result == @meets_in(stack)

  rests_on(stack, @first, @second) or rests_on(stack, @second, @first)
}

fn rests_on(stack: Stack, upper: Town, lower: Town) -> Bool {
  claim result == lies_on(stack.panels, upper, lower)

  stack.panels.any(top => {
    facing_down(top) == upper and stack.panels.any(bottom => {
      facing_up(bottom) == lower and is_directly_above(stack, top, bottom)
    })
  })
}

fn is_directly_above(stack: Stack, top: Panel, bottom: Panel) -> Bool {
  top.shares_pile(bottom) and top.height > bottom.height and not stack.panels.any(panel => {
    panel.shares_pile(top) and bottom.height < panel.height < top.height
  })
}

// Every pair of towns that touch.
pub fn contacts(stack: Stack) -> List<Pair> {
  claim every pair in result { pair.meets_in(stack) }

  panels = stack.panels.sorted_by(panel => (panel.x.at, panel.y.at, panel.height))
  var pairs = List<Pair>()
  for index in 1..panels.size {
    (bottom, top) = (panels[index - 1], panels[index])
    prove if top.shares_pile(bottom) { top.height > bottom.height }
    prove if top.shares_pile(bottom) {
      every other in panels {
        not other.shares_pile(top) or other.height >= top.height or other.height <= bottom.height
      }
    }

    prove if top.shares_pile(bottom) { lies_on(stack.panels, facing_down(top), facing_up(bottom)) }
    if top.shares_pile(bottom) { pairs.push(Pair(facing_up(bottom), facing_down(top))) }
  }

  pairs
}

pub spec fn Pair.meets_in(self, stack: Stack) -> Bool {
  lies_on(stack.panels, @first, @second) or lies_on(stack.panels, @second, @first)
}

// The rule for touching, for claims. `upper` looks down at `lower`, and nothing is between them.
pub spec fn lies_on(panels: [Panel], upper: Town, lower: Town) -> Bool {
  any top in panels {
    any bottom in panels {
      is_printed_on(upper, top)
        and is_printed_on(lower, bottom)
        and not looks_up(upper.side, top)
        and looks_up(lower.side, bottom)
        and (top.x.at, top.y.at) == (bottom.x.at, bottom.y.at)
        and top.height > bottom.height
        and every other in panels {
          (other.x.at, other.y.at) != (top.x.at, top.y.at)
            or other.height >= top.height
            or other.height <= bottom.height
        }
    }
  }
}

spec fn is_printed_on(town: Town, panel: Panel) -> Bool {
  (town.column, town.row) == (panel.column, panel.row)
}

// The front starts face up, and each mirroring turns the panel over.
spec fn looks_up(side: Side, panel: Panel) -> Bool {
  is_turned_over = panel.x.is_mirrored != panel.y.is_mirrored
  if is_turned_over { side is :back } else { side is :front }
}

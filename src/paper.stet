// The paper: where each panel lies, and how a fold moves it. On the table, x grows to the right,
// y grows toward the player, and height grows upward.
part paper_rules, fold_rules, paper_proof, flap_proof

pub type Axis = x | y

// The way in which a flap travels across the table.
pub table Direction | axis: Axis | is_forward: Bool {
  left              | :x         | false
  right             | :x         | true
  up                | :y         | false
  down              | :y         | true
}

// Whether a flap swings over the top of the stack or underneath it.
pub type Way = over | under

// A fold moves column or row `line` of the bundle, counting from 0, with all that's behind it. The
// crease is the edge of that line that faces `direction`. With `layers`, only so many of the top
// layers move (or for :under, the bottom ones), as counted in that line's thickest pile.
pub data Fold { direction: Direction, line: Int, way: Way = :over, layers: Int? = none }

pub table FoldRefusal | reason: Str {
  no_crease           | "there's no crease there with paper on both sides"
  no_such_layers      | "there aren't that many layers at that crease"
  tears               | "that would tear the paper"
  passes_through      | "that would pass the paper through itself"
  reopens             | "that would open an earlier fold, which only unfold may do"
}

// Where a panel lies along one axis, and whether folding has mirrored it along that axis.
pub data Span { at: Int, is_mirrored: Bool = false }

// `column` and `row` are the panel's place on the flat map. Heights only give the order of the
// layers, and have gaps. Panels that are joined by unfolded paper have the same height.
pub data Panel { column: Size, row: Size, x: Span, y: Span, height: Int = 0 }

fn Panel.span(self, axis: Axis) -> Span {
  if axis is :x { @x } else { @y }
}

pub fn Panel.is_front_up(self) -> Bool { @x.is_mirrored == @y.is_mirrored }

pub fn Panel.shares_pile(self, other: Panel) -> Bool { @x.at == other.x.at and @y.at == other.y.at }

// Returns the side of this panel, as it lies now, along which the paper joins it to `other`.
fn Panel.hinge_to(self, other: Panel) -> Direction? {
  claim result == side_toward(self, other)

  if @row == other.row and (@column - other.column).abs() == 1 {
    return if (other.column > @column) != @x.is_mirrored { :right } else { :left }
  }

  if @column == other.column and (@row - other.row).abs() == 1 {
    return if (other.row > @row) != @y.is_mirrored { :down } else { :up }
  }

  none
}

// A fold's crease: the edge that faces `direction` of the piles at `at` on that direction's axis.
data Crease { direction: Direction, at: Int }

fn Crease.is_beside(self, panel: Panel) -> Bool { panel.span(@direction.axis).at == @at }

fn Crease.runs_between(self, panel: Panel, other: Panel) -> Bool {
  @is_beside(panel) and panel.hinge_to(other) == @direction
}

// Mirrors the panel in the crease, and turns the order of the layers over around `outer_height`.
fn Crease.swing(self, panel: Panel, way: Way, outer_height: Int) -> Panel {
  span = panel.span(@direction.axis)
  at = 2 * @at - span.at + if @direction.is_forward { 1 } else { -1 }
  swung = Span { at, is_mirrored: not span.is_mirrored }
  height = 2 * outer_height - panel.height + if way is :over { 1 } else { -1 }
  match @direction.axis {
    :x => Panel { ..panel, x: swung, height }
    :y => Panel { ..panel, y: swung, height }
  }
}

// The whole map, flat or folded. Its panels are in the reading order of the flat map.
pub type Stack { pub readonly panels: List<Panel> } where panels.size > 0
  // The paper never tears.
  claim is_whole(@panels)
  claim is_one_sheet(@panels)
  // The paper never passes through itself, either within a pile or at a fold.
  claim has_distinct_layers(@panels)
  claim has_no_crossing(@panels)

pub fn flat(columns: Size, rows: Size) -> Stack {
  require columns >= 1, rows >= 1

  panels = List.filled_by(columns * rows, index => {
    column = index % columns
    row = index / columns
    Panel { column, row, x: Span { at: column }, y: Span { at: row } }
  })

  proof rectangle_is_one_sheet(panels, columns, rows)
  Stack { panels }
}

// Where the bundle's first column or row lies on the table.
pub fn Stack.start(self, axis: Axis) -> Int {
  claim every panel in @panels { place(axis, panel) >= result }
  claim any panel in @panels { place(axis, panel) == result }

  @panels.map(panel => panel.span(axis).at).min() else panic("a stack has panels")
}

// The bundle's width or height, in panels.
pub fn Stack.extent(self, axis: Axis) -> Int {
  claim every panel in @panels { place(axis, panel) < @start(axis) + result }
  claim any panel in @panels { place(axis, panel) == @start(axis) + result - 1 }

  last = @panels.map(panel => panel.span(axis).at).max() else panic("a stack has panels")
  last - @start(axis) + 1
}

pub fn Stack.is_finished(self) -> Bool {
  claim result == every panel in @panels { same_pile(panel, @panels[0]) }

  @extent(:x) == 1 and @extent(:y) == 1
}

// The panels in a column and row of the bundle, from the top down.
pub fn Stack.pile(self, column: Int, row: Int) -> List<Panel> {
  claim every panel in result {
    @panels.has(panel) and panel.x.at == @start(:x) + column and panel.y.at == @start(:y) + row
  }

  claim every panel in @panels {
    if panel.x.at == @start(:x) + column and panel.y.at == @start(:y) + row { result.has(panel) }
  }

  claim is_pile_from(:over, @panels, result)

  x = @start(:x) + column
  y = @start(:y) + row
  @panels.filter(panel => panel.x.at == x and panel.y.at == y).sorted_by(panel => -panel.height)
}

// The thickest pile in a column (for :x) or a row (for :y) of the bundle.
fn Stack.thickest_pile(self, axis: Axis, line: Int) -> List<Panel> {
  claim every panel in result {
    @panels.has(panel) and panel.span(axis).at == @start(axis) + line
  }

  claim is_pile_from(:over, @panels, result)
  claim if 0 <= line < @extent(axis) { result.size > 0 }
  claim match axis {
    :x => every row in 0..@extent(:y) { @pile(line, row).size <= result.size }
    :y => every column in 0..@extent(:x) { @pile(column, line).size <= result.size }
  }

  piles = match axis {
    :x => List.filled_by(@extent(:y), row => @pile(line, row))
    :y => List.filled_by(@extent(:x), column => @pile(column, line))
  }

  proof line_has_paper(axis, @start(axis) + line, @panels)
  prove every panel in @panels {
    if place(axis, panel) == @start(axis) + line {
      index = if axis is :x { panel.y.at - @start(:y) } else { panel.x.at - @start(:x) }
      0 <= index < piles.size and piles[index].has(panel)
    }
  }

  piles.max_by(pile => pile.size) else panic("a bundle has piles")
}

// Returns the stack as it would be after the fold.
pub fn Stack.folded(self, fold: Fold) -> Stack fails FoldRefusal {
  claim if succeeds { has_same_panels(@panels, result.panels) }
  claim if succeeds { moved_from_outside(fold.way, @panels, result.panels) }

  // It's the fold that was asked for: at that crease, and with that many layers.
  claim if succeeds { turned_about(@crease_of(fold), @panels, result.panels) }
  claim if succeeds {
    took_layers(fold, @thickest_pile(fold.direction.axis, fold.line), @panels, result.panels)
  }

  // All of the layers can always be folded together, at any crease inside the bundle.
  claim if fold.layers is none and has_crease(fold, @extent(fold.direction.axis)) { succeeds }

  axis = fold.direction.axis
  (first, last) = if fold.direction.is_forward {
    (0, @extent(axis) - 2)
  } else {
    (1, @extent(axis) - 1)
  }

  if not first <= fold.line <= last { fail FoldRefusal.no_crease }
  crease = @crease_of(fold)

  var pile = @thickest_pile(axis, fold.line)
  if fold.way is :under { pile.reverse() }
  layers = fold.layers else pile.size
  if not 1 <= layers <= pile.size { fail FoldRefusal.no_such_layers }

  moves = @flap(crease, pile[..layers], pile[layers..])
  prove every depth in 0..pile.size {
    pile[..layers].has(pile[depth]) == (depth < layers)
      and (depth < layers or pile[layers..].has(pile[depth]))
  }

  prove if layers == pile.size { can_swing(crease, fold.way, @panels, moves) } by {
    whole_flap_can_swing(crease, fold.way, @panels, moves, pile[0])
  }

  @swung(crease, fold.way, moves)
}

fn Stack.crease_of(self, fold: Fold) -> Crease {
  claim result.direction == fold.direction and result.at == @start(fold.direction.axis) + fold.line

  Crease { direction: fold.direction, at: @start(fold.direction.axis) + fold.line }
}

// Every fold that names a line of the bundle and layers that are there, whether or not it's
// allowed. One that takes all of the layers is listed with no count.
pub fn Stack.folds_to_try(self) -> List<Fold> {
  var folds = List<Fold>()
  for direction in Direction.all {
    for line in 0..@extent(direction.axis) {
      thickness = @thickest_pile(direction.axis, line).size
      for way in Way.all {
        folds.push(Fold { direction, line, way })
        for layers in 1..thickness { folds.push(Fold { direction, line, way, layers }) }
      }
    }
  }

  folds
}

// Says for each panel whether it goes along with those that are `lifted`: it does if paper joins it
// to them other than across the crease. Those that are `held` stay, even if that tears the paper.
fn Stack.flap(self, crease: Crease, lifted: [Panel], held: [Panel]) -> List<Bool> {
  proved require every panel in lifted { @panels.has(panel) and is_behind(crease, panel) }
  claim result.size == @panels.size
  claim every i in 0..@panels.size {
    if result[i] { is_behind(crease, @panels[i]) }
  }

  claim lifts_and_holds(lifted, held, @panels, result)
  claim is_closed(crease, held, @panels, result, [])

  var moves = @panels.map(panel => lifted.has(panel))
  var pending = copy lifted
  while pending.pop() is some(panel) {
    invariant is_flap_behind(crease, @panels, moves, pending)
    invariant is_closed(crease, held, @panels, moves, pending)

    for index, other in @panels {
      invariant is_flap_behind(crease, @panels, moves, pending)
      invariant is_closed(crease, held, @panels, moves, pending + [panel])

      if moves[index] or panel.hinge_to(other) is none { continue }
      if crease.runs_between(panel, other) or held.has(other) { continue }
      moves[index] = true
      pending.push(other)
    }
  }

  moves
}

// Swings the panels for which `moves` is set around the crease, if the paper allows that.
fn Stack.swung(self, crease: Crease, way: Way, moves: [Bool]) -> Stack fails FoldRefusal {
  require moves.size == @panels.size
  proved require every i in 0..@panels.size {
    if moves[i] { is_behind(crease, @panels[i]) }
  }

  claim succeeds == can_swing(crease, way, @panels, moves)
  claim if succeeds { moved_from_outside(way, @panels, result.panels) }
  claim if succeeds { turned_about(crease, @panels, result.panels) }
  claim if succeeds {
    every i in 0..@panels.size { (result.panels[i] != @panels[i]) == moves[i] }
  }

  // Of several reasons, give the one that FoldRefusal lists first.
  if @obstacles(crease, way, moves).min_by(reason => Int(reason)) is some(reason) { fail reason }

  heights = @panels.map(panel => panel.height)
  outer_height =
    (if way is :over { heights.max() } else { heights.min() }) else panic("a stack has panels")
  panels = List.filled_by(@panels.size, index => {
    if moves[index] { crease.swing(@panels[index], way, outer_height) } else { @panels[index] }
  })

  proof fold_keeps_rules(Motion { crease, way, outer_height }, @panels, moves, panels)
  proof stays_one_sheet(@panels, panels)
  Stack { panels }
}

// A reason for each panel that moves and each that stays still, if those two can't be parted.
fn Stack.obstacles(self, crease: Crease, way: Way, moves: [Bool]) -> List<FoldRefusal> {
  require moves.size == @panels.size
  claim result.is_empty() == every i in 0..@panels.size {
    every j in 0..@panels.size {
      if moves[i] and not moves[j] { can_part(crease, way, @panels[i], @panels[j]) }
    }
  }

  var reasons = List<FoldRefusal>()
  for i, moved in @panels {
    if not moves[i] { continue }
    for j, still in @panels {
      if not moves[j] and obstacle(crease, way, moved, still) is some(reason) {
        reasons.push(reason)
      }
    }
  }

  reasons
}

fn obstacle(crease: Crease, way: Way, moved: Panel, still: Panel) -> FoldRefusal? {
  claim (result is none) == can_part(crease, way, moved, still)

  is_joined = moved.hinge_to(still) is not none
  if is_joined and not crease.runs_between(moved, still) { return :tears }
  if not moved.shares_pile(still) { return none }

  is_covered = if way is :over { still.height > moved.height } else { still.height < moved.height }
  if is_covered { :passes_through } else if is_joined { :reopens } else { none }
}

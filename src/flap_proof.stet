// Why all of the layers can always be folded together. Each induction walks over the flat map from
// one panel to another, first along the crease and then across it.
part of paper

// Paper joins the two panels other than across the crease, so b goes where a does.
spec fn pulls(crease: Crease, a: Panel, b: Panel) -> Bool {
  side_toward(a, b) is not none
    and not (side_toward(a, b) == crease.direction and along(crease, a).at == crease.at)
}

// Each panel that moves, unless it's still `pending`, has pulled along all that isn't `held`.
spec fn is_closed(
  crease: Crease,
  held: [Panel],
  panels: [Panel],
  moves: [Bool],
  pending: [Panel],
) -> Bool {
  moves.size == panels.size and every i in 0..panels.size {
    every j in 0..panels.size {
      if moves[i] and pulls(crease, panels[i], panels[j]) {
        moves[j] or held.has(panels[j]) or pending.has(panels[i])
      }
    }
  }
}

spec fn distance(a: Panel, b: Panel) -> Int {
  max(a.column - b.column, b.column - a.column) + max(a.row - b.row, b.row - a.row)
}

// The two panels are in one row of the flat map for :x, or in one column for :y.
spec fn same_strip(axis: Axis, a: Panel, b: Panel) -> Bool {
  if axis is :x { a.row == b.row } else { a.column == b.column }
}

// `next` is the panel after `from` on the walk to `to`.
spec fn is_next_step(axis: Axis, from: Panel, next: Panel, to: Panel) -> Bool {
  if (axis is :x) == same_strip(axis, from, to) {
    next.column == step_toward(from.column, to.column) and next.row == from.row
  } else {
    next.column == from.column and next.row == step_toward(from.row, to.row)
  }
}

proof fn has_next_step(axis: Axis, panels: [Panel], from: Panel, to: Panel) {
  require is_one_sheet(panels), panels.has(from), panels.has(to)
  claim any next in panels { is_next_step(axis, from, next, to) }
}

// A bundle has no empty column or row.
proof fn line_has_paper(axis: Axis, at: Int, panels: [Panel]) {
  require is_whole(panels), is_one_sheet(panels), has_distinct_layers(panels)
  claim if panels.any(panel => place(axis, panel) <= at)
      and panels.any(panel => place(axis, panel) >= at) {
    any panel in panels { place(axis, panel) == at }
  }

  if panels.first_where(panel => place(axis, panel) <= at) is some(from)
      and panels.first_where(panel => place(axis, panel) >= at) is some(to) {
    walk_crosses_line(axis, at, panels, from, to)
  }
}

proof fn walk_crosses_line(axis: Axis, at: Int, panels: [Panel], from: Panel, to: Panel) {
  require is_whole(panels), is_one_sheet(panels), has_distinct_layers(panels)
  require panels.has(from), panels.has(to), place(axis, from) <= at <= place(axis, to)
  claim any panel in panels { place(axis, panel) == at }
  decreases distance(from, to)

  if place(axis, from) < at
      and panels.first_where(panel => is_next_step(axis, from, panel, to)) is some(next) {
    walk_crosses_line(axis, at, panels, next, to)
  }
}

// The flap has all of the pile that `anchor` is in, beside the crease, and all that this pulls.
spec fn has_whole_pile(crease: Crease, panels: [Panel], moves: [Bool], anchor: Panel) -> Bool {
  is_closed(crease, [], panels, moves, [])
    and panels.has(anchor)
    and along(crease, anchor).at == crease.at
    and every i in 0..panels.size {
      if same_pile(panels[i], anchor) { moves[i] }
    }
}

// Such a flap reaches every panel that's behind the crease.
proof fn flap_reaches(crease: Crease, panels: [Panel], moves: [Bool], anchor: Panel, index: Int) {
  require is_whole(panels), is_one_sheet(panels), has_distinct_layers(panels)
  require has_whole_pile(crease, panels, moves, anchor), 0 <= index < panels.size
  claim if same_strip(crease.direction.axis, panels[index], anchor) {
    across(crease, panels[index]) == across(crease, anchor)
  }

  claim if is_behind(crease, panels[index]) { moves[index] }
  decreases distance(panels[index], anchor)

  (axis, from) = (crease.direction.axis, panels[index])
  has_next_step(axis, panels, from, anchor)
  if from != anchor
      and panels.find_where(panel => is_next_step(axis, from, panel, anchor)) is some(next) {
    prove is_untorn(from, panels[next]) and is_untorn(panels[next], from)
    flap_reaches(crease, panels, moves, anchor, next)

    // The walk never crosses the crease, so each panel on it is pulled along by the next.
    prove if is_behind(crease, from) and not same_pile(from, anchor) {
      is_behind(crease, panels[next]) and pulls(crease, panels[next], from)
    }
  }
}

proof fn whole_flap_can_swing(
  crease: Crease,
  way: Way,
  panels: [Panel],
  moves: [Bool],
  anchor: Panel,
) {
  require is_whole(panels), is_one_sheet(panels), has_distinct_layers(panels)
  require has_whole_pile(crease, panels, moves, anchor), is_flap_behind(crease, panels, moves, [])
  claim can_swing(crease, way, panels, moves)

  prove every i in 0..panels.size { moves[i] == is_behind(crease, panels[i]) } by {
    flap_reaches(crease, panels, moves, anchor, i)
  }
}

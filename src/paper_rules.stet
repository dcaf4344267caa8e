// What it means for folded paper to be whole and not to pass through itself. These definitions are
// only for claims, and share nothing with the code that folds.
part of paper

spec fn same_pile(a: Panel, b: Panel) -> Bool { a.x.at == b.x.at and a.y.at == b.y.at }

spec fn same_panel(a: Panel, b: Panel) -> Bool { a.column == b.column and a.row == b.row }

// On the flat map, b is next after a in its row, or in its column.
spec fn next_in_row(a: Panel, b: Panel) -> Bool { b.row == a.row and b.column == a.column + 1 }
spec fn next_in_column(a: Panel, b: Panel) -> Bool { b.column == a.column and b.row == a.row + 1 }

// The paper runs from span a into span b. Either it's folded back, or it goes on flat and level.
spec fn runs_on(a: Span, b: Span, is_level: Bool) -> Bool {
  if a.is_mirrored != b.is_mirrored { return b.at == a.at }
  is_level and b.at == a.at + if a.is_mirrored { -1 } else { 1 }
}

// If a comes just before b on the flat map, they still meet along the whole of their shared edge.
spec fn is_untorn(a: Panel, b: Panel) -> Bool {
  if next_in_row(a, b) {
    return a.y == b.y and runs_on(a.x, b.x, a.height == b.height)
  }

  if next_in_column(a, b) {
    return a.x == b.x and runs_on(a.y, b.y, a.height == b.height)
  }

  true
}

spec fn are_apart(a: Panel, b: Panel) -> Bool {
  not same_panel(a, b) and (not same_pile(a, b) or a.height != b.height)
}

// The side of a's pile at which the paper goes on to b.
spec fn side_toward(a: Panel, b: Panel) -> Direction? {
  if next_in_row(a, b) {
    return if a.x.is_mirrored { :left } else { :right }
  }

  if next_in_row(b, a) {
    return if a.x.is_mirrored { :right } else { :left }
  }

  if next_in_column(a, b) {
    return if a.y.is_mirrored { :up } else { :down }
  }

  if next_in_column(b, a) {
    return if a.y.is_mirrored { :down } else { :up }
  }

  none
}

spec fn lies_between(low: Panel, middle: Panel, high: Panel) -> Bool {
  same_pile(low, middle) and same_pile(low, high) and low.height < middle.height < high.height
}

// The fold from `low` round to `high` closes one side of a pocket. `inner` is in that pocket, and
// its paper goes out through that side, to `outer`.
spec fn pierces(low: Panel, high: Panel, inner: Panel, outer: Panel) -> Bool {
  side_toward(low, high) is not none
    and side_toward(inner, outer) == side_toward(low, high)
    and lies_between(low, inner, high)
    and not lies_between(low, outer, high)
}

spec fn is_whole(panels: [Panel]) -> Bool {
  every a in panels {
    every b in panels { is_untorn(a, b) }
  }
}

spec fn has_panel(panels: [Panel], column: Int, row: Int) -> Bool {
  any panel in panels { panel.column == column and panel.row == row }
}

// No panel is missing. On the flat map, there's paper a step from any panel toward any other.
spec fn is_one_sheet(panels: [Panel]) -> Bool {
  opaque
  every a in panels {
    every b in panels {
      has_panel(panels, step_toward(a.column, b.column), a.row)
        and has_panel(panels, a.column, step_toward(a.row, b.row))
    }
  }
}

spec fn step_toward(from: Int, to: Int) -> Int {
  if from < to { from + 1 } else if from > to { from - 1 } else { from }
}

spec fn has_distinct_layers(panels: [Panel]) -> Bool {
  every i in 0..panels.size {
    every j in 0..panels.size { i == j or are_apart(panels[i], panels[j]) }
  }
}

spec fn has_no_crossing(panels: [Panel]) -> Bool {
  every a in panels {
    every b in panels {
      every c in panels {
        every d in panels { not pierces(a, b, c, d) }
      }
    }
  }
}

spec fn has_same_panels(before: [Panel], after: [Panel]) -> Bool {
  after.size == before.size and every i in 0..before.size { same_panel(before[i], after[i]) }
}

// No panel went through another on its way. Each that moved left from outside all that stayed in
// its pile, and landed outside them too, where outside is above for :over and below for :under.
spec fn moved_from_outside(way: Way, before: [Panel], after: [Panel]) -> Bool {
  after.size == before.size and every i in 0..before.size {
    every j in 0..before.size {
      if after[i] != before[i] and after[j] == before[j] {
        is_outside(way, before[i], before[j]) and is_outside(way, after[i], after[j])
      }
    }
  }
}

spec fn is_outside(way: Way, a: Panel, b: Panel) -> Bool {
  not same_pile(a, b) or if way is :over { a.height > b.height } else { a.height < b.height }
}

// Why a fold that passes the tests in `Stack.swung` leaves the paper whole and uncrossed.
part of paper

// The part of a flap that has been found so far is all behind the crease.
spec fn is_flap_behind(crease: Crease, panels: [Panel], moves: [Bool], pending: [Panel]) -> Bool {
  moves.size == panels.size
    and (every i in 0..panels.size {
      if moves[i] { is_behind(crease, panels[i]) }
    })
    and every panel in pending { panels.has(panel) and is_behind(crease, panel) }
}

spec fn lifts_and_holds(lifted: [Panel], held: [Panel], panels: [Panel], moves: [Bool]) -> Bool {
  moves.size == panels.size and every i in 0..panels.size {
    if lifted.has(panels[i]) { moves[i] } else if held.has(panels[i]) { not moves[i] }
  }
}

// What a fold does to one panel.
data Step { before: Panel, moves: Bool, after: Panel }

// What all of a fold's steps have in common.
data Motion { crease: Crease, way: Way, outer_height: Int }

spec fn follows(motion: Motion, step: Step) -> Bool {
  (before, after, outer) = (step.before, step.after, motion.outer_height)
  is_inside = if motion.way is :over { before.height <= outer } else { before.height >= outer }
  is_inside
    and if step.moves {
      is_behind(motion.crease, before)
        and is_mirror_image(motion.crease, before, after)
        and after.height + before.height == 2 * outer + if motion.way is :over { 1 } else { -1 }
    } else {
      after == before
    }
}

// `moved` can leave `still` behind: only flat paper on the crease joins them, and it isn't covered.
spec fn can_part(crease: Crease, way: Way, moved: Panel, still: Panel) -> Bool {
  if same_pile(moved, still) {
    return side_toward(moved, still) is none
      and if way is :over { still.height <= moved.height } else { still.height >= moved.height }
  }

  side_toward(moved, still) is none
    or (side_toward(moved, still) == crease.direction and along(crease, moved).at == crease.at)
}

spec fn can_swing(crease: Crease, way: Way, panels: [Panel], moves: [Bool]) -> Bool {
  moves.size == panels.size and every i in 0..panels.size {
    every j in 0..panels.size {
      if moves[i] and not moves[j] { can_part(crease, way, panels[i], panels[j]) }
    }
  }
}

// All that's known about two panels in a fold, in either order.
spec fn is_sound_pair(motion: Motion, a: Step, b: Step) -> Bool {
  follows(motion, a)
    and follows(motion, b)
    and is_untorn(a.before, b.before)
    and is_untorn(b.before, a.before)
    and (a == b or are_apart(a.before, b.before))
    and (if a.moves and not b.moves { can_part(motion.crease, motion.way, a.before, b.before) })
    and (if b.moves and not a.moves { can_part(motion.crease, motion.way, b.before, a.before) })
}

proof fn pair_stays_whole(motion: Motion, a: Step, b: Step) {
  require is_sound_pair(motion, a, b)
  claim is_untorn(a.after, b.after)
  claim if are_apart(a.before, b.before) { are_apart(a.after, b.after) }
}

// Neither hinge pierces the other, whichever of its panels is uppermost.
spec fn are_clear(a: Panel, b: Panel, c: Panel, d: Panel) -> Bool {
  not pierces(a, b, c, d)
    and not pierces(b, a, c, d)
    and not pierces(a, b, d, c)
    and not pierces(b, a, d, c)
    and not pierces(c, d, a, b)
    and not pierces(d, c, a, b)
    and not pierces(c, d, b, a)
    and not pierces(d, c, b, a)
}

proof fn hinges_stay_clear(motion: Motion, a: Step, b: Step, c: Step, d: Step) {
  require is_sound_pair(motion, a, b), is_sound_pair(motion, c, d)
  require is_sound_pair(motion, a, c), is_sound_pair(motion, a, d)
  require is_sound_pair(motion, b, c), is_sound_pair(motion, b, d)
  require are_clear(a.before, b.before, c.before, d.before)
  claim not pierces(a.after, b.after, c.after, d.after)

  // The hard cases are those in which this very fold bends the hinge from a to b.
  prove if a.moves and not b.moves { not pierces(a.after, b.after, c.after, d.after) }
  prove if b.moves and not a.moves { not pierces(a.after, b.after, c.after, d.after) }
}

spec fn step_at(before: [Panel], moves: [Bool], after: [Panel], index: Int) -> Step {
  Step { before: before[index], moves: moves[index], after: after[index] }
}

proof fn fold_keeps_rules(motion: Motion, before: [Panel], moves: [Bool], after: [Panel]) {
  require moves.size == before.size, after.size == before.size
  require is_whole(before), has_distinct_layers(before), has_no_crossing(before)
  require every i in 0..before.size { follows(motion, step_at(before, moves, after, i)) }
  require can_swing(motion.crease, motion.way, before, moves)
  claim is_whole(after), has_distinct_layers(after), has_no_crossing(after)

  spec steps = range_list(0, before.size).map(i => step_at(before, moves, after, i))
  prove every i in 0..steps.size {
    every j in 0..steps.size { is_sound_pair(motion, steps[i], steps[j]) }
  }

  prove every i in 0..steps.size {
    every j in 0..steps.size {
      is_untorn(after[i], after[j]) and (i == j or are_apart(after[i], after[j]))
    }
  } by {
    pair_stays_whole(motion, steps[i], steps[j])
  }

  prove every i in 0..steps.size {
    every j in 0..steps.size {
      every k in 0..steps.size {
        every l in 0..steps.size { not pierces(after[i], after[j], after[k], after[l]) }
      }
    }
  } by {
    hinges_stay_clear(motion, steps[i], steps[j], steps[k], steps[l])
  }
}

proof fn rectangle_is_one_sheet(panels: [Panel], columns: Int, rows: Int) {
  require columns >= 1, rows >= 1, panels.size == columns * rows
  require every i, panel in panels { panel.column == i % columns and panel.row == i / columns }
  claim is_one_sheet(panels)

  prove every column in 0..columns {
    every row in 0..rows { has_panel(panels, column, row) }
  } by {
    prove panels[row * columns + column].row == row
  }
}

proof fn stays_one_sheet(before: [Panel], after: [Panel]) {
  require is_one_sheet(before), has_same_panels(before, after)
  claim is_one_sheet(after)

  prove every i in 0..before.size { has_panel(after, before[i].column, before[i].row) }
}

// What it means for a fold to be the one that a player asked for. These definitions are only for
// claims.
part of paper

spec fn place(axis: Axis, panel: Panel) -> Int {
  if axis is :x { panel.x.at } else { panel.y.at }
}

// The fold's line and the next one in its direction are both in a bundle of this extent.
spec fn has_crease(fold: Fold, extent: Int) -> Bool {
  next = fold.line + if fold.direction.is_forward { 1 } else { -1 }
  0 <= fold.line < extent and 0 <= next < extent
}

// Where the panel lies along the crease's axis.
spec fn along(crease: Crease, panel: Panel) -> Span {
  if crease.direction.axis is :x { panel.x } else { panel.y }
}

spec fn across(crease: Crease, panel: Panel) -> Span {
  if crease.direction.axis is :x { panel.y } else { panel.x }
}

// The panel is on the side of the crease that a flap starts from.
spec fn is_behind(crease: Crease, panel: Panel) -> Bool {
  at = along(crease, panel).at
  if crease.direction.is_forward { at <= crease.at } else { at >= crease.at }
}

// `after` is `before`, mirrored in the crease and turned over.
spec fn is_mirror_image(crease: Crease, before: Panel, after: Panel) -> Bool {
  (was, now) = (along(crease, before), along(crease, after))
  same_panel(before, after)
    and across(crease, after) == across(crease, before)
    and now.is_mirrored != was.is_mirrored
    and now.at + was.at == 2 * crease.at + if crease.direction.is_forward { 1 } else { -1 }
}

// Whatever moved came from behind the crease, and turned about it as one flap, so that its layers
// are now in the opposite order.
spec fn turned_about(crease: Crease, before: [Panel], after: [Panel]) -> Bool {
  after.size == before.size and every i in 0..before.size {
    if after[i] != before[i] {
      is_behind(crease, before[i])
        and is_mirror_image(crease, before[i], after[i])
        and every j in 0..before.size {
          if after[j] != before[j] and before[i].height < before[j].height {
            after[i].height > after[j].height
          }
        }
    }
  }
}

// `pile` has all the layers of one pile, from the top for :over and from the bottom for :under.
spec fn is_pile_from(way: Way, panels: [Panel], pile: [Panel]) -> Bool {
  (every j in 0..pile.size {
    every i in 0..j {
      same_pile(pile[i], pile[j]) and is_outside(way, pile[i], pile[j])
    }
  })
    and every layer in pile {
      every panel in panels {
        if same_pile(panel, layer) { pile.has(panel) }
      }
    }
}

// Of this pile, which is listed from the top down, the layers that the fold names moved and the
// rest stayed. It names at least one.
spec fn took_layers(fold: Fold, pile: [Panel], before: [Panel], after: [Panel]) -> Bool {
  layers = fold.layers else pile.size
  1 <= layers <= pile.size and after.size == before.size and every depth in 0..pile.size {
    every i in 0..before.size {
      if before[i] == pile[depth] {
        (after[i] != before[i])
          == if fold.way is :over { depth < layers } else { depth >= pile.size - layers }
      }
    }
  }
}

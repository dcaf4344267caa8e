# Notes

## Open questions
SPEC.md is a short brief. These choices shape the game most, and the owner may want others.

- **May a fold open a crease that's already folded?** Here it may not, though real paper would
  allow it. It would be a way to undo a fold without paying the price.
- **When is the bundle finished?** When it's one panel wide and one panel tall. The fold that
  finishes it can't be undone.
- **Does a journey stay completed if a later fold parts its towns?** No. Only the finished bundle
  is scored.
- **What's the price of unfolding?** One point. Each player may do it twice in a game, so that
  nobody can keep a game going for ever.

## Rules that must always hold
1. The paper never tears.
2. The paper never passes through itself.
3. A journey scores only if its two towns are face to face, with no layer between them.
4. Unfolding gives back exactly the stack from before the last fold, and is always paid for.
5. Nobody sees my journeys until the game is over.
6. Nobody moves out of turn, and a move that's refused changes nothing.
7. Every game can be finished, and my journeys could all be completed in one bundle.

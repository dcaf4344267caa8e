# Folding the Road Map

A board game for one to four players, on a TCP server. You take turns folding one paper map, which
has a town on each side of every panel. Each of you holds secret journeys, and tries to press their
two towns face to face.

## Running it

    stet build
    tmp/main --listen 127.0.0.1:9000

Each player connects with any line client, such as `nc 127.0.0.1 9000`, and types
`join kitchen NAME`. When everyone is there, one of them types `start`. Games are kept only in
memory, and the connection isn't encrypted.

## Playing

After `start pocket` and `fold B right`, a player sees something like this:

               A        B
           +--(2)---+--(2)---+
    1  top |Nook    |Marsh*3 |
     under |Oak     |Pine    |
           +--(2)---+--(2)---+
    2  top |Nairn*3 |Mead    |
     under |Oban*2  |Perth   |
           +--(2)---+--(2)---+
    3  top |Newby   |Milton  |
     under |Olney*2 |Peel    |
           +--------+--------+
    Your journeys:
      *1 Brook to Cove     2 points  TOUCHING
      *2 Oban to Olney     2 points  A2 under, A3 under
      *3 Marsh to Nairn    3 points  B1 top, A2 top
      *4 Amble to Dover    3 points  TOUCHING

Each pile shows the town on its top and the town on its underside, with its number of layers in the
border above. Columns and rows are named afresh after each fold, from the bundle's top left corner.

| Command | What it does |
|-|-|
| `join TABLE NAME` | Sits you down at a table, which is set up if it's new |
| `start`, `start pocket`, `start atlas` | Begins a game on a map of 6×4, 4×3 or 8×6 panels |
| `fold B right` | Folds columns A to B over to the right. Columns go `left` or `right` |
| `fold 3 up` | Folds row 3 and all below it upward. Rows go `up` or `down` |
| `fold B right under` | Folds them underneath, so that the undersides meet |
| `fold B left 1` | Folds just the top layer, or with `under 1` the bottom one. Layers are counted in that column's thickest pile, and the paper attached to them goes along |
| `unfold` | Undoes the last fold |
| `try B right` | Shows you alone what a fold would do |
| `folds`, `look`, `pile B2`, `map` | Show the possible folds, the stack, one pile's layers, and the flat map |
| `help`, `leave`, `quit` | List the commands, leave the table, and disconnect |

- A turn is a fold or an unfold. A fold is refused if it would tear the paper, pass it through
  itself, or open an earlier fold. A refusal doesn't cost you the turn.
- An unfold costs a point, and you have two in each round. The next fold may not recreate the same
  set of touching towns.
- A round ends when the map is a single pile. A journey then scores 2, 3 or 5 points, by its length,
  if its towns are face to face with no layer between.
- Each player leads one round, with a fresh map and fresh journeys. The highest total wins.
- Your journeys can always all be completed together, so a game alone is a puzzle.

## What's proved

- The paper never tears: panels that are neighbors on the flat map always meet along their edge.
- The paper never passes through itself. No two panels share a layer of a pile, no paper pierces a
  fold, and a flap always leaves from the outside of its piles and lands on the outside.
- A journey counts as completed exactly when its towns are face to face with no layer between.
- Unfolding gives back exactly the previous stack, and is counted against the player who did it.
- Within a round, only the seat whose turn it is can move, and a refused move changes nothing.

## What's only tested

- That every fold which real paper allows is accepted, unless it opens an earlier one. The folds are
  compared with a separate, slow model of paper.
- That nobody is sent another player's journeys before the round ends.
- That every hand can be completed, that there's always a move, and that every round ends.
- Telling when the bundle is finished, and adding up points, unfolds and totals.
- Reading commands, drawing the board, matching connections to seats, and players who race, stall
  or drop out. test/run.stet plays 25 full tables at once against the built server.

## The code

| In src/ | |
|-|-|
| paper | Panels and folds. paper_rules says what whole paper is, and paper_proof why folds keep it so |
| towns, journeys | The towns and which of them touch; the maps and the dealing |
| round, game | Turns, unfolds and scores; rounds and totals |
| command, board, narration | What players type, and what they read |
| lobby, talk, main | Tables and outboxes; one connection; the listener |

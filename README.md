# Folding the Road Map

A board game for one to four players, on a TCP server. You take turns folding one paper map, which
has a town on each side of every panel. Each of you holds secret journeys, and tries to press their
two towns face to face.

## Running it

    stet build
    tmp/main --listen 127.0.0.1:9000

Each player connects with any line client, such as `nc 127.0.0.1 9000`, and types
`join kitchen NAME`. When everyone is there, one of them types `start`. Games are kept only in
memory, and the connection isn't encrypted.

A table is cleared, and everyone at it is disconnected, once none of its players has sent a line for
an hour. `--table-timeout SECONDS`, from 1 to 86400, replaces the hour. For that, and for a turn's
clock, a line counts once it has reached the server, however late it's answered.

## Playing

After `start pocket` and `fold B right`, a player sees something like this:

               A        B
           +--(2)---+--(2)---+
    1  top |Nook    |Marsh*3 |
     under |Oak     |Pine    |
           +--(2)---+--(2)---+
    2  top |Nairn*3 |Mead    |
     under |Oban*2  |Perth   |
           +--(2)---+--(2)---+
    3  top |Newby   |Milton  |
     under |Olney*2 |Peel    |
           +--------+--------+
    Your journeys:
      *1 Brook to Cove     2 points  TOUCHING
      *2 Oban to Olney     2 points  A2 under, A3 under
      *3 Marsh to Nairn    3 points  B1 top, A2 top
      *4 Amble to Dover    3 points  TOUCHING

Each pile shows the town on its top and the town on its underside, with its number of layers in the
border above. Columns and rows are named afresh after each fold, from the bundle's top left corner.

| Command | What it does |
|-|-|
| `join TABLE NAME` | Sits you down at a table, which is set up if it's new |
| `join TABLE NAME PASSWORD` | The same for a private table, which seats only those who give its password, of 8 to 16 letters, digits, `-` or `_`. A table stays private or open, as it was set up, until it's empty |
| `start`, `start pocket`, `start atlas` | Begins a game on a map of 6×4, 4×3 or 8×6 panels |
| `start 60`, `start atlas 60` | The same, with a limit for each turn of 1 to 3600 seconds. It's 300 unless given |
| `rejoin TABLE KEY` | Takes your seat back, even at a private table, with the key that you were sent at the start |
| `say MESSAGE` | Sends "NAME says: MESSAGE" to everyone at your table, at any time |
| `time` | Shows how long is left of this turn |
| `fold B right` | Folds columns A to B over to the right. Columns go `left` or `right` |
| `fold 3 up` | Folds row 3 and all below it upward. Rows go `up` or `down` |
| `fold B right under` | Folds them underneath, so that the undersides meet |
| `fold B left 1` | Folds just the top layer, or with `under 1` the bottom one. Layers are counted in that column's thickest pile, and the paper attached to them goes along |
| `unfold` | Undoes the last fold |
| `try B right` | Shows you alone what a fold would do |
| `folds`, `look`, `pile B2`, `map` | Show the possible folds, the stack, one pile's layers, and the flat map |
| `help`, `leave`, `quit` | List the commands, leave the table, and leave and disconnect |

- A turn is a fold or an unfold. A fold is refused if it would tear the paper, pass it through
  itself, or open an earlier fold. A refusal doesn't cost you the turn.
- An unfold costs a point, and you have two in each round. The next fold may not recreate the same
  set of touching towns.
- A round ends when the map is a single pile. A journey then scores 2, 3 or 5 points, by its length,
  if its towns are face to face with no layer between.
- Each player leads one round, with a fresh map and fresh journeys. The highest total wins.
  A leader who leaves before folding takes their round with them, so that can end the game.
- Your journeys can always all be completed together, so a game alone is a puzzle.
- If you run out of time, the server plays the first fold that `folds` lists, as yours and at no
  cost. If you miss your next turn too, you leave the table. With a limit of 60 or more, you're
  warned when 30 seconds are left. A player who's alone in a game has no clock.
- For three seconds after the server folds for you, or half the turn's limit if that's less, your
  folds and unfolds are refused, in case they were meant for the bundle as it was. Your other
  commands, and the clock, go on as usual.
- If your connection ends during a game, other than by `quit`, your seat is held and you're shown as
  away. Your clock still runs, unless everyone is away. You're scored as usual, and leave the table
  once the game is over. If you rejoin while your old connection is open, it's closed.
- At most 1,000 tables are held with everyone away. Each counts against the address of its last
  player to drop. When there would be 1,001, the address with the most loses its most recently
  deserted one, which ends as if its players had left. If addresses tie, the most recently deserted
  of all their tables ends.
- A message is 1 to 200 printable ASCII characters, without the spaces at its ends. A seat may pass
  on five in any ten seconds, and refused ones don't count. Messages aren't kept for anyone who's
  away or sits down later. One is refused if it has the table's password in it, or would give anyone
  a key that isn't theirs.

## Limits

- Anyone can disturb an open table, by starting a game there or by joining and leaving over and over.
- Guesses at a password or a key aren't limited, so a password made of common words or only digits
  can still be guessed. A key is one of 36¹², or about 5 × 10¹⁸.
- A password is looked for even inside a message's words, so a common word gets in the way of talk.
  Nothing stops a player from spelling out a password or a key, or from telling another table's
  password.
- Players who share an address, as behind a proxy, share its held tables, so one of them can use up
  all 1,000 for the rest. Someone with 1,000 addresses, as is easy with IPv6, can do that to
  everyone.
- Someone who keeps typing keeps their seat between games, or in a game alone. A player whose
  opponents are all away can restart their own clock by dropping out and coming back.
- A busy server can be late to answer, to run a clock and to clear a table. Dealing a round holds up
  the whole server, for about 5 ms a player on the atlas map, so 40 full atlas tables that deal in
  the same moment can make it a second late. A turn's time runs even while its news is held up.
- The clock doesn't wait for a player who's slow to take their replies, or for a move that's behind
  over 256 KB of their own lines. Neither it nor the table's timeout waits for a `rejoin` that a
  busy server has yet to read.
- A player can make the clock late by sending many slow lines ahead of a move. With 256 KB of
  `folds` on the atlas map, that's about 40 seconds.

## What's proved

Three gaps apply to all of these rules.

- The proofs start from a command that has been read, and stop at a reply that's ready to send.
  Reading what players type, finding their table, telling the time, and delivering what they're sent
  are only tested. So is most of the wording, including the board and the result.
- The rules of play are proved for what a table does with a move, a departure, a drop or a message.
  That the rest of the server leaves its game alone is only tested. A game does end unfinished if
  its table is cleared for being quiet, or can't be held (see Limits).
- The proofs don't rule out a panic. One would end a connection and leave its command undone, or put
  off the clearing of quiet tables or one table's clock.

### The paper

- **The paper never tears.** Panels that are neighbors on the flat map always meet along their edge.
- **The paper never passes through itself.** No two panels share a layer of a pile, no paper pierces
  a fold, and a flap always leaves from the outside of its piles and lands on the outside.
- **A fold is the one that was asked for.** All that moves is turned over about the crease that was
  named. In the thickest pile of that column or row, just the layers that were named move.
- **The paper always allows a fold of all the layers,** at any crease inside the bundle. That it
  allows every possible fold of fewer layers is only tested.
- **A journey is completed** exactly when its towns are face to face with no layer between.
- **Unfolding gives back exactly the previous stack,** and is counted against the player who did it.

### The game

- **Only the player whose turn it is can move,** and a refused move changes nothing.
- **A move is accepted exactly when the rules allow it.** For a fold, the paper has to allow it, and
  it mustn't recreate the set of touching towns that was just undone. That the set misses no pair is
  only tested. For an unfold, there has to be a fold to undo, and the player must have an unfold
  left. Either is refused just after the server has folded for that player.
- **A round goes into the totals once,** with the fold that finishes it. Each player gets the points
  of their completed journeys, less one for each unfold, and the best totals win. What a journey is
  worth is only tested.
- **Nobody leads twice,** whoever leaves, and nobody wins until everyone who's still in the game has
  led.
- **When a player leaves,** the others keep their own journeys, unfolds and totals, and the paper
  stays as it was. The turn passes on only if it was the leaver's. The game ends only if nobody is
  left, or the leaver was to lead the last round and hadn't yet folded.
- **All the journeys in a hand can be completed together.** They all touch in one finished bundle.
  That dealing ends, and gives each player a full hand for the right map, is only tested.
- **Journeys are secret.** Until the fold that finishes the bundle, the others' journeys make no
  difference to your view, the answers to your questions, the news of moves and of players coming
  and going, the server's folds, what becomes of a message, or why a move or a question is refused.
  Your views and answers are addressed only to you. It's only tested that each hand is drawn
  separately at random, and that nothing is given away by the replies to `join` and `start`, or by a
  round's result about the next round. Nothing checks how long a reply takes.

### Seats

- **A password has 8 to 16 characters.** That every such password is accepted is only tested.
- **Your commands act only for you.** That a connection has just one seat at a table is checked on
  every `join` and `rejoin`.
- **Only its password joins a private table,** and a table's password never changes. Anyone else who
  tries gets the same refusal whatever is going on there, and the table isn't told. With the
  password, you're seated exactly when there's no game, a seat is free and nobody has your name.
  It's only tested that a new table gets its founder's password, and that a stranger's other
  commands send the table nothing.
- **Only a seat's key takes it back,** and only during a game. The old connection then loses the
  seat. Every wrong key gets the same refusal, and the table isn't told. That keys are random and
  new in each game, and that the old connection is closed, are only tested.
- **The server tells a key only to its player.** That doesn't cover what players type. Finding a key
  or the table's password in a message is only tested, and neither is looked for in a name.
- **Dropping out and coming back change nothing in the game,** nor the order of play. The clock
  restarts only for a return when everyone was away. It's only tested that a lost connection's seat
  is held, and that away players leave after the result.
- **The table that's chosen to make room** is the most recently deserted of those whose addresses
  have the most. It's only tested that each held table is counted, against the right address and in
  the right order, and that the chosen one ends just when there would be 1,001.

### Time and talk

- **The clock never ends a turn before its deadline,** and does nothing for a player who's alone or
  while everyone is away. The start, each move and the mover's leaving give the next turn its whole
  limit.
- **A move just after the server's fold is never played.** That lasts for three seconds, or half the
  turn's limit if that's less, even if the turn comes round again.
- **Neither the clock nor the check for quiet tables runs ahead of a table's players.** Each goes
  only as far as the time that all of their connections have said they've caught up to. It's only
  tested that a connection says so when it has, and no sooner. So it's only tested that a busy
  server never replaces a move that came in time, nor clears a table whose players are typing.
- **A turn that runs out gets one fold from the server,** unless its player missed their last turn
  too, or their own move gets in first. It's only tested that the clock acts within a second, which
  fold it plays, and that a second miss unseats the player.
- **A message is addressed only to those at its speaker's table** who aren't away, as one printable
  line under the speaker's own name.
- **Talking changes nothing in the game or the clock,** or in anyone else's seat.
- **A seat's count of messages allows no more than five in ten seconds,** and refuses one only when
  it would be the sixth. It's only tested that each message is added to the seat's count, and that
  one refused for another reason isn't. Leaving and joining again starts a new count.
- **The check for a quiet table clears it** exactly when the last line noted for it is too old, and
  removes no other table. It's only tested that the right lines are noted, that "too old" means the
  table timeout, and that every table is checked on time.

## What's only tested

Besides what's named above:

- That every fold which real paper allows is accepted, unless it opens an earlier one, and that
  `folds` lists it. The folds are compared with a separate, slow model of paper, on all three maps.
- That there's always a move, even just after an unfold, and that every round ends, on all three maps.
- Secrecy from the line that's typed to the outbox. The same game is played with different journeys
  for the others, and every byte that one player is sent is compared.
- That news goes to everyone at a table and nobody else, against a model of who sits where.
- That a private table's players are sent the same bytes with a stranger about as without.
- That no reply shows a table's password, and no message at that table carries it. Once one is read,
  the compiler lets no other module print it.
- That each table goes an hour after its players' last line, against a model. test/quiet.stet times
  100 tables at once on the built server.
- All that four players are told as they move, stall, drop out and come back, against a model of the
  clock. On the built server, test/clocks.stet times 100 clocks at once.
- Which held table ends, against a model with three addresses. test/held.stet deserts up to 2,001
  tables on the built server, from one address and from two.
- Clocks and quiet tables on a busy server, with connections held up for as much as 8 seconds at
  each wait. test/busy.stet plays on the built server while 2,500 connections deal atlas games at
  once.
- Reading commands, drawing the board, and players who race, stall or drop out. test/run.stet plays
  25 full tables at once against the built server, and test/chat.stet has 50 talk at once.

It's checked at run time that a client who joins a table isn't at it already, that a seated
client is among its members, that a deserted table has a player who dropped, and that the server has
a fold to play, which is accepted.

## The code

| In src/ | |
|-|-|
| paper | Panels and folds |
| paper_rules, paper_proof | What whole paper is, and why folds keep it so |
| fold_rules, flap_proof | What a fold has to do, and why all of the layers can always be folded |
| towns, journeys | The towns and which of them touch; the maps and the dealing |
| round, game | Turns, unfolds and scores; rounds and totals |
| seating, secrecy | One table's seats and game; the proof that it keeps journeys secret |
| seat_key, turn_clock | The key that takes a seat back; the time that's left of a turn |
| held_tables | Which table ends when too many are held |
| chat | What a message may hold, and how often a seat may send one |
| command, password, board, narration | What players type, and what they read |
| lobby, talk, sending, main | All the tables, and outboxes; one connection; writing to it; the listener |

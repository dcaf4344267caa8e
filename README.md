# Folding the Road Map

This is a server for a board game that one to four people play by typing lines over TCP. You take
turns folding one paper map, which has a town on each side of every panel. Each of you holds secret
journeys, which are pairs of towns. When the map has been folded into a single pile, you score for
each journey whose two towns are face to face.

## Your first game

You can play alone. Build the server and start it:

    stet build
    tmp/main --listen 127.0.0.1:9000

In a second terminal, connect with any line client, such as `nc 127.0.0.1 9000`. If you have none,
this does the same:

    bash -c 'exec 3<>/dev/tcp/127.0.0.1/9000; cat <&3 & cat >&3'

The server welcomes you. Type these two lines, to sit down at a table and start a game on the
smallest map:

    join kitchen ann
    start pocket

Your key and your four journeys are random, so the `*` marks, the score and the lines about journeys
will differ from these. The map, and all else that's shown here, is always the same.

    ann sits down. At kitchen: ann.
    ann starts a game on the pocket map.
    Your key is 10169mhrrfdk. If you're cut off, type: rejoin kitchen 10169mhrrfdk

    Round 1 of 1
      ann: 0 points, 2 unfolds left
               A        B        C        D
           +--------+--------+--------+--------+
    1  top |Ashby*4 |Brook   |Cove    |Dale*3  |
     under |Marsh*2 |Nook*2  |Oak     |Pine    |
           +--------+--------+--------+--------+
    2  top |Alder   |Barrow  |Corfe   |Denby   |
     under |Mead*1  |Nairn*1 |Oban    |Perth   |
           +--------+--------+--------+--------+
    3  top |Amble   |Birch   |Chalk   |Dover   |
     under |Milton*4|Newby   |Olney   |Peel*3  |
           +--------+--------+--------+--------+
    Your journeys:
      *1 Mead to Nairn     2 points  A2 under, B2 under
      *2 Marsh to Nook     2 points  A1 under, B1 under
      *3 Dale to Peel      3 points  D1 top, D3 under
      *4 Ashby to Milton   3 points  A1 top, A3 under
    Your turn.

Each box is a pile of paper, and shows the town on its top and the town on its underside. A town
that's on one of your journeys is marked with the journey's number. Now fold columns A and B over to
the right:

    fold B right

The server answers with the new stack:

    ann folds B right.

    Round 1 of 1
      ann: 0 points, 2 unfolds left
               A        B
           +--(2)---+--(2)---+
    1  top |Nook*2  |Marsh*2 |
     under |Oak     |Pine    |
           +--(2)---+--(2)---+
    2  top |Nairn*1 |Mead*1  |
     under |Oban    |Perth   |
           +--(2)---+--(2)---+
    3  top |Newby   |Milton*4|
     under |Olney   |Peel*3  |
           +--------+--------+
    Your journeys:
      *1 Mead to Nairn     2 points  B2 top, A2 top
      *2 Marsh to Nook     2 points  B1 top, A1 top
      *3 Dale to Peel      3 points  B1 inside, B3 under
      *4 Ashby to Milton   3 points  B1 inside, B3 top
    Your turn.

The number in the border above a pile is its number of layers. Columns and rows are named afresh
after each fold, from the bundle's top left corner. Three more folds make a single pile:

    fold A right
    fold 1 down
    fold 2 up

The last of them ends the game:

    ann folds 2 up.
    The bundle is finished.
               A
           +--(12)--+
    1  top |Peel    |
     under |Perth   |
           +--------+
    ann scores 4 points, for a total of 4:
      +2 Mead to Nairn
      +2 Marsh to Nook
       0 Dale to Peel, missed
       0 Ashby to Milton, missed
    Game over: ann wins, with 4 points.
    Type start to play again.

These folds took no notice of your journeys. Type `start pocket` to try for all four, with `folds`
to list your choices and `try` to see what one would do. To stop, type `quit`, and then press Ctrl-C
in each terminal.

To play with friends, have each of them connect and type `join kitchen NAME` before anyone types
`start`. For them to connect from other machines, give `--listen` an address that they can reach.

## Commands

| Command | What it does |
|-|-|
| `join TABLE NAME` | Sits you down at a table, which is set up if it's new |
| `join TABLE NAME PASSWORD` | The same for a private table, which seats only those who give its password, of 8 to 16 letters, digits, `-` or `_`. A table stays private or open, as it was set up, until it's empty |
| `start`, `start pocket`, `start atlas` | Begins a game on a map of 6×4, 4×3 or 8×6 panels |
| `start 60`, `start atlas 60` | The same, with a limit for each turn of 1 to 3600 seconds. It's 300 unless given |
| `rejoin TABLE KEY` | Takes your seat back, even at a private table, with the key that you were sent at the start |
| `say MESSAGE` | Sends "NAME says: MESSAGE" to everyone at your table, at any time |
| `time` | Shows how long is left of this turn |
| `fold B right` | Folds columns A to B over to the right. Columns go `left` or `right` |
| `fold 3 up` | Folds row 3 and all below it upward. Rows go `up` or `down` |
| `fold B right under` | Folds them underneath, so that the undersides meet |
| `fold B left 1` | Folds just the top layer, or with `under 1` the bottom one. Layers are counted in that column's thickest pile, and the paper attached to them goes along |
| `unfold` | Undoes the last fold |
| `try B right` | Shows you alone what a fold would do |
| `folds`, `look`, `pile B2`, `map` | Show the possible folds, the stack, one pile's layers, and the flat map |
| `help`, `leave`, `quit` | List the commands, leave the table, and leave and disconnect |

## Rules

- Anyone who knows a table's name, and its password if it has one, can join it between games. Anyone
  at the table can start a game.
- A turn is a fold or an unfold. A fold is refused if it would tear the paper, pass it through
  itself, or open an earlier fold. A refusal doesn't cost you the turn.
- An unfold costs a point, and you have two in each round. The next fold may not recreate the same
  set of touching towns.
- A round ends when the map is a single pile. A journey then scores 2, 3 or 5 points, by its length,
  if its towns are face to face with no layer between.
- Each player leads one round, with a fresh map and fresh journeys. The highest total wins.
  A leader who leaves before folding takes their round with them, so that can end the game.
- Your journeys can always all be completed together, so a game alone is a puzzle.
- If you run out of time, the server plays the first fold that `folds` lists, as yours and at no
  cost. If you miss your next turn too, you leave the table. With a limit of 60 or more, you're
  warned when 30 seconds are left. A player who's alone in a game has no clock.
- For three seconds after the server folds for you, or half the turn's limit if that's less, your
  folds and unfolds are refused, in case they were meant for the bundle as it was. Your other
  commands, and the clock, go on as usual.
- If your connection ends during a game, other than by `quit`, your seat is held and you're shown as
  away. Your clock still runs, unless everyone is away. You're scored as usual, and leave the table
  once the game is over. If you rejoin while your old connection is open, it's closed.
- A table where everyone is away is deserted, and at most 1,000 of those are kept. Each counts
  against the address of its last player to drop. When there would be 1,001, the address with the
  most loses its most recently deserted one, which ends as if its players had left. If addresses
  tie, the most recently deserted of all their tables ends.
- A message is 1 to 200 printable ASCII characters, without the spaces at its ends. A seat may pass
  on five in any ten seconds, and refused ones don't count. Messages aren't kept for anyone who's
  away or sits down later. One is refused if it has the table's password in it, or would give anyone
  a key that isn't theirs.
- A table is cleared, and everyone at it is disconnected, once none of its players has sent a line
  for an hour. Starting the server with `--table-timeout SECONDS`, from 1 to 86400, replaces the
  hour. For that, and for a turn's clock, a line counts once it has reached the server, however late
  it's answered.

## Limits

- Games are kept only in memory, and the connection isn't encrypted.
- Anyone can disturb an open table, by starting a game there or by joining and leaving over and
  over.
- Guesses at a password or a key aren't limited, so a password made of common words or only digits
  can still be guessed. A key is one of 36¹², or about 5 × 10¹⁸.
- A password is looked for even inside a message's words, so a common word gets in the way of talk.
  Nothing stops a player from spelling out a password or a key, or from telling another table's
  password.
- Deserted tables are counted by exact address. Players who share an address, as behind a proxy,
  share its count, so one of them can use up all 1,000 for the rest. Someone with 1,000 addresses,
  as is easy with IPv6, can do that to everyone.
- A lost key locks a deserted table until its timeout. The game there is still under way, so even a
  player with the password can't join.
- A turn that's as long as the table's timeout, as with `start 3600` by default, can end with the
  table cleared. The server's fold isn't a line, so somebody has to type during the turn to keep it.
- Someone who keeps typing keeps their seat between games, or in a game alone. A player whose
  opponents are all away can restart their own clock by dropping out and coming back.
- A busy server can be late to answer, to run a clock and to clear a table. Dealing a round holds up
  the whole server, for about 5 ms a player on the atlas map, so 40 full atlas tables that deal in
  the same moment can make it a second late. A turn's time runs even while its news is held up.
- The clock doesn't wait for a player who's slow to take their replies, or for a move that's behind
  over 256 KB of their own lines. Neither it nor the table's timeout waits for a `rejoin` that a
  busy server has yet to read.
- A player can make the clock late by sending many slow lines ahead of a move. With 256 KB of
  `folds` on the atlas map, that's about 20 seconds.

## What's proved and what's only tested

The compiler proves these for every game that could be played:

- The paper never tears or passes through itself, and unfolding gives back exactly the last stack.
- A journey is completed exactly when its towns are face to face, and each round is scored once.
- Nobody moves out of turn, and a refused move changes nothing.
- Until the bundle is finished, the others' journeys make no difference to your views, your answers
  or the news of moves.
- Only its password joins a private table, and only a seat's key takes that seat back.
- The clock never ends a turn early, and a message is addressed only to its speaker's table.

It's only tested that every game can be finished, that every fold which real paper allows is
accepted, and that the timers act on time. So is all that happens on the network.

Three gaps apply to every proof.

- The proofs start from a command that has been read, and stop at a reply that's ready to send.
  Reading what players type, finding their table, telling the time, and delivering what they're sent
  are only tested. So is most of the wording, including the board and the result.
- The rules of play are proved for what a table does with a move, a departure, a drop or a message.
  That the rest of the server leaves its game alone is only tested. A game does end unfinished if
  its table is cleared for being quiet, or if too many are deserted.
- The proofs don't rule out a panic. One would end a connection and leave its command undone, or put
  off the clearing of quiet tables or one table's clock.

The rest of this section gives each subject's proofs in full, and then its own gaps.

### The paper

- Panels that are neighbors on the flat map always meet along their edge.
- No two panels share a layer of a pile, no paper pierces a fold, and a flap always leaves from the
  outside of its piles and lands on the outside.
- A fold is the one that was asked for. All that moves is turned over about the crease that was
  named, and in the thickest pile of that column or row, just the layers that were named move.
- The paper allows a fold of all the layers at any crease inside the bundle.
- A journey is completed exactly when its towns are face to face with no layer between.
- Unfolding gives back exactly the previous stack, and is counted against the player who did it.

It's only tested that every fold of fewer layers that real paper allows is accepted, unless it opens
an earlier one, and that `folds` lists every fold that's allowed.

### The game

- Only the player whose turn it is can move, and a refused move changes nothing.
- A move is accepted exactly when the rules allow it. A fold has to suit the paper, and mustn't
  recreate the set of touching towns that was just undone. An unfold needs a fold to undo, and a
  player with an unfold left. Neither may come just after the server has folded for that player.
- A round goes into the totals once, with the fold that finishes it. Each player gets the points of
  their completed journeys, less one for each unfold, and the best totals win.
- Nobody leads twice, whoever leaves, and nobody wins until everyone who's still in the game has
  led.
- When a player leaves, the others keep their own journeys, unfolds and totals, and the paper stays
  as it was. The turn passes on only if it was the leaver's. The game ends only if nobody is left,
  or the leaver was to lead the last round and hadn't yet folded.
- All the journeys in a hand touch in one finished bundle.

These are only tested:

- There's always a move, even just after an unfold, and every round ends.
- The set of touching towns misses no pair, and each journey is worth the right points.
- Dealing ends, and gives each player a full hand for the right map.

### Secrets

- Until the fold that finishes the bundle, the others' journeys make no difference to your view, the
  answers to your questions, the news of moves and of players coming and going, the server's folds,
  what becomes of a message, or why a move or a question is refused.
- Your views and answers are addressed only to you, and the server tells a key only to its player.
- Once a password has been read, the compiler lets no other module print it.

These are only tested:

- Each hand is drawn separately at random, and keys are random and new in each game.
- The replies to `join` and `start` give away no journeys, nor does a round's result about the next.
- No reply shows a table's password. A message that has that password, or a key, is found.

The proof about keys doesn't cover what players type, and neither a key nor a password is looked for
in a name. Nothing checks how long a reply takes.

### Seats

- Your commands act only for you.
- A password has 8 to 16 characters, and a table's password never changes.
- Anyone who lacks a private table's password gets the same refusal whatever is going on there, and
  the table isn't told. With the password, you're seated exactly when there's no game, a seat is
  free and nobody has your name.
- Only a seat's key takes it back, and only during a game. The old connection then loses the seat.
  Every wrong key gets the same refusal, and the table isn't told.
- Dropping out and coming back change nothing in the game, nor the order of play. The clock restarts
  only for a return when everyone was away.
- The table that's chosen to make room is the most recently deserted of those whose addresses have
  the most.

These are only tested:

- Every well-formed password is accepted, and a new table gets its founder's.
- A stranger's other commands send a private table nothing.
- A lost connection's seat is held, the old connection is closed when a seat moves, and away players
  leave after the result.
- Each deserted table is counted, against the right address and in the right order, and the chosen
  one ends just when there would be 1,001.

That a connection has just one seat at a table is checked on every `join` and `rejoin`. It's also
checked as the server runs that a seated client is among its table's members, and that a deserted
table has a player who dropped.

### Time

- The clock never ends a turn before its deadline, and does nothing for a player who's alone or
  while everyone is away. The start, each move and the mover's leaving give the next turn its whole
  limit.
- A turn that runs out gets one fold from the server, unless its player missed their last turn too,
  or their own move gets in first.
- A move just after the server's fold is never played. That lasts for three seconds, or half the
  turn's limit if that's less, even if the turn comes round again.
- The check for a quiet table clears it exactly when the last line noted for it is too old, and
  removes no other table.
- Neither the clock nor that check goes past the time that all of a table's connections have said
  they've caught up to.

These are only tested:

- A connection says that it has caught up when it has, and no sooner. So it's only tested that a
  busy server never replaces a move that came in time, nor clears a table whose players are typing.
- The clock acts within a second and plays the right fold, and a second miss unseats the player.
- The right lines are noted for a table, "too old" means the table timeout, and every table is
  checked on time.

That the server has a fold to play, and that it's accepted, is checked each time.

### Messages

- A message is addressed only to those at its speaker's table who aren't away, as one printable line
  under the speaker's own name.
- Talking changes nothing in the game or the clock, or in anyone else's seat.
- A seat's count allows no more than five messages in ten seconds, and refuses one only when it
  would be the sixth.

It's only tested that each message is added to the seat's count, and that one refused for another
reason isn't. Leaving and joining again starts a new count.

## The tests

`stet prove` runs the proofs, and `stet test --scripts` runs the tests.

- The scenes in src/scenes run the whole server on a simulated network and clock, with players who
  race, stall or drop out. Some hold up its connections for as much as 8 seconds at each wait.
- Separate, slow models are compared with the code. They cover the paper on all three maps, who sits
  where and hears what, all that four players are told by the clock, when a quiet table is cleared,
  and which deserted table ends among three addresses.
- The same game is played with different journeys for the others, and the same private table is run
  with a stranger about and without. Every byte that's put in a player's outbox is compared.
- The scripts in test/ use the built server and the real clock. They play at 25 full tables at once,
  talk at 50, time 100 clocks and 100 quiet tables, desert up to 2,001 tables from one address and
  from two, and play while 2,500 connections deal atlas games.

## The code

| In src/ | What it has |
|-|-|
| paper | Panels and folds |
| paper_rules, paper_proof | What whole paper is, and why folds keep it so |
| fold_rules, flap_proof | What a fold has to do, and why all of the layers can always be folded |
| towns, journeys | The towns and which of them touch; the maps and the dealing |
| round, game | Turns, unfolds and scores; rounds and totals |
| seating | One table's seats and game |
| seating_rules, clock_proof, secrecy | The terms of its claims; why a move and the clock can't clash; why it keeps journeys secret |
| seat_key, turn_clock | The key that takes a seat back; the time that's left of a turn |
| chat | What a message may hold, and how often a seat may send one |
| command, password, board, narration | What players type, and what they read |
| lobby | The state that all connections share, and what stays true of it |
| lobby/commands, lobby/outboxes | What each command does; what each client has yet to be sent |
| lobby/departures, deserted_tables | How seats are freed or held; which table ends when too many are deserted |
| timers, lobby/clocks, lobby/quiet_tables | The two timers, and what each does to a table |
| catch_up, lobby/caught_up | How the timers wait for lines that a busy server has yet to read |
| session, reading, dispatch, sending | One connection's loop; reading a line, running it, and writing the reply |
| main | The options and the listener |

A module's own tests are beside it, in a .tests file of the same name. The helpers that tests share
are in src/testing, and those that the scripts share are in test/support.

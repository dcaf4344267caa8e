# Notes

## Rules that must always hold
1. The paper never tears.
2. The paper never passes through itself.
3. A journey scores only if its two towns are face to face in the finished bundle, with no layer
   between them.
4. Unfolding gives back exactly the stack from before the last fold, and is always paid for.
5. Nobody sees my journeys, or is sent anything that depends on them, until the bundle is finished.
   So a message is never compared with anyone's journeys, and a player may talk about their own.
6. Nobody moves out of turn, and a move that's refused changes nothing.
7. Every game can be finished, and my journeys could all be completed in one bundle.
8. Each player who stays to the end of a game leads exactly one round.
9. Nobody sits at a private table without its password or a seat's key, and its players are sent
   nothing because of someone who has neither.
10. The server never sends a password to anyone. A message is refused if any part of it, in any
    case, is its table's password. The exceptions are all in what players type:
    - Names aren't searched, so a password that's typed as a name is shown.
    - Other tables' passwords aren't looked for, as a stranger could then ban any word.
    - A password that's spelled out in pieces isn't found.
11. A table is never cleared for being quiet while one of its players has sent a line within the
    time limit, however busy others keep the server. The exceptions are:
    - A line that comes after the timeout has run out keeps the table only if it's read first.
    - A `rejoin` that a busy server hasn't read yet isn't waited for.
12. Only a seat's key takes it back, only its player is ever sent that key, and no seat is ever held
    by two connections at once. A message is refused if any part of it, in any case, is a key in use
    at any table that would reach someone other than its player. The exceptions are:
    - Names aren't searched, so a key that's typed as a name is shown.
    - A key that's spelled out in pieces isn't found.
13. Dropping out and coming back changes nobody's journeys, points, unfolds or place in the order of
    play.
14. The clock never acts early, and no turn gets two moves, even when a move arrives just as time
    runs out. However busy others keep the server, a move that arrives before its deadline is never
    replaced by the server's. The exceptions are the moves that the clock doesn't wait for:
    - One from a player who's slow to take their replies, so that some have waited for 0.2 s.
    - One that's behind over 256 KB of its player's own lines.
    - One that's behind a `rejoin` that a busy server hasn't read yet.
15. A message goes only to its speaker's table, as one line under the speaker's own name.
16. Talking changes nothing in the game, and neither stops nor restarts the clock.
17. A table is never ended to make room while another address has more deserted tables.

## Other rules
These are the rules that neither SPEC.md nor README.md gives.

### Joining
- Names of players and tables are 1 to 16 letters, digits, `-` or `_`, and are put in lower case.
  The case of a password or a key doesn't matter either.
- A `join` is refused first for a badly formed name, then for a badly formed password, then because
  its sender is seated, and only then for anything about the table. A seated player's `rejoin` is
  refused before its key is tried.
- A password at an open table is refused, so that nobody thinks it private.
- A key is 12 letters and digits, and lasts until its player leaves or the game ends. All that
  follows the table in a `rejoin` is its key, and one with no key is told how to write it. A wrong
  key of any form, and an unknown table, get the same refusal.

### Playing
- A single word after `start` is a limit if it begins like a number, and otherwise a size.
- Play goes in the order in which players sat down. Equal best totals share the win.
- A journey is worth 2 points if its panels are neighbors on the flat map, 3 if they're two or three
  steps apart, and 5 beyond that. Every hand on a map is worth the same. Two players may happen to
  hold the same journey.
- Unfolds in a row take back earlier folds in turn, but the fold that finishes the bundle can't be
  undone. Their price comes off when the round is scored, and a score can be negative.
- A player who leaves, quits or misses two turns in a row is out of the game, with their points and
  any round that they had yet to lead. Their journeys aren't shown. The others play any round that's
  begun or is theirs to lead, even if only one is left. So if a leader leaves before the first fold,
  the round becomes the next leader's, or if there's none the game ends on the totals so far.
- An away player can win. If a `leave` deserts a table, the table counts against the last of its
  away players to drop, and not against the leaver.

### The clock
- The clock starts afresh with each turn, and when a player returns to a deserted table. Nothing
  else restarts it. A player isn't alone while another's seat is held.
- A mover who's away when 30 seconds are left isn't warned later. One second is written "1 second".
- The clock acts at most a second late, or on a busy server once it has run each `fold`, `unfold`,
  `leave` and `quit` that its players had sent by then. Lines that come after it has looked don't
  put it off again, nor does a `rejoin` that's run after the deadline.
- A move is in time until the server has folded, which is usually 0.1 to 0.2 s after the deadline.
  `time` says "0 seconds left" in that gap.
- The server's fold is the player's own in every way. Two missed turns are in a row even if they're
  in different rounds of a game.
- The refusal of a move just after the server's fold is for a well-formed move on its player's own
  turn, and comes before any other refusal. It lasts through a `rejoin`, and if they're left alone,
  but not into a new game. It goes by when the move is run, as the server can't tell when one that
  was held up arrived.

### Messages
- Only spaces are taken off a message's ends, so a tab anywhere after `say` gets it refused. Its
  form is checked first, then the seat, then the speed, and last whether it has a password or a key.
  Its speaker alone is told of a refusal.
- A message stops counting towards its seat's five when it's ten seconds old. The count lasts
  through a `rejoin` and from game to game.

### Connections and quiet tables
- A connection whose first line looks like an HTTP request is closed, even if it begins with `say`.
- A line that isn't a command, or is over 256 bytes, is refused, and the connection stays open. A
  client that's over 256 bytes into a line may have to wait for its news, but not for its table's
  goodbye.
- Any whole line from a player keeps their table, even a blank, refused or overlong one, and so does
  the `join` or `rejoin` that seats them. Their lines, including `leave`, still count once they've
  gone. A dropped connection doesn't, nor does anything that the clock does or an outsider sends.
- A quiet table is cleared at most a second late, held seats and all, or on a busy server once it
  has caught up with the table's players. They get a goodbye, and no departures, winner or journeys.
- A player who's slow to take their replies waits for their next lines to be run, and a move or a
  `quit` takes effect only then. Those lines keep the table as they arrive, and again as they're
  run. The server looks about 100 KB ahead, and a player who has sent more than that counts as
  typing until they catch up or are disconnected.
- A client with no seat is disconnected after 10 quiet minutes, which begin afresh if the clock
  unseats it. Any client is disconnected if it falls 64 KB behind, or takes none of its waiting
  output for a minute.

# Notes

## Open questions
- **Should a busy server wait for a `rejoin` that it hasn't read yet?** It doesn't. Until that line
  is run, the connection is a stranger's, and the ticket has the server act once it has caught up
  with the table's own players. So an away player whose `rejoin` and move wait behind a burst can
  still miss the turn, or find the table cleared. Waiting for every unseated connection would let
  strangers hold up those tables.
- **Should neighboring IPv6 addresses share their held tables?** They don't, as the ticket and rule
  17 go by address. But one IPv6 client often has a great many. With one table at each of 1,000, they
  tie with everyone else, so a newly deserted table is again the one that ends.

## Rules that must always hold
1. The paper never tears.
2. The paper never passes through itself.
3. A journey scores only if its two towns are face to face, with no layer between them.
4. Unfolding gives back exactly the stack from before the last fold, and is always paid for.
5. Nobody sees my journeys, or is sent anything that depends on them, until the bundle is finished.
6. Nobody moves out of turn, and a move that's refused changes nothing.
7. Every game can be finished, and my journeys could all be completed in one bundle.
8. Each player who stays to the end of a game leads exactly one round.
9. Nobody sits at a private table without its password or a seat's key, and its players are sent
   nothing because of someone who has neither.
10. The server never sends a password to anyone.
11. A table is never cleared for being quiet while one of its players has sent a line within the
    time limit, however busy others keep the server.
12. Only a seat's key takes it back, only its player is ever sent that key, and no seat is ever held
    by two connections at once.
13. Dropping out and coming back changes nobody's journeys, points, unfolds or place in the order of
    play.
14. The clock never acts early, and no turn gets two moves, even when a move arrives just as time
    runs out. However busy others keep the server, a move that arrives before its deadline is never
    replaced by the server's.
15. A message goes only to its speaker's table, as one line under the speaker's own name.
16. Talking changes nothing in the game, and neither stops nor restarts the clock.
17. A table is never ended to make room while another address has more tables held.

## Other rules
- No fold opens an earlier one, though real paper would allow it.
- The bundle is finished when it's one pile, and the fold that finishes it can't be undone. Only the
  finished bundle is scored, so a journey whose towns a later fold parts is worth nothing.
- An unfold costs a point, and each player may do it twice in a round at most. The next player can't
  simply redo the fold.
- If a leader leaves before the first fold, the round becomes the next leader's. If everyone else
  has led, the game ends on the totals so far.
- Names of players and tables are 1 to 16 letters, digits, `-` or `_`, and are put in lower case.
- A password is 8 to 16 of the same characters, and its case doesn't matter. A badly formed name in
  the same `join` is refused first.
- A missing or wrong password gets the same refusal whether the table is full, is playing or has
  someone of that name. A password at an open table is refused, so that nobody thinks it private.
- A seated player who sends `join` with a badly formed name or password is told its form. They're
  told that they're seated before any refusal that depends on the table, and before any key is tried.
- Anyone who knows a table's name, and its password if it has one, can join it between games. Anyone
  at it can start one.
- Play goes in the order in which players sat down. Equal best totals share the win.
- Every hand on a map is worth the same. Two players may happen to hold the same journey.
- A journey is worth 2 points if its panels are neighbors on the flat map, 3 if they're two or three
  steps apart, and 5 beyond that.
- Unfolds in a row take back earlier folds in turn. Their price comes off when the round is scored,
  and a score can be negative.
- A player who leaves, quits or misses two turns in a row is out of the game, with their points and
  any round that they had yet to lead. Their journeys aren't shown. The others play any round that's
  begun or is theirs to lead, even if only one is left.
- A key is 12 letters and digits, and its case doesn't matter. It lasts until its player leaves or
  the game ends. A wrong key of any form, and an unknown table, get the same refusal.
- A connection that ends during a game, other than by `quit`, has its seat held. An away player is
  scored as usual and can win, and leaves the table after the game's result.
- At most 1,000 tables are held with everyone away. Each counts against the address of the last of
  its away players to drop, even if it was another's `leave` that deserted it. When there would be
  1,001, the address with the most, counting the new one, loses its most recently deserted table. If
  addresses tie, the most recent of all their tables ends. It ends as if its players had left.
- The clock starts afresh with each turn. It stops while everyone is away, and starts afresh when one
  returns. Nothing else restarts it. A player isn't alone while another's seat is held.
- A mover who's away when 30 seconds are left isn't warned later. One second is written "1 second".
- A single word after `start` is a limit if it begins like a number, and otherwise a size. All that
  follows the table in a `rejoin` is its key, and one with no key is told how to write it.
- A line counts once it has reached the server. The clock acts at most a second late, or on a busy
  server once each `fold`, `unfold`, `leave` and `quit` that its players had sent by then has been
  run. It looks for those in the first 256 KB that a player has waiting, which is twice what a
  socket usually holds. Lines that come after it has looked don't put it off again, nor does a
  `rejoin` that's run after the deadline.
- The server's fold is the player's own in every way, and costs nothing. Two missed turns are in a
  row even if they're in different rounds of a game.
- A move is in time until the server has folded, which is usually 0.1 to 0.2 s after the deadline.
  `time` says "0 seconds left" in that gap.
- For three seconds after the server folds for a player, or half the turn's limit if that's less,
  their well-formed `fold` or `unfold` on their own turn is told so, before any other refusal. That
  lasts through a `rejoin`, and if they're left alone, but not into a new game. It goes by when the
  move is run, as the server can't tell when one that was held up arrived.
- Only spaces are taken off a message's ends, so a tab anywhere after `say` gets it refused. Its form
  is checked first, then the seat, and then the speed. Its speaker alone is told of a refusal.
- After those, a message is refused if any part of it, in any case, is its table's password, or a key
  in use at any table that would reach someone other than its player. Other tables' passwords aren't
  looked for, as a stranger could then ban any word, and names aren't searched at all.
- A message stops counting towards its seat's five when it's ten seconds old. The count lasts through
  a `rejoin` and from game to game. A player who leaves and joins again has a new seat.
- A player may talk about their own journeys. A message is never compared with anyone's, as a refusal
  would give them away.
- A connection whose first line looks like an HTTP request is closed, even if it begins with `say`.
- A line that isn't a command, or is over 256 bytes, is refused, and the connection stays open. A
  client that's over 256 bytes into a line may have to wait for its news, but not for its table's
  goodbye.
- Any whole line from a player keeps their table, even a blank, refused or overlong one, and so does
  the `join` or `rejoin` that seats them. Their lines, including `leave`, still count once they've
  gone. A dropped connection doesn't, nor does anything that the clock does or an outsider sends.
- A quiet table is cleared at most a second late, held seats and all, or on a busy server once it has
  caught up with the table's players. They get a goodbye, and no departures, winner or journeys. A
  line that comes after the timeout has run out keeps the table only if it's read first.
- A player who's slow to take their replies, so that some have waited for 0.2 s, waits for their next
  lines to be run. Those lines keep the table as they arrive, and again as they're run. The server
  looks about 100 KB ahead, and a player who has sent more than that counts as typing until they
  catch up or are disconnected. A move or a `quit` takes effect only when it's run, and the clock
  doesn't wait for it.
- A client with no seat is disconnected after 10 quiet minutes, which begin afresh if the clock
  unseats it. Any client is disconnected if it falls 64 KB behind, or takes none of its waiting
  output for a minute.

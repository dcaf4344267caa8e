# Notes

## Open questions
- **What's a seated player told about a `join` with a badly formed password?** What a password looks
  like, as with a badly formed name. They're told that they're seated before any refusal that
  depends on the table.
- **Do a player's lines still keep a table once that player has gone?** Yes, and so does their
  `leave`. Otherwise a patient player could be disconnected the moment a talkative one got up.

## Rules that must always hold
1. The paper never tears.
2. The paper never passes through itself.
3. A journey scores only if its two towns are face to face, with no layer between them.
4. Unfolding gives back exactly the stack from before the last fold, and is always paid for.
5. Nobody sees my journeys, or is sent anything that depends on them, until the bundle is finished.
6. Nobody moves out of turn, and a move that's refused changes nothing.
7. Every game can be finished, and my journeys could all be completed in one bundle.
8. Each player who stays to the end of a game leads exactly one round.
9. Nobody sits at a private table without its password, and its players are sent nothing because of
   someone who lacks it.
10. The server never sends a password to anyone.
11. A table is never cleared while one of its players has sent a line within the time limit.

## Other rules
- No fold opens an earlier one, though real paper would allow it.
- The bundle is finished when it's one pile, and the fold that finishes it can't be undone. Only the
  finished bundle is scored, so a journey whose towns a later fold parts is worth nothing.
- An unfold costs a point, and each player may do it twice in a round at most. The next player can't
  simply redo the fold.
- If a leader leaves before the first fold, the round becomes the next leader's. If everyone else
  has led, the game ends on the totals so far.
- There's no turn clock, and no way back in after a dropped connection.
- Names of players and tables are 1 to 16 letters, digits, `-` or `_`, and are put in lower case.
- A password has the form of a name, and its case doesn't matter.
- A missing or wrong password gets the same refusal whether the table is full, is playing or has
  someone of that name. A password at an open table is refused, so that nobody thinks it private.
- Anyone who knows a table's name, and its password if it has one, can join it between games. Anyone
  at it can start one.
- Play goes in the order in which players sat down. Equal best totals share the win.
- Every hand on a map is worth the same. Two players may happen to hold the same journey.
- A journey is worth 2 points if its panels are neighbors on the flat map, 3 if they're two or three
  steps apart, and 5 beyond that.
- Unfolds in a row take back earlier folds in turn. Their price comes off when the round is scored,
  and a score can be negative.
- A player who leaves or is disconnected is out of the game, with their points and any round that
  they had yet to lead. Their journeys aren't shown. The others play any round that's begun or is
  theirs to lead, even if only one is left.
- A line that isn't a command, or is over 256 bytes, is refused, and the connection stays open. A
  client that's over 256 bytes into a line may have to wait for its news, but not for its table's
  goodbye.
- Any whole line from a player keeps their table, even a blank, refused or overlong one, and so does
  the join that seats them. A dropped connection doesn't, nor does anything that an outsider sends.
- A quiet table is cleared at most a second late. Its players get a goodbye, and no departures,
  winner or journeys.
- A player who's slow to take their replies waits for their next lines to be run. Those lines count
  as they arrive, and again as they're run. The server looks about 100 KB ahead, and a player who
  has sent more than that counts as typing until they catch up or are disconnected.
- A client with no seat is disconnected after 10 quiet minutes. Any client is disconnected if it
  falls 64 KB behind, or takes none of its waiting output for a minute.

# Reviews

## 2027-01-08, at 13993c0: no bug found

All of this was tried on the built server, over TCP.

- **Play.** 459 random games, of one to four players on all three maps, against a model of paper
  written for this review. They had 8,187 folds and 24,561 refused ones, with unfolds, departures
  and rejoins. Every board, list of folds, turn, score and winner agreed.
- **Lines.** 256 and 257 bytes, with and without CR, and 100,000 bytes; control bytes and bad UTF-8;
  the largest numbers; a message that looks like HTTP; keys in capitals and inside words; a
  half-closed connection; `quit` followed at once by a close, or by 5,000 more lines.
- **Real time.** The warning, two missed turns, ten quiet minutes with no seat, and a seated player
  who paused for 13 minutes in the middle of a line.
- **Load.** 3,000 games and 100,000 `look`s on the same connections, with no growth in memory. With
  9,000 tables (158 MB), or 300 clients dealing atlas games nonstop, a clock was under 0.2 s late.

### For the owner to decide

README.md or NOTES.md allows or names each of these, but each could hurt a player. Worst first.

1. **A stranger can stop every table from being held.** One client joined, started and dropped 1,000
   games in 0.6 s. Ann and bob, in a private game, then both lost their connections, and ann's
   `rejoin` got "no seat there has that key". Their game was gone, with no warning. The stranger's
   tables stay for an hour. Should one address have a share of the 1,000?
2. **A short password keeps nobody out.** One connection guessed the password `7391` in 0.04 s, and
   sat down. Nothing tells players to choose a long one. Should guesses be slowed?
3. **A late move can be played in the next round.** Bob's time ran out on a round's last fold, and
   the server made it. His `fold 1 down`, meant for that bundle, then opened round 2 on the flat
   map, which used up his lead. Should a move so soon after the server's be refused?
4. **A long turn can end the game.** With a turn as long as the table's timeout, as `start 3600` is
   by default, the table goes if nobody types during one turn. With both set to 3 s, the server
   folded, bob was told "Your turn.", and 0.15 s later the table was cleared.
5. **Others can still be flooded or unseated.** At an open table, a stranger who left and joined
   after every five messages got 10,000 through in under a second. A stranger's `start 1` unseated
   a silent player in 4.5 s. Even in a private game, a player who rejoined over and over sent the
   other 2,000 lines of "bob is back." in 0.4 s.
6. **A password such as `go` blocks ordinary talk,** such as "good luck".
7. **Rules 10 and 12 don't cover all that players type.** `say` passes on another table's password,
   or a key with a space in it. Names aren't searched at all: `join zz secret secret` gets "secret
   sits down.", and a key in use, typed as a name at another table, is announced there.

The other gaps that were tried did little harm. A player whose opponent is away can restart their
own clock. With 100 full atlas tables dealing at once, a clock was 0.97 s late. A first line of
`say x HTTP/1.1` closes the connection, and a last line with no line end isn't run.

## 2027-01-08, at ae1e3d0: two bugs, both on a busy server

This looked where the review above didn't. All of it was tried on the built server, over TCP.

### Bugs

Both use the same *burst*. A stranger has 2,000 connections open, from the same address as the
players, as when all come through one proxy or tunnel. All at once, each sends `join fN m`,
`start atlas` and `leave`, where N is its number. Ann and bob sit at the private table `den`. A
faster machine may need more connections.

1. **A move that arrives in time is refused, and the server folds in its place.**
   - Input, with the default settings: ann sends `start pocket`. The burst comes at 297.5 s, and she
     sends `fold 1 down` at 298 s, two seconds before her deadline.
   - Right: "ann folds 1 down.", however late that's said. NOTES.md says that "a move is in time
     until the server has folded", and the ticket settles that. Its exception is for a player who's
     slow to take their replies, and ann had none waiting. README.md's Limits say only that dealing
     can make a clock late.
   - Seen: at 300.6 s, "ann is out of time, so the server folds B left.", and then "Refused: it isn't
     your turn." It counts as a missed turn, so one more unseats her.
   - Quicker: `start pocket 3`, the burst at once, and her move at 1 s (two runs of two). With 10,000
     connections and `start pocket 10`, a move that was nine seconds early was lost.
2. **A table is cleared for being quiet while its player is typing.**
   - Input, with `--table-timeout 3`: ann sends `start pocket`, and the burst comes at once. She sends
     `time` every half second.
   - Right: the table stays, by rule 11, which has no exceptions.
   - Seen, in three runs of three: only her first `time` was answered. Within 4.1 s, both got "Your
     table has been quiet for too long. Goodbye.", and their game was gone.
   - With `--table-timeout 60`, a burst at 57.5 s and `say here` at 58 s, the table went at 60.7 s,
     and the message was neither passed on nor refused. With a timeout of 30, and 15,000 connections
     that each sent their lines 20 times, it went after 61 unanswered lines from ann.

Neither happened without the burst, or when it came from one or 20 other addresses and ann sent just
her one line. But the first doesn't need a shared address. It happened once in two runs with an
address for each connection. It also happened with 5,000 connections from one other address, each
sending its lines 100 times, when ann sent `folds` 20 times before her move on the atlas map. Nor
does it need ill will: it was seen once when 800 full tables at ann's address started atlas games
together.

### Also tried, with no bug found

- **Races.** 200 connections rejoining with one key and folding at once, which left one seated and
  one fold made. A rejoin while the old connection was stalled with a `leave` still to run.
- **Stopping.** SIGTERM and SIGINT in the middle of a game or a line. The process paused past a
  turn's limit and the table's, with a move waiting. Keys and hands differ after a restart.
- **Lines.** One byte at a time; CR and LF in separate packets at the size limit; a command as the
  tail of an overlong line; a goodbye in the middle of one; form feeds, Unicode spaces, telnet's
  opening bytes and a byte order mark; an HTTP POST with a 20,000-byte path.
- **Load.** 33 MB of talk to one listener, with no growth in memory. 200 strangers taking turns to
  flood an open table, which didn't disconnect its player. 300 clients asking for `folds` nonstop.

### For the owner to decide

1. **A held seat can't be taken back while the server is full.** With 1,024 files allowed, a stranger
   on the same machine took every spare connection, and then bob's when he dropped. Bob couldn't
   get in to `rejoin`, and the clock runs for an away player. Should some room be kept for that?
2. **A lost key locks a table.** Ann, alone in a private game, closed her client. Without her key,
   `join` with her name and password got "a game is under way at that table". By the rules, that
   lasts until the table's hour is up. Should the password be enough when everyone is away?

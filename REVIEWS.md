# Reviews

## 2027-01-08, at 13993c0: no bug found

All of this was tried on the built server, over TCP.

- **Play.** 459 random games, of one to four players on all three maps, against a model of paper
  written for this review. They had 8,187 folds and 24,561 refused ones, with unfolds, departures
  and rejoins. Every board, list of folds, turn, score and winner agreed.
- **Lines.** 256 and 257 bytes, with and without CR, and 100,000 bytes; control bytes and bad UTF-8;
  the largest numbers; a message that looks like HTTP; keys in capitals and inside words; a
  half-closed connection; `quit` followed at once by a close, or by 5,000 more lines.
- **Real time.** The warning, two missed turns, ten quiet minutes with no seat, and a seated player
  who paused for 13 minutes in the middle of a line.
- **Load.** 3,000 games and 100,000 `look`s on the same connections, with no growth in memory. With
  9,000 tables (158 MB), or 300 clients dealing atlas games nonstop, a clock was under 0.2 s late.

### For the owner to decide

README.md or NOTES.md allows or names each of these, but each could hurt a player. Worst first.

1. **A stranger can stop every table from being held.** One client joined, started and dropped 1,000
   games in 0.6 s. Ann and bob, in a private game, then both lost their connections, and ann's
   `rejoin` got "no seat there has that key". Their game was gone, with no warning. The stranger's
   tables stay for an hour. Should one address have a share of the 1,000?
2. **A short password keeps nobody out.** One connection guessed the password `7391` in 0.04 s, and
   sat down. Nothing tells players to choose a long one. Should guesses be slowed?
3. **A late move can be played in the next round.** Bob's time ran out on a round's last fold, and
   the server made it. His `fold 1 down`, meant for that bundle, then opened round 2 on the flat
   map, which used up his lead. Should a move so soon after the server's be refused?
4. **A long turn can end the game.** With a turn as long as the table's timeout, as `start 3600` is
   by default, the table goes if nobody types during one turn. With both set to 3 s, the server
   folded, bob was told "Your turn.", and 0.15 s later the table was cleared.
5. **Others can still be flooded or unseated.** At an open table, a stranger who left and joined
   after every five messages got 10,000 through in under a second. A stranger's `start 1` unseated
   a silent player in 4.5 s. Even in a private game, a player who rejoined over and over sent the
   other 2,000 lines of "bob is back." in 0.4 s.
6. **A password such as `go` blocks ordinary talk,** such as "good luck".
7. **Rules 10 and 12 don't cover all that players type.** `say` passes on another table's password,
   or a key with a space in it. Names aren't searched at all: `join zz secret secret` gets "secret
   sits down.", and a key in use, typed as a name at another table, is announced there.

The other gaps that were tried did little harm. A player whose opponent is away can restart their
own clock. With 100 full atlas tables dealing at once, a clock was 0.97 s late. A first line of
`say x HTTP/1.1` closes the connection, and a last line with no line end isn't run.

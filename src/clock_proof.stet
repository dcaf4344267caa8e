// Proves what happens when a move and the clock meet. Nothing calls this code.
part of seating

// However a move and the clock race for a turn, if the move gets in first then the clock does
// nothing. The other way round, the turn has passed, as after any move.
pub fn a_move_stops_the_clock(
  take at: GameTable,
  client: ClientId,
  move: Move,
  cutoff: MonotonicTime,
  moved_at: MonotonicTime,
  now: MonotonicTime,
) -> Bool {
  proved require cutoff <= moved_at < MonotonicTime.distant_future() - 1h
  claim result

  _ = at.play(client, move, moved_at) catch _ { return true }
  at.run_clock(cutoff, now) is none
}

// A move that comes just after the server's fold may be meant for the bundle as it was. It's never
// played, even if the turn has come round again.
pub fn a_late_move_is_refused(
  take at: GameTable,
  folded_at: MonotonicTime,
  reply: (ClientId, Move)?,
  move: Move,
  moved_at: MonotonicTime,
) -> Bool {
  proved require moved_at - folded_at < 3s, moved_at - folded_at < 500ms * at.clock.limit
  claim result

  playing = at.game else return true
  latecomer = at.members[playing.round.turn].client
  if at.run_clock(folded_at, folded_at) is not some(:folded(_)) { return true }
  if reply is some((other, other_move)) {
    _ = at.play(other, other_move, moved_at) catch _ { "" }
  }

  _ = at.play(latecomer, move, moved_at) catch _ { return true }
  false
}

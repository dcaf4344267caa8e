// The terms in which a table's claims are stated. These definitions are only for claims, and the
// working code shares none of them.
part of seating

spec fn GameTable.seat(self, client: ClientId) -> Size? {
  @members.find_where(member => member.client == client)
}

// The client whose turn it is.
spec fn GameTable.mover(self) -> ClientId? { (try @members.get((try @game).round.turn)).client }

// The client who sat down next after this one, or else first.
spec fn GameTable.next_after(self, client: ClientId) -> ClientId? {
  @members[((try @seat(client)) + 1) % @members.size].client
}

spec fn GameTable.holding(self, client: ClientId) -> Holding? {
  (try @game).holding(try @seat(client))
}

// Nobody has moved in this round, and all but this client have led one.
spec fn GameTable.waits_for_last_leader(self, client: ClientId) -> Bool {
  playing = @game else return false
  not playing.round.is_begun() and every seat, member in @members {
    member.client == client or playing.holding(seat)?.has_led == true
  }
}

spec fn GameTable.may_play(self, client: ClientId, move: Move) -> Bool {
  playing = @game else return false
  seat = @seat(client) else return false
  match move {
    :fold(fold) => playing.round.may_fold(seat, fold)
    :unfold => playing.round.may_unfold(seat)
  }
}

// The server folded for this client less than three seconds ago, and less than half a turn ago.
spec fn GameTable.has_just_missed(self, client: ClientId, now: MonotonicTime) -> Bool {
  seat = @seat(client) else return false
  missed_at = @members[seat].missed_at else return false
  now - missed_at < 3s and now - missed_at < 500ms * @clock.limit
}

// The finished bundle, if this move would end the round.
spec fn GameTable.bundle_after(self, move: Move) -> Stack? {
  playing = try @game
  :fold(fold) = move else return none
  if playing.round.stack.folded(fold) returns next and next.is_finished() { next } else { none }
}

// The rest are about one move, and `was` is the table before it.

// The mover has missed their turn just if the move was the server's. No member changes otherwise.
spec fn GameTable.notes_miss(
  self,
  was: GameTable,
  client: ClientId,
  is_forced: Bool,
  now: MonotonicTime,
) -> Bool {
  @members == was.members.map(member => {
    if member.client == client {
      Member { ..member, missed_at: if is_forced { now } else { none } }
    } else {
      member
    }
  })
}

// Within a round the turn passes on, and an unfold is counted against its own client alone.
spec fn GameTable.passes_turn(self, was: GameTable, client: ClientId, move: Move) -> Bool {
  @mover() == was.next_after(client) and every member in @members {
    used = if move is :unfold and member.client == client { 1 } else { 0 }
    leads = member.client == client and was.game?.round.is_begun() == false
    was.holding(member.client) is some(held)
      and @holding(member.client) == Holding {
        ..held,
        unfolds_left: held.unfolds_left - used,
        has_led: held.has_led or leads,
      }
  }
}

// Within a round, the paper that the players see has had that very move made, and no other.
spec fn GameTable.makes_move(self, was: GameTable, move: Move) -> Bool {
  was.game is some(before) and @game is some(after) and match move {
    :fold(fold) => before.round.stack.folded(fold) returns next
      and after.round.stacks() == before.round.stacks() + [next]
    :unfold => after.round.stacks() + [before.round.stack] == before.round.stacks()
  }
}

// A move ends the game only if it finishes a round, and everyone has then led.
spec fn GameTable.may_end_game(self, was: GameTable, client: ClientId, move: Move) -> Bool {
  was.bundle_after(move) is not none
    and was.game is some(before)
    and every seat, member in @members {
      leads = member.client == client and not before.round.is_begun()
      leads or before.holding(seat)?.has_led == true
    }
}

// Between rounds, each client's own earnings go to their own total.
spec fn GameTable.adds_earnings(self, was: GameTable, bundle: Stack) -> Bool {
  was.game is some(before) and every seat, member in @members {
    was.holding(member.client) is some(held)
      and @holding(member.client)?.total == held.total + before.round.earnings(seat, bundle)
  }
}

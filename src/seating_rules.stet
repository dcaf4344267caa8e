// The terms in which a table's claims are stated. These definitions are only for claims, and the
// working code shares none of them.
part of seating

spec fn GameTable.seat(self, client: ClientId) -> Size? {
  @members.find_where(member => member.client == client)
}

// The client whose turn it is.
spec fn GameTable.mover(self) -> ClientId? { (try @members.get((try @game).round.turn)).client }

// The client who sat down next after this one, or else first.
spec fn GameTable.next_after(self, client: ClientId) -> ClientId? {
  @members[((try @seat(client)) + 1) % @members.size].client
}

spec fn GameTable.holding(self, client: ClientId) -> Holding? {
  (try @game).holding(try @seat(client))
}

// Nobody has moved in this round, and all but this client have led one.
spec fn GameTable.waits_for_last_leader(self, client: ClientId) -> Bool {
  playing = @game else return false
  not playing.round.is_begun() and every seat, member in @members {
    member.client == client or playing.holding(seat)?.has_led == true
  }
}

spec fn GameTable.may_play(self, client: ClientId, move: Move) -> Bool {
  playing = @game else return false
  seat = @seat(client) else return false
  match move {
    :fold(fold) => playing.round.may_fold(seat, fold)
    :unfold => playing.round.may_unfold(seat)
  }
}

// The server folded for this client less than three seconds ago, and less than half a turn ago.
spec fn GameTable.has_just_missed(self, client: ClientId, now: MonotonicTime) -> Bool {
  seat = @seat(client) else return false
  missed_at = @members[seat].missed_at else return false
  now - missed_at < 3s and now - missed_at < 500ms * @clock.limit
}

// The finished bundle, if this move would end the round.
spec fn GameTable.bundle_after(self, move: Move) -> Stack? {
  playing = try @game
  :fold(fold) = move else return none
  if playing.round.stack.folded(fold) returns next and next.is_finished() { next } else { none }
}

// Proves that nothing a table tells a player depends on the others' journeys, until the bundle is
// finished. Take two tables that differ only in those. They give that player the same words, and
// after any move or departure they differ at most in those. Nothing calls this code.
// If GameTable gets another method that speaks during a game, add a proof for it here.
part of seating

spec fn GameTable.looks_like(self, other: GameTable, viewer: ClientId) -> Bool {
  seat = @seat(viewer) else return false
  @members == other.members
    and @password == other.password
    and @clock == other.clock
    and @game is some(one)
    and other.game is some(another)
    and one.looks_like(another, seat)
}

// A refusal could give a secret away too, so it's compared like any other reply.
type Reply =
  | said(Text)
  | table_refuses(Refusal)
  | round_refuses(round.MoveRefusal)
  | paper_refuses(paper.FoldRefusal)
  | no_such_pile(narration.NoSuchPile)
  | no_clock(narration.NoClock)

fn reply_to_question(
  at: GameTable,
  asker: ClientId,
  question: Question,
  now: MonotonicTime,
) -> Reply {
  :said(at.answer(asker, question, now) catch failure {
    return match failure {
      Refusal(refusal) => :table_refuses(refusal)
      round.MoveRefusal(refusal) => :round_refuses(refusal)
      paper.FoldRefusal(refusal) => :paper_refuses(refusal)
      narration.NoSuchPile(refusal) => :no_such_pile(refusal)
      narration.NoClock(refusal) => :no_clock(refusal)
    }
  })
}

fn reply_to_move(
  edit at: GameTable,
  mover: ClientId,
  move: Move,
  now: MonotonicTime,
  is_forced: Bool,
) -> Reply {
  :said(at.play(mover, move, now, is_forced) catch failure {
    return match failure {
      Refusal(refusal) => :table_refuses(refusal)
      round.MoveRefusal(refusal) => :round_refuses(refusal)
      paper.FoldRefusal(refusal) => :paper_refuses(refusal)
    }
  })
}

pub fn views_keep_secrets(a: GameTable, b: GameTable, viewer: ClientId) -> Bool fails nothing {
  proved require a.looks_like(b, viewer)
  claim result

  a.view(viewer) == b.view(viewer)
}

pub fn answers_keep_secrets(
  a: GameTable,
  b: GameTable,
  viewer: ClientId,
  question: Question,
  now: MonotonicTime,
) -> ProofOnly<Bool> fails nothing {
  proved require a.looks_like(b, viewer)
  claim result

  at_a = reply_to_question(a, viewer, question, now)
  at_b = reply_to_question(b, viewer, question, now)
  proof_only(identical(at_a, at_b))
}

pub fn moves_keep_secrets(
  edit a: GameTable,
  edit b: GameTable,
  viewer: ClientId,
  mover: ClientId,
  move: Move,
  now: MonotonicTime,
  is_forced: Bool,
) -> ProofOnly<Bool> fails nothing {
  proved require a.looks_like(b, viewer)
  claim result

  proof maps_go_by_entries()
  proof unfold GameTable.play
  at_a = reply_to_move(edit a, mover, move, now, is_forced)
  at_b = reply_to_move(edit b, mover, move, now, is_forced)
  spec ends_round = at_a is :said(_) and (old a).bundle_after(move) is not none
  prove (old a).seat(mover) == (old b).seat(mover)
  prove (at_a is :said(_)) == (at_b is :said(_))
  prove if at_a is not :said(_) { identical(at_a, at_b) }
  prove if at_a is :said(_) and not ends_round { identical(at_a, at_b) }
  prove if at_a is not :said(_) { a.looks_like(b, viewer) }
  prove if move is :unfold { a.looks_like(b, viewer) }
  prove ends_round or a.looks_like(b, viewer)
  proof_only(ends_round or (identical(at_a, at_b) and a.looks_like(b, viewer)))
}

pub fn leaving_keeps_secrets(
  edit a: GameTable,
  edit b: GameTable,
  viewer: ClientId,
  leaver: ClientId,
  now: MonotonicTime,
) -> ProofOnly<Bool> fails nothing {
  proved require a.looks_like(b, viewer), leaver != viewer
  claim result

  (at_a, at_b) = (a.leave(leaver, now), b.leave(leaver, now))
  prove at_a == at_b  // The news is the same. Without this step, the search is long and unsteady.
  proof_only(at_a == at_b and (a.looks_like(b, viewer) or (a.game is none and identical(a, b))))
}

pub fn dropping_out_keeps_secrets(
  edit a: GameTable,
  edit b: GameTable,
  viewer: ClientId,
  dropper: ClientId,
) -> ProofOnly<Bool> fails nothing {
  proved require a.looks_like(b, viewer)
  claim result

  (at_a, at_b) = (a.hold_seat(dropper), b.hold_seat(dropper))
  proof_only(at_a == at_b and a.looks_like(b, viewer))
}

// If it's the viewer who comes back, they go on as the new client.
pub fn coming_back_keeps_secrets(
  edit a: GameTable,
  edit b: GameTable,
  viewer: ClientId,
  client: ClientId,
  offered: Key?,
  now: MonotonicTime,
) -> ProofOnly<Bool> fails nothing {
  proved require a.looks_like(b, viewer)
  claim result

  at_a: Member? = a.rejoin(client, offered, now) catch _ { none }
  at_b: Member? = b.rejoin(client, offered, now) catch _ { none }
  proof_only(at_a == at_b and a.looks_like(b, if at_a?.client == viewer { client } else { viewer }))
}

fn reply_to_message(
  edit at: GameTable,
  speaker: ClientId,
  message: Message,
  now: MonotonicTime,
) -> Reply {
  :said(at.say(speaker, message, now) catch refusal { return :table_refuses(refusal) })
}

// A speaker may give away their own journeys, but no message can be used to test a guess.
pub fn talking_keeps_secrets(
  edit a: GameTable,
  edit b: GameTable,
  viewer: ClientId,
  speaker: ClientId,
  message: Message,
  now: MonotonicTime,
  keys: Set<Key>,
  hearers: [ClientId],
) -> ProofOnly<Bool> fails nothing {
  proved require a.looks_like(b, viewer)
  claim result

  at_a = reply_to_message(edit a, speaker, message, now)
  at_b = reply_to_message(edit b, speaker, message, now)
  agree_on_keys = a.would_lose_key(keys, hearers) == b.would_lose_key(keys, hearers)
  proof_only(identical(at_a, at_b) and agree_on_keys and a.looks_like(b, viewer))
}

// The server chooses the same fold at both tables, and then it's a move like any other.
pub fn the_clock_keeps_secrets(
  a: GameTable,
  b: GameTable,
  viewer: ClientId,
  cutoff: MonotonicTime,
) -> Bool fails nothing {
  proved require a.looks_like(b, viewer)
  claim result

  a.is_clock_due(cutoff) == b.is_clock_due(cutoff)
    and a.game?.round.first_fold() == b.game?.round.first_fold()
}

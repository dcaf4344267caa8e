// One map, from flat to finished: whose turn it is, what may be played, and what each player
// scores. A player is known by their seat, which is a position in the order of play.
import ./journeys { Journey }
import ./paper { Fold, Stack }
import ./towns { Pair }

pub const unfold_price = 1
pub const max_unfolds = 2  // for each player, in each round

pub table MoveRefusal | reason: Str {
  not_your_turn       | "it isn't your turn"
  finished            | "the bundle is finished"
  nothing_to_unfold   | "the map is flat"
  no_unfolds_left     | "you've used all of your unfolds in this round"
  repeats_undone_fold | "that would press together the same towns as the fold that was just undone"
}

data Player { hand: List<Journey>, unfolds: Size = 0 }

pub type Round {
  pub readonly stack: Stack,
  pub readonly turn: Size,
  players: List<Player>,
  earlier: List<Stack> = [],  // the stack before each fold that still stands
  undone: Set<Pair>? = none,  // what was touching, if the last move was an unfold
}
  claim @turn < @players.size
  claim every player in @players { player.unfolds <= max_unfolds }

pub fn Round.new(take stack: Stack, hands: [List<Journey>], leader: Size) -> Round {
  require leader < hands.size
  claim result.stack == old stack and result.turn == leader
  claim result.earlier.is_empty() and result.undone is none and not result.is_begun()
  claim result.players.size == hands.size
    and every seat, player in result.players { player.hand == hands[seat] and player.unfolds == 0 }

  Round { stack, turn: leader, players: hands.map(hand => Player { hand }) }
}

// Whether anyone has moved. Unfolding back to the flat map doesn't change that.
pub fn Round.is_begun(self) -> Bool { not @earlier.is_empty() or @undone is not none }

// Returns the stack as it would be if this fold were played now.
pub fn Round.preview(self, fold: Fold) -> Stack {
  claim succeeds == @permits(fold)
  claim if succeeds { result == @stack.folded(fold) }

  next = @stack.folded(fold)

  // Otherwise the next player could simply redo the fold, or its mirror image, and an unfold would
  // buy nothing.
  if @undone == Set.of(towns.contacts(next)) { fail MoveRefusal.repeats_undone_fold }
  next
}

// The paper allows the fold, and it doesn't press together what the last move, an unfold, parted.
pub spec fn Round.permits(self, fold: Fold) -> Bool {
  @stack.folded(fold) returns next and @undone != Set.of(towns.contacts(next))
}

pub fn Round.possible_folds(self) -> List<Fold> {
  @stack.folds_to_try().filter(fold => @allows(fold))
}

// The first of `possible_folds`, without the cost of trying the rest.
pub fn Round.first_fold(self) -> Fold? { @stack.folds_to_try().first_where(fold => @allows(fold)) }

fn Round.allows(self, fold: Fold) -> Bool {
  _ = @preview(fold) catch _ { return false }
  true
}

pub spec fn Round.may_fold(self, seat: Int, fold: Fold) -> Bool {
  seat == @turn and not @stack.is_finished() and @permits(fold)
}

pub fn Round.fold(edit self, seat: Size, fold: Fold) {
  claim if fails { identical(self, old self) }
  claim succeeds == (old self).may_fold(seat, fold)
  claim if succeeds { @turn == (seat + 1) % @players.size and @is_begun() }
  claim if succeeds {
    @stack == (old @stack).folded(fold) and @players == old @players
  }

  claim if succeeds { @earlier == old @earlier + [old @stack] and @undone is none }

  @check_turn(seat)
  next = @preview(fold)
  @earlier.push(replace(edit @stack, next))
  @undone = none
  @pass_turn()
}

pub spec fn Round.may_unfold(self, seat: Int) -> Bool {
  seat == @turn
    and not @stack.is_finished()
    and not @earlier.is_empty()
    and @players[seat].unfolds < max_unfolds
}

pub fn Round.unfold(edit self, seat: Size) {
  claim if fails { identical(self, old self) }
  claim succeeds == (old self).may_unfold(seat)
  claim if succeeds {
    @turn == (seat + 1) % @players.size and @players.size == (old @players).size and @is_begun()
  }

  claim if succeeds { @earlier + [@stack] == old @earlier }
  claim if succeeds {
    @undone is some(parted) and identical(parted, Set.of(towns.contacts(old @stack)))
  }

  claim if succeeds {
    every other, player in old @players {
      @players[other].hand == player.hand
        and @players[other].unfolds == player.unfolds + if other == seat { 1 } else { 0 }
    }
  }

  @check_turn(seat)
  if @earlier.is_empty() { fail MoveRefusal.nothing_to_unfold }
  if @unfolds_left(seat) == 0 { fail MoveRefusal.no_unfolds_left }

  @undone = Set.of(towns.contacts(@stack))
  @stack = @earlier.remove(@earlier.size - 1)
  @players[seat].unfolds += 1
  @pass_turn()
}

fn Round.check_turn(self, seat: Size) {
  if @stack.is_finished() { fail MoveRefusal.finished }
  if seat != @turn { fail MoveRefusal.not_your_turn }
}

fn Round.pass_turn(edit self) { @turn = (@turn + 1) % @players.size }

// Later players move up a seat. If it was the leaver's turn, it passes on.
pub fn Round.remove_player(edit self, seat: Size) {
  require seat < @players.size, @players.size >= 2
  claim @stack == old @stack and @earlier == old @earlier and identical(@undone, old @undone)
  claim @players == (old @players).without(seat)
  claim @turn == if seat == old @turn { seat % @players.size } else { moved_up(old @turn, seat) }

  _ = @players.remove(seat)
  if seat < @turn { @turn -= 1 } else if @turn == @players.size { @turn = 0 }
}

// Where the player in `seat` sits once another has left.
pub spec fn moved_up(seat: Int, leaver: Int) -> Int {
  if seat > leaver { seat - 1 } else { seat }
}

// The stack before each fold that still stands, and then the present one.
pub spec fn Round.stacks(self) -> [Stack] { @earlier + [@stack] }

pub spec fn Round.seats(self) -> Int { @players.size }

pub fn Round.unfolds_left(self, seat: Size) -> Int { max_unfolds - @players[seat].unfolds }

// Show this only to the player in that seat.
pub fn Round.secret_hand(self, seat: Size) -> [Journey] { @players[seat].hand }

// The two rounds are the same, but for the journeys of seats other than this one.
pub spec fn Round.looks_like(self, other: Round, seat: Int) -> Bool {
  @stack == other.stack
    and @turn == other.turn
    and @earlier == other.earlier
    and identical(@undone, other.undone)
    and @players.size == other.players.size
    and every at, player in @players {
      player.unfolds == other.players[at].unfolds
        and (at != seat or player.hand == other.players[at].hand)
    }
}

pub data Score { completed: List<Journey>, missed: List<Journey>, unfolds: Size }

pub fn Score.points(self) -> Int {
  // Each unfold costs one point, even if that makes the score negative.
  claim result == @completed.sum(journey => journey.points()) - @unfolds

  @completed.sum(journey => journey.points()) - @unfolds * unfold_price
}

// Each seat's score, which gives its journeys away. There's none until the bundle is finished.
pub fn Round.scores(self) -> List<Score>? {
  claim (result is not none) == @stack.is_finished()
  claim if result is some(scores) {
    scores.size == @players.size and every seat, player in @players {
      scores[seat].unfolds == player.unfolds
        and scores[seat].completed == player.hand.filter(journey => is_made(@stack, journey))
        and scores[seat].missed == player.hand.filter(journey => not is_made(@stack, journey))
    }
  }

  if not @stack.is_finished() { return none }
  @players.map(player => Score {
    completed: player.hand.filter(journey => journey.ends.touches_in(@stack)),
    missed: player.hand.filter(journey => not journey.ends.touches_in(@stack)),
    unfolds: player.unfolds,
  })
}

// What a seat earns if this round ends in `bundle`: its journeys that are made, less its unfolds.
pub spec fn Round.earnings(self, seat: Int, bundle: Stack) -> Int {
  player = @players.get(seat) else return 0
  made = player.hand.filter(journey => is_made(bundle, journey))
  made.sum(journey => journey.points()) - player.unfolds
}

spec fn is_made(stack: Stack, journey: Journey) -> Bool {
  (a, b) = (journey.ends.first, journey.ends.second)
  towns.lies_on(stack.panels, a, b) or towns.lies_on(stack.panels, b, a)
}

// Any fold that's then undone leaves the stack, and all that could be undone next, as they were.
// This is only a proof, and nothing calls it.
pub fn unfolding_restores(take round: Round, fold: Fold) -> Bool {
  claim result

  (stack, earlier) = (copy round.stack, copy round.earlier)
  round.fold(round.turn, fold) catch _ { return true }
  round.unfold(round.turn) catch _ { return true }
  round.stack == stack and round.earlier == earlier
}

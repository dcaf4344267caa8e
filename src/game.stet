// A whole game. Whoever folds first has a large advantage, so there's a round for each player to
// lead, on a fresh map with fresh journeys, and the highest total wins.
import ./journeys { Journey, MapSize }
import ./paper { Fold, Stack }
import ./round { Round, Score }

// A player has led once they've made the first fold of a round.
data Standing { total: Int = 0, has_led: Bool = false }

pub type Game {
  pub readonly size: MapSize,
  pub readonly round_number: Int,
  pub readonly round: Round,
  standings: List<Standing>,  // by seat
}
  claim @standings.size == @round.seats()
  // Players lead in the order of their seats, so a fresh map waits for the first who hasn't.
  claim every j in 0..@standings.size {
    every i in 0..j { @standings[i].has_led or not @standings[j].has_led }
  }

  claim @round.is_begun()
    or @have_all_led()
    or every seat, standing in @standings { standing.has_led == (seat < @round.turn) }

pub spec fn Game.have_all_led(self) -> Bool {
  every standing in @standings { standing.has_led }
}

// All that belongs to one player in a game.
pub spec data Holding { hand: List<Journey>, unfolds_left: Int, total: Int, has_led: Bool }

pub spec fn Game.holding(self, seat: Int) -> Holding? {
  if not 0 <= seat < @standings.size { return none }
  Holding {
    hand: @round.secret_hand(seat),
    unfolds_left: @round.unfolds_left(seat),
    total: @standings[seat].total,
    has_led: @standings[seat].has_led,
  }
}

// The two games are the same, but for the journeys of seats other than this one.
pub spec fn Game.looks_like(self, other: Game, seat: Int) -> Bool {
  @size == other.size
    and @round_number == other.round_number
    and @standings == other.standings
    and @round.looks_like(other.round, seat)
}

pub fn Game.new(size: MapSize, players: Size) -> Game {
  require players >= 1
  claim result.standings.size == players
    and every standing in result.standings { standing.total == 0 and not standing.has_led }
  claim not result.round.is_begun()

  standings = List.filled(players, Standing {})
  Game { size, round_number: 1, round: deal_round(size, players, 0), standings }
}

fn deal_round(size: MapSize, players: Size, leader: Size) -> Round {
  Round(size.flat(), List.filled_by(players, _ => journeys.deal(size)), leader)
}

pub fn Game.round_count(self) -> Int {
  begun = if @round.is_begun() { @round_number } else { @round_number - 1 }
  begun + @standings.count(standing => not standing.has_led)
}

// Each seat's points from the rounds that have been settled.
pub fn Game.totals(self) -> List<Int> { @standings.map(standing => standing.total) }

// How a round ended. The game is over if it has `winners`, who are the seats with the best total.
pub data Outcome { bundle: Stack, scores: List<Score>, totals: List<Int>, winners: List<Size>? }

// Returns how the round ended, if this fold finished it.
pub fn Game.fold(edit self, seat: Size, fold: Fold) -> Outcome? {
  spec was = old @round
  claim succeeds == was.may_fold(seat, fold)
  claim if fails { identical(self, old self) }
  claim if succeeds { (result is not none) == was.stack.folded(fold).is_finished() }
  claim if succeeds and result is none {
    @round.stack == was.stack.folded(fold)
      and @round.stacks() == was.stacks() + [@round.stack]
      and @round.turn == (seat + 1) % was.seats()
      and every other in 0..was.seats() {
        leads = other == seat and not was.is_begun()
        (old self).holding(other) is some(held)
          and @holding(other) == Holding { ..held, has_led: held.has_led or leads }
      }
  }

  // The fold that finishes a round adds it to the totals, less a point for each unfold.
  claim if succeeds and result is some(outcome) {
    outcome.bundle == was.stack.folded(fold)
      and outcome.totals == @totals()
      and @standings.size == was.seats()
      and every other, standing in old @standings {
        @standings[other].total == standing.total + was.earnings(other, outcome.bundle)
      }
  }

  // It can't be added again. The last round stays finished, so it refuses every move, and any other
  // gives way to a fresh one.
  claim if succeeds and result is some(outcome) {
    if outcome.winners is none {
      @round.stack == @size.flat()
        and not @round.is_begun()
        and every other in 0..@standings.size { @round.unfolds_left(other) == round.max_unfolds }
    } else {
      @round.stack.is_finished() and outcome.winners == winners(outcome.totals)
    }
  }

  // The game ends with the first round after which everyone has led.
  claim if succeeds and result is some(outcome) { (outcome.winners is not none) == @have_all_led() }

  claim if succeeds {
    every other, standing in old @standings {
      @standings[other].has_led == (standing.has_led or (other == seat and not was.is_begun()))
    }
  }

  is_leading = not @round.is_begun()
  @round.fold(seat, fold)
  if is_leading { @standings[seat].has_led = true }
  @settle()
}

pub fn Game.unfold(edit self, seat: Size) {
  claim succeeds == (old @round).may_unfold(seat)
  claim if fails { identical(self, old self) }
  claim @standings == old @standings
  claim if succeeds {
    @round.stacks() + [(old @round).stack] == (old @round).stacks()
  }

  claim if succeeds {
    @round.unfolds_left(seat) == (old @round).unfolds_left(seat) - 1
  }

  @round.unfold(seat)
}

// If the bundle is finished, adds the scores to the totals, and deals the next round if there is
// one.
fn Game.settle(edit self) -> Outcome? {
  claim if result is none { identical(self, old self) }

  scores = try @round.scores()
  for seat, score in scores { @standings[seat].total += score.points() }
  (bundle, totals) = (copy @round.stack, @totals())

  leader = @standings.find_where(standing => not standing.has_led)
    else return Outcome { bundle, scores, totals, winners: winners(totals) }
  @round_number += 1
  @round = deal_round(@size, @standings.size, leader)
  Outcome { bundle, scores, totals, winners: none }
}

fn winners(totals: [Int]) -> List<Size> {
  claim every seat in 0..totals.size {
    result.has(seat) == totals.all(other => other <= totals[seat])
  }

  List.filled_by(totals.size, seat => Size(seat)).filter(seat => totals.max() == totals[seat])
}

// The others play on. The leaver's points go with them, as does any round that they had yet to
// lead. If that's this round, it becomes the next leader's. If there's no next leader, the game is
// over, and this returns the winners.
pub fn Game.remove_player(edit self, seat: Size) -> List<Size>? {
  claim @standings.size == (old @standings).size - 1
  claim @round.stacks() == (old @round).stacks()
  claim every other in 0..(old @standings).size {
    other == seat or @holding(round.moved_up(other, seat)) == (old self).holding(other)
  }

  claim if result is some(seats) { @have_all_led() and seats == winners(@totals()) }

  @round.remove_player(seat)
  _ = @standings.remove(seat)
  if @round.is_begun() or @standings.any(standing => not standing.has_led) { return none }
  winners(@totals())
}

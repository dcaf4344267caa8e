// A whole game. Whoever folds first has a large advantage, so there's a round for each player to
// lead, on a fresh map with fresh journeys, and the highest total wins.
import ./journeys { MapSize }
import ./paper { Stack }
import ./round { Round, Score }

data Standing { total: Int = 0, has_led: Bool = false }

pub type Game {
  pub readonly size: MapSize,
  pub readonly round_number: Int,
  pub round: Round,
  standings: List<Standing>,  // by seat
}

pub fn Game.new(size: MapSize, players: Size) -> Game {
  require players >= 1

  var standings = List.filled(players, Standing {})
  standings[0].has_led = true
  Game { size, round_number: 1, round: deal_round(size, players, 0), standings }
}

fn deal_round(size: MapSize, players: Size, leader: Size) -> Round {
  Round(size.flat(), List.filled_by(players, _ => journeys.deal(size)), leader)
}

pub fn Game.round_count(self) -> Int {
  @round_number + @standings.count(standing => not standing.has_led)
}

// Each seat's points from the rounds that have been settled.
pub fn Game.totals(self) -> List<Int> { @standings.map(standing => standing.total) }

// How a round ended. The game is over if it has `winners`, who are the seats with the best total.
pub data Outcome { bundle: Stack, scores: List<Score>, totals: List<Int>, winners: List<Size>? }

// Call this after each fold. If the bundle is finished, it adds the scores to the totals, and deals
// the next round if there is one.
pub fn Game.settle(edit self) -> Outcome? {
  scores = try @round.scores()
  for seat, score in scores { @standings[seat].total += score.points() }
  (bundle, totals) = (copy @round.stack, @totals())

  leader = @standings.find_where(standing => not standing.has_led)
    else return Outcome { bundle, scores, totals, winners: winners(totals) }
  @standings[leader].has_led = true
  @round_number += 1
  @round = deal_round(@size, @standings.size, leader)
  Outcome { bundle, scores, totals, winners: none }
}

fn winners(totals: [Int]) -> List<Size> {
  claim every seat in 0..totals.size {
    result.has(seat) == totals.all(other => other <= totals[seat])
  }

  List.filled_by(totals.size, seat => Size(seat)).filter(seat => totals.max() == totals[seat])
}

// The others play on. The leaver's points go with them, as does any round that they had yet to
// lead.
pub fn Game.remove_player(edit self, seat: Size) {
  @round.remove_player(seat)
  _ = @standings.remove(seat)
}

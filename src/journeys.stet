// The maps that can be played, and the secret journeys that are dealt on them.
import ./paper { Stack }
import ./towns { Pair }

// A journey's length is the number of steps between its towns' panels on the flat map.
pub table Length | points: Size {
  short          | 2
  medium         | 3
  long           | 5
}

table length_of(steps: Int) -> Length {
  0..=1 => :short
  2..=3 => :medium
  else  => :long
}

// Every hand on a map has the same number of journeys of each length, so they're worth the same.
pub table MapSize | columns: Size | rows: Size | short: Size | medium: Size | long: Size {
  pocket          | 4             | 3          | 2           | 2            | 0
  touring         | 6             | 4          | 2           | 2            | 1
  atlas           | 8             | 6          | 2           | 3            | 2
}

pub fn MapSize.flat(self) -> Stack { paper.flat(@columns, @rows) }

fn MapSize.journeys_of(self, length: Length) -> Size {
  match length {
    :short => @short
    :medium => @medium
    :long => @long
  }
}

pub data Journey { ends: Pair }

pub fn Journey.length(self) -> Length {
  (a, b) = (@ends.first, @ends.second)
  length_of((a.column - b.column).abs() + (a.row - b.row).abs())
}

pub fn Journey.points(self) -> Size { @length().points }

// Deals one player's journeys. Many pairs of towns can never meet, so a hand is drawn from a bundle
// that was really folded, and its holder could complete it all if nobody interfered.
pub fn deal(size: MapSize) -> List<Journey> { deal_with_bundle(size).0 }

fn deal_with_bundle(size: MapSize) -> (List<Journey>, Stack) {
  claim result.1.is_finished() and every journey in result.0 { journey.ends.meets_in(result.1) }

  loop {
    bundle = random_bundle(size)
    if draw_hand(size, bundle) is some(hand) { return (hand, bundle) }
  }
}

fn random_bundle(size: MapSize) -> Stack {
  var stack = size.flat()
  while not stack.is_finished() {
    folds = stack.folds_to_try()
    stack = stack.folded(folds[Random.below(folds.size)]) catch _ { continue }
  }

  stack
}

// Returns none if the bundle has too few journeys of some length.
fn draw_hand(size: MapSize, bundle: Stack) -> List<Journey>? {
  claim if result is some(hand) {
    every journey in hand { journey.ends.meets_in(bundle) }
  }

  completed = towns.contacts(bundle).map(ends => Journey { ends })
  var hand = List<Journey>()
  for length in Length.all {
    var deck = completed.filter(journey => journey.length() == length)
    if deck.size < size.journeys_of(length) { return none }
    for _ in 0..size.journeys_of(length) {
      invariant every journey in hand + deck { completed.has(journey) }

      hand.push(deck.swap_remove(Random.below(deck.size)))
    }
  }

  hand
}

// Plays the same lines in two worlds, where one player has the same journeys and the others don't,
// and compares every byte that's put in that player's outbox.
import random
import ./dispatch { run_line }
import ./journeys { MapSize }
import ./lobby { Shared }
import ./seating { ClientId }
import ./testing/outboxes { ask, new_client, received }
import ./testing/replies { folds_in }
import ./testing/seeded { Seeded }

// Every world that uses one of these has the same keys.
type Replayer { numbers: List<Int>, next: Size = 0, for_keys: random.Rng = random.new(0) }

Replayer is Random {
  fn below(edit self, n: Int) -> Int {
    @next += 1
    @numbers.get(@next - 1) else Random.below(n)
  }

  fn bytes(edit self, n: Int) -> List<u8> { @for_keys.bytes(n) }
}

// The random numbers that deal one hand.
fn numbers_for_hand(size: MapSize, seed: Int) -> List<Int> {
  var seeded = Seeded { rng: random.new(u64(seed)) }
  with Random = edit seeded { _ = journeys.deal(size) }
  seeded.drawn
}

type Seat = Int where 0 <= it < 3
type Action = fold(choice: u8) | unfold | leave
type Steps = List<(Seat, Action)> where it.size <= 16

// Asks every kind of question, including some that are refused.
fn pry(spy: ClientId) -> Text {
  var heard = ask(spy, "folds")
  for fold in folds_in(copy heard) { heard.add(ask(spy, "try {fold}")) }
  for line in [
    "look", "map", "try A right 1", "try 1 down 1", "try H right", "time", "start", "help",
  ] {
    heard.add(ask(spy, line))
  }

  for column in "ABCDEFGH".chars {
    for row in 1..=6 { heard.add(ask(spy, "pile {column}{row}")) }
  }

  heard
}

// Returns all that the spy is sent before the first bundle is finished, and each seat's first view.
fn play_world(size: MapSize, seeds: [Int], spy: Seat, steps: Steps) -> (Text, List<Text>) {
  numbers = seeds.flat_map(seed => numbers_for_hand(size, seed))
  with Shared = lobby.new(), Random = Replayer { numbers } {
    clients = seeds.map(_ => new_client())
    for seat, client in clients { run_line(client, "join kitchen p{seat}") }
    run_line(clients[0], "start {size.name}")
    first_views = clients.map(client => received(client))

    var heard = first_views[spy] + pry(clients[spy])
    for (seat, action) in steps {
      folds = folds_in(ask(clients[spy], "folds"))
      line = match action {
        :fold(choice) => "fold {folds[Int(choice) % folds.size]}"
        :unfold => "unfold"
        :leave => "leave"
      }

      // A move is tried from two seats, so it's often played, and often refused.
      if action is not :leave { run_line(clients[(seat + 1) % 3], line) }
      run_line(clients[seat], line)
      (news, ending) = received(clients[spy]).cut_text("The bundle is finished.")
      heard.add(news)
      if ending is not none { break }
      heard.add(pry(clients[spy]))
      if seat == spy and action is :leave { break }
    }

    (heard, first_views)
  }
}

fn compare_worlds(size: MapSize, seed: Int, spy: Seat, steps: Steps) {
  seeds = List.filled_by(3, seat => seed + seat)
  other_seeds = List.filled_by(3, seat => if seat == spy { seed + seat } else { seed + seat + 3 })
  (heard, views) = play_world(size, seeds, spy, steps)
  (other_heard, other_views) = play_world(size, other_seeds, spy, steps)

  expect heard.lines() == other_heard.lines()
  expect views != other_views
}

test "a player is sent the same bytes whatever the others' journeys are" {
  (size, spy) = (each(MapSize.all), each(0, 1, 2))
  leaver = (spy + 1) % 3
  var steps: List<(Seat, Action)> = [(0, :fold(5)), (1, :unfold), (2, :fold(2)), (leaver, :leave)]
  for turn in 0..12 { steps.push((turn % 3, :fold(u8(7 * turn)))) }
  compare_worlds(size, 0, spy, steps)
}

test "no order of play gives the others' journeys away" (seed: u8, spy: Seat, steps: Steps) {
  compare_worlds(:pocket, seed, spy, steps)
}

// Three seeds deal each round. Returns all that the spy is sent until the second round's first
// fold, and each seat's view of that round.
fn play_into_second_round(seeds: [Int], spy: Seat) -> (Text, List<Text>) {
  numbers = seeds.flat_map(seed => numbers_for_hand(:pocket, seed))
  with Shared = lobby.new(), Random = Replayer { numbers } {
    clients = List.filled_by(3, _ => new_client())
    for seat, client in clients { run_line(client, "join kitchen p{seat}") }
    run_line(clients[0], "start pocket")
    for turn, fold in ["B right", "A right", "1 down", "2 up"] {
      run_line(clients[turn % 3], "fold {fold}")
    }

    heard = received(clients[spy]) + pry(clients[spy])
    for client in clients { _ = received(client) }
    (heard, clients.map(client => ask(client, "look")))
  }
}

// The proof of secrecy leaves out the fold that finishes a round, which also deals the next.
test "the end of a round gives away none of the next round's journeys" {
  spy = each(0, 1, 2)
  other_seeds = List.filled_by(6, at => if at < 3 or at == 3 + spy { at } else { at + 3 })
  (heard, views) = play_into_second_round([0, 1, 2, 3, 4, 5], spy)
  (other_heard, other_views) = play_into_second_round(other_seeds, spy)

  expect heard.contains("Round 2 of 3") and heard.lines() == other_heard.lines()
  for seat in 0..3 { expect (views[seat] == other_views[seat]) == (seat == spy) }
}

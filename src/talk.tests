// Plays the same lines in two worlds, where one player has the same journeys and the others don't,
// and compares every byte that's put in that player's outbox.
import random
import ./journeys { MapSize }
import ./testing/replies { folds_in }
import ./testing/seeded { Seeded }

// Every world that uses one of these has the same keys.
type Replayer { numbers: List<Int>, next: Size = 0, for_keys: random.Rng = random.new(0) }

Replayer is Random {
  fn below(edit self, n: Int) -> Int {
    @next += 1
    @numbers.get(@next - 1) else Random.below(n)
  }

  fn bytes(edit self, n: Int) -> List<u8> { @for_keys.bytes(n) }
}

// The random numbers that deal one hand.
fn numbers_for_hand(size: MapSize, seed: Int) -> List<Int> {
  var seeded = Seeded { rng: random.new(u64(seed)) }
  with Random = edit seeded { _ = journeys.deal(size) }
  seeded.drawn
}

type Seat = Int where 0 <= it < 3
type Action = fold(choice: u8) | unfold | leave
type Steps = List<(Seat, Action)> where it.size <= 16

fn received(client: ClientId) -> Text {
  shared_state.change(Shared, (state, _) => state.take_outbox(client)).text
}

fn ask(client: ClientId, line: Str) -> Text {
  run_line(client, line)
  received(client)
}

// Asks every kind of question, including some that are refused.
fn pry(spy: ClientId) -> Text {
  var heard = ask(spy, "folds")
  for fold in folds_in(copy heard) { heard.add(ask(spy, "try {fold}")) }
  for line in [
    "look", "map", "try A right 1", "try 1 down 1", "try H right", "time", "start", "help",
  ] {
    heard.add(ask(spy, line))
  }

  for column in "ABCDEFGH".chars {
    for row in 1..=6 { heard.add(ask(spy, "pile {column}{row}")) }
  }

  heard
}

// Returns all that the spy is sent before the first bundle is finished, and each seat's first view.
fn play_world(size: MapSize, seeds: [Int], spy: Seat, steps: Steps) -> (Text, List<Text>) {
  numbers = seeds.flat_map(seed => numbers_for_hand(size, seed))
  with Shared = lobby.new(), Random = Replayer { numbers } {
    clients = seeds.map(_ => shared_state.change(Shared, (state, _) => state.connect(none)))
    for seat, client in clients { run_line(client, "join kitchen p{seat}") }
    run_line(clients[0], "start {size.name}")
    first_views = clients.map(client => received(client))

    var heard = first_views[spy] + pry(clients[spy])
    for (seat, action) in steps {
      folds = folds_in(ask(clients[spy], "folds"))
      line = match action {
        :fold(choice) => "fold {folds[Int(choice) % folds.size]}"
        :unfold => "unfold"
        :leave => "leave"
      }

      // A move is tried from two seats, so it's often played, and often refused.
      if action is not :leave { run_line(clients[(seat + 1) % 3], line) }
      run_line(clients[seat], line)
      (news, ending) = received(clients[spy]).cut_text("The bundle is finished.")
      heard.add(news)
      if ending is not none { break }
      heard.add(pry(clients[spy]))
      if seat == spy and action is :leave { break }
    }

    (heard, first_views)
  }
}

fn compare_worlds(size: MapSize, seed: Int, spy: Seat, steps: Steps) {
  seeds = List.filled_by(3, seat => seed + seat)
  other_seeds = List.filled_by(3, seat => if seat == spy { seed + seat } else { seed + seat + 3 })
  (heard, views) = play_world(size, seeds, spy, steps)
  (other_heard, other_views) = play_world(size, other_seeds, spy, steps)

  expect heard.lines() == other_heard.lines()
  expect views != other_views
}

test "a player is sent the same bytes whatever the others' journeys are" {
  (size, spy) = (each(MapSize.all), each(0, 1, 2))
  leaver = (spy + 1) % 3
  var steps: List<(Seat, Action)> = [(0, :fold(5)), (1, :unfold), (2, :fold(2)), (leaver, :leave)]
  for turn in 0..12 { steps.push((turn % 3, :fold(u8(7 * turn)))) }
  compare_worlds(size, 0, spy, steps)
}

test "no order of play gives the others' journeys away" (seed: u8, spy: Seat, steps: Steps) {
  compare_worlds(:pocket, seed, spy, steps)
}

// Three seeds deal each round. Returns all that the spy is sent until the second round's first
// fold, and each seat's view of that round.
fn play_into_second_round(seeds: [Int], spy: Seat) -> (Text, List<Text>) {
  numbers = seeds.flat_map(seed => numbers_for_hand(:pocket, seed))
  with Shared = lobby.new(), Random = Replayer { numbers } {
    clients = List.filled_by(3, _ => shared_state.change(Shared, (state, _) => state.connect(none)))
    for seat, client in clients { run_line(client, "join kitchen p{seat}") }
    run_line(clients[0], "start pocket")
    for turn, fold in ["B right", "A right", "1 down", "2 up"] {
      run_line(clients[turn % 3], "fold {fold}")
    }

    heard = received(clients[spy]) + pry(clients[spy])
    for client in clients { _ = received(client) }
    (heard, clients.map(client => ask(client, "look")))
  }
}

// The proof of secrecy leaves out the fold that finishes a round, which also deals the next.
test "the end of a round gives away none of the next round's journeys" {
  spy = each(0, 1, 2)
  other_seeds = List.filled_by(6, at => if at < 3 or at == 3 + spy { at } else { at + 3 })
  (heard, views) = play_into_second_round([0, 1, 2, 3, 4, 5], spy)
  (other_heard, other_views) = play_into_second_round(other_seeds, spy)

  expect heard.contains("Round 2 of 3") and heard.lines() == other_heard.lines()
  for seat in 0..3 { expect (views[seat] == other_views[seat]) == (seat == spy) }
}

// Five friends know the password of den, which is one more than it seats. A stranger doesn't.
table Deed | line: Str {
  join     | "join den NAME Plumtree7"
  leave    | "leave"
  start    | "start pocket"
  fold     | "fold A right"
  look     | "look"
  help     | "help"
  mistype  | "join den NAME plumtree7 plumtree7"
  misplace | "jion den NAME plumtree7"
  rejoin   | "rejoin den aaaaaaaaaaaa"
  say      | "say hello from NAME"
  blab     | "say type: join den NAME Plumtree7"
}

type Friend = Int where 0 <= it < 5
type Guess = nothing | prefix | longer | other(u8)
type Visit = friend(Friend, Deed) | knock(as_friend: Friend?, Guess) | stranger(Deed) | reconnect

fn guess_text(guess: Guess) -> Text {
  match guess {
    :nothing => ""
    :prefix => "plumtree"
    :longer => "plumtree77"
    :other(number) => "peartree{number}"
  }
}

fn new_client() -> ClientId {
  shared_state.change(Shared, (state, _) => state.connect(none))
}

// Returns all that each friend is sent, up to the point where the last of them leaves den.
fn visit_den(visits: [Visit]) -> List<Text> {
  with Shared = lobby.new(), Random = Seeded {} {
    friends = List.filled_by(5, _ => new_client())
    var stranger = new_client(), heard = List.filled(5, Text())
    expect ask(friends[0], "join den p0 plumtree7") == "p0 sits down. At den (private): p0.\n"

    for visit in visits {
      match visit {
        :friend(friend, deed) => run_line(friends[friend], deed.line.replace("NAME", "p{friend}"))
        :knock(as_friend, guess) => {
          name = if as_friend is some(friend) { "p{friend}" } else { "mal" }
          expect ask(stranger, "join den {name} {guess_text(guess)}")
            == "Refused: that table needs its password.\n"
        }
        :stranger(deed) =>
          expect not ask(stranger, deed.line.replace("NAME Plumtree7", "mal")).contains("plumtree7")
        :reconnect => {
          disconnect(stranger)
          stranger = new_client()
        }
      }

      for at, friend in friends { heard[at].add(received(friend)) }
      if not shared_state.read(Shared, state => friends.any(friend => state.is_seated(friend))) {
        break
      }
    }

    heard
  }
}

fn compare_without_stranger(visits: [Visit]) {
  heard = visit_den(visits)
  expect heard == visit_den(visits.filter(visit => visit is :friend(_, _)))
  expect heard.all(text => not text.lower_ascii().contains("plumtree7"))
}

test "nothing that a stranger does reaches a private table" (visits: List<Visit>) {
  compare_without_stranger(visits)
}

test "the same holds once it's full, or playing, or its founder has left" (visits: List<Visit>) {
  var opening = List.filled_by(each(1, 3), at => Visit.friend(at + 1, :join))
  opening.push(:friend(0, each(Deed.look, :start, :leave)))
  compare_without_stranger(opening + visits)
}

// Plays the same lines at a private table with a stranger about and without, and compares every
// byte that its players are sent.
import shared_state
import ./dispatch { run_line }
import ./lobby { Shared }
import ./testing/outboxes { ask, new_client, received }
import ./testing/seeded { Seeded }

// Five friends know the password of den, which is one more than it seats. A stranger doesn't.
table Deed | line: Str {
  join     | "join den NAME Plumtree7"
  leave    | "leave"
  start    | "start pocket"
  fold     | "fold A right"
  look     | "look"
  help     | "help"
  mistype  | "join den NAME plumtree7 plumtree7"
  misplace | "jion den NAME plumtree7"
  rejoin   | "rejoin den aaaaaaaaaaaa"
  say      | "say hello from NAME"
  blab     | "say type: join den NAME Plumtree7"
}

type Friend = Int where 0 <= it < 5
type Guess = nothing | prefix | longer | other(u8)
type Visit = friend(Friend, Deed) | knock(as_friend: Friend?, Guess) | stranger(Deed) | reconnect

fn guess_text(guess: Guess) -> Text {
  match guess {
    :nothing => ""
    :prefix => "plumtree"
    :longer => "plumtree77"
    :other(number) => "peartree{number}"
  }
}

// Returns all that each friend is sent, up to the point where the last of them leaves den.
fn visit_den(visits: [Visit]) -> List<Text> {
  with Shared = lobby.new(), Random = Seeded {} {
    friends = List.filled_by(5, _ => new_client())
    var stranger = new_client(), heard = List.filled(5, Text())
    expect ask(friends[0], "join den p0 plumtree7") == "p0 sits down. At den (private): p0.\n"

    for visit in visits {
      match visit {
        :friend(friend, deed) => run_line(friends[friend], deed.line.replace("NAME", "p{friend}"))
        :knock(as_friend, guess) => {
          name = if as_friend is some(friend) { "p{friend}" } else { "mal" }
          expect ask(stranger, "join den {name} {guess_text(guess)}")
            == "Refused: that table needs its password.\n"
        }
        :stranger(deed) =>
          expect not ask(stranger, deed.line.replace("NAME Plumtree7", "mal")).contains("plumtree7")
        :reconnect => {
          shared_state.change(Shared, (state, tx) => state.disconnect(edit tx, stranger))
          stranger = new_client()
        }
      }

      for at, friend in friends { heard[at].add(received(friend)) }
      if not shared_state.read(Shared, state => friends.any(friend => state.is_seated(friend))) {
        break
      }
    }

    heard
  }
}

fn compare_without_stranger(visits: [Visit]) {
  heard = visit_den(visits)
  expect heard == visit_den(visits.filter(visit => visit is :friend(_, _)))
  expect heard.all(text => not text.lower_ascii().contains("plumtree7"))
}

test "nothing that a stranger does reaches a private table" (visits: List<Visit>) {
  compare_without_stranger(visits)
}

test "the same holds once it's full, or playing, or its founder has left" (visits: List<Visit>) {
  var opening = List.filled_by(each(1, 3), at => Visit.friend(at + 1, :join))
  opening.push(:friend(0, each(Deed.look, :start, :leave)))
  compare_without_stranger(opening + visits)
}

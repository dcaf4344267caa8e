// The clock and the quiet tables on a server that's late to read its connections.
import tasks
import server/scenarios { write_bytes }
import ../main { with_busy_server }
import ../testing/client { last_reply_at, send_until, wait_till }
import ../testing/lagging_net { Crowd, Lag, Load }
import ../testing/players { start_game }
import ../testing/replies { folded_for_ann, table_goodbye }

// Lines that leave the game as it is, even on their player's turn.
type Aside = blank | folds | help | refused_fold | too_long
type Repeats = Int where 1 <= it <= 40
type Asides = List<(Aside, Repeats)> where it.size <= 4

fn Aside.text(self) -> Text {
  match self {
    :blank => "\n"
    :folds => "folds\n"
    :help => "help\n"
    :refused_fold => "fold Z left\n"
    :too_long => "{"x".repeat(300)}\n"
  }
}

fn typed(asides: Asides) -> Text {
  asides.map(((aside, count)) => aside.text().repeat(count)).join("")
}

type Pause = Int where 300 <= it <= 2900  // in milliseconds
type Pauses = List<Pause> where it.size <= 8

test "however busy the server is, what's sent in time is played" (
  lag: Lag,
  pause: Pause,
  asides: Asides,
  leaves: Bool,
) with scenarios, Load = Crowd {} {
  (line, news) = if leaves {
    ("leave", "ann leaves the table.")
  } else {
    ("fold 1 down", "ann folds 1 down.")
  }

  with_busy_server(() => {
    started_at = start_game(seconds: 3).started_at
    Load.arrive(lag)
    wait_till(started_at + pause)
    (_, heard) = tasks.all(
      () => send_until(
        "ann",
        "{typed(asides)}{line}\n",
        if leaves { "You left" } else { "Waiting for bob" },
      ),
      () => send_until("bob", "", "\n"),
    )
    expect heard.lines()[0] == news
  })
}

test "a busy server's clock acts once it has caught up with the players" (lag: Lag, asides: Asides)
    with scenarios, Load = Crowd {} {
  with_busy_server(() => {
    started_at = start_game(seconds: 3).started_at
    Load.arrive(lag)
    (replies, heard_at) = tasks.all(
      () => send_until("ann", typed(asides), folded_for_ann),
      () => {
        expect send_until("bob", "", "\n").lines()[0] == folded_for_ann
        last_reply_at()
      },
    )

    // A connection is held up as it's caught up with, for each 64 KB of replies, and for the news.
    holdups = 2 + replies.size / (64 << 10)
    expect 3000 <= heard_at - started_at <= 3000 + holdups * lag + 1000
  })
}

test "a player who takes long replies at once isn't slow, however busy the server is"
    with scenarios, Load = Crowd {} {
  with_busy_server(() => {
    _ = start_game(seconds: 3)
    Load.arrive(2000)
    _ = send_until("ann", "help\n".repeat(100) + "fold 1 down\n", "Waiting for bob")
    expect send_until("bob", "", "\n").starts_with("ann folds 1 down.\n")
  })
}

test "however busy the server is, a table stays for just as long as its players type" (
  lag: Lag,
  pauses: Pauses,
) with scenarios, Load = Crowd {} {
  with_busy_server(table_timeout: 3, () => {
    var last_line_at = start_game().started_at, heard = List<u8>()
    Load.arrive(lag)
    for pause in pauses {
      wait_till(last_line_at + pause)
      last_line_at = scenarios.now()
      heard.append(write_bytes("ann", "time\n", 100ms).bytes())
    }

    expect send_until("bob", "", "\n") == table_goodbye

    // The last line may be held up too.
    expect 3000 <= last_reply_at() - last_line_at <= 3000 + 3 * lag + 1000
    heard.extend(send_until("ann", "", table_goodbye))
    expect heard.utf8_lossy().count(" seconds left.") == pauses.size
  })
}

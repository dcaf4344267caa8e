// These tests run the real main on a simulated network and clock, so a wait takes no time and a
// race can be repeated.
import tasks
import server/scenarios { checkpoint, close, send_sigterm, write_bytes }
import ./testing/client {
  connect, expect_line_at, last_reply_at, receive, send, send_until, wait_till,
}
import ./testing/lagging_net { Crowd, Lag, Lagging, Load }
import ./testing/players { expect_passed_on, play_round, seat, start_game }
import ./testing/replies {
  bad_message, folded_for_ann, journeys_in, key_in, not_seated, table_goodbye, tells_key,
  tells_password, too_fast,
}

fn settings(table_timeout: Int?) -> List<Text> {
  var words: List<Text> = ["--listen", "127.0.0.1:8090"]
  if table_timeout is some(seconds) { words.append(["--table-timeout", "{seconds}"]) }
  words
}

pub fn with_server(table_timeout: Int? = none, scenario: fn()) {
  scenarios.run(main, settings: settings(table_timeout), scenario)
}

// The server is held up once the scene calls `Load.arrive`.
pub fn with_busy_server(table_timeout: Int? = none, scenario: fn()) {
  scenarios.run(() => with Net = Lagging {} { main() }, settings: settings(table_timeout), scenario)
}

test "a shutdown doesn't wait for a seated player, or one who has just left" with scenarios {
  has_left = each(false, true)
  with_server(() => {
    seat("kitchen", ["ann"])
    if has_left { _ = send("ann", "leave") }
    since = checkpoint()
    send_sigterm()
    expect since.exit_codes() == [0]
    expect checkpoint().at - since.at < 1000
    expect receive("ann") == "The server is shutting down.\n"
  })
}

test "a bad table timeout stops the server from starting" with scenarios {
  value = each("0", "86401", "soon", "-1", "1.5", "3s", "''")
  scenarios.run(main, autostart: false, () => {
    run = scenarios.run_command("{settings(none).join(" ")} --table-timeout {value}")
    expect run.exit_code == 2 and run.stdout == "" and run.stderr.contains("--table-timeout")
  })
}

test "a message goes to everyone at its speaker's table, and nobody else" with scenarios {
  with_server(() => {
    seat("den", ["ann", "bob"])
    seat("attic", ["cy"])
    connect(["mal"])
    expect send("ann", "SAY   Shall we   start, Bob?  \r") == "ann says: Shall we   start, Bob?\n"
    expect receive("bob") == "ann says: Shall we   start, Bob?\n"
    expect receive("cy") == "" and receive("mal") == ""

    expect send("cy", "say anyone here?") == "cy says: anyone here?\n"
    expect send("mal", "say hello") == not_seated
    expect receive("ann") == "" and receive("bob") == ""
    expect send("mal", "join den mal") == "mal sits down. At den: ann, bob, mal.\n"
  })
}

test "players can talk on anyone's turn, and it changes nothing in the game" with scenarios {
  with_server(() => {
    seat("den", ["ann", "bob"])
    (opening, _) = (send("ann", "start pocket"), receive("bob"))
    expect_passed_on("bob", "good luck")
    expect_passed_on("ann", "fold B right")
    expect opening.ends_with("{key_in(opening)}\n{send("ann", "look")}")
  })
}

test "a message that isn't short and plain is refused, even with no seat" with scenarios {
  with_server(() => {
    seat("den", ["ann", "bob"])
    for line in ["say", "say café", "say {"x".repeat(201)}", "say a\u{1b}b", "say a\rb"] {
      expect send("bob", line) == bad_message
    }

    expect write_bytes("bob", concat(["say a", [0xff, '\n']]), 1s).bytes() == bad_message
    expect send("bob", "say {"x".repeat(253)}") == "Refused: that line is too long.\n"
    expect receive("ann") == ""
    expect_passed_on("bob", "x".repeat(200))

    connect(["mal"])
    expect send("mal", "say") == bad_message
    help = send("mal", "help")
    for phrase in ["say MESSAGE", "1 to 200", "five messages", "ten seconds"] {
      expect help.contains(phrase)
    }
  })
}

test "talking neither stops nor restarts the clock" with scenarios {
  with_server(() => {
    started_at = start_game(seconds: 2).started_at
    for delay in [500, 1500] {
      wait_till(started_at + delay)
      expect_passed_on("ann", "thinking")
    }

    _ = tasks.map(["ann", "bob"], name => expect_line_at(name, folded_for_ann, started_at + 2000))
  })
}

test "a message isn't kept for a player who's away" with scenarios {
  with_server(() => {
    keys = start_game().keys
    close("bob")
    expect receive("ann") == "bob is away.\n"
    expect send("ann", "say still there?") == "ann says: still there?\n"

    connect(["bob"])
    expect send("bob", "rejoin den {keys[1]}") == "bob is back.\n" + send("bob", "look")
  })
}

// Lines that have a number each, from 1 to `count`, after these words.
fn numbered(words: Str, count: Size) -> Text {
  List.filled_by(count, at => "{words} {at + 1}\n").join("")
}

test "a seat passes on five messages in ten seconds, whichever connection has it" with scenarios {
  with_server(() => {
    keys = start_game().keys
    first_at = scenarios.now()
    expect send("bob", numbered("say", 6)) == numbered("bob says:", 5) + too_fast
    expect receive("ann") == numbered("bob says:", 5)
    expect_passed_on("ann", "slow down")
    expect send("bob", "say") == bad_message

    _ = send("phone", "rejoin den {keys[1]}")
    expect send("phone", "say 7") == too_fast
    expect receive("ann") == "bob is back.\n"

    wait_till(first_at + 11_000)
    expect send("phone", "say 8") == "bob says: 8\n"
    expect receive("ann") == "bob says: 8\n"
  })
}

test "starting a game and dropping out don't give a seat five more messages" with scenarios {
  with_server(() => {
    seat("den", ["ann"])
    key = key_in(send("ann", numbered("say", 5) + "start pocket"))
    close("ann")
    expect send("ann", "rejoin den {key}\nsay 6").ends_with("Your turn.\n{too_fast}")
    expect send("ann", "leave\nsay 7\njoin den ann\nsay 8")
      == "You left den.\n{not_seated}ann sits down. At den: ann.\nann says: 8\n"
  })
}

test "players who talk at once each get five through, and all hear one order" with scenarios {
  with_server(() => {
    names = ["ann", "bob", "cy", "dee"]
    seat("den", names)
    replies = simulate(only: [], () => tasks.map(names, name => send(name, numbered("say", 7))))
    expect replies.all(reply => reply.count(too_fast) == 2)

    heard = replies.map(reply => reply.replace(too_fast, ""))
    expect heard.all(text => text == heard[0]) and heard[0].lines().size == 20
    for name in names {
      expect heard[0].lines().filter(line => line.starts_with(name))
        == numbered("{name} says:", 5).lines()
    }
  })
}

test "a message can't carry its table's password, and trying doesn't count" with scenarios {
  with_server(() => {
    _ = send("ann", "join den ann plumtree7")
    expect send("ann", "say plumtree7") == tells_password
    _ = (send("bob", "join den bob plumtree7"), receive("ann"))
    for message in [
      "plumtree7",
      "PLUMTREE7",
      "it's Plumtree7!",
      "xplumtree7x",
      "join den cy plumtree7",
    ] {
      expect send("ann", "say {message}") == tells_password
    }

    expect receive("bob") == ""
    for _ in 0..5 { expect_passed_on("ann", "plumtree8") }
    expect send("ann", "say plumtree7") == too_fast
  })
}

test "a stranger's password doesn't stop anyone from saying that word" with scenarios {
  with_server(() => {
    expect send("mal", "join attic mal goodnight").contains("(private)")
    seat("den", ["ann", "bob"])
    expect_passed_on("ann", "goodnight")
  })
}

test "a message can't carry a key to anyone but its player, and trying doesn't count"
    with scenarios {
  with_server(() => {
    keys = start_game().keys
    seat("attic", ["cy"])
    for key in keys {
      for message in [copy key, "rejoin den {key.upper_ascii()}", "x{key}7"] {
        expect send("ann", "say {message}") == tells_key
        expect send("cy", "say {message}") == tells_key
      }
    }

    expect receive("bob") == ""
    for _ in 0..5 { expect_passed_on("ann", "congratulations") }
    expect send("ann", "say {keys[0]}") == too_fast
  })
}

test "a key can be said if only its player would hear it, or once it opens nothing" with scenarios {
  with_server(() => {
    keys = start_game().keys
    close("bob")
    _ = receive("ann")
    expect send("ann", "say {keys[0]}") == "ann says: {keys[0]}\n"
    expect send("ann", "say {keys[1]}") == tells_key

    _ = send("bob", "rejoin den {keys[1]}")
    for leader in 0..2 { _ = play_round(["ann", "bob"], leader) }
    for key in keys { expect_passed_on("bob", key) }
  })
}

test "a message is passed on whether or not it names someone's journey" with scenarios {
  with_server(() => {
    for view in start_game().openings { expect_passed_on("ann", journeys_in(view)[0]) }
  })
}

// Lines that leave the game as it is, even on their player's turn.
type Aside = blank | folds | help | refused_fold | too_long
type Repeats = Int where 1 <= it <= 40
type Asides = List<(Aside, Repeats)> where it.size <= 4

fn Aside.text(self) -> Text {
  match self {
    :blank => "\n"
    :folds => "folds\n"
    :help => "help\n"
    :refused_fold => "fold Z left\n"
    :too_long => "{"x".repeat(300)}\n"
  }
}

fn typed(asides: Asides) -> Text {
  asides.map(((aside, count)) => aside.text().repeat(count)).join("")
}

type Pause = Int where 300 <= it <= 2900  // in milliseconds

test "however busy the server is, what's sent in time is played" (
  lag: Lag,
  pause: Pause,
  asides: Asides,
  leaves: Bool,
) with scenarios, Load = Crowd {} {
  (line, news) = if leaves {
    ("leave", "ann leaves the table.")
  } else {
    ("fold 1 down", "ann folds 1 down.")
  }

  with_busy_server(() => {
    started_at = start_game(seconds: 3).started_at
    Load.arrive(lag)
    wait_till(started_at + pause)
    (_, heard) = tasks.all(
      () => send_until(
        "ann",
        "{typed(asides)}{line}\n",
        if leaves { "You left" } else { "Waiting for bob" },
      ),
      () => send_until("bob", "", "\n"),
    )
    expect heard.lines()[0] == news
  })
}

test "a busy server's clock acts once it has caught up with the players" (lag: Lag, asides: Asides)
    with scenarios, Load = Crowd {} {
  with_busy_server(() => {
    started_at = start_game(seconds: 3).started_at
    Load.arrive(lag)
    (replies, heard_at) = tasks.all(
      () => send_until("ann", typed(asides), folded_for_ann),
      () => {
        expect send_until("bob", "", "\n").lines()[0] == folded_for_ann
        last_reply_at()
      },
    )

    // A connection is held up as it's caught up with, for each 64 KB of replies, and for the news.
    holdups = 2 + replies.size / (64 << 10)
    expect 3000 <= heard_at - started_at <= 3000 + holdups * lag + 1000
  })
}

test "a player who takes long replies at once isn't slow, however busy the server is"
    with scenarios, Load = Crowd {} {
  with_busy_server(() => {
    _ = start_game(seconds: 3)
    Load.arrive(2000)
    _ = send_until("ann", "help\n".repeat(100) + "fold 1 down\n", "Waiting for bob")
    expect send_until("bob", "", "\n").starts_with("ann folds 1 down.\n")
  })
}

type Pauses = List<Pause> where it.size <= 8

test "however busy the server is, a table stays for just as long as its players type" (
  lag: Lag,
  pauses: Pauses,
) with scenarios, Load = Crowd {} {
  with_busy_server(table_timeout: 3, () => {
    var last_line_at = start_game().started_at, heard = List<u8>()
    Load.arrive(lag)
    for pause in pauses {
      wait_till(last_line_at + pause)
      last_line_at = scenarios.now()
      heard.append(write_bytes("ann", "time\n", 100ms).bytes())
    }

    expect send_until("bob", "", "\n") == table_goodbye

    // The last line may be held up too.
    expect 3000 <= last_reply_at() - last_line_at <= 3000 + 3 * lag + 1000
    heard.extend(send_until("ann", "", table_goodbye))
    expect heard.utf8_lossy().count(" seconds left.") == pauses.size
  })
}

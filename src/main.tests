// These tests run the real main on a simulated network and clock, so a wait takes no time and a
// race can be repeated.
import net
import tasks
import server/scenarios { checkpoint, close, send_sigterm, wait, write_bytes }
import ./testing/client {
  connect, expect_line_at, last_reply_at, receive, reply_wait_ms, send, send_until, wait_till,
}
import ./testing/lagging_net { Crowd, Lag, Lagging, Load }
import ./testing/players {
  all_but_last_fold, expect_passed_on, play, play_in_turn, play_round, seat, start_game,
}
import ./testing/replies {
  bad_message, board_in, folded_for_ann, folded_for_bob, journeys_in, just_folded, key_in,
  not_seated, table_goodbye, tells_key, tells_password, too_fast, wrong_key,
}

fn settings(table_timeout: Int?) -> List<Text> {
  var words: List<Text> = ["--listen", "127.0.0.1:8090"]
  if table_timeout is some(seconds) { words.append(["--table-timeout", "{seconds}"]) }
  words
}

pub fn with_server(table_timeout: Int? = none, scenario: fn()) {
  scenarios.run(main, settings: settings(table_timeout), scenario)
}

// The server is held up once the scene calls `Load.arrive`.
pub fn with_busy_server(table_timeout: Int? = none, scenario: fn()) {
  scenarios.run(() => with Net = Lagging {} { main() }, settings: settings(table_timeout), scenario)
}

test "a shutdown doesn't wait for a seated player, or one who has just left" with scenarios {
  has_left = each(false, true)
  with_server(() => {
    seat("kitchen", ["ann"])
    if has_left { _ = send("ann", "leave") }
    since = checkpoint()
    send_sigterm()
    expect since.exit_codes() == [0]
    expect checkpoint().at - since.at < 1000
    expect receive("ann") == "The server is shutting down.\n"
  })
}

test "a bad table timeout stops the server from starting" with scenarios {
  value = each("0", "86401", "soon", "-1", "1.5", "3s", "''")
  scenarios.run(main, autostart: false, () => {
    run = scenarios.run_command("{settings(none).join(" ")} --table-timeout {value}")
    expect run.exit_code == 2 and run.stdout == "" and run.stderr.contains("--table-timeout")
  })
}

test "start takes a limit for each turn" with scenarios {
  (words, pace, left) = each(
    ("60", "touring map, with 60 seconds", "60 seconds"),
    ("atlas 3600", "atlas map, with 3600 seconds", "3600 seconds"),
    ("pocket 1", "pocket map, with 1 second", "1 second"),
  )
  with_server(() => {
    seat("den", ["ann", "bob"])
    for line in ["start 0", "start atlas 3601", "start pocket soon"] {
      expect send("ann", line) == "Refused: a turn is 1 to 3600 seconds.\n"
    }

    help = send("ann", "help")
    for phrase in [
      "[SECONDS]",
      "1 to 3600",
      "  time ",
      "rejoin TABLE KEY",
      "1,000 tables",
      "address with the most",
      "three seconds",
      "reached the server",
    ] {
      expect help.contains(phrase)
    }

    expect send("ann", "time").starts_with("Refused: no game is under way")
    expect send("ann", "start {words}").starts_with("ann starts a game on the {pace} a turn.\n")
    expect send("bob", "time").ends_with("Waiting for ann.\nann has {left} left.\n")
  })
}

test "a game that's begun alone has no clock" with scenarios {
  with_server(() => {
    seat("den", ["ann"])
    expect send("ann", "start pocket 60").starts_with("ann starts a game on the pocket map.\n")
    wait(5m)
    expect send("ann", "time") == "Refused: there's no clock when you play alone.\n"
  })
}

// The last line of what the connection is sent in answer to `time`.
fn time_for(name: Str) -> Text {
  send(name, "time").lines().last() else panic("there's no answer")
}

test "only a new turn restarts the clock, or a return when everyone was away" with scenarios {
  with_server(() => {
    game = start_game(["ann", "bob", "cy", "dee"])
    wait(10s)
    _ = send("ann", "look\nfolds\nfold Z left\nstart 5")
    close("ann")
    _ = send("ann", "rejoin den {game.keys[0]}")
    _ = send("phone", "rejoin den {game.keys[1]}")
    _ = send("dee", "leave")
    wait_till(game.started_at + 20_500)
    expect time_for("cy") == "ann has 280 seconds left."

    _ = send("ann", "fold B right")
    expect time_for("cy") == "bob has 300 seconds left."
    wait(10s)
    _ = send("phone", "leave")
    expect time_for("cy") == "cy has 300 seconds left."

    for name in ["ann", "cy"] { close(name) }
    wait(10m)
    _ = send("ann", "rejoin den {game.keys[0]}")
    expect time_for("ann") == "cy has 300 seconds left."
  })
}

test "the server folds for a player who's out of time, never early nor over a second late"
    with scenarios {
  (seconds, delay) = (each(1, 59), 30ms * each(0..4))
  with_server(() => {
    wait(delay)
    started_at = start_game(seconds: seconds).started_at
    view = expect_line_at("ann", folded_for_ann, started_at + 1000 * seconds)
    expect view == send("ann", "look") and view.ends_with("Waiting for bob.\n")
    expect view.contains("  ann: 0 points, 2 unfolds left\n")
  })
}

test "the clock stops while everyone is away, and runs for one who's away alone" with scenarios {
  with_server(() => {
    keys = start_game(seconds: 3).keys
    flat = board_in(send("ann", "look"))
    for name in ["ann", "bob"] { close(name) }
    wait(5s)
    view = send("ann", "rejoin den {keys[0]}")
    expect board_in(view) == flat and view.contains("  bob: 0 points, 2 unfolds left, away\n")
    expect send("ann", "time") == "ann has 3 seconds left.\n"

    folded_at = scenarios.now()
    _ = send("ann", "fold A right")
    wait_till(folded_at + 2000)
    _ = (send("bob", "rejoin den {keys[1]}"), receive("ann"))
    _ = tasks.map(["ann", "bob"], name => expect_line_at(name, folded_for_bob, folded_at + 3000))
  })
}

test "the server's fold can finish a round, and lead the next" with scenarios {
  with_server(() => {
    names = ["ann", "bob"]
    _ = start_game(seconds: 5)
    _ = play_in_turn(names, 0, all_but_last_fold)

    wait(5s)
    ending = receive("bob")
    expect ending.starts_with(
      "ann is out of time, so the server folds 2 up.\nThe bundle is finished."
    )
    expect ending.contains("Round 2 of 2") and not ending.contains("for an unfold")

    wait(5s)
    expect receive("bob").starts_with(folded_for_bob)
    wait(2500ms)  // His moves are refused for half a turn.
    views = play_in_turn(names, 0, ["fold A right", "fold A right", "fold 1 down", "fold 1 down"])
    expect views.all(view => view.contains("Game over"))
    wait(1m)
    expect receive("bob") == ""
  })
}

test "the server doesn't redo a fold that was just undone" with scenarios {
  with_server(() => {
    _ = start_game(seconds: 5)
    _ = play_in_turn(["ann", "bob"], 0, ["fold B left", "unfold"])
    expect send("ann", "folds").lines()[1] == "  B left under"
    wait(5s)
    expect receive("ann").starts_with("ann is out of time, so the server folds B left under.\n")
  })
}

test "a turn gets one move, even if the player's arrives just as time runs out" with scenarios {
  offset = 50 * each(-2..=6)
  with_server(() => {
    started_at = start_game(seconds: 2).started_at
    wait_till(started_at + 2000 + offset)
    reply = simulate(only: [], () => send("ann", "fold 1 down"))
    wait(1s)
    news = receive("bob")
    expect news.count(" folds ") == 1 and news.ends_with("Your turn.\n")
    expect news.starts_with(folded_for_ann) == reply.contains("Refused: it isn't your turn.")
    expect offset >= 0 or news.starts_with("ann folds 1 down.")
  })
}

test "a player who misses two turns in a row leaves, whatever else they type" with scenarios {
  with_server(() => {
    game = start_game(seconds: 2)
    var heard = ""
    _ = tasks.cancel_when_with(
      edit heard,
      () => {
        expect expect_line_at("bob", folded_for_ann, game.started_at + 2000)
          .ends_with("Your turn.\n")
        folded_at = scenarios.now()
        _ = send("bob", "fold 1 down")
        rest = expect_line_at("bob", "ann is out of time again.", folded_at + 2000)
        expect rest == "ann leaves the table.\n" + send("bob", "look")
      },
      so_far => {
        while tasks.sleep(400ms) is :woke { so_far.add(send("ann", "look\nfold Z left")) }
      },
    )
    heard.add(receive("ann"))
    expect heard.contains("{folded_for_ann}\n\nRound 1 of 2")
    expect heard.contains("ann is out of time again.\nYou left den.\n")
    expect send("ann", "help").starts_with("Take turns folding")
    expect send("ann", "rejoin den {game.keys[0]}") == wrong_key

    wait(5s)
    expect receive("bob") == ""
  })
}

test "a missed turn is remembered into the next round, even for an away player" with scenarios {
  is_away = each(false, true)
  with_server(() => {
    _ = start_game(seconds: 5)
    _ = play_in_turn(["ann", "bob"], 0, all_but_last_fold)

    if is_away { close("ann") }
    wait(5s)
    expect send("bob", "fold B right").contains("Round 2 of 2")
    wait(5s)
    expect receive("bob").starts_with("ann is out of time again.\nann leaves the table.\n")
  })
}

test "a missed turn is forgotten after a move, and in the next game" with scenarios {
  with_server(() => {
    names = ["ann", "bob"]
    _ = start_game(seconds: 5)
    wait(5s + 2500ms)  // Ann misses her turn, and her moves are then refused for half of one.
    moves = ["fold A right", "unfold", "fold 1 down", "fold 1 down", "fold A right"]
    _ = play_in_turn(names, 1, moves)

    wait(5s)
    expect receive("ann").starts_with("{folded_for_ann}\nThe bundle is finished.")
    _ = send("bob", "leave\njoin den bob\nstart pocket 5")
    expect receive("ann").contains("Game over")
    wait(5s)
    expect receive("ann").starts_with(folded_for_ann)
  })
}

test "the mover alone is warned, once in each turn, with 30 seconds left" with scenarios {
  seconds = each(60, 300)
  with_server(() => {
    started_at = start_game(seconds: seconds).started_at
    expect expect_line_at("ann", "30 seconds left.", started_at + 1000 * (seconds - 30)) == ""
    expect receive("bob") == ""
    wait(20s)
    folded_at = scenarios.now()
    expect send("ann", "fold A right").starts_with("ann folds")

    _ = receive("bob")
    expect expect_line_at("bob", "30 seconds left.", folded_at + 1000 * (seconds - 30)) == ""
    _ = expect_line_at("ann", folded_for_bob, folded_at + 1000 * seconds)
  })
}

test "a mover who's away misses the warning" with scenarios {
  with_server(() => {
    game = start_game(seconds: 60)
    close("ann")
    wait(40s)
    expect receive("bob") == "ann is away.\n"
    expect send("ann", "rejoin den {game.keys[0]}").ends_with("Your turn.\n")
    _ = expect_line_at("ann", folded_for_ann, game.started_at + 60_000)
  })
}

test "a message goes to everyone at its speaker's table, and nobody else" with scenarios {
  with_server(() => {
    seat("den", ["ann", "bob"])
    seat("attic", ["cy"])
    connect(["mal"])
    expect send("ann", "SAY   Shall we   start, Bob?  \r") == "ann says: Shall we   start, Bob?\n"
    expect receive("bob") == "ann says: Shall we   start, Bob?\n"
    expect receive("cy") == "" and receive("mal") == ""

    expect send("cy", "say anyone here?") == "cy says: anyone here?\n"
    expect send("mal", "say hello") == not_seated
    expect receive("ann") == "" and receive("bob") == ""
    expect send("mal", "join den mal") == "mal sits down. At den: ann, bob, mal.\n"
  })
}

test "players can talk on anyone's turn, and it changes nothing in the game" with scenarios {
  with_server(() => {
    seat("den", ["ann", "bob"])
    (opening, _) = (send("ann", "start pocket"), receive("bob"))
    expect_passed_on("bob", "good luck")
    expect_passed_on("ann", "fold B right")
    expect opening.ends_with("{key_in(opening)}\n{send("ann", "look")}")
  })
}

test "a message that isn't short and plain is refused, even with no seat" with scenarios {
  with_server(() => {
    seat("den", ["ann", "bob"])
    for line in ["say", "say café", "say {"x".repeat(201)}", "say a\u{1b}b", "say a\rb"] {
      expect send("bob", line) == bad_message
    }

    expect write_bytes("bob", concat(["say a", [0xff, '\n']]), 1s).bytes() == bad_message
    expect send("bob", "say {"x".repeat(253)}") == "Refused: that line is too long.\n"
    expect receive("ann") == ""
    expect_passed_on("bob", "x".repeat(200))

    connect(["mal"])
    expect send("mal", "say") == bad_message
    help = send("mal", "help")
    for phrase in ["say MESSAGE", "1 to 200", "five messages", "ten seconds"] {
      expect help.contains(phrase)
    }
  })
}

test "talking neither stops nor restarts the clock" with scenarios {
  with_server(() => {
    started_at = start_game(seconds: 2).started_at
    for delay in [500, 1500] {
      wait_till(started_at + delay)
      expect_passed_on("ann", "thinking")
    }

    _ = tasks.map(["ann", "bob"], name => expect_line_at(name, folded_for_ann, started_at + 2000))
  })
}

test "a message isn't kept for a player who's away" with scenarios {
  with_server(() => {
    keys = start_game().keys
    close("bob")
    expect receive("ann") == "bob is away.\n"
    expect send("ann", "say still there?") == "ann says: still there?\n"

    connect(["bob"])
    expect send("bob", "rejoin den {keys[1]}") == "bob is back.\n" + send("bob", "look")
  })
}

// Lines that have a number each, from 1 to `count`, after these words.
fn numbered(words: Str, count: Size) -> Text {
  List.filled_by(count, at => "{words} {at + 1}\n").join("")
}

test "a seat passes on five messages in ten seconds, whichever connection has it" with scenarios {
  with_server(() => {
    keys = start_game().keys
    first_at = scenarios.now()
    expect send("bob", numbered("say", 6)) == numbered("bob says:", 5) + too_fast
    expect receive("ann") == numbered("bob says:", 5)
    expect_passed_on("ann", "slow down")
    expect send("bob", "say") == bad_message

    _ = send("phone", "rejoin den {keys[1]}")
    expect send("phone", "say 7") == too_fast
    expect receive("ann") == "bob is back.\n"

    wait_till(first_at + 11_000)
    expect send("phone", "say 8") == "bob says: 8\n"
    expect receive("ann") == "bob says: 8\n"
  })
}

test "starting a game and dropping out don't give a seat five more messages" with scenarios {
  with_server(() => {
    seat("den", ["ann"])
    key = key_in(send("ann", numbered("say", 5) + "start pocket"))
    close("ann")
    expect send("ann", "rejoin den {key}\nsay 6").ends_with("Your turn.\n{too_fast}")
    expect send("ann", "leave\nsay 7\njoin den ann\nsay 8")
      == "You left den.\n{not_seated}ann sits down. At den: ann.\nann says: 8\n"
  })
}

test "players who talk at once each get five through, and all hear one order" with scenarios {
  with_server(() => {
    names = ["ann", "bob", "cy", "dee"]
    seat("den", names)
    replies = simulate(only: [], () => tasks.map(names, name => send(name, numbered("say", 7))))
    expect replies.all(reply => reply.count(too_fast) == 2)

    heard = replies.map(reply => reply.replace(too_fast, ""))
    expect heard.all(text => text == heard[0]) and heard[0].lines().size == 20
    for name in names {
      expect heard[0].lines().filter(line => line.starts_with(name))
        == numbered("{name} says:", 5).lines()
    }
  })
}

test "a message can't carry its table's password, and trying doesn't count" with scenarios {
  with_server(() => {
    _ = send("ann", "join den ann plumtree7")
    expect send("ann", "say plumtree7") == tells_password
    _ = (send("bob", "join den bob plumtree7"), receive("ann"))
    for message in [
      "plumtree7",
      "PLUMTREE7",
      "it's Plumtree7!",
      "xplumtree7x",
      "join den cy plumtree7",
    ] {
      expect send("ann", "say {message}") == tells_password
    }

    expect receive("bob") == ""
    for _ in 0..5 { expect_passed_on("ann", "plumtree8") }
    expect send("ann", "say plumtree7") == too_fast
  })
}

test "a stranger's password doesn't stop anyone from saying that word" with scenarios {
  with_server(() => {
    expect send("mal", "join attic mal goodnight").contains("(private)")
    seat("den", ["ann", "bob"])
    expect_passed_on("ann", "goodnight")
  })
}

test "a message can't carry a key to anyone but its player, and trying doesn't count"
    with scenarios {
  with_server(() => {
    keys = start_game().keys
    seat("attic", ["cy"])
    for key in keys {
      for message in [copy key, "rejoin den {key.upper_ascii()}", "x{key}7"] {
        expect send("ann", "say {message}") == tells_key
        expect send("cy", "say {message}") == tells_key
      }
    }

    expect receive("bob") == ""
    for _ in 0..5 { expect_passed_on("ann", "congratulations") }
    expect send("ann", "say {keys[0]}") == too_fast
  })
}

test "a key can be said if only its player would hear it, or once it opens nothing" with scenarios {
  with_server(() => {
    keys = start_game().keys
    close("bob")
    _ = receive("ann")
    expect send("ann", "say {keys[0]}") == "ann says: {keys[0]}\n"
    expect send("ann", "say {keys[1]}") == tells_key

    _ = send("bob", "rejoin den {keys[1]}")
    for leader in 0..2 { _ = play_round(["ann", "bob"], leader) }
    for key in keys { expect_passed_on("bob", key) }
  })
}

test "a message is passed on whether or not it names someone's journey" with scenarios {
  with_server(() => {
    for view in start_game().openings { expect_passed_on("ann", journeys_in(view)[0]) }
  })
}

// Lines that leave the game as it is, even on their player's turn.
type Aside = blank | folds | help | refused_fold | too_long
type Repeats = Int where 1 <= it <= 40
type Asides = List<(Aside, Repeats)> where it.size <= 4

fn Aside.text(self) -> Text {
  match self {
    :blank => "\n"
    :folds => "folds\n"
    :help => "help\n"
    :refused_fold => "fold Z left\n"
    :too_long => "{"x".repeat(300)}\n"
  }
}

fn typed(asides: Asides) -> Text {
  asides.map(((aside, count)) => aside.text().repeat(count)).join("")
}

type Pause = Int where 300 <= it <= 2900  // in milliseconds

test "however busy the server is, what's sent in time is played" (
  lag: Lag,
  pause: Pause,
  asides: Asides,
  leaves: Bool,
) with scenarios, Load = Crowd {} {
  (line, news) = if leaves {
    ("leave", "ann leaves the table.")
  } else {
    ("fold 1 down", "ann folds 1 down.")
  }

  with_busy_server(() => {
    started_at = start_game(seconds: 3).started_at
    Load.arrive(lag)
    wait_till(started_at + pause)
    (_, heard) = tasks.all(
      () => send_until(
        "ann",
        "{typed(asides)}{line}\n",
        if leaves { "You left" } else { "Waiting for bob" },
      ),
      () => send_until("bob", "", "\n"),
    )
    expect heard.lines()[0] == news
  })
}

test "a busy server's clock acts once it has caught up with the players" (lag: Lag, asides: Asides)
    with scenarios, Load = Crowd {} {
  with_busy_server(() => {
    started_at = start_game(seconds: 3).started_at
    Load.arrive(lag)
    (replies, heard_at) = tasks.all(
      () => send_until("ann", typed(asides), folded_for_ann),
      () => {
        expect send_until("bob", "", "\n").lines()[0] == folded_for_ann
        last_reply_at()
      },
    )

    // A connection is held up as it's caught up with, for each 64 KB of replies, and for the news.
    holdups = 2 + replies.size / (64 << 10)
    expect 3000 <= heard_at - started_at <= 3000 + holdups * lag + 1000
  })
}

test "a player who takes long replies at once isn't slow, however busy the server is"
    with scenarios, Load = Crowd {} {
  with_busy_server(() => {
    _ = start_game(seconds: 3)
    Load.arrive(2000)
    _ = send_until("ann", "help\n".repeat(100) + "fold 1 down\n", "Waiting for bob")
    expect send_until("bob", "", "\n").starts_with("ann folds 1 down.\n")
  })
}

type Pauses = List<Pause> where it.size <= 8

test "however busy the server is, a table stays for just as long as its players type" (
  lag: Lag,
  pauses: Pauses,
) with scenarios, Load = Crowd {} {
  with_busy_server(table_timeout: 3, () => {
    var last_line_at = start_game().started_at, heard = List<u8>()
    Load.arrive(lag)
    for pause in pauses {
      wait_till(last_line_at + pause)
      last_line_at = scenarios.now()
      heard.append(write_bytes("ann", "time\n", 100ms).bytes())
    }

    expect send_until("bob", "", "\n") == table_goodbye

    // The last line may be held up too.
    expect 3000 <= last_reply_at() - last_line_at <= 3000 + 3 * lag + 1000
    heard.extend(send_until("ann", "", table_goodbye))
    expect heard.utf8_lossy().count(" seconds left.") == pauses.size
  })
}

test "a player can't put off the clock by moving from one connection to the next" with scenarios {
  with_server(() => {
    game = start_game(seconds: 3)
    sockets = List.filled_by(100, _ => net.connect("127.0.0.1", scenarios.port))
    for socket in sockets {
      if scenarios.now() > game.started_at + 4000 { break }
      socket.add("rejoin den {game.keys[0]}\n")
      wait(40ms)
    }

    // The server's fold came before her last rejoin.
    heard = receive("bob")
    expect heard.contains(folded_for_ann) and heard.ends_with("ann is back.\n")
  })
}

test "a move that was meant for the last bundle doesn't open the next round" with scenarios {
  with_server(() => {
    _ = start_game(seconds: 6)
    _ = play_in_turn(["ann", "bob"], 0, ["fold B right", "fold A right", "fold 1 down"])

    ending = send_until("bob", "", "Your turn.")
    folded_at = last_reply_at()
    expect ending.starts_with("bob is out of time, so the server folds 2 up.\nThe bundle is fin")
    expect ending.contains("Round 2 of 2")
    _ = receive("ann")

    wait_till(folded_at + 500)
    for _ in 0..2 { expect send("bob", "fold 1 down") == just_folded }
    expect send("bob", "try 1 down").starts_with("Folding 1 down would give:")
    expect ending.ends_with(send("bob", "look"))
    expect receive("ann") == ""

    wait_till(folded_at + 4000)
    expect send("bob", "time") == "bob has 2 seconds left.\n"
    expect play(["ann", "bob"], 1, "fold 1 down").all(news => news.starts_with("bob folds 1 down."))
  })
}

test "with short turns, a player's moves are refused for half of one" with scenarios {
  with_server(() => {
    started_at = start_game(seconds: 4).started_at
    _ = expect_line_at("ann", folded_for_ann, started_at + 4000)
    folded_at = last_reply_at()
    expect send("ann", "fold 1 down") == "Refused: it isn't your turn.\n"
    expect send("bob", "fold 1 down").contains("bob folds 1 down.\n")
    expect send("ann", "unfold").ends_with("Your turn.\n{just_folded}")
    expect send("ann", "look").contains("  ann: 0 points, 2 unfolds left\n")

    wait_till(folded_at + 2500)
    expect send("ann", "fold 1 down").starts_with("ann folds 1 down.\n")
  })
}

test "moves are refused for three seconds or half a turn, and no longer" with scenarios {
  (seconds, pause) = each((1, 500), (3, 1500), (6, 3000), (7, 3000), (50, 3000))
  with_server(() => {
    started_at = start_game(seconds: seconds).started_at
    _ = expect_line_at("bob", folded_for_ann, started_at + 1000 * seconds)
    folded_at = last_reply_at()
    _ = send("bob", "fold 1 down")

    // The first try is over 10 ms before the pause ends, and the second begins 10 ms after.
    wait_till(folded_at + pause - reply_wait_ms - 10)
    expect send("ann", "fold Z left").ends_with("Your turn.\n{just_folded}")
    wait_till(folded_at + pause + 10)
    expect send("ann", "fold 1 down").starts_with("ann folds 1 down.\n")
  })
}

test "a late move that's refused doesn't make up for the missed turn" with scenarios {
  with_server(() => {
    started_at = start_game(seconds: 6).started_at
    _ = expect_line_at("bob", folded_for_ann, started_at + 6000)
    turn_at = scenarios.now()
    _ = send("bob", "fold 1 down")
    expect send("ann", "fold 1 down").ends_with(just_folded)
    _ = expect_line_at("bob", "ann is out of time again.", turn_at + 6000)
  })
}

test "the server's fold in one game doesn't stop a move in the next" with scenarios {
  with_server(() => {
    _ = start_game(seconds: 6)
    _ = play_in_turn(["ann", "bob"], 0, all_but_last_fold)

    _ = send_until("bob", "", "Round 2 of 2")
    _ = send("bob", "leave\njoin den bob\nstart pocket 6")
    expect send("ann", "fold 1 down").contains("ann folds 1 down.\n")
  })
}

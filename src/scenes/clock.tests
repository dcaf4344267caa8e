// A turn's limit, the warning, and what the server does when the time runs out.
import net
import tasks
import server/scenarios { close, wait }
import ../main { with_server }
import ../testing/client { expect_line_at, receive, send, wait_till }
import ../testing/players { all_but_last_fold, play_in_turn, seat, start_game }
import ../testing/replies { board_in, folded_for_ann, folded_for_bob, wrong_key }

// The last line of what the connection is sent in answer to `time`.
fn time_for(name: Str) -> Text {
  send(name, "time").lines().last() else panic("there's no answer")
}

test "start takes a limit for each turn" with scenarios {
  (words, pace, left) = each(
    ("60", "touring map, with 60 seconds", "60 seconds"),
    ("atlas 3600", "atlas map, with 3600 seconds", "3600 seconds"),
    ("pocket 1", "pocket map, with 1 second", "1 second"),
  )
  with_server(() => {
    seat("den", ["ann", "bob"])
    for line in ["start 0", "start atlas 3601", "start pocket soon"] {
      expect send("ann", line) == "Refused: a turn is 1 to 3600 seconds.\n"
    }

    help = send("ann", "help")
    for phrase in [
      "[SECONDS]",
      "1 to 3600",
      "  time ",
      "rejoin TABLE KEY",
      "1,000 tables",
      "address with the most",
      "three seconds",
      "reached the server",
    ] {
      expect help.contains(phrase)
    }

    expect send("ann", "time").starts_with("Refused: no game is under way")
    expect send("ann", "start {words}").starts_with("ann starts a game on the {pace} a turn.\n")
    expect send("bob", "time").ends_with("Waiting for ann.\nann has {left} left.\n")
  })
}

test "a game that's begun alone has no clock" with scenarios {
  with_server(() => {
    seat("den", ["ann"])
    expect send("ann", "start pocket 60").starts_with("ann starts a game on the pocket map.\n")
    wait(5m)
    expect send("ann", "time") == "Refused: there's no clock when you play alone.\n"
  })
}

test "only a new turn restarts the clock, or a return when everyone was away" with scenarios {
  with_server(() => {
    game = start_game(["ann", "bob", "cy", "dee"])
    wait(10s)
    _ = send("ann", "look\nfolds\nfold Z left\nstart 5")
    close("ann")
    _ = send("ann", "rejoin den {game.keys[0]}")
    _ = send("phone", "rejoin den {game.keys[1]}")
    _ = send("dee", "leave")
    wait_till(game.started_at + 20_500)
    expect time_for("cy") == "ann has 280 seconds left."

    _ = send("ann", "fold B right")
    expect time_for("cy") == "bob has 300 seconds left."
    wait(10s)
    _ = send("phone", "leave")
    expect time_for("cy") == "cy has 300 seconds left."

    for name in ["ann", "cy"] { close(name) }
    wait(10m)
    _ = send("ann", "rejoin den {game.keys[0]}")
    expect time_for("ann") == "cy has 300 seconds left."
  })
}

test "the clock stops while everyone is away, and runs for one who's away alone" with scenarios {
  with_server(() => {
    keys = start_game(seconds: 3).keys
    flat = board_in(send("ann", "look"))
    for name in ["ann", "bob"] { close(name) }
    wait(5s)
    view = send("ann", "rejoin den {keys[0]}")
    expect board_in(view) == flat and view.contains("  bob: 0 points, 2 unfolds left, away\n")
    expect send("ann", "time") == "ann has 3 seconds left.\n"

    folded_at = scenarios.now()
    _ = send("ann", "fold A right")
    wait_till(folded_at + 2000)
    _ = (send("bob", "rejoin den {keys[1]}"), receive("ann"))
    _ = tasks.map(["ann", "bob"], name => expect_line_at(name, folded_for_bob, folded_at + 3000))
  })
}

test "a player can't put off the clock by moving from one connection to the next" with scenarios {
  with_server(() => {
    game = start_game(seconds: 3)
    sockets = List.filled_by(100, _ => net.connect("127.0.0.1", scenarios.port))
    for socket in sockets {
      if scenarios.now() > game.started_at + 4000 { break }
      socket.add("rejoin den {game.keys[0]}\n")
      wait(40ms)
    }

    // The server's fold came before her last rejoin.
    heard = receive("bob")
    expect heard.contains(folded_for_ann) and heard.ends_with("ann is back.\n")
  })
}

test "the mover alone is warned, once in each turn, with 30 seconds left" with scenarios {
  seconds = each(60, 300)
  with_server(() => {
    started_at = start_game(seconds: seconds).started_at
    expect expect_line_at("ann", "30 seconds left.", started_at + 1000 * (seconds - 30)) == ""
    expect receive("bob") == ""
    wait(20s)
    folded_at = scenarios.now()
    expect send("ann", "fold A right").starts_with("ann folds")

    _ = receive("bob")
    expect expect_line_at("bob", "30 seconds left.", folded_at + 1000 * (seconds - 30)) == ""
    _ = expect_line_at("ann", folded_for_bob, folded_at + 1000 * seconds)
  })
}

test "a mover who's away misses the warning" with scenarios {
  with_server(() => {
    game = start_game(seconds: 60)
    close("ann")
    wait(40s)
    expect receive("bob") == "ann is away.\n"
    expect send("ann", "rejoin den {game.keys[0]}").ends_with("Your turn.\n")
    _ = expect_line_at("ann", folded_for_ann, game.started_at + 60_000)
  })
}

test "the server folds for a player who's out of time, never early nor over a second late"
    with scenarios {
  (seconds, delay) = (each(1, 59), 30ms * each(0..4))
  with_server(() => {
    wait(delay)
    started_at = start_game(seconds: seconds).started_at
    view = expect_line_at("ann", folded_for_ann, started_at + 1000 * seconds)
    expect view == send("ann", "look") and view.ends_with("Waiting for bob.\n")
    expect view.contains("  ann: 0 points, 2 unfolds left\n")
  })
}

test "the server's fold can finish a round, and lead the next" with scenarios {
  with_server(() => {
    names = ["ann", "bob"]
    _ = start_game(seconds: 5)
    _ = play_in_turn(names, 0, all_but_last_fold)

    wait(5s)
    ending = receive("bob")
    expect ending.starts_with(
      "ann is out of time, so the server folds 2 up.\nThe bundle is finished."
    )
    expect ending.contains("Round 2 of 2") and not ending.contains("for an unfold")

    wait(5s)
    expect receive("bob").starts_with(folded_for_bob)
    wait(2500ms)  // His moves are refused for half a turn.
    views = play_in_turn(names, 0, ["fold A right", "fold A right", "fold 1 down", "fold 1 down"])
    expect views.all(view => view.contains("Game over"))
    wait(1m)
    expect receive("bob") == ""
  })
}

test "the server doesn't redo a fold that was just undone" with scenarios {
  with_server(() => {
    _ = start_game(seconds: 5)
    _ = play_in_turn(["ann", "bob"], 0, ["fold B left", "unfold"])
    expect send("ann", "folds").lines()[1] == "  B left under"
    wait(5s)
    expect receive("ann").starts_with("ann is out of time, so the server folds B left under.\n")
  })
}

test "a turn gets one move, even if the player's arrives just as time runs out" with scenarios {
  offset = 50 * each(-2..=6)
  with_server(() => {
    started_at = start_game(seconds: 2).started_at
    wait_till(started_at + 2000 + offset)
    reply = simulate(only: [], () => send("ann", "fold 1 down"))
    wait(1s)
    news = receive("bob")
    expect news.count(" folds ") == 1 and news.ends_with("Your turn.\n")
    expect news.starts_with(folded_for_ann) == reply.contains("Refused: it isn't your turn.")
    expect offset >= 0 or news.starts_with("ann folds 1 down.")
  })
}

test "a player who misses two turns in a row leaves, whatever else they type" with scenarios {
  with_server(() => {
    game = start_game(seconds: 2)
    var heard = ""
    _ = tasks.cancel_when_with(
      edit heard,
      () => {
        expect expect_line_at("bob", folded_for_ann, game.started_at + 2000)
          .ends_with("Your turn.\n")
        folded_at = scenarios.now()
        _ = send("bob", "fold 1 down")
        rest = expect_line_at("bob", "ann is out of time again.", folded_at + 2000)
        expect rest == "ann leaves the table.\n" + send("bob", "look")
      },
      so_far => {
        while tasks.sleep(400ms) is :woke { so_far.add(send("ann", "look\nfold Z left")) }
      },
    )
    heard.add(receive("ann"))
    expect heard.contains("{folded_for_ann}\n\nRound 1 of 2")
    expect heard.contains("ann is out of time again.\nYou left den.\n")
    expect send("ann", "help").starts_with("Take turns folding")
    expect send("ann", "rejoin den {game.keys[0]}") == wrong_key

    wait(5s)
    expect receive("bob") == ""
  })
}

test "a missed turn is remembered into the next round, even for an away player" with scenarios {
  is_away = each(false, true)
  with_server(() => {
    _ = start_game(seconds: 5)
    _ = play_in_turn(["ann", "bob"], 0, all_but_last_fold)

    if is_away { close("ann") }
    wait(5s)
    expect send("bob", "fold B right").contains("Round 2 of 2")
    wait(5s)
    expect receive("bob").starts_with("ann is out of time again.\nann leaves the table.\n")
  })
}

test "a missed turn is forgotten after a move, and in the next game" with scenarios {
  with_server(() => {
    names = ["ann", "bob"]
    _ = start_game(seconds: 5)
    wait(5s + 2500ms)  // Ann misses her turn, and her moves are then refused for half of one.
    moves = ["fold A right", "unfold", "fold 1 down", "fold 1 down", "fold A right"]
    _ = play_in_turn(names, 1, moves)

    wait(5s)
    expect receive("ann").starts_with("{folded_for_ann}\nThe bundle is finished.")
    _ = send("bob", "leave\njoin den bob\nstart pocket 5")
    expect receive("ann").contains("Game over")
    wait(5s)
    expect receive("ann").starts_with(folded_for_ann)
  })
}

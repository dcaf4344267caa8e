// Keys, and players who drop out of a game and come back.
import tasks
import server/scenarios { close, write_bytes }
import ../main { with_server }
import ../testing/client { connect, receive, send }
import ../testing/players { all_but_last_fold, play, play_in_turn, play_round, start_game }
import ../testing/replies { journeys_in, score_in, seat_moved, wrong_key }
import /test/support/key_notice { key_in }

test "each player alone is sent their own key, between the news and their view" with scenarios {
  with_server(() => {
    names = ["ann", "bob"]
    game = start_game(names)
    for player, opening in game.openings {
      (news, rest) = opening.cut('\n')
      key = game.keys[player]
      expect news == "ann starts a game on the pocket map, with 300 seconds a turn."
      expect rest
        == "Your key is {key}. If you're cut off, type: rejoin den {key}\n"
          + send(names[player], "look")
      expect not opening.contains(game.keys[1 - player])
    }
  })
}

test "a key moves its seat to a new connection, and the old one is closed" with scenarios {
  with_server(() => {
    key = start_game().keys[1]
    view = play(["ann", "bob"], 0, "fold B right")[1].trim_prefix("ann folds B right.\n")
    connect(["phone"])
    expect send("phone", "rejoin DEN {key.upper_ascii()}") == "bob is back.\n{view}"
    expect receive("ann") == "bob is back.\n"

    reply = write_bytes("bob", "", 1s)
    expect reply.bytes().utf8_lossy() == seat_moved and reply.is_closed()
    close("bob")
    expect receive("ann") == ""
    expect send("phone", "unfold").starts_with("bob pays 1 point")
  })
}

test "a key lasts until its player leaves or the game ends" with scenarios {
  with_server(() => {
    names = ["ann", "bob"]
    keys = start_game(["ann", "bob", "cy"]).keys
    _ = send("cy", "leave")
    expect send("cy", "rejoin den {keys[2]}") == wrong_key

    for leader in 0..2 { _ = play_round(names, leader) }
    expect send("cy", "rejoin den {keys[0]}") == wrong_key
    key = key_in(send("ann", "start"))
    expect send("cy", "rejoin den {keys[0]}") == wrong_key
    expect send("cy", "rejoin den {key}").starts_with("ann is back.")
  })
}

test "of connections that use one key at once, just one is left with the seat" with scenarios {
  with_server(() => {
    key = start_game().keys[1]
    line = "rejoin den {key}\n"
    replies = simulate(only: [], () => tasks.map_index(4, i => write_bytes("p{i}", line, 1s)))
    expect replies.count(reply => reply.bytes().ends_with(seat_moved) and reply.is_closed()) == 3
    expect receive("ann") == "bob is back.\n".repeat(4)

    holder = replies.find_where(reply => not reply.is_closed()) else panic("nobody has the seat")
    _ = send("ann", "fold B right")
    expect receive("p{holder}").ends_with("Your turn.\n")
  })
}

test "a player drops out of a private game, and only their key gets the seat" with scenarios {
  with_server(() => {
    connect(["mal", "second", "third"])
    for name in ["ann", "bob"] { _ = send(name, "join den {name} plumtree7") }
    _ = send("ann", "start pocket")
    opening = receive("bob")
    key = key_in(opening)
    _ = play_in_turn(["ann", "bob"], 0, ["fold B right", "unfold"])
    close("bob")
    expect receive("ann") == "bob is away.\n"
    expect send("ann", "look").lines().has("  bob: 0 points, 1 unfold left, away")

    for words in ["den aaaaaaaaaaaa", "den plumtree7", "attic {key}", "den {key}!", "d.n {key}"] {
      expect send("mal", "rejoin {words}") == wrong_key
      expect send("ann", "rejoin {words}")
        == "Refused: you're already at a table. Type leave first.\n"
    }

    expect send("ann", "rejoin den {key}")
      == "Refused: you're already at a table. Type leave first.\n"

    view = send("second", "rejoin den {key.upper_ascii()}")
    expect receive("ann") == "bob is back.\n"
    expect view.starts_with("bob is back.\n") and view.ends_with("Waiting for ann.\n")
    expect journeys_in(view).size == 4 and journeys_in(view) == journeys_in(opening)
    expect view.lines().has("  bob: 0 points, 1 unfold left")

    expect send("third", "rejoin den {key}") == view
    reply = write_bytes("second", "", 1s)
    expect reply.bytes().utf8_lossy() == seat_moved and reply.is_closed()
    expect receive("ann") == "bob is back.\n"

    expect send("third", "quit") == "Goodbye.\n"
    expect receive("ann") == "bob leaves the table.\n" + send("ann", "look")
    expect send("mal", "rejoin den {key}") == wrong_key
    expect send("ann", "time") == "Refused: there's no clock when you play alone.\n"
  })
}

test "an away player is scored, and leaves after the result" with scenarios {
  with_server(() => {
    names = ["ann", "bob"]
    key = start_game(names).keys[1]
    views = play_in_turn(names, 0, all_but_last_fold + ["fold 1 down"])

    total_line = views[1].lines().first_where(line => line.starts_with("  bob: "))
    first_total = total_line?.words().get(1)?.to_int() else panic("bob has no total")
    hands = views.map(view => journeys_in(view))
    _ = play_in_turn(names, 1, ["fold B right", "fold A right", "fold 1 down"])

    close("bob")
    expect receive("ann") == "bob is away.\n"
    ending = send("ann", "fold 1 down")
    expect hands.all(hand => hand.size == 4 and hand.all(journey => ending.contains(journey)))
    expect ending.ends_with("Type start to play again.\nbob leaves the table.\n")

    (ann, bob) = (score_in(ending, "ann"), score_in(ending, "bob"))
    expect bob.total == first_total + bob.points
    expect ending.contains("Game over: bob wins") == (bob.total > ann.total)

    connect(["bob"])
    expect send("bob", "rejoin den {key}") == wrong_key
    expect send("bob", "join den bob") == "bob sits down. At den: ann, bob.\n"
  })
}

test "away players leave when a departure ends the game" with scenarios {
  is_ann_away = each(false, true)
  with_server(() => {
    names = ["ann", "bob", "cy"]
    _ = start_game(names)
    for leader in 0..2 { _ = play_round(names, leader) }
    close("bob")
    if is_ann_away { close("ann") }
    expect send("cy", "leave").ends_with("You left den.\n")

    if is_ann_away {
      expect send("cy", "join den cy plumtree7") == "cy sits down. At den (private): cy.\n"
    } else {
      expect receive("ann").ends_with("Type start to play again.\nbob leaves the table.\n")
      expect send("cy", "join den cy") == "cy sits down. At den: ann, cy.\n"
    }
  })
}

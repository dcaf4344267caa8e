// Moves, questions and scores.
import tasks
import server/scenarios
import ../main { with_server }
import ../testing/client { receive, send }
import ../testing/players {
  expect_turn, finishing_folds, play, play_in_turn, play_round, seat, start_game,
}
import ../testing/replies { board_in, folds_in, journeys_in, points_for, score_in }

test "two players each lead a round, and the better total wins" with scenarios {
  with_server(() => {
    names = ["ann", "bob"]
    var views = start_game(names).openings, totals: List<Int> = [0, 0]
    for leader in 0..2 {
      scores = views.map(view => points_for(view))
      expect_turn(names, leader, views)
      views = play_round(names, leader)

      for player in 0..2 {
        totals[player] += scores[player]
        line = "{names[player]} scores {scores[player]} points, for a total of {totals[player]}:"
        expect views.all(view => view.contains(line))
      }
    }

    verdict = match (totals[0] - totals[1]).sign() {
      1 => "ann wins"
      -1 => "bob wins"
      else => "ann and bob share the win"
    }

    expect views.all(view => view.contains("Game over: {verdict}"))
    expect send("bob", "look").starts_with("Refused: no game is under way")
    expect send("bob", "start").contains("Round 1 of 2")
  })
}

test "of two players who start at once, one does, and only the leader can fold" with scenarios {
  with_server(() => {
    names = ["ann", "bob"]
    seat("kitchen", names)
    replies =
      simulate(only: [], () => tasks.map(names, name => send(name, "start pocket\nfold D left")))
    expect replies.sum(reply => reply.count("Refused: a game is under way")) == 1
    expect replies.all(reply => reply.count("starts a game") == 1)
    expect replies.all(reply => reply.count(" folds D left.") == 1 and reply.contains("ann folds"))
  })
}

test "a refused move is explained to its player, and changes nothing" with scenarios {
  with_server(() => {
    _ = start_game()
    _ = send("ann", "fold B right")
    _ = receive("bob")
    before = send("bob", "look")

    expect send("ann", "fold A right") == "Refused: it isn't your turn.\n"
    expect send("bob", "fold 1 down 1") == "Refused: that would tear the paper.\n"
    expect send("bob", "fold B right").starts_with("Refused: there's no crease there")
    expect send("bob", "start") == "Refused: a game is under way at that table.\n"
    expect send("cy", "join den cy").ends_with("Refused: a game is under way at that table.\n")
    expect send("cy", "fold A right").starts_with("Refused: you aren't at a table")
    expect send("bob", "look") == before
    expect receive("ann") == ""
  })
}

test "an unfold shows the board as it was" with scenarios {
  with_server(() => {
    _ = start_game()
    before = board_in(send("ann", "fold B right"))
    _ = send("bob", "fold B left 1")
    expect board_in(receive("ann")) != before

    reply = send("ann", "unfold")
    expect reply.starts_with("ann pays 1 point to undo the last fold.\n")
    expect reply.contains("ann: 0 points, 1 unfold left")
    expect board_in(reply) == before
  })
}

test "a player can study the stack in private, even out of turn" with scenarios {
  with_server(() => {
    views = start_game().openings
    preview = send("ann", "try B right")
    expect send("bob", "try A left").starts_with("Refused: there's no crease there")
    expect send("bob", "pile E1") == "Refused: the bundle has no such pile.\n"
    expect receive("ann") == ""
    expect board_in(send("ann", "fold B right")) == board_in(preview)

    expect board_in(send("ann", "map")) == board_in(views[0])
    expect send("ann", "pile B3").lines().size == 3
    expect send("ann", "folds") == """
      Folds that can be made now:
        B left, B left 1, B left under, B left under 1
        A right, A right under
        2 up, 2 up under
        3 up, 3 up under
        1 down, 1 down under
        2 down, 2 down under

      """
  })
}

test "nobody is sent another player's journeys until the bundle is finished" with scenarios {
  with_server(() => {
    names = ["ann", "bob", "cy"]
    var heard = start_game(names).openings
    hands = heard.map(view => journeys_in(view))
    expect hands.all(hand => hand.size == 4) and Set.of(hands).size == 3

    for turn, move in [
      "fold 1 down under", "unfold", "fold B right", "fold A right", "fold 1 down",
    ] {
      news = play(names, turn % 3, move)
      for player, name in names {
        heard[player].add(news[player])
        heard[player].add(send(name, "look\nmap\nfolds\npile A1\ntry 1 down under"))
      }
    }

    for player, text in heard {
      for journey in hands.flat_map(hand => hand) {
        expect text.contains(journey) == hands[player].has(journey)
      }
    }

    ending = send("cy", "fold 2 up")
    expect hands.all(hand => hand.all(journey => ending.contains(journey)))
    expect ending.contains("-1 for an unfold")
  })
}

test "an unfold of the flat map, or a fold of too many layers, doesn't cost the turn"
    with scenarios {
  with_server(() => {
    _ = start_game()
    expect send("ann", "unfold") == "Refused: the map is flat.\n"
    expect send("ann", "fold B right 2")
      == "Refused: there aren't that many layers at that crease.\n"
    expect receive("bob") == ""
    expect send("ann", "look").ends_with("Your turn.\n")
  })
}

test "a fold that was undone can't be redone, and a player has just two unfolds" with scenarios {
  with_server(() => {
    names = ["ann", "bob"]
    _ = start_game(names)
    _ = play_in_turn(names, 0, ["fold B right", "unfold"])
    for line in ["fold B right", "fold C left", "try C left"] {
      expect send("ann", line)
        == "Refused: that would press together the same towns as the fold that was just undone.\n"
    }

    folds = folds_in(send("ann", "folds"))
    for fold in ["C left", "B right"] { expect folds.has("{fold} under") and not folds.has(fold) }

    _ = play_in_turn(names, 0, ["fold B right under", "unfold", "fold A right"])
    expect send("bob", "unfold") == "Refused: you've used all of your unfolds in this round.\n"
  })
}

test "a fold can't open an earlier one, or pass the paper through itself" with scenarios {
  with_server(() => {
    seat("den", ["ann"])
    _ = play_in_turn(["ann"], 0, ["start touring", "fold C right", "fold C left 1"])
    expect send("ann", "fold B right 1")
      == "Refused: that would open an earlier fold, which only unfold may do.\n"

    _ = send("ann", "leave")
    seat("den", ["ann"])
    _ = play_in_turn(["ann"], 0, ["start atlas", "fold H left", "fold C right", "fold D left"])
    expect send("ann", "fold B left 1") == "Refused: that would pass the paper through itself.\n"
  })
}

test "a player can look through a pile, try a fold and see the flat map" with scenarios {
  with_server(() => {
    _ = start_game(["ann"])
    hand = journeys_in(send("ann", "fold B right"))
    cells = ["Nook", "Brook", "Cove", "Oak"].map(town => {
      mark = hand.find_where(journey => journey.words().has(town)).map(at => "*{at + 1}")
      "{town}{mark else ""}".pad_end(8)
    })

    expect send("ann", "pile A1") == """
      Pile A1, from the top down:
        layer  1   {cells[0]} faces up, {cells[1]} faces down
        layer  2   {cells[2]} faces up, {cells[3]} faces down

      """

    preview = send("ann", "try A right")
    expect preview.starts_with("Folding A right would give:\n")
    expect preview.ends_with("Nothing has been folded.\n")
    expect send("ann", "map").starts_with("The map as it's printed:\n")
  })
}

test "a result shows the bundle, and then the lines that add up to the score" with scenarios {
  with_server(() => {
    opening = start_game(["ann"]).openings[0]
    ending = play_in_turn(["ann"], 0, ["fold A right", "unfold"] + finishing_folds)[0]
    expect ending.lines()[1] == "The bundle is finished."
    expect board_in(ending)
      == ["       +--(12)--+", "1  top |Peel    |", " under |Perth   |", "       +--------+"]

    var completed = List<Text>(), missed = List<Text>()
    for line in opening.lines().filter(line => line.starts_with("  *")) {
      (journey, points) = (journeys_in(line)[0], points_for(line))
      if points > 0 {
        completed.push("  +{points} {journey}")
      } else {
        missed.push("   0 {journey}, missed")
      }
    }

    score_lines = (completed + missed + ["  -1 for an unfold"]).join("\n")
    expect ending.contains(":\n{score_lines}\nGame over: ")
    expect score_in(ending, "ann").points == points_for(opening) - 1
    expect ending.ends_with("Type start to play again.\n")
  })
}

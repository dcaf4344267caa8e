// What becomes of a game when a player leaves it.
import server/scenarios
import ../main { with_server }
import ../testing/client { quit, receive, send }
import ../testing/players { finishing_folds, play_in_turn, play_round, start_game }
import ../testing/replies { journeys_in, points_for }

test "the game goes on when a player quits on their turn" with scenarios {
  with_server(() => {
    views = start_game(["ann", "bob", "cy"]).openings
    quit("ann")
    for player, name in ["bob", "cy"] {
      view = receive(name)
      expect view.starts_with("ann leaves the table.\n")
      expect view.ends_with(if name == "bob" { "Your turn.\n" } else { "Waiting for bob.\n" })
      expect journeys_in(view) == journeys_in(views[player + 1])
    }

    quit("bob")
    quit("cy")
    expect send("dee", "join den dee").ends_with("At den: dee.\n")
  })
}

test "a player quits once totals differ, and the others keep what's theirs" with scenarios {
  leaver = each(0, 1, 2)
  with_server(() => {
    var names: List<Str> = ["ann", "bob", "cy"]
    var views = start_game(names).openings

    // In the first round, Ann unfolds once, Bob twice and Cy never.
    var totals = List.filled_by(3, player => points_for(views[player]) - [1, 2, 0][player])
    moves = [
      "fold 1 down", "unfold", "fold 3 up", "unfold", "fold B right", "fold A right", "fold 3 up",
      "unfold", "fold 1 down", "fold 2 up",
    ]
    views = play_in_turn(names, 0, moves)
    expect Set.of(totals).size == 3

    // In the second, Bob leads and Cy unfolds, so it's Ann's turn.
    views = play_in_turn(names, 1, ["fold 1 down", "unfold"])
    var unfolds: List<Str> = ["2 unfolds", "2 unfolds", "1 unfold"]

    quit(names.remove(leaver))
    _ = (views.remove(leaver), totals.remove(leaver), unfolds.remove(leaver))
    standings = List.filled_by(2, player => {
      "  {names[player]}: {totals[player].with_noun("point", "points")}, {unfolds[player]} left"
    })

    for player, name in names {
      view = receive(name)
      expect view.contains(standings.join("\n"))
      expect journeys_in(view) == journeys_in(views[player])
      expect view.ends_with(if player == 0 { "Your turn.\n" } else { "Waiting for {names[0]}.\n" })
    }

    scores = List.filled_by(2, player => {
      points_for(views[player]) - if names[player] == "cy" { 1 } else { 0 }
    })

    views = play_in_turn(names, 0, finishing_folds)
    for player, name in names {
      score = scores[player].with_noun("point", "points")
      line = "{name} scores {score}, for a total of {totals[player] + scores[player]}:"
      expect views.all(view => view.contains(line))
    }
  })
}

test "if a leader leaves before folding, the next player doesn't lead twice" with scenarios {
  with_server(() => {
    _ = start_game(["ann", "bob", "cy"])
    dealt = play_round(["ann", "bob", "cy"], 0)[2]
    expect dealt.contains("Round 2 of 3") and dealt.ends_with("Waiting for bob.\n")

    quit("bob")
    view = receive("cy")
    expect view.starts_with("bob leaves the table.\n\nRound 2 of 2\n")
    expect view.ends_with("Your turn.\n") and journeys_in(view) == journeys_in(dealt)
    expect play_round(["ann", "cy"], 1).all(ending => ending.contains("Game over"))
  })
}

test "if the last leader leaves before folding, the game is over" with scenarios {
  with_server(() => {
    names = ["ann", "bob"]
    score = points_for(start_game(names).openings[0]).with_noun("point", "points")
    _ = play_round(names, 0)

    expect send("bob", "leave") == "You left den.\n"
    expect receive("ann") == """
      bob leaves the table.
      Everyone else has led a round, so this one won't be played.
      Game over: ann wins, with {score}.
      Type start to play again.

      """
    expect send("ann", "look").starts_with("Refused: no game is under way")
    expect send("bob", "join den bob") == "bob sits down. At den: ann, bob.\n"
  })
}

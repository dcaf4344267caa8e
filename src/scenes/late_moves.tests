// Moves that come just after the server has folded for their player.
import server/scenarios
import ../main { with_server }
import ../testing/client {
  expect_line_at, last_reply_at, receive, reply_wait_ms, send, send_until, wait_till,
}
import ../testing/players { all_but_last_fold, play, play_in_turn, start_game }
import ../testing/replies { folded_for_ann, just_folded }

test "a move that was meant for the last bundle doesn't open the next round" with scenarios {
  with_server(() => {
    _ = start_game(seconds: 6)
    _ = play_in_turn(["ann", "bob"], 0, ["fold B right", "fold A right", "fold 1 down"])

    ending = send_until("bob", "", "Your turn.")
    folded_at = last_reply_at()
    expect ending.starts_with("bob is out of time, so the server folds 2 up.\nThe bundle is fin")
    expect ending.contains("Round 2 of 2")
    _ = receive("ann")

    wait_till(folded_at + 500)
    for _ in 0..2 { expect send("bob", "fold 1 down") == just_folded }
    expect send("bob", "try 1 down").starts_with("Folding 1 down would give:")
    expect ending.ends_with(send("bob", "look"))
    expect receive("ann") == ""

    wait_till(folded_at + 4000)
    expect send("bob", "time") == "bob has 2 seconds left.\n"
    expect play(["ann", "bob"], 1, "fold 1 down").all(news => news.starts_with("bob folds 1 down."))
  })
}

test "with short turns, a player's moves are refused for half of one" with scenarios {
  with_server(() => {
    started_at = start_game(seconds: 4).started_at
    _ = expect_line_at("ann", folded_for_ann, started_at + 4000)
    folded_at = last_reply_at()
    expect send("ann", "fold 1 down") == "Refused: it isn't your turn.\n"
    expect send("bob", "fold 1 down").contains("bob folds 1 down.\n")
    expect send("ann", "unfold").ends_with("Your turn.\n{just_folded}")
    expect send("ann", "look").contains("  ann: 0 points, 2 unfolds left\n")

    wait_till(folded_at + 2500)
    expect send("ann", "fold 1 down").starts_with("ann folds 1 down.\n")
  })
}

test "moves are refused for three seconds or half a turn, and no longer" with scenarios {
  (seconds, pause) = each((1, 500), (3, 1500), (6, 3000), (7, 3000), (50, 3000))
  with_server(() => {
    started_at = start_game(seconds: seconds).started_at
    _ = expect_line_at("bob", folded_for_ann, started_at + 1000 * seconds)
    folded_at = last_reply_at()
    _ = send("bob", "fold 1 down")

    // The first try is over 10 ms before the pause ends, and the second begins 10 ms after.
    wait_till(folded_at + pause - reply_wait_ms - 10)
    expect send("ann", "fold Z left").ends_with("Your turn.\n{just_folded}")
    wait_till(folded_at + pause + 10)
    expect send("ann", "fold 1 down").starts_with("ann folds 1 down.\n")
  })
}

test "a late move that's refused doesn't make up for the missed turn" with scenarios {
  with_server(() => {
    started_at = start_game(seconds: 6).started_at
    _ = expect_line_at("bob", folded_for_ann, started_at + 6000)
    turn_at = scenarios.now()
    _ = send("bob", "fold 1 down")
    expect send("ann", "fold 1 down").ends_with(just_folded)
    _ = expect_line_at("bob", "ann is out of time again.", turn_at + 6000)
  })
}

test "the server's fold in one game doesn't stop a move in the next" with scenarios {
  with_server(() => {
    _ = start_game(seconds: 6)
    _ = play_in_turn(["ann", "bob"], 0, all_but_last_fold)

    _ = send_until("bob", "", "Round 2 of 2")
    _ = send("bob", "leave\njoin den bob\nstart pocket 6")
    expect send("ann", "fold 1 down").contains("ann folds 1 down.\n")
  })
}

// When a table is cleared for being quiet, and what keeps it.
import tasks
import server/scenarios { close, wait, write_bytes }
import ../main { with_server }
import ../testing/client {
  connect, expect_cleared, expect_cleared_at, expect_line_at, receive, send, wait_till,
}
import ../testing/players { expect_passed_on, seat, start_game }
import ../testing/replies { folded_for_ann, needs_password, wrong_key }
import /test/support/key_notice { key_in }

test "players who say nothing for an hour lose their seats" with scenarios {
  with_server(() => {
    seat("den", ["ann", "bob"])
    wait(59m + 55s)
    expect receive("ann") == ""

    wait(4s)
    for name in ["ann", "bob"] { expect_cleared(name) }
    expect send("mal", "join den ann").ends_with("ann sits down. At den: ann.\n")
  })
}

test "a table is never cleared early, nor over a second late" with scenarios {
  (seconds, delay) = (each(1, 3), 50ms * each(0..6))
  with_server(table_timeout: seconds, () => {
    connect(["ann"])
    wait(delay)
    joined_at = scenarios.now()
    _ = send("ann", "join den ann")
    expect_cleared_at("ann", joined_at + 1000 * seconds)
  })
}

test "a table can be given a whole day" with scenarios {
  with_server(table_timeout: 86_400, () => {
    seat("den", ["ann"])
    wait(24h - 5s)
    expect receive("ann") == ""
    wait(4s)
    expect_cleared("ann")
  })
}

test "a player part-way through a line is cleared on time" with scenarios {
  size = each(5, 256, 257, 300, 5000)
  with_server(table_timeout: 3, () => {
    connect(["cy", "ann"])
    joined_at = scenarios.now()
    _ = send("ann", "join den ann")
    for _ in 0..2 {
      expect write_bytes("ann", "x".repeat(size), 1s).bytes().is_empty()
    }

    expect_cleared_at("ann", joined_at + 3000)
    expect send("cy", "help").starts_with("Take turns folding")
  })
}

test "a player who has left isn't cleared with the table" with scenarios {
  others: List<Str> = if each(false, true) { ["bob"] } else { [] }
  with_server(table_timeout: 3, () => {
    seat("den", others)
    _ = send("ann", "join den ann")
    wait(1s)
    expect send("ann", "leave") == "You left den.\n"
    wait(5s)
    expect send("ann", "help").starts_with("Take turns folding")
  })
}

test "a quiet table is cleared, held seats and all" with scenarios {
  with_server(table_timeout: 3, () => {
    connect(["cy"])
    seat("den", ["ann"])
    opening = send("ann", "start pocket")
    expect opening.starts_with("ann starts a game on the pocket map.\nYour key is ")
    close("ann")
    expect send("cy", "join den cy") == "Refused: a game is under way at that table.\n"

    wait(5s)
    expect send("cy", "rejoin den {key_in(opening)}") == wrong_key
    expect send("cy", "join den cy") == "cy sits down. At den: cy.\n"
  })
}

test "one player's lines keep a table, and a stranger's don't" with scenarios {
  with_server(table_timeout: 3, () => {
    connect(["mal"])
    for name in ["ann", "bob"] { _ = send(name, "join den {name} plumtree7") }
    _ = send("ann", "start")
    _ = receive("bob")

    var last_line_at = 0
    for _ in 0..8 {
      wait(900ms)
      last_line_at = scenarios.now()
      expect send("ann", "look").ends_with("Your turn.\n")
    }

    _ = tasks.all(
      () => tasks.each_index(2, i => expect_cleared_at(["ann", "bob"][i], last_line_at + 3000)),
      () => {
        for _ in 0..6 {
          expect send("mal", "join den mal") == needs_password
          wait(400ms)
        }
      },
    )
    expect send("mal", "join den mal") == "mal sits down. At den: mal.\n"
  })
}

test "a rejoin keeps a table, unless it's refused" with scenarios {
  with_server(table_timeout: 3, () => {
    key = start_game(["ann"]).keys[0]
    close("ann")
    wait(2s)
    back_at = scenarios.now()
    expect send("ann", "rejoin den {key}").ends_with("Your turn.\n")
    wait(2s)
    expect send("mal", "rejoin den aaaaaaaaaaaa").ends_with(wrong_key)
    expect_cleared_at("ann", back_at + 3000)
  })
}

test "talking keeps a table from being cleared" with scenarios {
  with_server(table_timeout: 3, () => {
    seat("den", ["ann", "bob"])
    first_at = scenarios.now()
    for count in 0..4 {
      wait_till(first_at + 2000 * count)
      expect_passed_on("ann", "hello")
    }

    tasks.each_index(2, i => expect_cleared_at(["ann", "bob"][i], first_at + 6000 + 3000))
  })
}

test "the server's folds don't keep a table" with scenarios {
  with_server(table_timeout: 3, () => {
    started_at = start_game(seconds: 2).started_at
    _ = expect_line_at("bob", folded_for_ann, started_at + 2000)
    expect_cleared_at("bob", started_at + 3000)
  })
}

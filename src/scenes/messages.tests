// What players say to their table.
import tasks
import server/scenarios { close, write_bytes }
import ../main { with_server }
import ../testing/client { connect, expect_line_at, receive, send, wait_till }
import ../testing/players { expect_passed_on, play_round, seat, start_game }
import ../testing/replies {
  bad_message, folded_for_ann, journeys_in, not_seated, tells_key, tells_password, too_fast,
}
import /test/support/key_notice { key_in }

// Lines that have a number each, from 1 to `count`, after these words.
fn numbered(words: Str, count: Size) -> Text {
  List.filled_by(count, at => "{words} {at + 1}\n").join("")
}

test "a message goes to everyone at its speaker's table, and nobody else" with scenarios {
  with_server(() => {
    seat("den", ["ann", "bob"])
    seat("attic", ["cy"])
    connect(["mal"])
    expect send("ann", "SAY   Shall we   start, Bob?  \r") == "ann says: Shall we   start, Bob?\n"
    expect receive("bob") == "ann says: Shall we   start, Bob?\n"
    expect receive("cy") == "" and receive("mal") == ""

    expect send("cy", "say anyone here?") == "cy says: anyone here?\n"
    expect send("mal", "say hello") == not_seated
    expect receive("ann") == "" and receive("bob") == ""
    expect send("mal", "join den mal") == "mal sits down. At den: ann, bob, mal.\n"
  })
}

test "players can talk on anyone's turn, and it changes nothing in the game" with scenarios {
  with_server(() => {
    seat("den", ["ann", "bob"])
    (opening, _) = (send("ann", "start pocket"), receive("bob"))
    expect_passed_on("bob", "good luck")
    expect_passed_on("ann", "fold B right")
    expect opening.ends_with("{key_in(opening)}\n{send("ann", "look")}")
  })
}

test "a message that isn't short and plain is refused, even with no seat" with scenarios {
  with_server(() => {
    seat("den", ["ann", "bob"])
    for line in ["say", "say café", "say {"x".repeat(201)}", "say a\u{1b}b", "say a\rb"] {
      expect send("bob", line) == bad_message
    }

    expect write_bytes("bob", concat(["say a", [0xff, '\n']]), 1s).bytes() == bad_message
    expect send("bob", "say {"x".repeat(253)}") == "Refused: that line is too long.\n"
    expect receive("ann") == ""
    expect_passed_on("bob", "x".repeat(200))

    connect(["mal"])
    expect send("mal", "say") == bad_message
    help = send("mal", "help")
    for phrase in ["say MESSAGE", "1 to 200", "five messages", "ten seconds"] {
      expect help.contains(phrase)
    }
  })
}

test "talking neither stops nor restarts the clock" with scenarios {
  with_server(() => {
    started_at = start_game(seconds: 2).started_at
    for delay in [500, 1500] {
      wait_till(started_at + delay)
      expect_passed_on("ann", "thinking")
    }

    _ = tasks.map(["ann", "bob"], name => expect_line_at(name, folded_for_ann, started_at + 2000))
  })
}

test "a message isn't kept for a player who's away" with scenarios {
  with_server(() => {
    keys = start_game().keys
    close("bob")
    expect receive("ann") == "bob is away.\n"
    expect send("ann", "say still there?") == "ann says: still there?\n"

    connect(["bob"])
    expect send("bob", "rejoin den {keys[1]}") == "bob is back.\n" + send("bob", "look")
  })
}

test "a seat passes on five messages in ten seconds, whichever connection has it" with scenarios {
  with_server(() => {
    keys = start_game().keys
    first_at = scenarios.now()
    expect send("bob", numbered("say", 6)) == numbered("bob says:", 5) + too_fast
    expect receive("ann") == numbered("bob says:", 5)
    expect_passed_on("ann", "slow down")
    expect send("bob", "say") == bad_message

    _ = send("phone", "rejoin den {keys[1]}")
    expect send("phone", "say 7") == too_fast
    expect receive("ann") == "bob is back.\n"

    wait_till(first_at + 11_000)
    expect send("phone", "say 8") == "bob says: 8\n"
    expect receive("ann") == "bob says: 8\n"
  })
}

test "starting a game and dropping out don't give a seat five more messages" with scenarios {
  with_server(() => {
    seat("den", ["ann"])
    key = key_in(send("ann", numbered("say", 5) + "start pocket"))
    close("ann")
    expect send("ann", "rejoin den {key}\nsay 6").ends_with("Your turn.\n{too_fast}")
    expect send("ann", "leave\nsay 7\njoin den ann\nsay 8")
      == "You left den.\n{not_seated}ann sits down. At den: ann.\nann says: 8\n"
  })
}

test "players who talk at once each get five through, and all hear one order" with scenarios {
  with_server(() => {
    names = ["ann", "bob", "cy", "dee"]
    seat("den", names)
    replies = simulate(only: [], () => tasks.map(names, name => send(name, numbered("say", 7))))
    expect replies.all(reply => reply.count(too_fast) == 2)

    heard = replies.map(reply => reply.replace(too_fast, ""))
    expect heard.all(text => text == heard[0]) and heard[0].lines().size == 20
    for name in names {
      expect heard[0].lines().filter(line => line.starts_with(name))
        == numbered("{name} says:", 5).lines()
    }
  })
}

test "a message can't carry its table's password, and trying doesn't count" with scenarios {
  with_server(() => {
    _ = send("ann", "join den ann plumtree7")
    expect send("ann", "say plumtree7") == tells_password
    _ = (send("bob", "join den bob plumtree7"), receive("ann"))
    for message in [
      "plumtree7",
      "PLUMTREE7",
      "it's Plumtree7!",
      "xplumtree7x",
      "join den cy plumtree7",
    ] {
      expect send("ann", "say {message}") == tells_password
    }

    expect receive("bob") == ""
    for _ in 0..5 { expect_passed_on("ann", "plumtree8") }
    expect send("ann", "say plumtree7") == too_fast
  })
}

test "a stranger's password doesn't stop anyone from saying that word" with scenarios {
  with_server(() => {
    expect send("mal", "join attic mal goodnight").contains("(private)")
    seat("den", ["ann", "bob"])
    expect_passed_on("ann", "goodnight")
  })
}

test "a message can't carry a key to anyone but its player, and trying doesn't count"
    with scenarios {
  with_server(() => {
    keys = start_game().keys
    seat("attic", ["cy"])
    for key in keys {
      for message in [copy key, "rejoin den {key.upper_ascii()}", "x{key}7"] {
        expect send("ann", "say {message}") == tells_key
        expect send("cy", "say {message}") == tells_key
      }
    }

    expect receive("bob") == ""
    for _ in 0..5 { expect_passed_on("ann", "congratulations") }
    expect send("ann", "say {keys[0]}") == too_fast
  })
}

test "a key can be said if only its player would hear it, or once it opens nothing" with scenarios {
  with_server(() => {
    keys = start_game().keys
    close("bob")
    _ = receive("ann")
    expect send("ann", "say {keys[0]}") == "ann says: {keys[0]}\n"
    expect send("ann", "say {keys[1]}") == tells_key

    _ = send("bob", "rejoin den {keys[1]}")
    for leader in 0..2 { _ = play_round(["ann", "bob"], leader) }
    for key in keys { expect_passed_on("bob", key) }
  })
}

test "a message is passed on whether or not it names someone's journey" with scenarios {
  with_server(() => {
    for view in start_game().openings { expect_passed_on("ann", journeys_in(view)[0]) }
  })
}

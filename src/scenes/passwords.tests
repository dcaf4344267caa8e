// Private tables, and what a stranger can do to one.
import tasks
import server/scenarios
import ../main { with_server }
import ../testing/client { connect, receive, send }
import ../testing/players { seat }
import ../testing/replies { bad_password, needs_password }

test "a table stays private or open, as it was set up, until it's empty" with scenarios {
  with_server(() => {
    connect(["ann", "bob", "cy", "mal"])
    _ = send("ann", "join den ann Plumtree7")
    expect send("bob", "join den ann plumtree7")
      == "Refused: someone at that table has that name.\n"
    expect send("bob", "join den bob PLUMTREE7") == "bob sits down. At den (private): ann, bob.\n"
    expect receive("ann") == "bob sits down. At den (private): ann, bob.\n"

    _ = send("ann", "start pocket")
    expect send("mal", "join den mal") == needs_password
    expect send("cy", "join den cy plumtree7") == "Refused: a game is under way at that table.\n"

    expect send("ann", "leave") == "You left den.\n"
    expect send("mal", "join den mal") == needs_password
    expect send("bob", "leave").ends_with("You left den.\n")
    expect send("mal", "join den mal") == "mal sits down. At den: mal.\n"
    expect send("cy", "join den cy plumtree7") == "Refused: that table has no password.\n"
    expect receive("mal") == ""

    for word in ["a.b", "plum.tree", "abcdefghijklmnopq"] {
      expect send("cy", "join attic cy {word}") == bad_password
    }

    expect send("cy", "join attic cy") == "cy sits down. At attic: cy.\n"
    help = send("cy", "help")
    expect help.contains("join TABLE NAME PASSWORD") and help.contains("8 to 16")
  })
}

test "a password that's too short is refused, whatever the table" with scenarios {
  with_server(() => {
    for name in ["ann", "bob"] { _ = send(name, "join den {name} plumtree7") }
    _ = receive("ann")
    connect(["cy", "dee"])
    for words in [
      "attic cy 7391",
      "attic cy plumtre",
      "den cy plumtre",
      "attic cy {"a".repeat(17)}",
    ] {
      expect send("cy", "join {words}") == bad_password
    }

    expect send("cy", "join den cy plumtree") == needs_password
    expect receive("ann") == "" and receive("bob") == ""
    expect send("cy", "join attic cy PLUMTREE") == "cy sits down. At attic (private): cy.\n"
    expect send("dee", "join attic dee plumtree") == "dee sits down. At attic (private): cy, dee.\n"
  })
}

test "a seated player is told so before any password is checked" with scenarios {
  with_server(() => {
    _ = send("ann", "join den ann plumtree7")
    seat("attic", ["cy"])
    for line in [
      "join den cy",
      "join den cy peartree",
      "join den cy plumtree7",
      "join attic cy peartree",
    ] {
      expect send("cy", line) == "Refused: you're already at a table. Type leave first.\n"
    }
  })
}

test "a stranger can't flood a player who waits at a private table" with scenarios {
  with_server(() => {
    connect(["ann", "mal"])
    expect send("ann", "join den ann Plumtree7") == "ann sits down. At den (private): ann.\n"
    for line in ["join den mal", "join den mal peartree", "join den ann peartree"] {
      expect send("mal", line) == needs_password
    }

    refusals = needs_password + "Refused: you aren't at a table. Type join TABLE NAME.\n"
    for _ in 0..20 {
      expect send("mal", "join den mal\nleave\n".repeat(500)) == refusals.repeat(500)
    }

    expect receive("ann") == ""
    expect send("ann", "leave") == "You left den.\n"
  })
}

test "a stranger can't shut a friend out of a private table" with scenarios {
  with_server(() => {
    connect(["ann", "bob", "mal"])
    _ = send("ann", "join kitchen ann plumtree7")
    expect send("mal", "join kitchen mal\nstart").starts_with(needs_password)
    expect send("bob", "join kitchen bob plumtree7")
      == "bob sits down. At kitchen (private): ann, bob.\n"
  })
}

test "of players who set up one table at once, only those who agree sit together" with scenarios {
  with_server(() => {
    words = ["plumtree", "peartree", "", "plumtree", "peartree", ""]
    replies =
      simulate(only: [], () => tasks.map_index(6, i => send("p{i}", "join den p{i} {words[i]}")))
    expect replies.count(reply => reply.contains("sits down")) == 2
    for i in 0..3 {
      expect replies[i].contains("sits down") == replies[i + 3].contains("sits down")
    }
  })
}

// Sitting down at an open table, and getting up from it.
import tasks
import server/scenarios { close, write_bytes }
import ../main { with_server }
import ../testing/client { receive, send }
import ../testing/players { seat }

test "players at a table see each other come and go" with scenarios {
  with_server(() => {
    expect receive("ann").starts_with("Folding the Road Map.")
    expect send("ann", "join kitchen ann") == "ann sits down. At kitchen: ann.\n"
    seat("porch", ["cy"])
    seat("kitchen", ["bob"])
    expect receive("ann") == "bob sits down. At kitchen: ann, bob.\n"

    expect send("bob", "leave") == "You left kitchen.\n"
    expect receive("ann") == "bob leaves the table.\n"
    expect receive("cy") == ""
  })
}

test "a name is held until its connection ends" with scenarios {
  with_server(() => {
    seat("kitchen", ["ann", "bob"])
    expect send("ann", "join porch ann").starts_with("Refused: you're already at a table")
    expect send("other", "join kitchen BOB").contains("Refused: someone at that table has")

    close("bob")
    expect receive("ann") == "bob leaves the table.\n"
    expect send("other", "join kitchen bob") == "bob sits down. At kitchen: ann, bob.\n"

    reply = write_bytes("other", "quit\nhelp\n", 1s)
    expect reply.bytes() == "Goodbye.\n"
    expect reply.is_closed()
  })
}

test "of six players who join at once, four get a seat" with scenarios {
  with_server(() => {
    replies = simulate(only: [], () => tasks.map_index(6, i => send("p{i}", "join kitchen p{i}")))
    expect replies.count(reply => reply.contains("sits down")) == 4
    expect replies.count(reply => reply.contains("Refused: that table is full.")) == 2
  })
}

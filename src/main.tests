// These tests run the real main on a simulated network and clock, so a wait takes no time and a
// race can be repeated.
import tasks
import server/scenarios { checkpoint, close, send_sigterm, wait, write_bytes }

fn with_server(scenario: fn()) {
  scenarios.run(main, settings: ["--listen", "127.0.0.1:8090"], scenario)
}

// Sends a line on the named connection, which stays open, and returns what arrives within a second.
fn send(connection: Str, line: Str) -> Text {
  write_bytes(connection, "{line}\n", 1s).bytes().utf8_lossy()
}

fn receive(connection: Str) -> Text { write_bytes(connection, "", 1s).bytes().utf8_lossy() }

// Seats each player at the table, on a connection with their name, and reads all that they're sent.
fn seat(table_name: Str, names: [Str]) {
  for name in names {
    expect send(name, "join {table_name} {name}").contains("{name} sits down")
  }

  for name in names { _ = receive(name) }
}

test "players at a table see each other come and go" with scenarios {
  with_server(() => {
    expect receive("ann").starts_with("Folding the Road Map.")
    expect send("ann", "join kitchen ann") == "ann sits down. At kitchen: ann.\n"
    seat("porch", ["cy"])
    seat("kitchen", ["bob"])
    expect receive("ann") == "bob sits down. At kitchen: ann, bob.\n"

    expect send("bob", "leave") == "You left kitchen.\n"
    expect receive("ann") == "bob leaves the table.\n"
    expect receive("cy") == ""
  })
}

test "a name is held until its connection ends" with scenarios {
  with_server(() => {
    seat("kitchen", ["ann", "bob"])
    expect send("ann", "join porch ann").starts_with("Refused: you're already at a table")
    expect send("other", "join kitchen BOB").contains("Refused: someone at that table has")

    close("bob")
    expect receive("ann") == "bob leaves the table.\n"
    expect send("other", "join kitchen bob") == "bob sits down. At kitchen: ann, bob.\n"

    reply = write_bytes("other", "quit\nhelp\n", 1s)
    expect reply.bytes() == "Goodbye.\n"
    expect reply.is_closed()
  })
}

test "of six players who join at once, four get a seat" with scenarios {
  with_server(() => {
    replies = simulate(only: [], () => tasks.map_index(6, i => send("p{i}", "join kitchen p{i}")))
    expect replies.count(reply => reply.contains("sits down")) == 4
    expect replies.count(reply => reply.contains("Refused: that table is full.")) == 2
  })
}

test "a bad line costs a player nothing" with scenarios {
  with_server(() => {
    seat("kitchen", ["ann"])
    expect send("ann", "") == ""
    expect send("ann", "dance").starts_with("Refused: that isn't a command")
    expect send("ann", "x".repeat(5000)) == "Refused: that line is too long.\n"
    expect write_bytes("ann", [0xff, 0, '\n'], 1s).bytes().starts_with("Refused:")
    expect send("ann", "leave\r") == "You left kitchen.\n"
  })
}

test "only a client with no seat is dropped for being quiet" with scenarios {
  with_server(() => {
    seat("kitchen", ["ann"])
    _ = send("lurker", "help")
    wait(1h)
    expect receive("lurker") == "You've been quiet for too long. Goodbye.\n"
    expect send("ann", "leave") == "You left kitchen.\n"
  })
}

test "a shutdown doesn't wait for a seated player" with scenarios {
  with_server(() => {
    seat("kitchen", ["ann"])
    since = checkpoint()
    send_sigterm()
    expect since.exit_codes() == [0]
    expect checkpoint().at - since.at < 1000
    expect receive("ann") == "The server is shutting down.\n"
  })
}

// Lines that can't be run, and clients who sit nowhere and say nothing.
import server/scenarios { wait, write_bytes, write_bytes_until }
import ../main { with_server }
import ../testing/client { connect, receive, send }
import ../testing/players { seat, start_game }
import ../testing/replies { not_a_command }

test "a bad line costs a player nothing" with scenarios {
  with_server(() => {
    seat("kitchen", ["ann"])
    expect send("ann", "") == ""
    expect send("ann", "dance").starts_with("Refused: that isn't a command")
    expect send("ann", "x".repeat(5000)) == "Refused: that line is too long.\n"
    expect write_bytes("ann", [0xff, 0, '\n'], 1s).bytes().starts_with("Refused:")
    expect send("ann", "leave\r") == "You left kitchen.\n"
  })
}

test "no part of a line that's too long is run, even if news comes in the middle" with scenarios {
  with_server(() => {
    seat("den", ["ann"])
    _ = write_bytes("ann", " ".repeat(300), 1s)
    seat("den", ["bob"])
    expect send("ann", "leave")
      == "bob sits down. At den: ann, bob.\nRefused: that line is too long.\n"

    expect send("ann", "leave".pad_end(257)) == "Refused: that line is too long.\n"
    expect send("ann", "leave".pad_end(256)) == "You left den.\n"
  })
}

test "only a client with no seat is dropped after ten quiet minutes" with scenarios {
  with_server(() => {
    seat("kitchen", ["ann"])
    _ = send("lurker", "help")
    wait(9m + 55s)
    expect receive("lurker") == ""
    wait(49m)
    expect receive("lurker") == "You've been quiet for too long. Goodbye.\n"
    expect send("ann", "leave") == "You left kitchen.\n"
  })
}

test "a client with no seat has ten minutes, even in a line that's too long" with scenarios {
  with_server(() => {
    _ = write_bytes("cy", "x".repeat(300), 1s)
    wait(9m + 55s)
    expect receive("cy") == ""
    wait(10s)
    expect receive("cy") == "You've been quiet for too long. Goodbye.\n"
  })
}

test "a player whom the clock unseats has ten minutes, as if they had typed leave" with scenarios {
  half_line = each("", "he", "x".repeat(300))
  with_server(() => {
    _ = start_game(seconds: 600)
    _ = write_bytes("ann", half_line, 1s)
    wait(10m)
    _ = send("bob", "fold A right")
    wait(10m + 1s)
    expect receive("ann").ends_with("ann is out of time again.\nYou left den.\n")

    wait(9m + 55s)
    expect receive("ann") == ""
    wait(10s)
    expect receive("ann") == "You've been quiet for too long. Goodbye.\n"
  })
}

test "a badly written line gets advice, even from a client with no seat" with scenarios {
  with_server(() => {
    connect(["cy"])
    for line in ["join", "join den", "join den cy plumtree7 x"] {
      expect send("cy", line) == "Refused: write join TABLE NAME, as in: join kitchen ann.\n"
    }

    expect send("cy", "rejoin den") == "Refused: write rejoin TABLE KEY.\n"
    expect send("cy", "join d.n cy short")
      == "Refused: a name is 1 to 16 letters, digits, - or _.\n"
    expect send("cy", "start pocket 5 5") == not_a_command
  })
}

test "an HTTP request closes a connection only if it's the first line" with scenarios {
  with_server(() => {
    reply = write_bytes_until("browser", "GET / HTTP/1.1\n", 10s, so_far => so_far.is_closed())
    expect reply.bytes() == "Folding the Road Map. Type join TABLE NAME to sit down, or help.\n"
    expect reply.is_closed()

    _ = send("cy", "help")
    expect send("cy", "GET / HTTP/1.1") == not_a_command
  })
}

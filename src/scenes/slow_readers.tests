// Players who are slow to take their replies, or never take them.
import net
import server/scenarios { wait, write_bytes_until }
import ../main { with_server }
import ../testing/client { expect_cleared_at, expect_line_at, receive, send }
import ../testing/players { seat, start_game }
import ../testing/replies { folded_for_ann, table_goodbye }

// Seats bob, and then ann on a socket that's never read. She asks for more than it can hold.
fn seat_player_who_stops_reading(requests: Int) -> net.Conn {
  seat("den", ["bob"])
  socket = net.connect("127.0.0.1", scenarios.port)
  socket.add("join den ann\n" + "help\n".repeat(requests))
  expect receive("bob") == "ann sits down. At den: bob, ann.\n"
  socket
}

// Cy joins den and leaves it, until there's more news than a connection and its outbox can hold.
fn come_and_go_while_bob_reads() {
  for _ in 0..40 {
    reply = send("cy", "join den cy\nleave\n".repeat(100))
    expect reply.count("You left den.") == 100
    _ = receive("bob")
  }
}

test "a player who stops reading holds up nobody, and loses their seat" with scenarios {
  with_server(() => {
    seat("den", ["ann", "bob"])
    come_and_go_while_bob_reads()
    wait(2m)
    expect receive("bob") == "ann leaves the table.\n"
  })
}

test "a player who falls too far behind is told so, after whole lines" with scenarios {
  with_server(() => {
    seat("den", ["ann", "bob"])
    come_and_go_while_bob_reads()

    reply = write_bytes_until("ann", "", 10s, so_far => so_far.is_closed())
    news = reply.bytes().utf8_lossy().strip_suffix("You fell too far behind.\n")
      else panic("she wasn't told")
    expect reply.is_closed() and news.ends_with("\n")
    expect Set.of(news.lines().map(line => "{line}"))
      == Set.of(["cy sits down. At den: ann, bob, cy.", "cy leaves the table."])
    expect receive("bob") == "ann leaves the table.\n"
    expect send("bob", "leave") == "You left den.\n"
  })
}

test "a player who's dropped for not reading has their seat held" with scenarios {
  with_server(() => {
    key = start_game().keys[1]
    stalled = net.connect("127.0.0.1", scenarios.port)
    stalled.add("rejoin den {key}\n" + "help\n".repeat(5000))
    wait(2m)
    expect receive("ann") == "bob is back.\nbob is away.\n"
    expect send("phone", "rejoin den {key}").ends_with("Waiting for ann.\n")
  })
}

test "a player who reads late gets every reply, even after they've finished sending"
    with scenarios {
  with_server(() => {
    ann = seat_player_who_stops_reading(300)
    ann.add("leave\n")
    Net.shutdown(ann)
    wait(30s)

    var heard = List<u8>()
    while ann.next() is some(bytes) { heard.append(bytes) }
    expect heard.utf8_lossy().count("Take turns folding") == 300
    expect heard.ends_with("You left den.\n")
  })
}

test "a player who has stopped reading keeps the table for just as long as they type"
    with scenarios {
  lines = each(1, 8)
  with_server(table_timeout: 3, () => {
    ann = seat_player_who_stops_reading(5000)
    var last_line_at = 0
    for _ in 0..lines {
      expect receive("bob") == ""
      last_line_at = scenarios.now()
      ann.add("help\n")
    }

    wait(2s)
    ann.add("hel")
    expect_cleared_at("bob", last_line_at + 3000)
  })
}

test "one who sends more than can be read ahead keeps it until they're dropped" with scenarios {
  with_server(table_timeout: 3, () => {
    ann = seat_player_who_stops_reading(32_000)
    wait(55s)
    ann.add("help\n")
    expect receive("bob") == ""
    wait(15s)
    expect receive("bob") == "ann leaves the table.\n{table_goodbye}"
  })
}

test "the clock doesn't wait for a player who's slow to take their replies" with scenarios {
  slow_seat = each(0, 1)
  with_server(() => {
    game = start_game(seconds: 3)
    stalled = net.connect("127.0.0.1", scenarios.port)
    stalled.add("rejoin den {game.keys[slow_seat]}\n" + "help\n".repeat(5000) + "fold 1 down\n")

    other = ["bob", "ann"][slow_seat]
    expect receive(other).ends_with(" is back.\n")
    _ = expect_line_at(other, folded_for_ann, game.started_at + 3000)
  })
}

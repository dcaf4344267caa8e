// A scene runs the real main on a simulated network and clock, so a wait takes no time and a race
// can be repeated. This file starts the server for one, and tests its start and stop. The other
// scenes are in scenes/, by subject, and the helpers that they share are in testing/.
import server/scenarios { checkpoint, send_sigterm }
import ./testing/client { receive, send }
import ./testing/lagging_net { Lagging }
import ./testing/players { seat }

fn settings(table_timeout: Int?) -> List<Text> {
  var words: List<Text> = ["--listen", "127.0.0.1:8090"]
  if table_timeout is some(seconds) { words.append(["--table-timeout", "{seconds}"]) }
  words
}

pub fn with_server(table_timeout: Int? = none, scenario: fn()) {
  scenarios.run(main, settings: settings(table_timeout), scenario)
}

// The server is held up once the scene calls `Load.arrive`.
pub fn with_busy_server(table_timeout: Int? = none, scenario: fn()) {
  scenarios.run(() => with Net = Lagging {} { main() }, settings: settings(table_timeout), scenario)
}

test "a shutdown doesn't wait for a seated player, or one who has just left" with scenarios {
  has_left = each(false, true)
  with_server(() => {
    seat("kitchen", ["ann"])
    if has_left { _ = send("ann", "leave") }
    since = checkpoint()
    send_sigterm()
    expect since.exit_codes() == [0]
    expect checkpoint().at - since.at < 1000
    expect receive("ann") == "The server is shutting down.\n"
  })
}

test "a bad table timeout stops the server from starting" with scenarios {
  value = each("0", "86401", "soon", "-1", "1.5", "3s", "''")
  scenarios.run(main, autostart: false, () => {
    run = scenarios.run_command("{settings(none).join(" ")} --table-timeout {value}")
    expect run.exit_code == 2 and run.stdout == "" and run.stderr.contains("--table-timeout")
  })
}

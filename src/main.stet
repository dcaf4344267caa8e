// roadmap --listen HOST:PORT [--table-timeout SECONDS]
//
// Serves Folding the Road Map to players with a plain line-by-line client.

import cli
import net
import tasks
import server/listener
import ./lobby { Shared }
import ./seat_key
import ./seating
import ./session
import ./timers

// A player's journeys are drawn only where it's proved that the text goes to that player.
claim never uses seating.GameTable.view except [lobby.Lobby.send_view]
claim never uses seating.GameTable.answer except [lobby.Lobby.run]

// The same goes for their key.
claim never uses seat_key.Key.spelled except [seating.GameTable.key_notice]
claim never uses seating.GameTable.key_notice except [lobby.Lobby.send_key]

// A message is passed on only where it's proved to stay at its speaker's table.
claim never uses seating.GameTable.say except [lobby.Lobby.say]

type TimeoutSeconds = Int where 1 <= it <= 86_400

data Options is cli.Cli {
  listen: net.Address,                   // where players connect
  table_timeout: TimeoutSeconds = 3600,  // seconds of quiet after which a table is cleared
}

// The exit code is 2 for a bad option, and 1 for any other failure.
fn main() {
  Options { listen: address, table_timeout } = cli.read<Options>("roadmap")
  with Shared = lobby.new() {
    has_listened = listener.serve(
      address.host,
      address.port,
      session.options,
      port => Console.line("listening on {address.line_with_port(port)}"),
      connection => session.handle_connection(edit connection),
      session.send_goodbye,
      background: () => timers.run(Duration.from_seconds(table_timeout)),
    )
    if not has_listened { tasks.quit(1) }
  }
}

// The state that all connections share: who sits at which table, and what each has yet to be sent.
// A change runs on a draft, so a command that's refused leaves everything as it was.
part lobby/outboxes, lobby/caught_up, lobby/quiet_tables
part lobby/clocks, lobby/commands, lobby/departures

import addr { Addr }
import shared_state { SharedState, Table, Tx, Visitor }
import tasks
import ./chat { Message }
import ./command { Command, Move, Name, Question }
import ./deserted_tables { DesertedTable }
import ./journeys { MapSize }
import ./password { Password }
import ./seat_key { Key }
import ./seating { ClientId, GameTable, Refusal }
import ./turn_clock { TurnSeconds }

data Client {
  address: Addr?,  // This is none if the connection was reset before it could be asked.
  outbox: Outbox = Outbox {},
  table_name: Name? = none,
  caught_up_to: MonotonicTime = MonotonicTime.distant_past(),  // See `Lobby.catch_up`.
}

pub shared port Shared = SharedState<Lobby>

// A table has rows under its name in four places, and `remove_table` alone takes it out of them
// all. Between changes, these are true, and `expect_consistent` in lobby.tests tests them:
// - `tables` and `heard_at` have the same names, and each table has a member.
// - A member who's present has a row in `clients` that names their table, and no other row names
//   it.
// - A member who's away is in a game, has no row in `clients`, and has an entry in the table's
//   `drops`. That list may also have entries that no longer count, but no more than four in all.
// - `deserted` has just the tables where everyone is away, and at most `max_deserted` of them. So
//   the listener's limit on connections bounds the rest.
pub type Lobby {
  clients: Table<ClientId, Client> = Table(),  // every open connection, seated or not
  tables: Table<Text, GameTable> = Table(),
  // When a player at each table last sent a line. It's kept apart, as editing a row copies its
  // game.
  heard_at: Table<Text, MonotonicTime> = Table(),
  drops: Table<Text, List<Drop>> = Table(),  // at each table, with the most recent last
  deserted: Table<Text, DesertedTable> = Table(),
  max_deserted: Size = 1000,
  clients_seen: Int = 0,
  desertions_seen: Int = 0,
}

fn Lobby.visit_tables(edit self, edit visitor: Visitor) {
  @clients.visit(edit visitor)
  @tables.visit(edit visitor)
  @heard_at.visit(edit visitor)
  @drops.visit(edit visitor)
  @deserted.visit(edit visitor)
}

pub fn new() -> SharedState<Lobby> { shared_state.new(Lobby {}, Lobby.visit_tables) }

pub fn Lobby.connect(edit self, address: Addr?) -> ClientId {
  claim Int(result) == @clients_seen and @clients_seen > old @clients_seen

  @clients_seen += 1
  client = ClientId(@clients_seen)
  @clients.put(client, Client { address })
  client
}

pub fn Lobby.disconnect(edit self, edit tx: Tx, client: ClientId) {
  if @clients.at(client).table_name is some(table_name) {
    @hold_or_free_seat(edit tx, client, table_name)
  }

  @clients.remove(client)
}

pub fn Lobby.is_seated(self, client: ClientId) -> Bool {
  @clients.at(client).table_name is not none
}

fn Lobby.remove_table(edit self, table_name: Str) {
  @tables.remove(table_name)
  @heard_at.remove(table_name)
  @drops.remove(table_name)
  @deserted.remove(table_name)
}

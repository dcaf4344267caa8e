// How far the server has caught up with each table's players. src/catch_up.stet explains that from
// start to end, and has the connections' side of it.
part of lobby

// On a busy server, a line can wait a long time to be read. So before a table's time is acted on,
// its players' tasks are woken, and each answers with `catch_up`.
pub fn Lobby.ask_to_catch_up(edit self, edit tx: Tx, table_names: [Text]) {
  for table_name in table_names {
    game_table = @tables.get(table_name) else continue
    for client in game_table.present_clients() {
      @clients.at_to_edit(client).outbox.wants_catch_up = true
      tx.wake_all(output_notice(client))
    }
  }
}

// Notes that the client's lines which had arrived by then have been heard, and that the clock
// needn't wait for any of them to be run.
pub fn Lobby.catch_up(edit self, client: ClientId, time: MonotonicTime) {
  edit row = @clients.at_to_edit(client)
  row.caught_up_to = max(row.caught_up_to, time)
}

spec fn Lobby.has_caught_up(self, table_name: Str, time: MonotonicTime) -> Bool {
  @tables.get(table_name) is some(game_table) and every member in game_table.members {
    member.is_away or (@clients.get(member.client) is some(row) and time <= row.caught_up_to)
  }
}

// The latest time, up to `now`, that the server has caught up to with everyone who's at the table.
fn Lobby.caught_up_to(self, table_name: Str, now: MonotonicTime) -> MonotonicTime {
  claim result <= now and @has_caught_up(table_name, result)

  var time = now
  for client in @tables.at(table_name).present_clients() {
    time = min(time, @clients.at(client).caught_up_to)
  }

  time
}

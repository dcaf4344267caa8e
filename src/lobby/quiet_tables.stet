// Clears a table whose players have all stopped typing.
part of lobby

// Notes that the client has sent a line. This is a change of its own, since a refused line counts.
pub fn Lobby.hear(edit self, client: ClientId) {
  if @clients.at(client).table_name is some(table_name) {
    @heard_at.put(table_name, Clock.monotonic())
  }
}

// The tables where no line has been heard since the cutoff, though one may be waiting to be read.
pub fn Lobby.tables_unheard_since(self, cutoff: MonotonicTime) -> List<Text> {
  @heard_at.keys_where((_, time) => time < cutoff)
}

// Clears each table whose players are known to have been quiet for the whole timeout, by `now`.
pub fn Lobby.clear_quiet_tables(edit self, edit tx: Tx, now: MonotonicTime, timeout: Duration) {
  // A table's quiet is counted only as far as its players' lines have been looked for.
  claim before Lobby.clear_if_quiet(lobby, _, table_name, cutoff) {
    any time: MonotonicTime {
      time <= now and lobby.has_caught_up(table_name, time) and cutoff == time - timeout
    }
  }

  for table_name in @tables_unheard_since(now - timeout) {
    @clear_if_quiet(edit tx, table_name, @caught_up_to(table_name, now) - timeout)
  }
}

fn Lobby.clear_if_quiet(edit self, edit tx: Tx, table_name: Str, cutoff: MonotonicTime) {
  claim if old @heard_at.at(table_name) >= cutoff {
    identical(self, old self)
  } else {
    not @tables.has(table_name)
  }

  claim every other: Text {
    other == table_name or identical(@tables.get(other), (old self).tables.get(other))
  }

  if @heard_at.at(table_name) >= cutoff { return }

  // Nobody leaves the game, so there's no news of departures or winners.
  for client in @tables.at(table_name).present_clients() {
    @clients.at_to_edit(client).table_name = none
    @dismiss(edit tx, client, "Your table has been quiet for too long. Goodbye.")
  }

  @remove_table(table_name)
}

// How a seat is freed or held, and how a table ends once everyone has gone.
part of lobby

// A connection that ended during a game.
data Drop { client: ClientId, address: Addr? }

// For a client whose connection has ended. Their seat is held only during a game.
fn Lobby.hold_or_free_seat(edit self, edit tx: Tx, client: ClientId, table_name: Name) {
  news = @tables.at_to_edit(table_name).hold_seat(client)
    else return @free_seat(edit tx, client, table_name)
  drop = Drop { client, address: @clients.at(client).address }
  @drops.put(table_name, @drops_of_away_players(table_name) + [drop])
  @tell_table(edit tx, table_name, news)
  @prune_seats_and_tables(edit tx, table_name)
}

// Takes a player out of their table and any game there, whether they're present or away.
fn Lobby.free_seat(edit self, edit tx: Tx, client: ClientId, table_name: Str) {
  if edit @clients.get_to_edit(client) is some(row) { row.table_name = none }
  news = @tables.at_to_edit(table_name).leave(client, Clock.monotonic())
  @send_news_and_views(edit tx, table_name, news)
  @prune_seats_and_tables(edit tx, table_name)
}

fn Lobby.free_seat_and_tell_player(edit self, edit tx: Tx, client: ClientId, table_name: Str) {
  @free_seat(edit tx, client, table_name)
  @tell(edit tx, client, "You left {table_name}.")
}

// Call this after anything that can end a game or leave a table with nobody at it. It frees the
// held seats of a game that's over, and ends the table if it's empty. If it's deserted instead,
// that can end it or another one.
fn Lobby.prune_seats_and_tables(edit self, edit tx: Tx, table_name: Str) {
  if @tables.at_to_edit(table_name).release_seats() is some(news) {
    @tell_table(edit tx, table_name, news)
  }

  game_table = @tables.at(table_name)
  if game_table.members.is_empty() {
    @remove_table(table_name)
  } else if game_table.is_deserted() {
    @note_desertion(table_name)
  }
}

// If that makes one too many, then this table or another ends.
fn Lobby.note_desertion(edit self, name: Str) {
  drops = @drops_of_away_players(name)
  last_drop = drops.last() else panic("a deserted table has someone away")
  @desertions_seen += 1
  @deserted.put(name, DesertedTable { name, address: last_drop.address, number: @desertions_seen })
  if @deserted.size() <= @max_deserted { return }

  candidates = @deserted.keys().map(other => copy @deserted.at(other))
  @remove_table(deserted_tables.choose_to_end(candidates).name)
}

// A drop stops counting once its player has come back, as a new client, or has left the table.
fn Lobby.drops_of_away_players(self, table_name: Str) -> List<Drop> {
  drops = @drops.get(table_name) else return []
  members = @tables.at(table_name).members
  drops.filter(drop => members.any(member => member.client == drop.client))
}

// How a seat is freed or held, and how a table ends once everyone has gone.
part of lobby

// A connection that ended during a game.
data Drop { client: ClientId, address: Addr? }

fn Lobby.drop_out(edit self, edit tx: Tx, client: ClientId, table_name: Name) {
  news = @tables.at_to_edit(table_name).hold_seat(client)
    else return @unseat(edit tx, client, table_name)
  drop = Drop { client, address: @clients.at(client).address }
  @drops.put(table_name, @drops_of_away_players(table_name) + [drop])
  @tell_table(edit tx, table_name, news)
  @tidy(edit tx, table_name)
}

fn Lobby.leave(edit self, edit tx: Tx, client: ClientId, table_name: Str) {
  @unseat(edit tx, client, table_name)
  @tell(edit tx, client, "You left {table_name}.")
}

fn Lobby.unseat(edit self, edit tx: Tx, client: ClientId, table_name: Str) {
  @clients.at_to_edit(client).table_name = none
  @remove_member(edit tx, client, table_name)
}

fn Lobby.remove_member(edit self, edit tx: Tx, client: ClientId, table_name: Str) {
  news = @tables.at_to_edit(table_name).leave(client, Clock.monotonic())
  @announce(edit tx, table_name, news)
}

// Gives everyone the news of a move or a departure, and then, during a game, their own view of it.
fn Lobby.announce(edit self, edit tx: Tx, table_name: Str, news: Str) {
  @tell_table(edit tx, table_name, news)
  for client in @tables.at(table_name).clients() { @send_view(edit tx, table_name, client) }
  @tidy(edit tx, table_name)
}

// Call this after anything that can end a game or leave a table with nobody at it.
fn Lobby.tidy(edit self, edit tx: Tx, table_name: Str) {
  if @tables.at_to_edit(table_name).release_seats() is some(news) {
    @tell_table(edit tx, table_name, news)
  }

  game_table = @tables.at(table_name)
  if game_table.members.is_empty() {
    @remove_table(table_name)
  } else if game_table.is_deserted() {
    @hold_table(table_name)
  }
}

// If that makes one too many, then this table or another ends.
fn Lobby.hold_table(edit self, name: Str) {
  drops = @drops_of_away_players(name)
  last_drop = drops.last() else panic("a deserted table has someone away")
  @desertions_seen += 1
  @deserted.put(name, HeldTable { name, address: last_drop.address, number: @desertions_seen })
  if @deserted.size() <= @max_deserted { return }

  held = @deserted.keys().map(other => copy @deserted.at(other))
  @remove_table(held_tables.choose_to_end(held).name)
}

// A drop stops counting once its player has come back, as a new client, or has left the table.
fn Lobby.drops_of_away_players(self, table_name: Str) -> List<Drop> {
  drops = @drops.get(table_name) else return []
  members = @tables.at(table_name).members
  drops.filter(drop => members.any(member => member.client == drop.client))
}

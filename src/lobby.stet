// The state that all connections share: who sits at which table, and what each has yet to be sent.
// A change runs on a draft, so a command that's refused leaves everything as it was.
part lobby/outboxes, lobby/caught_up, lobby/quiet_tables
part lobby/clocks

import addr { Addr }
import shared_state { SharedState, Table, Tx, Visitor }
import tasks
import ./chat { Message }
import ./command { Command, Move, Name, Question }
import ./held_tables { HeldTable }
import ./journeys { MapSize }
import ./password { Password }
import ./seat_key { Key }
import ./seating { ClientId, GameTable, Refusal }
import ./turn_clock { TurnSeconds }

data Client {
  address: Addr?,  // This is none if the connection was reset before it could be asked.
  outbox: Outbox = Outbox {},
  table_name: Name? = none,
  caught_up_to: MonotonicTime = MonotonicTime.distant_past(),  // See `Lobby.catch_up`.
}

// A connection that ended during a game.
data Drop { client: ClientId, address: Addr? }

pub shared port Shared = SharedState<Lobby>

// A table goes when its last member does. A member who's away has no row in `clients`, so the
// listener's limit on connections bounds all but the deserted tables.
pub type Lobby {
  clients: Table<ClientId, Client> = Table(),
  tables: Table<Text, GameTable> = Table(),
  // When a player at each table last sent a line. It's kept apart, as editing a row copies its
  // game.
  heard_at: Table<Text, MonotonicTime> = Table(),
  drops: Table<Text, List<Drop>> = Table(),    // at each table, with the most recent last
  deserted: Table<Text, HeldTable> = Table(),  // the tables where everyone is away
  max_deserted: Size = 1000,
  clients_seen: Int = 0,
  desertions_seen: Int = 0,
}

fn Lobby.visit_tables(edit self, edit visitor: Visitor) {
  @clients.visit(edit visitor)
  @tables.visit(edit visitor)
  @heard_at.visit(edit visitor)
  @drops.visit(edit visitor)
  @deserted.visit(edit visitor)
}

pub fn new() -> SharedState<Lobby> { shared_state.new(Lobby {}, Lobby.visit_tables) }

pub fn Lobby.connect(edit self, address: Addr?) -> ClientId {
  claim Int(result) == @clients_seen and @clients_seen > old @clients_seen

  @clients_seen += 1
  client = ClientId(@clients_seen)
  @clients.put(client, Client { address })
  client
}

pub fn Lobby.disconnect(edit self, edit tx: Tx, client: ClientId) {
  if @clients.at(client).table_name is some(table_name) { @drop_out(edit tx, client, table_name) }
  @clients.remove(client)
}

fn Lobby.drop_out(edit self, edit tx: Tx, client: ClientId, table_name: Name) {
  news = @tables.at_to_edit(table_name).hold_seat(client)
    else return @unseat(edit tx, client, table_name)
  drop = Drop { client, address: @clients.at(client).address }
  @drops.put(table_name, @drops_of_away_players(table_name) + [drop])
  @tell_table(edit tx, table_name, news)
  @tidy(edit tx, table_name)
}

// A drop stops counting once its player has come back, as a new client, or has left the table.
fn Lobby.drops_of_away_players(self, table_name: Str) -> List<Drop> {
  drops = @drops.get(table_name) else return []
  members = @tables.at(table_name).members
  drops.filter(drop => members.any(member => member.client == drop.client))
}

pub fn Lobby.is_seated(self, client: ClientId) -> Bool {
  @clients.at(client).table_name is not none
}

fn Lobby.remove_table(edit self, table_name: Str) {
  @tables.remove(table_name)
  @heard_at.remove(table_name)
  @drops.remove(table_name)
  @deserted.remove(table_name)
}

pub fn Lobby.run(edit self, edit tx: Tx, client: ClientId, request: Command) {
  // A command acts only for the client who sent it, and only they get the answer to a question.
  claim before GameTable.join(_, joiner, _, offered) {
    joiner == client and request is :join(_, _, typed) and offered == typed
  }

  claim before GameTable.rejoin(_, joiner, offered) {
    joiner == client and request is :rejoin(_, typed) and offered == typed
  }

  claim before GameTable.leave(_, leaver) { leaver == client }
  claim before GameTable.play(_, mover, move, _, is_forced) {
    mover == client and request == :play(move) and not is_forced
  }

  claim before GameTable.answer(_, asker, question) {
    asker == client and request == :ask(question)
  }

  claim before GameTable.say(_, speaker, message, _) {
    speaker == client and request == :say(message)
  }

  claim before Lobby.tell(_, _, hearer, _) { hearer == client or request is not :ask(_) }

  // A join or a rejoin that's refused tells nobody anything.
  claim before Lobby.tell(_, _, _, _) { request is not :join(_, _, _) or GameTable.join returned _ }
  claim before Lobby.tell(_, _, _, _) {
    request is not :rejoin(_, _) or GameTable.rejoin returned _
  }

  match request {
    :join(table_name, name, offered) => @join(edit tx, client, table_name, name, offered)
    :rejoin(table_name, offered) => @rejoin(edit tx, client, table_name, offered)
    :start(size, limit) => @start(edit tx, client, size, limit)
    :play(move) => @play(edit tx, client, move)
    :ask(question) => @tell(edit tx, client, @answer(client, question))
    :say(message) => @say(edit tx, client, message)
    :leave => @leave(edit tx, client, @table_name_of(client))
    :help => @tell(edit tx, client, command.help)
    :quit => {
      if @clients.at(client).table_name is some(table_name) { @unseat(edit tx, client, table_name) }
      @dismiss(edit tx, client, "Goodbye.")
    }
  }
}

fn Lobby.table_name_of(self, client: ClientId) -> Name {
  @clients.at(client).table_name else fail Refusal.not_seated
}

fn Lobby.join(
  edit self,
  edit tx: Tx,
  client: ClientId,
  table_name: Name,
  name: Name,
  offered: Password?,
) {
  if @is_seated(client) { fail Refusal.already_seated }

  // A line can arrive just as its player's table is cleared, and mustn't seat them again.
  if @clients.at(client).outbox.is_last { return }

  edit game_table = @tables.get_or_insert(table_name, GameTable(offered))
  news = game_table.join(client, name, offered)
  names = game_table.names().join(", ")
  mark = if game_table.is_private() { " (private)" } else { "" }
  @clients.at_to_edit(client).table_name = table_name
  @hear(client)
  @tell_table(edit tx, table_name, "{news} At {table_name}{mark}: {names}.")
}

fn Lobby.rejoin(edit self, edit tx: Tx, client: ClientId, table_name: Str, offered: Key?) {
  if @is_seated(client) { fail Refusal.already_seated }

  // A line can arrive just as its player's seat moves, and mustn't take the seat back to a
  // connection that's closing.
  if @clients.at(client).outbox.is_last { return }

  edit game_table = @tables.get_to_edit(table_name) else fail Refusal.wrong_key
  former = game_table.rejoin(client, offered, Clock.monotonic())
  if not former.is_away {
    @clients.at_to_edit(former.client).table_name = none
    @dismiss(edit tx, former.client, "Your seat has moved to another connection. Goodbye.")
  }

  @clients.at_to_edit(client).table_name = Name(table_name)
  @deserted.remove(table_name)
  @hear(client)

  // A clock that's already due doesn't wait for this connection, or each rejoin would put it off.
  @catch_up(client, Clock.monotonic())
  @tell_table(edit tx, table_name, "{former.name} is back.")
  @send_view(edit tx, table_name, client)
}

fn Lobby.leave(edit self, edit tx: Tx, client: ClientId, table_name: Str) {
  @unseat(edit tx, client, table_name)
  @tell(edit tx, client, "You left {table_name}.")
}

fn Lobby.unseat(edit self, edit tx: Tx, client: ClientId, table_name: Str) {
  @clients.at_to_edit(client).table_name = none
  @remove_member(edit tx, client, table_name)
}

fn Lobby.remove_member(edit self, edit tx: Tx, client: ClientId, table_name: Str) {
  news = @tables.at_to_edit(table_name).leave(client, Clock.monotonic())
  @announce(edit tx, table_name, news)
}

// Call this after anything that can end a game or leave a table with nobody at it.
fn Lobby.tidy(edit self, edit tx: Tx, table_name: Str) {
  if @tables.at_to_edit(table_name).release_seats() is some(news) {
    @tell_table(edit tx, table_name, news)
  }

  game_table = @tables.at(table_name)
  if game_table.members.is_empty() {
    @remove_table(table_name)
  } else if game_table.is_deserted() {
    @hold_table(table_name)
  }
}

// If that makes one too many, then this table or another ends.
fn Lobby.hold_table(edit self, name: Str) {
  drops = @drops_of_away_players(name)
  last_drop = drops.last() else panic("a deserted table has someone away")
  @desertions_seen += 1
  @deserted.put(name, HeldTable { name, address: last_drop.address, number: @desertions_seen })
  if @deserted.size() <= @max_deserted { return }

  held = @deserted.keys().map(other => copy @deserted.at(other))
  @remove_table(held_tables.choose_to_end(held).name)
}

fn Lobby.start(edit self, edit tx: Tx, client: ClientId, size: MapSize, limit: TurnSeconds) {
  table_name = @table_name_of(client)
  news = @tables.at_to_edit(table_name).start(client, size, limit, Clock.monotonic())
  @tell_table(edit tx, table_name, news)
  for player in @tables.at(table_name).clients() {
    @send_key(edit tx, table_name, player)
    @send_view(edit tx, table_name, player)
  }
}

fn Lobby.play(edit self, edit tx: Tx, client: ClientId, move: Move) {
  table_name = @table_name_of(client)
  news = @tables.at_to_edit(table_name).play(client, move, Clock.monotonic())
  @announce(edit tx, table_name, news)
}

fn Lobby.answer(self, client: ClientId, question: Question) -> Text {
  @tables.at(@table_name_of(client)).answer(client, question, Clock.monotonic())
}

fn Lobby.say(edit self, edit tx: Tx, client: ClientId, message: Message) {
  // Only those at the speaker's table are sent anything, and it's the line that the table made.
  claim before Lobby.tell(_, _, hearer, text) {
    (old self).clients.at(client).table_name is some(own)
      and (old self).tables.at(own).members
        .any(member => member.client == hearer and not member.is_away)
      and last GameTable.say(_) returned said
      and said == text
  }

  // Nothing is sent until the message has been searched for keys.
  claim before Lobby.tell(_, _, _, _) {
    last Lobby.tells_key(_, checked) returned false and checked == message
  }

  table_name = @table_name_of(client)
  line = @tables.at_to_edit(table_name).say(client, message, Clock.monotonic())

  // This refusal drops the draft, so the message doesn't count towards the seat's five.
  if @tells_key(message, @tables.at(table_name).clients()) { fail Refusal.tells_key }
  @tell_table(edit tx, table_name, line)
}

// A key works from any connection, so every table's keys count. Few messages need that search.
fn Lobby.tells_key(self, message: Message, hearers: [ClientId]) -> Bool {
  keys = seat_key.find_all(message)
  not keys.is_empty() and @tables.any((_, game_table) => game_table.would_lose_key(keys, hearers))
}

// Gives everyone the news of a move or a departure, and then, during a game, their own view of it.
fn Lobby.announce(edit self, edit tx: Tx, table_name: Str, news: Str) {
  @tell_table(edit tx, table_name, news)
  for client in @tables.at(table_name).clients() { @send_view(edit tx, table_name, client) }
  @tidy(edit tx, table_name)
}

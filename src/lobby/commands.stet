// What each command does.
part of lobby

pub fn Lobby.run(edit self, edit tx: Tx, client: ClientId, request: Command) {
  // A command acts only for the client who sent it, and only they get the answer to a question.
  claim before GameTable.join(_, joiner, _, offered) {
    joiner == client and request is :join(_, _, typed) and offered == typed
  }

  claim before GameTable.rejoin(_, joiner, offered) {
    joiner == client and request is :rejoin(_, typed) and offered == typed
  }

  claim before GameTable.leave(_, leaver) { leaver == client }
  claim before GameTable.play(_, mover, move, _, is_forced) {
    mover == client and request == :play(move) and not is_forced
  }

  claim before GameTable.answer(_, asker, question) {
    asker == client and request == :ask(question)
  }

  claim before GameTable.say(_, speaker, message, _) {
    speaker == client and request == :say(message)
  }

  claim before Lobby.tell(_, _, hearer, _) { hearer == client or request is not :ask(_) }

  // A join or a rejoin that's refused tells nobody anything.
  claim before Lobby.tell(_, _, _, _) { request is not :join(_, _, _) or GameTable.join returned _ }
  claim before Lobby.tell(_, _, _, _) {
    request is not :rejoin(_, _) or GameTable.rejoin returned _
  }

  match request {
    :join(table_name, name, offered) => @join(edit tx, client, table_name, name, offered)
    :rejoin(table_name, offered) => @rejoin(edit tx, client, table_name, offered)
    :start(size, limit) => @start(edit tx, client, size, limit)
    :play(move) => @play(edit tx, client, move)
    :ask(question) => @tell(edit tx, client, @answer(client, question))
    :say(message) => @say(edit tx, client, message)
    :leave => @free_seat_and_tell_player(edit tx, client, @table_name_of(client))
    :help => @tell(edit tx, client, command.help)
    :quit => {
      if @clients.at(client).table_name is some(table_name) {
        @free_seat(edit tx, client, table_name)
      }

      @dismiss(edit tx, client, "Goodbye.")
    }
  }
}

fn Lobby.table_name_of(self, client: ClientId) -> Name {
  @clients.at(client).table_name else fail Refusal.not_seated
}

fn Lobby.join(
  edit self,
  edit tx: Tx,
  client: ClientId,
  table_name: Name,
  name: Name,
  offered: Password?,
) {
  if @is_seated(client) { fail Refusal.already_seated }

  // A line can arrive just as its player's table is cleared, and mustn't seat them again.
  if @clients.at(client).outbox.is_last { return }

  edit game_table = @tables.get_or_insert(table_name, GameTable(offered))
  news = game_table.join(client, name, offered)
  names = game_table.names().join(", ")
  mark = if game_table.is_private() { " (private)" } else { "" }
  @clients.at_to_edit(client).table_name = table_name
  @hear(client)
  @tell_table(edit tx, table_name, "{news} At {table_name}{mark}: {names}.")
}

fn Lobby.rejoin(edit self, edit tx: Tx, client: ClientId, table_name: Str, offered: Key?) {
  if @is_seated(client) { fail Refusal.already_seated }

  // A line can arrive just as its player's seat moves, and mustn't take the seat back to a
  // connection that's closing.
  if @clients.at(client).outbox.is_last { return }

  edit game_table = @tables.get_to_edit(table_name) else fail Refusal.wrong_key
  former = game_table.rejoin(client, offered, Clock.monotonic())
  if not former.is_away {
    @clients.at_to_edit(former.client).table_name = none
    @dismiss(edit tx, former.client, "Your seat has moved to another connection. Goodbye.")
  }

  @clients.at_to_edit(client).table_name = Name(table_name)
  @deserted.remove(table_name)
  @hear(client)

  // A clock that's already due doesn't wait for this connection, or each rejoin would put it off.
  @catch_up(client, Clock.monotonic())
  @tell_table(edit tx, table_name, "{former.name} is back.")
  @send_view(edit tx, table_name, client)
}

fn Lobby.start(edit self, edit tx: Tx, client: ClientId, size: MapSize, limit: TurnSeconds) {
  table_name = @table_name_of(client)
  news = @tables.at_to_edit(table_name).start(client, size, limit, Clock.monotonic())
  @tell_table(edit tx, table_name, news)
  for player in @tables.at(table_name).present_clients() {
    @send_key(edit tx, table_name, player)
    @send_view(edit tx, table_name, player)
  }
}

fn Lobby.play(edit self, edit tx: Tx, client: ClientId, move: Move) {
  table_name = @table_name_of(client)
  news = @tables.at_to_edit(table_name).play(client, move, Clock.monotonic())
  @send_news_and_views(edit tx, table_name, news)
  @prune_seats_and_tables(edit tx, table_name)
}

fn Lobby.answer(self, client: ClientId, question: Question) -> Text {
  @tables.at(@table_name_of(client)).answer(client, question, Clock.monotonic())
}

fn Lobby.say(edit self, edit tx: Tx, client: ClientId, message: Message) {
  // Only those at the speaker's table are sent anything, and it's the line that the table made.
  claim before Lobby.tell(_, _, hearer, text) {
    (old self).clients.at(client).table_name is some(own)
      and (old self).tables.at(own).members
        .any(member => member.client == hearer and not member.is_away)
      and last GameTable.say(_) returned said
      and said == text
  }

  // Nothing is sent until the message has been searched for keys.
  claim before Lobby.tell(_, _, _, _) {
    last Lobby.tells_key(_, checked) returned false and checked == message
  }

  table_name = @table_name_of(client)
  line = @tables.at_to_edit(table_name).say(client, message, Clock.monotonic())

  // This refusal drops the draft, so the message doesn't count towards the seat's five.
  if @tells_key(message, @tables.at(table_name).present_clients()) { fail Refusal.tells_key }
  @tell_table(edit tx, table_name, line)
}

// A key works from any connection, so every table's keys count. Few messages need that search.
fn Lobby.tells_key(self, message: Message, hearers: [ClientId]) -> Bool {
  keys = seat_key.find_all(message)
  not keys.is_empty() and @tables.any((_, game_table) => game_table.would_lose_key(keys, hearers))
}

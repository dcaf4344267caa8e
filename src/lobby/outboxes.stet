// What each client has yet to be sent. Nothing here changes a table.
part of lobby

const max_outbox_size = 64 << 10  // A client that falls further behind than this is disconnected.
const output_added = tasks.Notify.new()

// What a client has yet to be sent. If `is_last` is set, its connection ends after that.
pub data Outbox {
  text: Text = "",
  is_last: Bool = false,
  wants_catch_up: Bool = false,  // The client's task is asked to look for lines that have arrived.
}

// Wakes the client's task when its outbox has something in it.
pub fn output_notice(client: ClientId) -> tasks.Notify { output_added.derive(Int(client)) }

pub fn Lobby.has_output(self, client: ClientId) -> Bool { @clients.at(client).outbox != Outbox {} }

pub fn Lobby.take_outbox(edit self, client: ClientId) -> Outbox {
  replace(edit @clients.at_to_edit(client).outbox, Outbox {})
}

// Replies go through the outbox too, which keeps them in order with the news from the table.
pub fn Lobby.tell(edit self, edit tx: Tx, client: ClientId, message: Str) {
  edit outbox = @clients.at_to_edit(client).outbox
  if outbox.is_last { return }
  outbox.is_last = outbox.text.size + message.size >= max_outbox_size
  outbox.text.add(if outbox.is_last { "You fell too far behind.\n" } else { "{message}\n" })
  tx.wake_all(output_notice(client))
}

// Ends the client's connection once it has been sent the message.
fn Lobby.dismiss(edit self, edit tx: Tx, client: ClientId, message: Str) {
  @tell(edit tx, client, message)
  @clients.at_to_edit(client).outbox.is_last = true
}

fn Lobby.tell_table(edit self, edit tx: Tx, table_name: Str, news: Str) {
  claim before Lobby.tell(_, _, _, message) { message == news }

  for client in @tables.at(table_name).present_clients() { @tell(edit tx, client, news) }
}

// Gives everyone the news of a move or a departure, and then, during a game, their own view of it.
fn Lobby.send_news_and_views(edit self, edit tx: Tx, table_name: Str, news: Str) {
  @tell_table(edit tx, table_name, news)
  for client in @tables.at(table_name).present_clients() { @send_view(edit tx, table_name, client) }
}

fn Lobby.send_view(edit self, edit tx: Tx, table_name: Str, client: ClientId) {
  claim before Lobby.tell(_, _, hearer, message) {
    last GameTable.view(_, viewer) returned some(view) and viewer == hearer and view == message
  }

  if @tables.at(table_name).view(client) is some(view) { @tell(edit tx, client, view) }
}

fn Lobby.send_key(edit self, edit tx: Tx, table_name: Str, client: ClientId) {
  claim before Lobby.tell(_, _, hearer, _) {
    last GameTable.key_notice(_, owner, _) returned _ and owner == hearer
  }

  @tell(edit tx, client, @tables.at(table_name).key_notice(client, table_name))
}

// Handles one connection: it runs each line that arrives, and sends what's in the client's outbox.
import net
import shared_state
import tasks
import server/listener
import ./catch_up { CatchUp }
import ./dispatch
import ./lobby { Shared }
import ./reading { LineReader }
import ./seating { ClientId }
import ./sending

const welcome = "Folding the Road Map. Type join TABLE NAME to sit down, or help.\n"

// A connection's memory includes its outbox, and a table that it may have to itself.
pub const options: listener.Options = listener.Options {
  shutdown_timeout: 4s,
  files_per_connection: 0,
  memory_per_connection: 256 << 10,
  limits: tasks.Limits { cpu: :per_slice(10s), memory: 4 << 20 },
}

// However the connection ends, even in a panic, its Session is dropped, which frees or holds its
// seat.
unique type Session { client: ClientId } cleanup disconnect(client)

fn disconnect(client: ClientId) {
  shared_state.change(Shared, (state, tx) => state.disconnect(edit tx, client))
}

pub fn handle_connection(edit connection: listener.Connection) {
  // A connection acts and reads only as the client that it was given when it connected.
  claim before lobby.Lobby.run(_, _, client, _) {
    any lobby.Lobby.connect(_, _) returned own { own == client }
  }

  claim before lobby.Lobby.take_outbox(_, client) {
    any lobby.Lobby.connect(_, _) returned own { own == client }
  }

  // Only its own lines can keep a table.
  claim before lobby.Lobby.hear(_, client) {
    any lobby.Lobby.connect(_, _) returned own { own == client }
  }

  // And it speaks only for itself when it says that it has caught up.
  claim before lobby.Lobby.catch_up(_, client, _) {
    any lobby.Lobby.connect(_, _) returned own { own == client }
  }

  address = connection.address()
  session = Session { client: shared_state.change(Shared, (state, _) => state.connect(address)) }
  var unsent: Text = welcome, reader = LineReader(), progress = CatchUp()
  loop {
    outbox = shared_state.change(Shared, (state, _) => state.take_outbox(session.client))
    unsent.add(outbox.text)
    if outbox.wants_catch_up { progress.begin(edit connection, session.client) }
    progress.report_if_done(session.client)

    if outbox.is_last or sending.is_batch_ready(connection, unsent) {
      sending.send(edit connection, session.client, unsent, options.write_timeout)
      if outbox.is_last { return }
      unsent = ""
      connection.mark_idle()
    }

    line = reader.next_line(edit connection, session.client) else continue
    progress.count_line()
    match line {
      :whole(bytes) => dispatch.run_line(session.client, bytes.utf8_lossy())
      :too_long => dispatch.refuse_long_line(session.client)
    }
  }
}

// The listener calls this whenever a connection ends, unless handle_connection returned normally.
pub fn send_goodbye(socket: net.Conn, reason: listener.EndReason) {
  match reason {
    :full => _ = Net.write(socket, "The server is full. Try again later.\n")
    :draining => _ = Net.write(socket, "The server is shutting down.\n")
    :idle => _ = Net.write(socket, "You've been quiet for too long. Goodbye.\n")
    :too_long | :stopped(_) | :closed | :aborted => {}
  }
}

// For tests that run lines against the shared lobby, with no connections, and read the outboxes.
import shared_state
import ../dispatch { run_line }
import ../lobby { Shared }
import ../seating { ClientId }

pub fn new_client() -> ClientId {
  shared_state.change(Shared, (state, _) => state.connect(none))
}

pub fn received(client: ClientId) -> Text {
  shared_state.change(Shared, (state, _) => state.take_outbox(client)).text
}

pub fn ask(client: ClientId, line: Str) -> Text {
  run_line(client, line)
  received(client)
}

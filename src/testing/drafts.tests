// For tests that drive a Lobby directly, with no shared state around it.
import shared_state { Tx }
import ../command { Command }
import ../lobby { Lobby }
import ../seating { ClientId }

// Returns whether the command was accepted. A refusal drops the draft, as it does in the server.
pub fn run_on_draft(edit lobby: Lobby, client: ClientId, request: Command) -> Bool {
  var draft = copy lobby, tx = Tx.for_test()
  draft.run(edit tx, client, request) catch _ { return false }
  lobby = draft
  true
}

// Hands a client's line to the lobby, and words its refusal if there is one.
import shared_state
import ./command
import ./lobby { Shared }
import ./narration { NoClock, NoSuchPile }
import ./paper { FoldRefusal }
import ./round { MoveRefusal }
import ./seating { ClientId }

pub fn run_line(client: ClientId, line: Str) {
  hear(client)
  if line.is_blank() { return }
  request = command.parse(line) catch e { return refuse(client, e.advice) }
  shared_state.change(Shared, (state, tx) => state.run(edit tx, client, request)) catch e {
    refuse(client, match e {
      seating.Refusal(refusal) => refusal.reason
      MoveRefusal(refusal) => refusal.reason
      FoldRefusal(refusal) => refusal.reason
      NoSuchPile(_) => "the bundle has no such pile"
      NoClock(_) => "there's no clock when you play alone"
    })
  }
}

pub fn refuse_long_line(client: ClientId) {
  hear(client)
  refuse(client, "that line is too long")
}

// Any whole line keeps its player's table, whether or not it's run.
pub fn hear(client: ClientId) {
  shared_state.change(Shared, (state, _) => state.hear(client))
}

fn refuse(client: ClientId, reason: Str) {
  shared_state.change(Shared, (state, tx) => state.tell(edit tx, client, "Refused: {reason}."))
}

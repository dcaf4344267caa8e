// Reads a client's lines, and keeps its limits on their length and on its silence.
import shared_state
import server/listener { Connection }
import ./lobby { Shared }
import ./seating { ClientId }

const max_line_size = 256
const unseated_timeout = 10m

pub type Line = whole(List<u8>) | too_long

pub type LineReader {
  is_too_long: Bool = false,  // The start of the line that's arriving has been thrown away.
  was_seated: Bool = false,   // when it last waited for a line
}

pub fn LineReader.new() -> LineReader { LineReader {} }

// Returns none if it stopped before a line's end, so that the caller can look in the outbox.
pub fn LineReader.next_line(edit self, edit connection: Connection, client: ClientId) -> Line? {
  bytes = try (@wait_for_line(edit connection, client) catch :too_long {
    // `skip_line` would wait for the line's end, and so miss the clearing of the table.
    connection.skip(connection.buffered().find_or_end('\n'))
    @is_too_long = true
    return none
  })

  if replace(edit @is_too_long, false) { :too_long } else { :whole(bytes) }
}

// Returns none if there's something in the outbox first.
fn LineReader.wait_for_line(edit self, edit connection: Connection, client: ClientId) -> List<u8>? {
  is_seated = shared_state.read(Shared, state => state.is_seated(client))

  // The listener counts a silence from the client's last input, which can be long ago for a player
  // whom the clock has unseated. Their ten minutes begin now, as if they had typed `leave`.
  starts_afresh = @was_seated and not is_seated and not connection.buffered().has('\n')
  if starts_afresh and has_output(client) { return none }

  // A player may wait a long time for the others, so their time limit is the table's.
  connection.idle_timeout = if is_seated { forever } else { unseated_timeout }
  @was_seated = is_seated
  if starts_afresh { connection.fill_buffer() }
  connection.read_line_or(max_line_size, lobby.output_notice(client), () => has_output(client))
}

fn has_output(client: ClientId) -> Bool {
  shared_state.read(Shared, state => state.has_output(client))
}

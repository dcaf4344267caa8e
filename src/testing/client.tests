// What a scene does on one connection. Each connection has a name, and is opened when it's first
// used. Times are the scene's milliseconds.
import server/scenarios { close, wait, write_bytes, write_bytes_until }
import ./replies { table_goodbye }

// Sends a line on the named connection, which stays open, and returns what arrives within a second.
pub fn send(connection: Str, line: Str) -> Text {
  write_bytes(connection, "{line}\n", 1s).bytes().utf8_lossy()
}

pub fn receive(connection: Str) -> Text { write_bytes(connection, "", 1s).bytes().utf8_lossy() }

// Sends the text, and returns all that arrives until it includes these words.
pub fn send_until(name: Str, text: Str, words: Str) -> Text {
  reply = write_bytes_until(name, text, 2m, so_far => so_far.bytes().contains(words))
  expect reply.bytes().contains(words)
  reply.bytes().utf8_lossy()
}

// Opens each connection, and reads its welcome.
pub fn connect(names: [Str]) {
  for name in names { expect receive(name).starts_with("Folding the Road Map.") }
}

pub fn quit(connection: Str) { expect send(connection, "quit").ends_with("Goodbye.\n") }

// A read returns only once nothing more has come for this long.
pub const reply_wait_ms = 100

// When the reply that has just been read arrived.
pub fn last_reply_at() -> Int { scenarios.now() - reply_wait_ms }

pub fn wait_till(moment: Int) { wait(Duration.from_ms(moment - scenarios.now())) }

// Expects that nothing is sent until `due`, and that this line comes first, within a second.
// Returns the rest.
pub fn expect_line_at(name: Str, line: Str, due: Int) -> Text {
  reply = write_bytes_until(name, "", 2h, so_far => not so_far.bytes().is_empty())
  expect due <= last_reply_at() <= due + 1000
  text = reply.bytes().utf8_lossy()
  expect text.starts_with("{line}\n")
  text.trim_prefix("{line}\n")
}

// Expects that the connection is sent just the goodbye, and is closed.
pub fn expect_cleared(name: Str) {
  reply = write_bytes(name, "", 1s)
  expect reply.bytes().utf8_lossy() == table_goodbye
  expect reply.is_closed()
  close(name)
}

// Expects just the goodbye, within a second of when it's due.
pub fn expect_cleared_at(name: Str, due: Int) {
  reply = write_bytes_until(name, "", 10s, so_far => so_far.is_closed())
  expect reply.bytes().utf8_lossy() == table_goodbye and reply.is_closed()
  expect due <= scenarios.now() <= due + 1000
}

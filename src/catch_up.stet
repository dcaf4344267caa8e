// On a busy server, a line can wait a long time to be read. Catching up keeps the timers from
// ending a turn, or clearing a table, over the head of a player whose line is waiting.
//
// 1. A timer finds a table whose time is up, and calls `Lobby.ask_to_catch_up`. That marks the
//    outbox of each player who's there, which wakes their connection's task.
// 2. The task calls `CatchUp.begin`, which notes the time and reads all that has arrived. Any whole
//    line there keeps the table at once. The lines up to the last that could change the game are
//    the task's backlog.
// 3. The task runs its lines as usual. Once the backlog is done, it reports the time that it noted.
// 4. The lobby acts on a table only as far as the earliest time that its players have reported. If
//    that isn't far enough, the timer asks again on its next pass.
//
// A task that's waiting for its client to take a reply can't do that, so `during_write` listens in
// its place. It reports without running anything, as the clock doesn't wait for a slow reader.
import shared_state
import tasks
import server/listener { Connection }
import ./command
import ./dispatch { hear }
import ./lobby { Shared }
import ./seating { ClientId }

// How far to read ahead. Looking for a backlog has to reach any move that has arrived, so it takes
// twice what a socket usually holds. That's more than a connection's share of memory, but the lines
// are usually run at once. A slow reader's lines stay for as long as it stalls, so they have to fit
// in that share, which is in session.options, beside its output.
const backlog_read_ahead = 256 << 10
const slow_reader_read_ahead = 96 << 10

const check_interval = 100ms  // during a write

// How many more lines have to be run, before the clock needn't wait for any that came by `as_of`.
data Backlog { as_of: MonotonicTime, lines: Size }

// One connection's progress, which has a backlog from when it's asked until it has reported.
pub type CatchUp { backlog: Backlog? = none }

pub fn CatchUp.new() -> CatchUp { CatchUp {} }

pub fn CatchUp.begin(edit self, edit connection: Connection, client: ClientId) {
  // Lines that come later don't join a backlog, or a player could put off the clock for good.
  if @backlog is not none { return }
  @backlog = find_backlog(edit connection)
  if connection.buffered().has('\n') { hear(client) }
}

// Call this for each line that's taken from the connection.
pub fn CatchUp.count_line(edit self) {
  if edit @backlog is some(backlog) { backlog.lines -= 1 }
}

pub fn CatchUp.report_if_done(edit self, client: ClientId) {
  if @backlog is some(Backlog { as_of, lines: 0 }) {
    report(client, as_of)
    @backlog = none
  }
}

fn find_backlog(edit connection: Connection) -> Backlog {
  as_of = Clock.monotonic()
  _ = read_ahead(edit connection, backlog_read_ahead)

  var lines: Size = 0
  whole_lines = connection.buffered()[..connection.buffered().find_last('\n') else 0]
  for at, line in whole_lines.split('\n') {
    if changes_game(line.utf8_lossy()) { lines = at + 1 }
  }

  Backlog { as_of, lines }
}

fn changes_game(line: Str) -> Bool {
  request = command.parse(line) catch _ { return false }
  request is :play(_) | :leave | :quit
}

// Runs a write that has to wait. Meanwhile it hears whole lines as they arrive, and leaves them in
// the connection's buffer to be run later. Once it's the client who's being slow, it also keeps
// reporting the time up to which it has looked.
pub fn during_write(
  edit connection: Connection,
  client: ClientId,
  write: concurrent fn() -> Net.write,
) -> Net.write {
  socket = connection.socket
  counts_unacked = Net.unacked_bytes(socket) > 0  // Not every system does.
  tasks.cancel_when_with(edit connection, write, reader => {
    var is_first_check = true
    while tasks.sleep(check_interval) is :woke {
      now = Clock.monotonic()
      if has_new_line(edit reader) { hear(client) }

      // On a busy server, the write may be waiting for its turn, and not for the client.
      has_taken_all = counts_unacked and Net.unacked_bytes(socket) == 0
      if not is_first_check and not has_taken_all { report(client, now) }
      is_first_check = false
    }
  })
}

// Whether the input that has just arrived ends a line. If there's more than fits, the rest might,
// so that counts too.
fn has_new_line(edit connection: Connection) -> Bool {
  seen = connection.buffered_size()
  not read_ahead(edit connection, slow_reader_read_ahead) or connection.buffered()[seen..].has('\n')
}

// Buffers the input that has arrived, without waiting. Returns false if it stopped at the limit.
fn read_ahead(edit connection: Connection, limit: Size) -> Bool {
  while Net.peek(connection.socket) is :has_input {
    if connection.buffered_size() >= limit { return false }

    // The next read fails in the same way, once the lines before it have been run.
    connection.fill_buffer() catch _ { break }
  }

  true
}

fn report(client: ClientId, time: MonotonicTime) {
  shared_state.change(Shared, (state, _) => state.catch_up(client, time))
}

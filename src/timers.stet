// The server's two timers: one clears quiet tables, and the other runs the turns' clocks. Each asks
// a table's players to catch up before it acts there, as catch_up.stet explains.
import shared_state { Tx }
import tasks
import ./lobby { Lobby, Shared }

const sweep_interval = 100ms  // A quiet table is cleared between one and two of these late.
const clock_interval = 100ms  // A turn's clock acts between one and two of these late.

// Runs until the server shuts down.
pub fn run(table_timeout: Duration) { _ = tasks.all(() => sweep_tables(table_timeout), run_clocks) }

fn sweep_tables(timeout: Duration) {
  loop {
    now = Clock.monotonic()
    ask_to_catch_up(shared_state.read(Shared, state => state.tables_unheard_since(now - timeout)))
    if tasks.sleep(sweep_interval) is not :woke { return }
    change_or_log("clear the quiet tables", (state, tx) => {
      state.clear_quiet_tables(edit tx, now, timeout)
    })
  }
}

fn run_clocks() {
  loop {
    cutoff = Clock.monotonic()
    due = shared_state.read(Shared, state => state.tables_with_clock_due(cutoff))
    ask_to_catch_up(due)
    if tasks.sleep(clock_interval) is not :woke { return }
    tasks.each_index(due.size, at => run_clock(due[at], cutoff))
  }
}

// Each table is a change of its own, so a panic at one doesn't stop the others' clocks.
fn run_clock(table_name: Str, cutoff: MonotonicTime) {
  change_or_log("run the clock at {table_name}", (state, tx) => {
    state.run_clock(edit tx, table_name, cutoff)
  })
}

// The players' tasks usually answer during the sleep that follows. If not, they're asked again.
fn ask_to_catch_up(table_names: [Text]) {
  if table_names.is_empty() { return }
  change_or_log("ask for the players' lines", (state, tx) => {
    state.ask_to_catch_up(edit tx, table_names)
  })
}

// If the change panics, it's dropped and logged, and the timer goes on.
fn change_or_log(job: LogLine, change: fn(edit Lobby, edit Tx)) {
  tasks.isolated(() => shared_state.change(Shared, change)) catch why {
    Log.line("couldn't {job}: {why}")
  }
}

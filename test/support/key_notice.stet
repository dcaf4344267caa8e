// Reads the notice that gives a player their key. The tests in src/ use this too.

pub data KeyNotice { table_name: Text, key: Text }

// The first notice in what a player was sent.
pub fn find(heard: Str) -> KeyNotice? {
  rest = try heard.cut_text("If you're cut off, type: rejoin ").1
  [table_name, key] = rest.cut('\n').0.words().list() else panic("a bad notice was sent: {heard}")
  KeyNotice { table_name, key }
}

fn notice_in(heard: Str) -> KeyNotice { find(heard) else panic("no key was sent: {heard}") }

pub fn key_in(heard: Str) -> Text { notice_in(heard).key }

// The line that should take the seat back.
pub fn rejoin_in(heard: Str) -> Text {
  notice = notice_in(heard)
  "rejoin {notice.table_name} {notice.key}\n"
}

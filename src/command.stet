// Reads the lines that players type. Case and extra spaces don't matter.

// Other players see a name, so it has nothing that could pass for a message or steer a terminal.
pub type Name = Text
  where 1 <= it.size <= 16 and it.bytes.all(byte => byte is 'a'..='z' | '0'..='9' | '-' | '_')

pub type Command = join(table_name: Name, player_name: Name) | leave | help | quit

// A line that isn't a command, with advice for whoever typed it.
pub data BadLine { advice: Text }

pub const help = """
  Commands:
    join TABLE NAME   sit down at a table, which is set up if it's new
    leave             get up from the table
    quit              close the connection
  """

pub fn parse(line: Str) -> Command {
  lowered = line.lower_ascii()
  match lowered.words().list() {
    ["join", table_name, player_name] => :join(parse_name(table_name), parse_name(player_name))
    ["join", ..] => fail BadLine { advice: "write join TABLE NAME, as in: join kitchen ann" }
    ["leave"] => :leave
    ["help"] => :help
    ["quit"] => :quit
    else => fail BadLine { advice: "that isn't a command. Type help for the list" }
  }
}

fn parse_name(word: Str) -> Name {
  Name.of(word) else fail BadLine { advice: "a name is 1 to 16 letters, digits, - or _" }
}

expect parse("  JOIN Kitchen   Ann ") == :join("kitchen", "ann")
expect parse("join kitchen") fails BadLine { .. }
expect parse("join kitchen \u{1b}[2J") fails BadLine { .. }
expect parse("join kitchen {"a".repeat(17)}") fails BadLine { .. }

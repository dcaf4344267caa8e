expect parse("  JOIN Kitchen   Ann ") == :join("kitchen", "ann", none)
expect parse("join kitchen ann Plumtree7") == :join("kitchen", "ann", password.parse("plumtree7"))
expect parse("join kitchen ann plumtree7") != parse("join kitchen ann plumtree8")
expect parse("join kitchen ann {"a".repeat(16)}") is :join(_, _, some(_))
expect parse("join kitchen ann plumtree 7") fails BadLine { .. }
expect parse("join kitchen") fails BadLine { .. }
expect parse("join kitchen \u{1b}[2J") fails BadLine { .. }
expect parse("join kitchen {"a".repeat(17)}") fails BadLine { .. }
expect parse("REJOIN Den 0123456789AB") == :rejoin("den", seat_key.parse("0123456789ab"))

expect parse("rejoin d.n {each("plumtree7", "0123456789a!", "0123456789ab c")}")
  == :rejoin("d.n", none)

expect parse(each("rejoin", "rejoin den")) fails BadLine { .. }
expect parse("start") == :start(:touring, 300)
expect parse("start atlas") == :start(:atlas, 300)
expect parse("start 1") == :start(:touring, 1)
expect parse("start pocket 3600") == :start(:pocket, 3600)

expect parse(each("start huge", "start huge 60")) fails BadLine {
  advice: "the sizes are pocket, touring and atlas",
}

expect parse(
  "start {each("", "atlas")} {each("0", "3601", "-5", "1.5", ".5", "60s", "9".repeat(30))}"
) fails BadLine { advice: "a turn is 1 to 3600 seconds" }

expect parse("fold B right") == :play(:fold(Fold { direction: :right, line: 1 }))
expect parse("fold 3 up over 2") == :play(:fold(Fold { direction: :up, line: 2, layers: 2 }))

expect parse("try a right under")
  == :ask(:preview(Fold { direction: :right, line: 0, way: :under }))

expect parse("pile C2") == :ask(:pile(2, 1))
expect parse(each("pile", "pile c", "pile 2c", "pile c0", "pile é1")) fails BadLine { .. }

expect parse(" \tSaY   Shall we   start, Bob?  ") == :say("Shall we   start, Bob?")
expect parse("say say") == :say("say")
expect parse("say  {"x".repeat(200)}  ") is :say(message) and message.size == 200
expect parse("sayhello") fails BadLine { advice: "that isn't a command. Type help for the list" }

const bad_message = BadLine {
  advice: "a message is 1 to 200 plain letters, digits, marks and spaces",
}

expect parse(each("say", "say   ", "say\thello", "say x{" ".repeat(199)}x")) fails bad_message

test "a message may have any printable ASCII character, and no other, in any place" {
  code = each(0..256)
  (before, after) = each(("", "z"), ("a", "z"), ("a", ""))
  text = "{before}{Char(u8(code))}{after}"
  if 32 <= code <= 126 {
    expect parse("say {text}") is :say(message) and message == text.trim()
  } else {
    expect parse("say {text}") fails bad_message
  }
}

test "a password has 8 to 16 characters" {
  word = "aZ09-_".repeat(3)[..each(1..=18)]
  if 8 <= word.size <= 16 {
    expect parse("join den ann {word}") is :join(_, _, some(_))
  } else {
    expect parse("join den ann {word}") fails BadLine {
      advice: "a password is 8 to 16 letters, digits, - or _",
    }
  }
}

test "a fold that's badly written gets advice" {
  rest = each(
    "",
    "b",
    "b up",
    "2 left",
    "0 down",
    "bb right",
    "b right 0",
    "b right 1 under",
    "b right under 1 1",
    "-9223372036854775808 down",
    "99999999999999999999 down",
    "é left",
  )
  expect parse("fold {rest}") fails BadLine { .. }
}

test "every fold reads back as it's written" {
  for fold in paper.flat(8, 6).folded(Fold { direction: :down, line: 1 }).folds_to_try() {
    expect parse("fold {fold_text(fold)}") == :play(:fold(fold))
  }
}

test "no line makes the parser panic" (words: List<Text>) {
  _ = parse(
    "{each("", "fold", "try", "pile", "join", "rejoin", "start", "say")} {words.join(" ")}"
  ) catch _ {
    return
  }
}

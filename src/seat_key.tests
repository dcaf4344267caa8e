expect parse(each("000000000000", "zzzzzzzzzzzz")) is not none
expect parse(each("", "1", "0000000000001", "+00000000001", "00000_000001", "éééééé")) is none
expect Key { number: 35 }.spelled() == "00000000000z"

test "keys differ, read back in either case, and have any letter or digit in any place" {
  keys = List.filled_by(2000, _ => draw())
  words = keys.map(key => key.spelled())
  expect Set.of(words).size == keys.size
  for at, word in words {
    expect word.size == 12 and parse(word) == keys[at] and parse(word.upper_ascii()) == keys[at]
  }

  for place in 0..12 { expect Set.of(words.map(word => word[place])).size == 36 }
}

expect find_all(each("", "00000000001", "000000 000001")).is_empty()

test "a key is found anywhere in a text, in either case" {
  key = draw()
  word = each(key.spelled(), key.spelled().upper_ascii())
  expect find_all("{each("", "x", "my key: ")}{word}{each("", "7", "!")}").has(key)
}

// The key that takes a seat back. Other modules can compare two of these, but `spelled` is the only
// way to print one.
import clock

const key_size = 12
const radix = 36  // letters and digits

pub type Key { number: Int }

pub fn draw() -> Key { Key { number: clock.random_id(radix.pow(key_size)) } }

pub fn parse(word: Str) -> Key? {
  if word.size != key_size { return none }
  Key { number: try word.bytes.parse_digits(radix) }
}

// Every part of an ASCII text that could be a key, even in the middle of a word.
pub fn find_all(text: Str) -> Set<Key> {
  var keys = Set<Key>()
  for end in key_size..=text.size {
    if parse(text[end - key_size..end]) is some(key) { keys.add(key) }
  }

  keys
}

// Send this to nobody but the key's own player.
pub fn Key.spelled(self) -> Text { @number.to_radix(radix, key_size) }

// A table's password. Other modules can compare two of these, and look for one in a text, but can't
// read or print one.
import ./command { Name }

const min_size = 8

pub type Password { word: Name }
  // Guesses aren't limited, so a shorter one would keep nobody out.
  claim @word.size >= 8

pub fn parse(word: Str) -> Password? {
  if word.size < min_size { return none }
  Password { word: try Name.of(word) }
}

// Whether it's any part of the text, in any case.
pub fn Password.is_in(self, text: Str) -> Bool { text.lower_ascii().contains(@word) }

// A table's password. Other modules can compare two of these, and look for one in a text, but can't
// read or print one.

const min_size = 8
const max_size = 16

pub type Password { word: Text }
  // Guesses aren't limited, so a shorter one would keep nobody out.
  claim 8 <= @word.size <= 16
  claim @word.bytes.all(byte => byte is 'a'..='z' | '0'..='9' | '-' | '_')

// The word has to be in lower case already.
pub fn parse(word: Str) -> Password? {
  if not min_size <= word.size <= max_size { return none }
  if not word.bytes.all(byte => byte is 'a'..='z' | '0'..='9' | '-' | '_') { return none }
  Password { word }
}

// Whether it's any part of the text, in any case.
pub fn Password.is_in(self, text: Str) -> Bool { text.lower_ascii().contains(@word) }

// A table's password. Other modules can compare two of these, but can't read or print one, so no
// message can be made to hold it.
import ./command { Name }

pub type Password { word: Name }

pub fn parse(word: Str) -> Password? { Password { word: try Name.of(word) } }

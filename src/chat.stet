// What players may say to their table.

// Other players see a message, so it has nothing that could end its line or steer a terminal.
pub type Message = Text where 1 <= it.size <= 200 and it.bytes.all(byte => byte is ' '..='~')

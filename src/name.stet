// The name that a program goes by on the bus.

const max_name_size = 32
const name_bytes = ascii_set_where(c => c is 'a'..='z' | 'A'..='Z' | '0'..='9' | '-' | '_' | '.')

// Other clients see a name as one word of a line, so it can't hold a space or a control character.
pub type Name = Text where 1 <= it.size <= max_name_size and it.bytes.all(b => name_bytes.has(b))

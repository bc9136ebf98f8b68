// The words that clients choose. Each is checked once, where it's read.

pub type Visitor = Text where is_word(it)  // a random token
pub type FunnelName = Text where is_word(it)
pub type EventName = Text where is_word(it)

fn is_word(text: Str) -> Bool { 1 <= text.size <= 64 and text.bytes.all(c => c is '!'..='~') }

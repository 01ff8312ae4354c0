// What services send.
must not panic

// An id is a word of printable ASCII, so a reply can show it as it is.
pub type RequestId = Text where 1 <= it.size <= 128 and is_word(it)

pub type Level = debug | info | warn | error

pub type Record = log(level: Level, message: Text)

fn is_word(text: Str) -> Bool { text.bytes.all(byte => byte is '!'..='~') }

// Every name and id is one word of a datagram. It can be in any script, and is compared exactly.

pub const max_size = 64

pub type Word = Text where is_word(it), "must be 1 to 64 bytes, with no spaces or control codes"

fn is_word(text: Str) -> Bool {
  1 <= text.size <= max_size and text.bytes.all(byte => byte > ' ' and byte != 0x7f)
}

// Shows a malformed result's words as text that fits back into a WITHDRAW. No two results are shown
// alike, or a new one could be taken for a copy of one that had been withdrawn.
import codec
import sha256

// With the longest station, scan and serial, this leaves 20 bytes of a WITHDRAW's 1,024 to spare.
const max_size = 800

const digest_mark = "#sha256:"

// Text is shown as it came. Whatever has to be escaped or cut short ends in a digest.
pub fn show(words: [[u8]]) -> Text {
  shown = words.map(word => show_word(word)).join(" ")
  if shown.size <= max_size { return shown }

  ending = digest(words.join(" "))
  "{shown.first_bytes(max_size - ending.size)}{ending}"
}

fn show_word(word: [u8]) -> Text {
  if word.utf8() is some(text)
      and not text.contains(digest_mark)
      and not text.chars.any(char => char.is_unsafe_to_print()) {
    return text
  }

  word.percent_encode() + digest(word)
}

// This is too long for an operation's name, so it can't make the words look well formed.
fn digest(bytes: [u8]) -> Text { "{digest_mark}{codec.hex(sha256.sha256(bytes))}" }

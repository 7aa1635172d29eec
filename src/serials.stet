// A station may put full-width spaces around a serial number. They're no part of the board's name.

pub const wide_space: Str = "\u{3000}"

pub fn unpadded(sent: Str) -> Str {
  claim not result.starts_with(wide_space) and not result.ends_with(wide_space)
  claim if not sent.starts_with(wide_space) and not sent.ends_with(wide_space) { result == sent }

  var serial = sent
  while serial.strip_suffix(wide_space) is some(rest) { serial = rest }
  while serial.strip_prefix(wide_space) is some(rest) { serial = rest }
  serial
}

// What every input file has in common: it's UTF-8 text, and a mistake in it has a position.
import scan { Position }

// Something in an input file that stops it from being read.
pub data Mistake { position: Position, message: Text }

// Returns a file's text, without any byte-order mark. Other encodings are refused, since replacing
// their bytes could make two different values compare as equal.
pub fn decode(contents: [u8]) -> Text {
  bytes = contents.strip_prefix("\u{feff}") else contents
  if bytes.utf8() is some(text) { return text }

  var at = 0
  while bytes.decode_char(at) is some((_, size)) { at += size }
  position = scan.position(bytes[..at].utf8_lossy(), at)
  fail Mistake { position, message: "this isn't UTF-8 text" }
}

// Returns whether a line is nested under an earlier one, given the indentation of each. A tab has
// no agreed width, so one indentation has to begin with the other.
pub fn is_nested(indent: Str, outer: Str, position: Position) -> Bool {
  if outer.starts_with(indent) { return false }
  if indent.starts_with(outer) { return true }
  fail Mistake { position, message: "this line and one above it mix tabs and spaces differently" }
}

expect decode("\u{feff}mtu 1500") == "mtu 1500"

expect decode(concat(["a\né", [0xff]])) fails Mistake {
  position: Position { line: 2, column: 2 },
  ..,
}

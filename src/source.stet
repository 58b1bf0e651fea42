// What every input file has in common: it's UTF-8 text, and a mistake in it has a position.
import scan { Position }

// Something in an input file that stops it from being read.
pub data Mistake { position: Position, message: Text }

// Returns a file's text, in which each line reads as it does in an editor.
pub fn decode(contents: [u8]) -> Text {
  var text = "", number = 0
  for bytes in contents.split('\n') {
    if number > 0 { text.push('\n') }
    number += 1
    line = decode_line(without_marks(bytes), number)
    if line.trim_end().has('\r') {
      message = "lines have to end with LF or CR LF, and not with CR alone"
      fail Mistake { position: Position { line: number, column: 1 }, message }
    }

    text.add(line)
  }

  text
}

// Where files were joined, any line may begin with their byte-order marks.
fn without_marks(line: [u8]) -> [u8] {
  var rest = line
  while rest.strip_prefix("\u{feff}") is some(after) { rest = after }
  rest
}

// Other encodings are refused, since replacing their bytes could make two different values compare
// as equal. UTF-16 can be valid UTF-8, but its NULs give it away.
fn decode_line(bytes: [u8], number: Int) -> Str {
  if bytes.utf8() is some(line) and not line.has(0) { return line }

  var at = 0, column = 1
  while bytes.decode_char(at) is some((character, size)) and Int(character) != 0 {
    at += size
    column += 1
  }

  fail Mistake { position: Position { line: number, column }, message: "this isn't UTF-8 text" }
}

// Returns whether a line is nested under an earlier one, given the indentation of each. A tab has
// no agreed width, so one indentation has to begin with the other.
pub fn is_nested(indent: Str, outer: Str, position: Position) -> Bool {
  if outer.starts_with(indent) { return false }
  if indent.starts_with(outer) { return true }
  fail Mistake { position, message: "this line and one above it mix tabs and spaces differently" }
}

expect decode("\u{feff}mtu 1500") == "mtu 1500"

expect decode("a\u{0}\r\u{0}\n\u{0}") fails Mistake { message: "this isn't UTF-8 text", .. }

expect decode(concat(["a\né", [0xff]])) fails Mistake {
  position: Position { line: 2, column: 2 },
  ..,
}

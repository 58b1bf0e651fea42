table Ending | text: Str {
  lf         | "\n"
  cr_lf      | "\r\n"
  cr         | "\r"
}

type Encoding = utf8 | utf16_little | utf16_big
type Word = mtu | cdp

// A file as some editor saved it.
data Saved { lines: List<Word>, ending: Ending, encoding: Encoding, has_mark: Bool }

fn Saved.contents(self) -> List<u8> {
  mark = if @has_mark { "\u{feff}" } else { "" }
  text = mark + @lines.map(word => "{word.name}{@ending.text}").join("")
  match @encoding {
    :utf8 => copy text.bytes
    :utf16_little => text.char_list().flat_map(c => copy u16(Int(c)).le_bytes()[..])
    :utf16_big => text.char_list().flat_map(c => copy u16(Int(c)).be_bytes()[..])
  }
}

// This is the harm: a line that an editor shows is one that no rule sees.
test "files that are joined end to end keep every line, or else are refused" (files: List<Saved>) {
  text = decode(files.flat_map(file => file.contents())) catch _ {
    expect files.any(file => file.encoding is not :utf8 or file.ending is :cr)
    return
  }

  expect text.lines().map(line => line.trim_end())
    == files.flat_map(file => file.lines.map(word => word.name))
}

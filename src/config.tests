// Writes a section as `text@line`, with each heading's lines in parentheses.
fn Config.outline(self, section: LineId) -> Text {
  @lines[section].children
    .map(id => {
      line = @lines[id]
      inside = if line.is_heading() { "({@outline(id)})" } else { "" }
      "{line.text()}@{line.position.line}{inside}"
    })
    .join(", ")
}

fn outline(text: Str) -> Text {
  config = parse("test.cfg", text)
  config.outline(config.top())
}

fn mistake_in(text: Str) -> Text {
  _ = parse("test.cfg", source.decode(text)) catch e {
    return "{e.position.line}:{e.position.column}: {e.message}"
  }

  "none"
}

test "a line nests under the nearest one above it with less indentation" {
  expect outline("a\n  b\n    c\n  d\ne") == "a@1(b@2(c@3), d@4), e@5"
  expect outline("a\n    b\n  c\n   d") == "a@1(b@2, c@3(d@4))"
  expect outline("  a\n\n  b\nc\n\td") == "a@1, b@3, c@4(d@5)"
  expect outline("") == ""
}

test "comments, blank lines and extra spaces mean nothing" {
  expect outline("a  1 \r\n!\r\n\r\n# x\r\n b\t2 ! y\r\n") == "a 1@1(b 2 ! y@5)"
}

test "a repeated heading reopens its section" {
  expect outline("a\n b\n  c\nz\na\n b\n  d\n e") == "a@1(b@2(c@3, d@7), e@8), z@4"
  expect outline("a\nb\na\n c") == "a@1(c@4), b@2"
}

test "a no line removes the earlier lines that begin with its words, and no others" {
  expect outline("a 1\na 2\nab\nno a\na 3") == "no a@4, a 3@5, ab@3"
  expect outline("a\na 1\nno a 1") == "a@1, no a 1@3"
  expect outline("a\n b\nno a\na\n c") == "no a@3, a@4(c@5)"
  expect outline("a\n b\nno b\na\n no c\n c\n no c") == "a@1(b@2, no c@7), no b@3"
}

test "a line keeps its repeats, apart from those that a no line removed" {
  config = parse("test.cfg", "p\n a\n no a\n a\n no a\n a\n a\np\n a")
  lines = config.lines[1].children.map(id => [id] + config.lines[id].repeats)
  expect lines.map(ids => ids.map(id => config.lines[id].position.line)) == [[5, 3], [6, 7, 9]]
}

test "lines are found by their first words" {
  config = parse("test.cfg", "ip b 2\nipv6\nip a\nhost\nip b\nip bb")
  expect config.starting_with(config.top(), ["ip", "b"]).map(id => Int(id)) == [5, 1]
  expect config.starting_with(config.top(), ["ip", "c"]).is_empty()
}

test "only the whole word no negates" {
  config = parse("test.cfg", "no  cdp\nnotify\nNo x")
  expect config.lines[1..].map(line => line.is_negation) == [true, false, false]
  expect config.lines[1].words == ["cdp"]
}

test "text whose nesting is unclear is refused" {
  expect mistake_in("a\n\tb\n  c")
    == "3:3: this line and one above it mix tabs and spaces differently"
  expect mistake_in("a\n\u{a0}b") == "2:1: indent with ordinary spaces or tabs"
  expect mistake_in("! a\rb\r") == "1:1: lines have to end with LF or CR LF, and not with CR alone"
  expect mistake_in("no a\n b") == "2:2: this is nested under a \"no\" line, which has no settings"
  expect mistake_in("a\n no") == "2:2: expected a setting after \"no\""
}

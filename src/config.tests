// Writes a section as `text@line`, with each heading's lines in parentheses.
fn Config.outline(self, section: LineId) -> Text {
  @lines[section].children
    .map(id => {
      line = @lines[id]
      inside = if line.is_heading() { "({@outline(id)})" } else { "" }
      "{line.text()}@{line.position.line}{inside}"
    })
    .join(", ")
}

fn outline(text: Str) -> Text {
  config = parse("test.cfg", text)
  config.outline(config.top())
}

fn mistake_in(text: Str) -> Text {
  _ = parse("test.cfg", text) catch e {
    return "{e.position.line}:{e.position.column}: {e.message}"
  }

  "none"
}

test "a line nests under the nearest one above it with less indentation" {
  expect outline("a\n  b\n    c\n  d\ne") == "a@1(b@2(c@3), d@4), e@5"
  expect outline("a\n    b\n  c\n   d") == "a@1(b@2, c@3(d@4))"
  expect outline("  a\n\n  b\nc\n\td") == "a@1, b@3, c@4(d@5)"
  expect outline("") == ""
}

test "comments, blank lines and extra spaces mean nothing" {
  expect outline("a  1 \r\n!\r\n\r\n# x\r\n b\t2 ! y\r\n") == "a 1@1(b 2 ! y@5)"
}

test "only the whole word no negates" {
  config = parse("test.cfg", "no  cdp\nnotify\nNo x")
  expect config.lines[1..].map(line => line.is_negation) == [true, false, false]
  expect config.lines[1].words == ["cdp"]
}

test "text whose nesting is unclear is refused" {
  expect mistake_in("a\n\tb\n  c")
    == "3:3: this line and one above it mix tabs and spaces differently"
  expect mistake_in("a\n\u{a0}b") == "2:1: indent with ordinary spaces or tabs"
  expect mistake_in("! a\rb\r") == "1:1: lines have to end with LF or CR LF, and not with CR alone"
  expect mistake_in("no a\n b") == "2:2: this is nested under a \"no\" line, which has no settings"
  expect mistake_in("a\n no") == "2:2: expected a setting after \"no\""
}

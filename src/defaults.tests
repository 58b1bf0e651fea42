import scan { Position }

// Returns the line number of each section that applies, with 0 for the top level.
fn applying(text: Str, headings: [Str]) -> List<Int> {
  defaults = parse("defaults.cfg", text)
  words: List<List<Text>> = headings.map(heading => heading.words().map(word => copy word))
  defaults.sections_for(words.map(heading => heading[..])).map(id => {
    if id == defaults.config.top() { 0 } else { defaults.config.lines[id].position.line }
  })
}

test "the heading that spells out more comes first, and then the later one" {
  text = "port eth*\n a\nport *\n a\nport *th1\n a\nport eth1\n a\nvlan\n a"
  expect applying(text, ["port eth1"]) == [7, 5, 1, 3, 0]
  expect applying(text, ["port lo0"]) == [3, 0]
  expect applying(text, []) == [0]
}

test "headings match from the top level, and deeper ones come first" {
  text = "router bgp\n vrf *\n  a\nvrf *\n a"
  expect applying(text, ["router bgp 1", "vrf red", "neighbor x"]) == [2, 1, 0]
}

test "a wildcard in a default's own line is refused" {
  expect parse("defaults.cfg", "mtu 1\ninterface *") fails Mistake {
    position: Position { line: 2, column: 1 },
    ..,
  }
}

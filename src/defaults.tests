import scan { Position }

// Returns the line number of each section that applies, with 0 for the top level.
fn applying(text: Str, headings: [Str]) -> List<Int> {
  defaults = parse("defaults.cfg", text)
  words: List<List<Text>> = headings.map(heading => heading.words().map(word => copy word))
  defaults.sections_for(words.map(heading => heading[..])).map(id => {
    if id == defaults.config.top() { 0 } else { defaults.config.lines[id].position.line }
  })
}

test "the heading that spells out more comes first, and then the later one" {
  text = "port eth*\n a\nport *\n a\nport *th1\n a\nport eth1\n a\nvlan\n a"
  expect applying(text, ["port eth1"]) == [7, 5, 1, 3, 0]
  expect applying(text, ["port lo0"]) == [3, 0]
  expect applying(text, []) == [0]
}

test "of headings that spell out as much, the one with fewer stars comes first" {
  text = "port e*\n a\nport *1\n a\nport *e*\n a\nport *e*1*\n a"
  expect applying(text, ["port e1"]) == [7, 3, 1, 5, 0]
}

test "a character counts once, however many bytes it has" {
  expect applying("vrf caf*\n a\nvrf *af*é\n a", ["vrf café"]) == [1, 3, 0]
}

test "headings match from the top level, and deeper ones come first" {
  text = "router bgp\n vrf *\n  a\nvrf *\n a"
  expect applying(text, ["router bgp 1", "vrf red", "neighbor x"]) == [2, 1, 0]
}

test "a wildcard in a default's own line is refused" {
  expect parse("defaults.cfg", "mtu 1\ninterface *") fails Mistake {
    position: Position { line: 2, column: 1 },
    ..,
  }
}

// What a wildcard heading does with one character of a section's heading.
type Blur = keep | star_before | star_after | star_instead

fn blurred(heading: Str, blurs: [Blur]) -> Text {
  var text = ""
  for at, character in heading.char_list() {
    text += match blurs.get(at) {
      _ if character == ' ' => " "
      some(:keep) | none => "{character}"
      some(:star_before) => "*{character}"
      some(:star_after) => "{character}*"
      some(:star_instead) => "*"
    }
  }

  text
}

// This is the harm: the defaults that were written for one section lose to those for many.
test "headings that spell out a section beat any with stars, wherever they are in the file" (
  outer: List<Blur>,
  inner: List<Blur>,
) {
  exact = "p 1\n q 2\n  a\n"
  wild = "{blurred("p 1", outer)}\n {blurred("q 2", inner)}\n  a\n"
  if wild == exact { return }
  expect applying(exact + wild, ["p 1", "q 2"])[..2] == [2, 5]
  expect applying(wild + exact, ["p 1", "q 2"])[..2] == [5, 2]
}

type Word = x | y
data Words { first: Word, second: Word? }
data Entry { outer: Words?, inner: Words?, is_no: Bool, words: Words }

fn Words.list(self) -> List<Text> {
  if @second is some(word) { [@first.name, word.name] } else { [@first.name] }
}

fn spell_heading(words: Words, in_capitals: Bool) -> List<Text> {
  words.list().map(word => if in_capitals { word.upper_ascii() } else { copy word })
}

fn Entry.headings(self, in_capitals: Bool) -> List<List<Text>> {
  [@outer, @inner].filter_map(each => each.map(words => spell_heading(words, in_capitals)))
}

// For each entry, returns the line number of each default that's offered under its headings.
fn offered(entries: [Entry], in_capitals: Bool) -> List<List<Int>> {
  var text = ""
  for entry in entries {
    headings = entry.headings(in_capitals)
    for depth, heading in headings { text += "{" ".repeat(depth)}{heading.join(" ")}\n" }
    text += " ".repeat(headings.size)
    text += "{if entry.is_no { "no " } else { "" }}{entry.words.list().join(" ")}\n"
  }

  defaults = parse("defaults.cfg", text)
  tree = defaults.config
  entries.map(entry => {
    headings = entry.headings(in_capitals)
    defaults.sections_for(headings.map(heading => heading[..]))
      .flat_map(section => copy tree.lines[section].children)
      .filter(id => not tree.lines[id].is_heading())
      .map(id => Int(tree.lines[id].position.line))
  })
}

// In capitals, a heading has nothing in common with any setting.
test "no default is lost because a heading and a setting have words in common" (
  entries: List<Entry>,
) {
  expect offered(entries, in_capitals: false) == offered(entries, in_capitals: true)
}

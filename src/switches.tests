// Tests the set that `vlans()` gathers from a switch's many `vlan` lines.
import random { Rng }
import ./fixtures { cited_rows, file_and_line, report_of }

// Returns a check that fails whatever a path's set is, so that the report shows it.
fn showing(path: Str) -> Text { "assert not vlans({path}) contains \"none\"" }

fn set_in(output: Str) -> Text? {
  row = try output.lines().first_where(line => line.starts_with("    vlans("))
  row.cut_text("): ").1
}

fn set_of(brackets: Str, config: Str, default_text: Str = "") -> Text? {
  set_in(report_of(showing("device[a]{brackets}"), [("a", config)], default_text))
}

test "the last line that names a VLAN decides, however the lists are spelled" {
  (config, default_text, expected) = each(
    ("vlan 10-12\nno vlan 11", "", "10,12"),
    ("no vlan 11\nvlan 10-12", "", "10-12"),
    ("vlan 10-12\nno vlan 11\nvlan 10-12", "", "10-12"),
    ("vlan 10-12\nno vlan 10-11\nvlan 11", "", "11-12"),
    ("vlan 10\n name users\nvlan 11\nno vlan 10-11", "", "none"),
    ("vlan 10\nno vlan 1-5", "vlan 1", "10"),
    ("vlan 1-2", "no vlan 2", "1-2"),
    ("no vlan\nvlan 2", "vlan 1-3", "2"),
  )
  expect set_of("[vlan * $]", config, default_text) == expected
}

test "a no line that's longer than the brackets, or has no list, takes nothing out" {
  config = "vlan 10-12\nno vlan 11 name\nno vlan internal"
  expect set_of(each("[vlan *]", "[vlan * $]"), config) == "10-12"
}

test "a mistyped no line is only blamed if the set would otherwise have an answer" {
  path = "device[*][vlan * $]"
  mistyped_first = ("a", "vlan 1\nno vlan 0")
  expect report_of(showing(path), [mistyped_first, ("b", "vlan 4095")], "")
    .contains("vlan 4095 is written")
  expect report_of(showing(path), [mistyped_first, ("b", "")], "")
    .contains("this wildcard matches nothing")
  expect cited_no_lines(report_of(showing(path), [mistyped_first, ("b", "vlan 1\nno vlan 0")], ""))
    == ["a:2"]
}

test "a mistyped no line counts without a $, and in the set of what's off, but only if it's matched" {
  expect set_of("[vlan *]", "vlan 50-52\nno vlan 50, 51") is none
  expect set_of("[no vlan * $]", "no vlan 10\nno vlan 50, 51") is none
  expect set_of("[vlan 1* $]", "vlan 10\nno vlan 20-4095") == "10"
  expect set_of("[vlan * state up]", "vlan 10 state up\nno vlan 10-4095") == "10"
}

test "a no line that's shorter than the brackets takes its list out" {
  expect set_of("[vlan * state up]", "vlan 10-12 state up\nno vlan 11") == "10,12"
}

test "a wildcard whose members were all removed fails, and doesn't give an empty set" {
  removals = "no vlan 10\nno vlan 11"
  expect set_of("[vlan * $]", "vlan 10-11\n{removals}") == "none"
  expect report_of(showing("device[a][vlan * $]"), [("a", "vlan 10\nvlan 11\n{removals}")], "")
    .contains("this wildcard matches nothing")
}

test "a $ keeps out longer lines, even those that have VLANs" {
  config = "vlan 1-3\nvlan 10 name users\nvlan add 20\nvlan remove 2"
  expect set_of("[vlan * $]", config) == "1-3"
}

test "a no line on one switch takes nothing from another" {
  files = [("a", "vlan 1-3\nno vlan 2-3"), ("b", "vlan 2")]
  expect set_in(report_of(showing("device[*][vlan * $]"), files, "")) == "1-2"
}

test "a no line in an enclosing section takes VLANs out of a default, and is cited as inherited" {
  output = report_of(showing("device[a][port][vlan * $]"), [("a", "no vlan 2\nport")], "vlan 1-3")
  expect set_in(output) == "1,3"
  expect output.contains("vlan 2 is inherited from an enclosing section, and turned off")
  expect output.contains("a:1:1: no vlan 2  (inherited from here)")
}

test "a repeat that undoes a part of a no line is cited after it" {
  config = "vlan 1-2\nvlan 2-3\nno vlan 2,3\nvlan 1-2"
  output = report_of(showing("device[a][vlan * $]"), [("a", config)], "")
  expect set_in(output) == "1-2"
  expect output.lines().filter_map(row => row.strip_prefix("      a:"))
    == ["1:1: vlan 1-2", "2:1: vlan 2-3", "3:1: no vlan 2,3", "4:1: vlan 1-2"]
}

test "a no line that's longer than the brackets is cited only if a VLAN went with the line it removed" {
  (config, default_text, expected) = each(
    ("vlan 10 name a\nno vlan 10 name", "", "a:2"),
    ("no vlan 10 name", "vlan 10 name a", "a:1"),
    ("no vlan 10\nvlan 10 name a\nno vlan 10 name", "", "a:3"),
    ("vlan 10 name a\nno vlan 10\nno vlan 10 name", "", "a:2"),
    ("vlan 10\nvlan 10 name a\nno vlan 10 name", "", ""),
  )
  output = report_of(showing("device[a][vlan *]"), [("a", "{config}\nvlan 5")], default_text)
  expect cited_no_lines(output).join(" ") == expected
}

test "a removed line only had VLANs if the wildcard could have selected it" {
  (config, expected) = each(
    ("port\n vlan 5\n vlan 10\n  name a\n no vlan 10", "a:5"),
    ("port\n vlan 5\n vlan 10 name a\n no vlan 10", ""),
    ("port\n vlan 5\nvlan 10\n name a\nno vlan 10", ""),
  )
  output = report_of(showing("device[a][port][vlan * $]"), [("a", config)], "")
  expect cited_no_lines(output).join(" ") == expected
}

test "the set of what's turned off leaves out what was turned on again" {
  expect set_of("[no vlan * $]", "no vlan 10-12\nvlan 11") == "10,12"
  expect set_of("[no vlan * $]", "no vlan\nvlan 2", "vlan 1-3") == "1,3"
  expect set_of("[no vlan *]", "vlan 10-11\nno vlan 10 name") == "10"
}

test "a device stands for its name in a wildcard's set" {
  expect set_in(report_of(showing("device[*]"), [("10", ""), ("11", "")], "")) == "10-11"
}

// A line with no VLANs is a bare `no vlan`.
data Line { is_no: Bool, vlans: List<Int>, text: Text }

// The sections are the port, the top level, and the same two in the defaults.
data Drawn { sections: List<List<Line>> }

table Spelling | text: Str | members: Str {
  one          | "1"       | "1"
  two          | "2"       | "2"
  three        | "3"       | "3"
  low          | "1-2"     | "1 2"
  high         | "2-4"     | "2 3 4"
  unsorted     | "4,1"     | "4 1"
  overlapping  | "3,1-3"   | "3 1 2"
}

fn draw_line(edit rng: Rng) -> Line {
  if rng.below(16) == 0 { return Line { is_no: true, vlans: [], text: "no vlan" } }
  list = Spelling.all[rng.below(Spelling.all.size)]
  line_of(rng.below(3) == 0, list.members.words().filter_map(word => word.to_int()), list.text)
}

fn line_of(is_no: Bool, take vlans: List<Int>, list: Str) -> Line {
  Line { is_no, vlans, text: "{if is_no { "no " } else { "" }}vlan {list}" }
}

fn draw(edit rng: Rng) -> Drawn {
  Drawn { sections: List.filled_by(4, _ => List.filled_by(rng.below(6), _ => draw_line(edit rng))) }
}

// Gives each VLAN a line of its own.
fn Drawn.split(self) -> Drawn {
  Drawn {
    sections: @sections.map(lines => lines.flat_map(line => {
      if line.vlans.is_empty() {
        [line]
      } else {
        line.vlans.map(id => line_of(line.is_no, [id], "{id}"))
      }
    })),
  }
}

fn file_of(inner: [Line], outer: [Line]) -> Text {
  (["port"] + inner.map(line => " {line.text}") + outer.map(line => line.text)).join("\n")
}

fn Drawn.report(self) -> Text {
  config = file_of(@sections[0], @sections[1])
  report_of(
    showing("device[a][port][vlan * $]"),
    [("a", config)],
    file_of(@sections[2], @sections[3]),
  )
}

// A wildcard that matches nothing has no VLANs either.
fn vlans_in(output: Str) -> Set<Int> {
  var vlans = Set<Int>()
  text = set_in(output) else {
    expect output.contains("this wildcard matches nothing")
    return vlans
  }

  for item in text.split(',').filter(item => item != "none") {
    ends = item.split('-').filter_map(end => end.to_int())
    for id in ends[0]..=ends[ends.size - 1] { _ = vlans.add(id) }
  }

  vlans
}

// The model: it applies each line as a switch would, from the farthest section inward.
fn Drawn.replayed(self) -> Set<Int> {
  var vlans = Set<Int>()
  for line in @sections.reversed().flat_map(lines => lines) {
    if line.is_no {
      vlans.retain(id => not line.vlans.is_empty() and not line.vlans.has(id))
    } else {
      vlans.extend(line.vlans)
    }
  }

  vlans
}

// A wildcard doesn't merge an enclosing section's lists, so just one of the two has lines here.
test "a set has what its lines leave, however its VLANs are split among them" (seed: u64) {
  var rng = random.new(seed)
  for silent in [0, 1] {
    var drawn = draw(edit rng)
    drawn.sections[silent].clear()
    expect vlans_in(drawn.report()) == drawn.replayed()
    expect vlans_in(drawn.split().report()) == drawn.replayed()
  }
}

// This is the harm: a port's VLAN passes as defined, though it was removed.
test "no list brings back a VLAN that a later or nearer line removed" (seed: u64) {
  var rng = random.new(seed)
  drawn = draw(edit rng)
  expect drawn.replayed().has_all(vlans_in(drawn.report()))
}

// The rest of "no vlan" lines. The first kind look like lists, and the second are about other
// things.
const mistyped: List<Text> = ["0", "1-4095", "3-2", "1, 2", "1,", "1-", "2x", "4095 name", "1,,2"]
const harmless: List<Text> = ["dot1q tag native", "1 name", "1-2 name a", "internal", "x1", "-1"]

fn Drawn.insert_no(edit self, edit rng: Rng, choices: [Text]) {
  edit lines = @sections[rng.below(@sections.size)]
  line = line_of(true, [], choices[rng.below(choices.size)])
  lines.insert(rng.below(lines.size + 1), line)
}

// Returns each line with its place in its file, as FILE:LINE, in the order that they take effect.
fn Drawn.in_effect_order(self) -> List<(Text, Line)> {
  var placed = List<(Text, Line)>()
  for at, lines in reverse @sections {
    file = if at < 2 { "a" } else { "defaults.cfg" }
    first = if at % 2 == 0 { 2 } else { 2 + @sections[at - 1].size }
    for index, line in lines { placed.push(("{file}:{first + index}", line)) }
  }

  placed
}

// Returns the "no" lines that a report cites, as FILE:LINE.
fn cited_no_lines(output: Str) -> List<Text> {
  cited_rows(output).filter(row => row.contains(": no ")).map(row => file_and_line(row))
}

// This is the harm: a VLAN passes as defined, since the line that removes it couldn't be read.
test "a set has no answer just if a no line's list is mistyped, wherever that stands" (seed: u64) {
  var rng = random.new(seed)
  for _ in 0..10 {
    var drawn = draw(edit rng)
    drawn.sections[0].push(line_of(false, [9], "9"))  // So the wildcard matches something.
    set = set_in(drawn.report())
    for _ in 0..3 { drawn.insert_no(edit rng, harmless) }
    expect set is not none and set_in(drawn.report()) == set

    for _ in 0..3 {
      drawn.insert_no(edit rng, mistyped)
      first = drawn.in_effect_order()
        .first_where(each => mistyped.has(each.1.text.trim_prefix("no vlan ")))
      output = drawn.report()
      expect output.contains("this isn't a list of VLANs") and set_in(output) is none
      expect cited_no_lines(output) == [first?.0 else panic("one was just inserted")]
    }
  }
}

test "the lines that a failure cites are enough to work out its set" (seed: u64) {
  expect_enough_is_cited(seed)
}

test "the cited lines are enough to work out a set if one has a removed default's name" {
  expect_enough_is_cited(4446119983545587145)
}

// A bare `no vlan` removes the earlier lines that are on, and their names with them.
fn names_in(lines: [Line]) -> List<Text> {
  start = lines.find_last_where(line => line.vlans.is_empty()) else 0
  (lines[..start].filter(line => line.is_no) + lines[start..]).map(
    line => copy line.text.trim_prefix("no ")
  )
}

fn expect_enough_is_cited(seed: u64) {
  var rng = random.new(seed)
  for _ in 0..10 {
    drawn = draw(edit rng)
    output = drawn.report()
    var cited = Drawn { sections: [] }
    for at, lines in drawn.sections {
      file = if at < 2 { "a" } else { "defaults.cfg" }
      first = if at % 2 == 0 { 2 } else { 2 + drawn.sections[at - 1].size }
      cited.sections.push([])
      for index, line in lines {
        if output.contains(" {file}:{first + index}:") { cited.sections[at].push(line) }
      }
    }

    // Beside the port's own lines, one from the top level may be cited, but its list isn't merged
    // unless a default has its name.
    var expected = cited.replayed()
    if not drawn.sections[0].is_empty() {
      names = names_in(drawn.sections[2]) + names_in(drawn.sections[3])
      named = cited.sections[1].filter(line => names.has(line.text))
      merged = cited.sections[0] + named + cited.sections[2] + cited.sections[3]
      expected.retain(id => merged.any(line => not line.is_no and line.vlans.has(id)))
    }

    expect vlans_in(output) == expected
  }
}

// The model: a "no" line is to blame for each VLAN that it's the last line to name, if one before
// it had that VLAN.
fn Drawn.to_blame(self) -> List<Text> {
  lines = @in_effect_order()
  var places = List<Text>()
  for at, (place, line) in lines {
    had = lines[..at].filter(each => not each.1.is_no).flat_map(each => each.1.vlans)
    has_last_word =
      had.any(id => line.names(id) and not lines[at + 1..].any(later => later.1.names(id)))
    if line.is_no and has_last_word { places.push(place) }
  }

  places
}

fn Line.names(self, id: Int) -> Bool { @vlans.is_empty() or @vlans.has(id) }

// This is the harm: a VLAN is gone, and the report doesn't show why.
test "a failure cites just the no lines that took a VLAN out, however the lists are split" (
  seed: u64,
) {
  var rng = random.new(seed)
  for _ in 0..10 {
    whole = draw(edit rng)
    for drawn in [whole, whole.split()] {
      output = drawn.report()
      if set_in(output) is not none { expect cited_no_lines(output) == drawn.to_blame() }
    }
  }
}

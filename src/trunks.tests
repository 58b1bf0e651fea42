// Compares the report on a drawn trunk with a plain model, which is written from README.md and
// shares no code with the program.
import random { Rng }
import ./drawn_networks { pick }
import ./fixtures { cited_rows, file_and_line, report_of }

// No list tells the VLANs from 4 to 4094 apart, so the model only has the numbers 1 to 4.
table Spelling | text: Str        | members: Str {
  one          | "1"              | "1"
  two          | "2-2"            | "2"
  run          | "1-2"            | "12"
  unsorted     | "2,1,2"          | "12"
  high         | "3-4094"         | "34"
  overlapping  | "60-4094,1,4-70" | "14"
}

type Kind = whole | add | remove | nonsense | covering_no | longer_no
data Line { kind: Kind, text: Text, members: Text = "", citation: Text = "" }

// The sections are the port, the top level, and the same two in the defaults.
data Trunk { config: Text, defaults: Text, sections: List<List<Line>> }

fn members_where(is_member: fn(Str) -> Bool) -> Text {
  "1 2 3 4".words().filter(vlan => is_member(vlan)).join("")
}

fn draw_line(edit rng: Rng) -> Line {
  list = Spelling.all[rng.below(Spelling.all.size)]
  others = members_where(vlan => not list.members.contains(vlan))
  match rng.below(24) {
    0 => Line { kind: :nonsense, text: "trunk vlan {pick(edit rng, ["0", "add all", "2-1"])}" }
    1 => Line { kind: :longer_no, text: "no trunk vlan {pick(edit rng, ["1", "add", "remove 1"])}" }
    2 | 3 => Line { kind: :covering_no, text: pick(edit rng, ["no trunk", "no trunk vlan"]) }
    4 => Line { kind: :whole, text: "trunk vlan all", members: "1234" }
    5 => Line { kind: :whole, text: "trunk vlan none" }
    6 => Line { kind: :whole, text: "trunk vlan except {list.text}", members: others }
    7 | 8 | 9 => Line { kind: :whole, text: "trunk vlan {list.text}", members: list.members }
    10..=16 => Line { kind: :add, text: "trunk vlan add {list.text}", members: list.members }
    else => Line { kind: :remove, text: "trunk vlan remove {list.text}", members: list.members }
  }
}

// Each line goes under a fresh copy of its heading.
fn draw_section(edit rng: Rng, name: Str, edit file: Text, heading: Str) -> List<Line> {
  var lines = List<Line>()
  for _ in 0..rng.below(5) {
    line = if lines.size > 1 and rng.below(3) == 0 { lines[0] } else { draw_line(edit rng) }
    file += "{heading}{line.text}\n"
    lines.push(Line { ..line, citation: "{name}:{file.count("\n")}" })
  }

  lines
}

fn draw_trunk(edit rng: Rng) -> Trunk {
  var config = "port\n", defaults = ""
  sections: List<List<Line>> = [
    draw_section(edit rng, "a", edit config, "port\n "),
    draw_section(edit rng, "a", edit config, ""),
    draw_section(edit rng, "defaults.cfg", edit defaults, "p*\n "),
    draw_section(edit rng, "defaults.cfg", edit defaults, ""),
  ]
  Trunk { config, defaults, sections }
}

fn Line.is_no(self) -> Bool { @kind is :covering_no | :longer_no }

fn in_effect(section: [Line]) -> List<Line> {
  var lines = List<Line>()
  for line in section {
    if line.kind is :covering_no { lines.clear() }
    lines.retain(earlier => not (line.is_no() and "no {earlier.text} ".starts_with("{line.text} ")))
    lines.push(line)
  }

  lines
}

// Returns the lines that are cited, or none if the setting isn't on.
fn Trunk.lines_read(self) -> List<Line>? {
  deciding = try @sections.first_where(section => not section.is_empty())
  if in_effect(deciding).all(line => line.is_no()) { return none }

  var lines = List<Line>()
  for section in @sections {
    lines = in_effect(section) + lines
    if lines.any(line => line.kind is not :add | :remove) { break }
  }

  lines
}

// Returns a part of the report: the set, or why there's none.
fn answer(lines: [Line]) -> Text {
  wholes = lines.filter(line => line.kind is :whole)
  if lines.any(line => line.kind is :nonsense | :longer_no) { return "this isn't a list" }
  if wholes.any(line => line.members != wholes[0].members) { return "two lines give different" }
  if wholes.is_empty() { return "there's none to start from" }

  var members = ""
  for line in lines {
    members = members_where(vlan => match line.kind {
      :add => members.contains(vlan) or line.members.contains(vlan)
      :remove => members.contains(vlan) and not line.members.contains(vlan)
      else => line.members.contains(vlan)
    })
  }

  "vlans(trunk): {shown(members)}\n"
}

table shown(members: Str) -> Str {
  ""     => "none"
  "4"    => "4-4094"
  "12"   => "1-2"
  "13"   => "1,3"
  "14"   => "1,4-4094"
  "23"   => "2-3"
  "24"   => "2,4-4094"
  "34"   => "3-4094"
  "123"  => "1-3"
  "124"  => "1-2,4-4094"
  "134"  => "1,3-4094"
  "234"  => "2-4094"
  "1234" => "1-4094"
  else   => members
}

// Each of these fails, whatever the set is.
const failing_statements: List<Text> = [
  "assert not vlans(trunk) contains \"none\"",
  "let set = vlans(trunk) + 1\n assert set == \"none\"",
  "for id in vlans(trunk) - \"all\" + 1\n  assert id == 2",
  "assert any(id in optional vlans(trunk) - \"all\": id == 1)",
  "if vlans(trunk) == trunk\n  assert 1 == 2",
]

// Returns each setting's line that a report cites, and whether it's marked as inherited.
fn citations_in(text: Str) -> List<(Text, Bool)> {
  cited_rows(text)
    .filter(row => not row.ends_with("(not set here)"))
    .map(row => (file_and_line(row), row.ends_with("(inherited from here)")))
}

test "a trunk's set, or why it has none, and the lines that are cited match the model" (seed: u64) {
  var rng = random.new(seed)
  for statements in failing_statements {
    trunk = draw_trunk(edit rng)
    body = "let trunk = device[a][port][trunk vlan]\n {statements}"
    text = report_of(body, [("a", trunk.config)], trunk.defaults)
    lines = trunk.lines_read() else {
      expect text.contains("has no value") or text.contains("turns off only a part")
      continue
    }

    expect text.contains(answer(lines))
    expect citations_in(text) == lines.map(line => (line.citation, not trunk.sections[0].has(line)))
  }
}

test "drawn trunks have each of the 16 sets, and each of the 3 reasons for none" {
  var rng = random.new(1), answers = Set<Text>()
  for _ in 0..5000 {
    if draw_trunk(edit rng).lines_read() is some(lines) { _ = answers.add(answer(lines)) }
  }

  expect answers.size == 16 + 3
}

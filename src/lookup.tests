import ./fixtures { pattern_of }

// Returns the section that's reached by following these headings from the top level.
fn section_at(tree: Config, standard: Defaults, headings: [Str]) -> Section {
  var section = Section { config: tree, defaults: standard, id: tree.top() }
  for heading in headings { section.id = section.find(pattern_of(heading)).lines()[0] }
  section
}

fn Section.place_of(self, citation: Citation) -> Text {
  "{@file_of(citation).file}:{@line(citation).position.line}"
}

// Describes a setting as its state, whether it's on, the lines that decided, and any doubt.
fn describe(text: Str, default_text: Str, headings: [Str], name: Str) -> Text {
  tree = config.parse("config", text)
  standard = defaults.parse("defaults", default_text)
  section = section_at(tree, standard, headings)
  found = section.find(pattern_of(name))

  var description = "{found.state().name}"
  if found.is_on() { description += " on" }
  if found.is_off() { description += " off" }
  for citation in citations(found) { description += " {section.place_of(citation)}" }
  match section.inherited_doubt(pattern_of(name), found) {
    some(:rival(line)) => description += " rival {section.place_of(line)}"
    some(:remnant(line)) => description += " remnant {section.place_of(line)}"
    some(:beside(_)) => panic("that isn't about what's inherited")
    none => {}
  }

  description
}

test "a setting is written, negated, inherited or missing" {
  text = "mtu 1\nport a\n speed 1\n no cdp"
  expect describe(text, "lldp", ["port a"], "speed") == "written on config:3"
  expect describe(text, "lldp", ["port a"], "cdp") == "negated off config:4"
  expect describe(text, "lldp", ["port a"], "mtu") == "inherited on config:1"
  expect describe(text, "lldp", ["port a"], "lldp") == "inherited on defaults:1"
  expect describe(text, "lldp", ["port a"], "duplex") == "missing"
}

test "the nearest section decides" {
  expect describe("x 1\na\n x 2\n b\n  y", "a\n b\n  x 3", ["a", "b"], "x")
    == "inherited on config:3"
  expect describe("no x\na\n x", "", ["a"], "x") == "written on config:3"
  expect describe("a", "a\n no x\nx", ["a"], "x") == "inherited off defaults:2"
}

test "a default never overrides a negation, however specific it is" {
  standard = "port a\n ntp server 1"
  expect describe("port a\n no ntp server", standard, ["port a"], "ntp server")
    == "negated off config:2"
  expect describe("no ntp\nport a", standard, ["port a"], each("ntp", "ntp server", "ntp server 1"))
    == "inherited off config:1"
}

test "a later line turns back on only what it names" {
  text = "ntp server 1\nno ntp\nntp\nntp server 2"
  expect describe(text, "", [], "ntp server 1") == "negated off config:2"
  expect describe(text, "", [], "ntp server") == "written on config:4"
}

test "a heading isn't inherited, and a heading in the defaults creates no section" {
  expect describe("vrf a\n x\nport a", "", ["port a"], "vrf") == "missing"
  expect describe("", "port a\n mtu 1", [], "port a") == "missing"
}

test "a no line in the defaults doesn't remove a heading" {
  standard = "transport ssh\nline vty *\n transport telnet\nno line vty"
  expect describe("line vty 0", standard, ["line vty"], "transport") == "inherited on defaults:3"
  expect describe("", standard, [], "line vty") == "inherited off defaults:4"
}

test "a heading in the defaults doesn't hide a setting with the same words" {
  standard = "telnet\ntelnet\n timeout 0"
  expect describe("", standard, [], "telnet") == "inherited on defaults:1"
  expect describe("telnet", standard, ["telnet"], "timeout") == "inherited on defaults:3"
}

test "a nearer line with other words in place of the last is a rival" {
  expect describe("lldp timer 30", "lldp run", [], "lldp run")
    == "inherited on defaults:1 rival config:1"
  expect describe("a\n duplex full", "duplex half", ["a"], "duplex half")
    == "inherited on defaults:1 rival config:2"
  expect describe("a", "duplex half\na\n duplex full", ["a"], "duplex half")
    == "inherited on defaults:1 rival defaults:3"
  expect describe("ip cef", "ip routing", [], "ip routing $") == "inherited on defaults:1"
  expect describe("", "ip routing\nip cef", [], "ip routing") == "inherited on defaults:1"
  expect describe("ip cef", "ip mtu 9", [], "ip mtu") == "inherited on defaults:1"
}

test "the rival is from the nearest section, whichever inherited line it may replace" {
  standard = each("duplex auto\nspeed auto", "speed auto\nduplex auto")
  expect describe("duplex full\na\n speed 1000", standard, ["a"], "* auto")
    == "inherited on defaults:1 defaults:2 rival config:3"
}

test "the remnant is the first line in the file that's left on, in the nearest section" {
  expect describe("ip c\nip b\nip a\nport\n no ip c", "ip d", ["port"], "ip")
    == "negated off config:5 remnant config:2"
  expect describe("port", "ip a\nport\n no ip b", ["port"], "ip")
    == "inherited off defaults:3 remnant defaults:1"
  expect describe("no ip b", "no ip\nip a", [], "ip") == "negated off config:1 remnant defaults:2"
}

test "a heading is no remnant, and nor is a line that a section between turns off" {
  expect describe("ip a\n x\nport\n no ip b", "", ["port"], "ip") == "negated off config:4"
  expect describe("no ip\nport\n no ip b", "ip a", ["port"], "ip") == "negated off config:3"
}

test "a wildcard has no remnant" {
  expect describe("no ip a 1", "ip a", [], each("ip *", "i*")) == "negated off config:1"
}

// Returns the lines that are cited for the VLANs of `[trunk vlan]` in the section `port`.
fn lines_read(text: Str, default_text: Str) -> Text {
  tree = config.parse("config", text)
  standard = defaults.parse("defaults", default_text)
  section = section_at(tree, standard, ["port"])
  reading = section.read_vlans(pattern_of("trunk vlan"))
  reading.citations().map(citation => section.place_of(citation)).join(" ")
}

test "VLANs are read outward until a section has more than changes" {
  standard = "trunk vlan all\nport\n trunk vlan 1"
  expect lines_read("port\n trunk vlan add 2\ntrunk vlan remove 1", standard)
    == "defaults:3 config:3 config:2"
  expect lines_read("port\n trunk vlan add 2\n {each("trunk vlan 3", "trunk vlan x")}", standard)
    == "config:2 config:3"
  expect lines_read("port\n trunk vlan add 2\nno trunk vlan 1", standard) == "config:3 config:2"
}

test "a repeated line is read each time" {
  text = "port\n trunk vlan add 2\n trunk vlan remove 2\nport\n trunk vlan add 2"
  expect lines_read(text, "") == "config:2 config:3 config:5"
}

test "the last no line that covers the setting ends the reading" {
  text = "port\n no trunk vlan\n no trunk vlan 1\n trunk vlan 2\n no trunk\n trunk vlan add 3"
  expect lines_read(text, "trunk vlan all") == "config:5 config:6"
  expect lines_read("port\n trunk vlan add 3\nno trunk", "trunk vlan all") == "config:3 config:2"
}

// Tests the set that `vlans()` gathers from a switch's many `vlan` lines.
import ./fixtures { network_of }
import ./interpreter
import ./parser
import ./report { Report }

// Returns the report of a check that fails whatever the set is.
fn report_on(path: Str, files: [(Str, Str)], default_text: Str) -> Text {
  network = network_of(files, default_text)
  text = "rule \"r\"\n assert not vlans({path}) contains \"none\""
  rule = parser.parse(text)[0]
  Report("rules", text, network).rule(rule, interpreter.run(rule, network))
}

fn set_in(output: Str) -> Text? {
  row = try output.lines().first_where(line => line.starts_with("    vlans("))
  row.cut_text("): ").1
}

fn set_of(brackets: Str, config: Str, default_text: Str = "") -> Text? {
  set_in(report_on("device[a]{brackets}", [("a", config)], default_text))
}

test "the last line that names a VLAN decides, however the lists are spelled" {
  (config, default_text, expected) = each(
    ("vlan 10-12\nno vlan 11", "", "10,12"),
    ("no vlan 11\nvlan 10-12", "", "10-12"),
    ("vlan 10-12\nno vlan 11\nvlan 10-12", "", "10-12"),
    ("vlan 10-12\nno vlan 10-11\nvlan 11", "", "11-12"),
    ("vlan 10\n name users\nvlan 11\nno vlan 10-11", "", "none"),
    ("vlan 10\nno vlan 1-5", "vlan 1", "10"),
    ("vlan 1-2", "no vlan 2", "1-2"),
    ("no vlan\nvlan 2", "vlan 1-3", "2"),
  )
  expect set_of("[vlan * $]", config, default_text) == expected
}

test "a no line that's longer than the brackets, or has no list, takes nothing out" {
  config = "vlan 10-12\nno vlan 11 name\nno vlan internal"
  expect set_of(each("[vlan *]", "[vlan * $]"), config) == "10-12"
}

test "a no line that's shorter than the brackets takes its list out" {
  expect set_of("[vlan * state up]", "vlan 10-12 state up\nno vlan 11") == "10,12"
}

test "a no line on one switch takes nothing from another" {
  files = [("a", "vlan 1-3\nno vlan 2-3"), ("b", "vlan 2")]
  expect set_in(report_on("device[*][vlan * $]", files, "")) == "1-2"
}

test "a no line in an enclosing section takes VLANs out of a default, and is cited as inherited" {
  output = report_on("device[a][port][vlan * $]", [("a", "no vlan 2\nport")], "vlan 1-3")
  expect set_in(output) == "1,3"
  expect output.contains("vlan 2 is inherited from an enclosing section, and turned off")
  expect output.contains("a:1:1: no vlan 2  (inherited from here)")
}

test "the set of what's turned off leaves out what was turned on again" {
  expect set_of("[no vlan * $]", "no vlan 10-12\nvlan 11") == "10,12"
  expect set_of("[no vlan * $]", "no vlan\nvlan 2", "vlan 1-3") == "1,3"
  expect set_of("[no vlan *]", "vlan 10-11\nno vlan 10 name") == "10"
}

test "a device stands for its name here too" {
  expect set_in(report_on("device[*]", [("10", ""), ("11", "")], "")) == "10-11"
}

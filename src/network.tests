import glob
import ./fixtures { network_of, pattern_of }

fn Network.follow(self, device: Str, steps: [Str]) -> Place {
  var place = @find_device(device)
  for step in steps { place = :setting(@find(place, pattern_of(step)).setting) }
  place
}

test "a device is named after its file" {
  expect device_name(each("leaf1", "leaf1.cfg", "../a.b/leaf1", "x/leaf1.txt")) == "leaf1"
  expect device_name("leaf1.example.cfg") == "leaf1.example"
  expect device_name("x/.leaf") == ".leaf"
  expect network_of([("a/x.cfg", ""), ("b/x.txt", "")]) fails NameClash {
    name: "x",
    first_file: "a/x.cfg",
  }
}

test "a path leads through sections" {
  network = network_of([("a.cfg", "router bgp 1\n vrf red\n  rd 1")])
  place = network.follow("a", ["router bgp", "vrf red", "rd"])
  expect place.state() == :written
  expect network.describe(place) == "a > router bgp 1 > vrf red > rd"
}

test "only a section that exists has settings, whatever the defaults say" {
  network = network_of([("a.cfg", "port 1\nport 2\nno port 3")], "port 5\nmtu 1")
  expect network.follow("a", ["port 1", "mtu"]).state() == :inherited
  expect network.follow("b", ["mtu"]) fails :not_a_section(:unknown_device)
  expect network.follow("a", ["port", "mtu"]) fails :not_a_section(:several)
  expect network.follow("a", ["port 3", "mtu"]) fails :not_a_section(:turned_off)
  expect network.follow("a", ["port 4", "mtu"]) fails :not_a_section(:missing)
  expect network.follow("a", ["port 5 $", "mtu"]) fails :not_a_section(:inherited)
  expect network.follow("a", ["port 5", "mtu"]) fails :doubted(_, :rival(_))
}

// Returns the value and the captures of each setting that a wildcard matches at the top level.
fn selected(text: Str, default_text: Str, wildcard: Str, wants_off: Bool = false) -> Text {
  network = network_of([("a", text)], default_text)
  network.matching_settings(network.find_device("a"), pattern_of(wildcard), wants_off).matches
    .map(each => {
      "{network.value_of(each.place).to_text()}={each.captures.join("+")}"
    })
    .join(", ")
}

test "a wildcard selects each name once, in the order of the file" {
  expect selected("ntp b\nntp a\nntp b prefer\nntp", "", "ntp *") == "b=b, a=a"
  expect selected("port e1/2 to x\nport lo to y", "", "port e*/* to *") == "e1/2 x=1+2+x"
}

test "a wildcard selects what's on, or else what's off" {
  text = "no ntp\nntp a\nno ntp b\nno ntp c\nntp c"
  expect selected(text, "", "ntp *") == "a=a, c=c"
  expect selected(text, "", "ntp *", wants_off: true) == "b=b"
}

test "a wildcard adds the defaults that would be on, or else off, if they were spelled out" {
  expect selected("x", "ntp a\nntp b", "ntp *") == "a=a, b=b"
  expect selected("ntp c", "ntp b 1\nntp c\nntp a 1\nntp b 2", "ntp *") == "c=c, b=b, a=a"
  expect selected("ntp c", "ntp a\nntp b 1", "ntp * $") == "c=c, a=a"
  expect selected(each("no ntp", "no ntp a"), "ntp a", "ntp *") == ""
  expect selected(each("no ntp", "no ntp a"), "ntp a", "ntp *", wants_off: true) == "a=a"
  expect selected("ntp c", "no ntp a", "ntp *", wants_off: true) == "a=a"
}

test "a heading in the defaults gives a wildcard no name" {
  expect selected("no port", "port 1\n mtu 1", "port *", wants_off: true) == ""
}

test "a wildcard has no answer if a default may be replaced, or is partly off" {
  (text, default_text) = each(("speed 1000", "speed auto"), ("no speed auto 10", "speed auto"))
  expect selected(text, default_text, "speed *", each(false, true)) fails :doubted_default(_)
}

test "a wildcard selects devices by their whole names" {
  network = network_of([("leaf2", ""), ("spine", ""), ("leaf1", ""), ("leaf3 old", "")])
  expect network.matching_devices(pattern_of("leaf*")).flat_map(each => each.captures)
    == ["2", "1", "3 old"]
  expect network.matching_devices(pattern_of("leaf* *")).flat_map(each => each.captures)
    == ["3", "old"]
  expect network.matching_devices(pattern_of("*3")).is_empty()
}

table Symbol | text: Str {
  letter     | "a"
  dot        | "."
  space      | " "
  tab        | "\t"
  star       | "*"
}

fn spell(symbols: [Symbol]) -> Text { symbols.map(symbol => symbol.text).join("") }

// This is the harm: a device that a rule was meant for goes unchecked.
test "a wildcard selects a device just if a shell's would, whatever its file is called" (
  file: List<Symbol>,
  before: List<Symbol>,
  after: List<Symbol>,
) {
  network = network_of([("configs/{spell(file)}.cfg", "")])
  expect network.matching_devices(pattern_of("*")).size == 1

  wildcard = pattern_of("{spell(before)}*{spell(after)}")
  expect network.matching_devices(wildcard).is_empty()
    != glob.matches_wildcard(wildcard.text(), network.devices[0].name)
}

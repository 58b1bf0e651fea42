import ./fixtures { network_of, pattern_of }

fn Network.follow(self, device: Str, steps: [Str]) -> Place {
  var place = @find_device(device)
  for step in steps { place = :setting(@find(place, pattern_of(step))) }
  place
}

test "a device is named after its file" {
  expect device_name(each("leaf1", "leaf1.cfg", "../a.b/leaf1", "x/leaf1.txt")) == "leaf1"
  expect device_name("leaf1.example.cfg") == "leaf1.example"
  expect device_name("x/.leaf") == ".leaf"
  expect network_of([("a/x.cfg", ""), ("b/x.txt", "")]) fails NameClash {
    name: "x",
    first_file: "a/x.cfg",
  }
}

test "a path leads through sections" {
  network = network_of([("a.cfg", "router bgp 1\n vrf red\n  rd 1")])
  place = network.follow("a", ["router bgp", "vrf red", "rd"])
  expect place.state() == :written
  expect network.describe(place) == "a > router bgp 1 > vrf red > rd"
}

test "only a section that exists has settings, whatever the defaults say" {
  network = network_of([("a.cfg", "port 1\nport 2\nno port 3")], "port 5\nmtu 1")
  expect network.follow("a", ["port 1", "mtu"]).state() == :inherited
  expect network.follow("b", ["mtu"]) fails :unknown_device
  expect network.follow("a", ["port", "mtu"]) fails :several
  expect network.follow("a", ["port 3", "mtu"]) fails :turned_off
  expect network.follow("a", ["port 4", "mtu"]) fails :missing
  expect network.follow("a", ["port 5", "mtu"]) fails :inherited
}

test "a whole list may overlap, and come in any order" {
  expect parse_whole(each("30-32", "30,31,32", "32,30,31,30-31", "030-31,32-32")).text() == "30-32"
  expect parse_whole("all").text() == "1-4094"
  expect parse_whole(each("none", "except 1-4094")).is_empty()
  expect parse_whole("except 4094,1,10").text() == "2-9,11-4093"
}

test "nothing else is a whole list" {
  text = each(
    "",
    "0",
    "4095",
    "1-4095",
    "0-1",
    "20-10",
    "-1",
    "+1",
    "1-",
    "1-2-3",
    "1,",
    ",1",
    "1,,2",
    "1, 2",
    "1 2",
    " 1",
    "1 ",
    "ALL",
    "all,1",
    "all 1",
    "except",
    "except all",
    "except  1",
    "add 1",
    "remove 1",
    "18446744073709551617",
  )
  expect parse_whole(text) fails :not_vlans
}

fn left_by(lines: Str) -> Text {
  apply(lines.split(';').map(line => Entry.parse(line))).text()
}

test "entries take effect in order, and a whole list replaces the set" {
  expect left_by("10;add 10-12;remove 11,99") == "10,12"
  expect left_by("add 7;1-2;remove 1;2,1") == "1-2"
}

test "the first reason that applies is why there's no answer" {
  expect left_by("1;2;{each("add all", "remove none", "add", "x")}") fails :not_vlans
  expect left_by("add 1;x") fails :not_vlans
  expect left_by("1;add 2;1-2") fails :lists_differ
  expect left_by("add 1;remove 2") fails :only_changes
}

test "a set's text gives that set" (ranges: List<(Vlan, u8)>, is_inverted: Bool) {
  var set = VlanSet.empty()
  for (first, more) in ranges {
    set = set.union(VlanSet.range(first, min(first + more, last_vlan)))
  }

  if is_inverted { set = VlanSet.range(1, last_vlan).difference(set) }
  expect parse_whole(set.text()) == set
}

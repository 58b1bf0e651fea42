test "a set is written in order, with each run of two or more as a range" {
  expect VlanSet.empty().text() == "none"
  expect VlanSet.range(1, 4094).text() == "1-4094"
  expect VlanSet.range(64, 64).union(VlanSet.range(63, 63)).union(VlanSet.range(5, 5)).text()
    == "5,63-64"
  expect VlanSet.range(1, 4094).difference(VlanSet.range(2, 4093)).text() == "1,4094"
}

test "ranges that are added and removed leave what they would in a plain set" (
  changes: List<(Bool, Vlan, Vlan)>,
) {
  var set = VlanSet.empty(), plain = Set<Vlan>()
  for (is_added, first, last) in changes {
    range = VlanSet.range(first, last)
    set = if is_added { set.union(range) } else { set.difference(range) }
    for vlan in first..=last {
      if is_added { _ = plain.add(vlan) } else { _ = plain.swap_remove(vlan) }
    }
  }

  expect set.numbers() == plain.keys().sorted()
  expect set.is_empty() == plain.is_empty()
}

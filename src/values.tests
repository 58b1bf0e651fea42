test "text is read as a number beside a number, or when it's ordered" {
  expect compare(:text("0100"), :equal, :number(100))
  expect compare(:number(100), :unequal, :text("auto"))
  expect compare(:text("0100"), :unequal, :text("100"))
  expect compare(:text("900"), :less, :text("1500"))
  expect compare(
    :text(each("auto", "", "1.5", "9".repeat(20))),
    :less,
    :number(1),
  ) fails :not_a_number
}

test "a setting that's off equals only another that's off" {
  expect compare(:off, :equal, :off)
  expect compare(:off, :unequal, :text(each("", "off")))
  expect not compare(:off, each(:matches, :contains), :text("*"))
  expect compare(:off, :less, :number(1)) fails :turned_off
}

test "contains looks for whole items" {
  expect compare(:text("10,20-29,30 native"), :contains, :text(each("native", "25", "10 22-30")))
  expect not compare(:text("10,20-29,31 native"), :contains, :text(each("nat", "1", "29-31")))
  expect compare(:text("1"), :contains, :text(each("", ","))) fails :nothing_to_find
}

type Vlan = Int where 0 <= it <= 9

test "ranges contain what their members do" (spans: List<(Vlan, Vlan)>, a: Vlan, b: Vlan) {
  whole = spans.map(((x, y)) => "{min(x, y)}-{max(x, y)}").join(",")
  var has_all = true
  for vlan in min(a, b)..=max(a, b) {
    if not spans.any(((x, y)) => min(x, y) <= vlan <= max(x, y)) { has_all = false }
  }

  expect compare(:text(whole), :contains, :text("{min(a, b)}-{max(a, b)}")) == has_all
}

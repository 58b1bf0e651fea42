// Compares values. A comparison is true or false, or else it fails because it has no answer.
import ./pattern { Glob }
import ./vlan_lists
import ./vlan_set { VlanSet }

pub type Value =
  | text(Text)
  | number(Int)
  | vlans(VlanSet)
  | off        // a setting that's turned off
  | missing    // a setting that nothing mentions
  | ambiguous  // a setting that's on several lines

// Where one symbol begins another, the longer comes first.
pub table Operator | symbol: Str {
  equal            | "=="
  unequal          | "!="
  at_most          | "<="
  less             | "<"
  at_least         | ">="
  greater          | ">"
  matches          | "matches"
  contains         | "contains"
}

pub fn Operator.takes_sets(self) -> Bool { self is :equal | :unequal | :contains }

pub table NoAnswer | message: Str {
  missing          | "a missing setting has no value (test it with \"is on\" first)"
  ambiguous        | "a setting that's on several lines has no single value (select them with *)"
  turned_off       | "a setting that's turned off has no value (test it with \"is on\" first)"
  not_a_number     | "this needs a whole number, of at most 64 bits"
  nothing_to_find  | "the value to look for is empty"
  not_vlans        | "this isn't a list of VLANs from 1 to 4094"
  lists_differ     | "two lines give different lists of VLANs (is \"add\" missing?)"
  only_changes     | "these lines change a list of VLANs, but there's none to start from"
  misplaced_set    | "a set of VLANs can't be used here"
}

pub spec fn Value.is_unknown(self) -> Bool { self is :missing | :ambiguous }

pub fn Value.to_text(self) -> Text {
  claim succeeds == (self is :text(_) | :number(_))

  match self {
    :text(text) => text
    :number(number) => "{number}"
    :vlans(_) => fail NoAnswer.misplaced_set
    :off => fail NoAnswer.turned_off
    :missing => fail NoAnswer.missing
    :ambiguous => fail NoAnswer.ambiguous
  }
}

pub fn Value.describe(self) -> Text {
  match self {
    :text(text) => "\"{text}\""
    :number(number) => "{number}"
    :vlans(set) => set.text()
    :off => "off"
    :missing => "missing"
    :ambiguous => "several values"
  }
}

pub fn Value.to_number(self) -> Int {
  if self is :number(number) { return number }
  @to_text().to_int() else fail NoAnswer.not_a_number
}

pub fn Value.to_vlans(self) -> VlanSet {
  if self is :vlans(set) { set } else { vlan_lists.parse_whole(@to_text()) }
}

// A set has no answer here. The interpreter compares sets, as it can read a setting's lines.
pub fn compare(left: Value, operator: Operator, right: Value) -> Bool {
  // Nothing is ever concluded about a missing value, not even that it equals another.
  claim if left is :missing | :ambiguous or right is :missing | :ambiguous { fails }

  // Numbers compare as numbers, and a setting that's off equals no value.
  claim if left is :number(a) and right is :number(b) {
    match operator {
      :equal => succeeds and result == (a == b)
      :unequal => succeeds and result == (a != b)
      :at_most => succeeds and result == (a <= b)
      :less => succeeds and result == (a < b)
      :at_least => succeeds and result == (a >= b)
      :greater => succeeds and result == (a > b)
      :matches | :contains => true
    }
  }

  claim if succeeds and operator is :equal and (left is :off) != (right is :off) { not result }

  if left is :vlans(_) or right is :vlans(_) { fail NoAnswer.misplaced_set }
  if left is :missing or right is :missing { fail NoAnswer.missing }
  if left is :ambiguous or right is :ambiguous { fail NoAnswer.ambiguous }
  match operator {
    :equal => are_equal(left, right)
    :unequal => not are_equal(left, right)
    :at_most => left.to_number() <= right.to_number()
    :less => left.to_number() < right.to_number()
    :at_least => left.to_number() >= right.to_number()
    :greater => left.to_number() > right.to_number()
    :matches => left is not :off and Glob.parse(right.to_text()).matches(left.to_text())
    :contains => left is not :off and contains(left.to_text(), right.to_text())
  }
}

fn are_equal(left: Value, right: Value) -> Bool {
  match (left, right) {
    (:text(text), :number(number)) => text.to_int() == number
    (:number(number), :text(text)) => text.to_int() == number
    else => left == right
  }
}

const separators = ascii_set(" ,")

// Returns whether a list such as `10,20-29 native` has everything that another does.
fn contains(whole: Str, part: Str) -> Bool {
  offered = whole.split_in(separators)
  wanted = part.split_in(separators).filter(item => not item.is_empty())
  if wanted.is_empty() { fail NoAnswer.nothing_to_find }

  ranges = offered.filter_map(item => as_range(item)).sorted()
  wanted.all(item => {
    if as_range(item) is some((low, high)) { covers(ranges, low, high) } else { offered.has(item) }
  })
}

fn as_range(item: Str) -> (u64, u64)? {
  (first, last) = item.cut('-')
  low = try first.to_u64()
  high = try (last else first).to_u64()
  if low <= high { (low, high) } else { none }
}

// The ranges are sorted, and each includes both its ends.
fn covers(ranges: [(u64, u64)], low: u64, high: u64) -> Bool {
  var needed = low
  for (first, last) in ranges {
    if not first <= needed <= last { continue }
    if last >= high { return true }
    needed = last + 1
  }

  false
}

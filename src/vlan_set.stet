// A set of VLANs. It has a bit for each, so `all` costs no more than a short list, and equal sets
// are stored alike. It isn't a BitSet, since that can't be part of a key, as a failure's facts are.

pub const last_vlan = 4094
const word_count = 64

pub type Vlan = Int where 1 <= it <= last_vlan

pub type VlanSet { words: List<u64> } where words.size == word_count
  // 0 and 4095 aren't VLANs.
  claim not has_bit(@words[0], 0) and not has_bit(@words[word_count - 1], 63)

pub fn VlanSet.has(self, vlan: Vlan) -> Bool { has_bit(@words[vlan / 64], vlan % 64) }

fn has_bit(word: u64, bit: Int) -> Bool {
  require 0 <= bit < 64

  ((word >> bit) & 1) == 1
}

pub fn VlanSet.empty() -> VlanSet {
  claim every vlan: Vlan { not result.has(vlan) }

  VlanSet { words: List.filled(word_count, u64(0)) }
}

pub fn VlanSet.range(first: Vlan, last: Vlan) -> VlanSet {
  claim every vlan: Vlan { result.has(vlan) == (first <= vlan <= last) }

  VlanSet {
    words: List.filled_by(
      word_count,
      at => low_bits(last + 1 - 64 * at) & ~low_bits(first - 64 * at),
    ),
  }
}

fn low_bits(count: Int) -> u64 {
  claim every bit in 0..64 { has_bit(result, bit) == (bit < count) }

  if count <= 0 { 0 } else if count >= 64 { u64.max_value() } else { (u64(1) << count) - 1 }
}

pub fn VlanSet.union(self, other: VlanSet) -> VlanSet {
  claim every vlan: Vlan { result.has(vlan) == (@has(vlan) or other.has(vlan)) }

  VlanSet { words: List.filled_by(word_count, at => @words[at] | other.words[at]) }
}

pub fn VlanSet.difference(self, other: VlanSet) -> VlanSet {
  claim every vlan: Vlan { result.has(vlan) == (@has(vlan) and not other.has(vlan)) }

  VlanSet { words: List.filled_by(word_count, at => @words[at] & ~other.words[at]) }
}

pub fn VlanSet.is_empty(self) -> Bool {
  claim result == every vlan: Vlan { not @has(vlan) }

  @words.all(word => word == 0)
}

pub fn VlanSet.has_same(self, other: VlanSet) -> Bool {
  claim result == every vlan: Vlan { @has(vlan) == other.has(vlan) }

  @difference(other).is_empty() and other.difference(self).is_empty()
}

// Returns them in ascending order.
pub fn VlanSet.numbers(self) -> List<Vlan> {
  claim every vlan: Vlan { result.has(vlan) == @has(vlan) }

  var numbers = List<Vlan>()
  for vlan in 1..last_vlan + 1 {
    if @has(vlan) { numbers.push(vlan) }
  }

  numbers
}

// Writes a list such as `10,20-29`, or else `none`.
pub fn VlanSet.text(self) -> Text {
  var runs = List<(Vlan, Vlan)>()
  for vlan in @numbers() {
    if runs.last() is some((_, last)) and last + 1 == vlan {
      runs[runs.size - 1].1 = vlan
    } else {
      runs.push((vlan, vlan))
    }
  }

  if runs.is_empty() { return "none" }
  runs.map(((first, last)) => if first == last { "{first}" } else { "{first}-{last}" }).join(",")
}

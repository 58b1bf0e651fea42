// Reads lists of VLANs, and works out the set that several of them leave.
import ./values { NoAnswer }
import ./vlan_set { Vlan, VlanSet, last_vlan }

// What a setting's value says about its VLANs.
pub type Entry = whole(VlanSet) | add(VlanSet) | remove(VlanSet) | unreadable

pub fn Entry.is_change(self) -> Bool { self is :add(_) | :remove(_) }

pub fn Entry.parse(text: Str) -> Entry { parse_entry(text) else :unreadable }

fn parse_entry(text: Str) -> Entry? {
  match text.cut(' ') {
    ("all", none) => :whole(VlanSet.range(1, last_vlan))
    ("none", none) => :whole(VlanSet.empty())
    ("except", some(list)) => :whole(VlanSet.range(1, last_vlan).difference(try parse_list(list)))
    ("add", some(list)) => :add(try parse_list(list))
    ("remove", some(list)) => :remove(try parse_list(list))
    else => :whole(try parse_list(text))
  }
}

fn parse_list(text: Str) -> VlanSet? {
  var set = VlanSet.empty()
  for item in text.split(',') {
    (start, end) = item.cut('-')
    first = try parse_vlan(start)
    last = try parse_vlan(end else start)
    if first > last { return none }
    set = set.union(VlanSet.range(first, last))
  }

  set
}

fn parse_vlan(text: Str) -> Vlan? { Vlan.of(try text.to_u64()) }

pub fn parse_whole(text: Str) -> VlanSet {
  :whole(set) = Entry.parse(text) else fail NoAnswer.not_vlans
  set
}

// Returns the set that's left once the entries have taken effect, in order.
pub fn apply(entries: [Entry]) -> VlanSet {
  // If there's no answer, the reason is the first of these that applies.
  claim if entries.has(:unreadable) {
    fails NoAnswer.not_vlans
  } else if not whole_lists_agree(entries) {
    fails NoAnswer.lists_differ
  } else if every entry in entries { entry is not :whole(_) } {
    fails NoAnswer.only_changes
  } else {
    succeeds and every vlan: Vlan { result.has(vlan) == leaves(entries, vlan) }
  }

  // The harm: a VLAN that's removed only comes back by a later line that has it.
  claim if succeeds {
    every vlan: Vlan {
      every at, entry in entries {
        if entry is :remove(removed) and removed.has(vlan) and result.has(vlan) {
          any later in at + 1..entries.size { entries[later].gives(vlan) }
        }
      }
    }
  }

  if entries.has(:unreadable) { fail NoAnswer.not_vlans }

  var set = VlanSet.empty(), whole: VlanSet? = none
  for at, entry in entries {
    // The set is what the entries so far leave.
    invariant every vlan: Vlan { set.has(vlan) == leaves(entries[..at], vlan) }
    invariant every i in 0..at {
      if entries[i] is :whole(list) {
        whole is some(latest) and every vlan: Vlan { latest.has(vlan) == list.has(vlan) }
      }
    }

    invariant if whole is some(list) { entries.has(:whole(list)) }

    match entry {
      :whole(list) => {
        if whole is some(earlier) and not earlier.has_same(list) { fail NoAnswer.lists_differ }
        whole = list
        set = list
      }
      :add(list) => set = set.union(list)
      :remove(list) => set = set.difference(list)
      :unreadable => panic("those were refused above")
    }
  }

  if whole is none { fail NoAnswer.only_changes }
  set
}

spec fn Entry.gives(self, vlan: Vlan) -> Bool {
  self is :whole(list) | :add(list) and list.has(vlan)
}

spec fn whole_lists_agree(entries: [Entry]) -> Bool {
  every a in entries {
    every b in entries {
      if a is :whole(one) and b is :whole(other) {
        every vlan: Vlan { one.has(vlan) == other.has(vlan) }
      }
    }
  }
}

// The last entry that says anything about a VLAN decides.
spec fn leaves(entries: [Entry], vlan: Vlan) -> Bool {
  last = entries.last() else return false
  match last {
    :whole(list) => list.has(vlan)
    :add(list) if list.has(vlan) => true
    :remove(list) if list.has(vlan) => false
    else => leaves(entries[..entries.size - 1], vlan)
  }
}

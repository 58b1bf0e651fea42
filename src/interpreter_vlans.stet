// Reads values as sets of VLANs, and compares them.
part of interpreter

// Reads something as `vlans()` does. If it has no answer, the failure points to `span`.
fn Run.to_vlans(edit self, meaning: Meaning, span: Span) -> VlanSet {
  claim fails == @has_failed_since(old self)

  {
    match meaning {
      :place(:setting(setting)) if setting.resolution.is_on() and setting.selected_as is none => {
        vlan_lists.apply(@read_entries(setting, span))
      }
      else => @value_of(meaning).to_vlans()
    }
  } catch NoAnswer(reason) {
    fail @give_up(span, reason.message)
  }
}

// Returns what each of a setting's lines says, and adds those lines to the trail.
fn Run.read_entries(edit self, setting: Setting, span: Span) -> List<Entry> {
  section = @network.section(setting.device, setting.section)
  pattern = setting.pattern()
  reading = section.read_vlans(pattern)
  @trail.cite(Fact { span, finding: :lines_read(setting, reading.citations()) })
  reading.lines.map(line => section.entry(line, pattern))
}

// Returns the VLANs of all that a path selects. If a member or a "no" line isn't a list, the
// failure points to `span`.
fn Run.gather(edit self, path: Path, span: Span) -> VlanSet {
  claim fails == @has_failed_since(old self)

  last = path.steps.last() else return @gather_devices(path, span)
  failures_before = @outcome.failures.size
  var unmatched = List<Clues>()
  outer = @expand(path, path.steps[..path.steps.size - 1], :fail_plainly, edit unmatched)
  pattern = @pattern_for(last)
  members = @expand_each(outer, last, pattern, :fail_plainly, edit unmatched)
  if @outcome.failures.size > failures_before { fail Undecided {} }

  var by_section = Map<(DeviceId, LineId), VlanSet>(), cited = List<Place>()
  for member in members {
    place = member.found.place
    :setting(setting) = place else panic("only settings are inside a place")
    edit total = by_section.get_or_insert((setting.device, setting.section), VlanSet.empty())
    total = total.union(@list_in(place, path, span))
    cited.push(place)
  }

  // A "no" line only counts in its own place, so another switch may still have that VLAN.
  var set = VlanSet.empty()
  for (device, section), selected in by_section {
    inside = @network.section(device, section)
    left = inside.vlans_left(selected, pattern, last.wants_off) catch MistypedList { line } {
      @cite(Found { span: path.span, place: @network.set_by(device, section, line, pattern) })
      fail @give_up(span, NoAnswer.not_vlans.message)
    }

    set = set.union(left.vlans)
    for line in left.cited { cited.push(@network.set_by(device, section, line, pattern)) }
  }

  @cite_places(path.span, cited)
  set
}

// Each device stands for its name, as in `vlans(device[*])`.
fn Run.gather_devices(edit self, path: Path, span: Span) -> VlanSet {
  claim fails == @has_failed_since(old self)

  var set = VlanSet.empty()
  devices = @expand_root(path, :fail_plainly).map(member => member.found.place)
  for place in devices { set = set.union(@list_in(place, path, span)) }
  @cite_places(path.span, devices)
  set
}

// Reads a wildcard's member as a whole list. If it isn't one, the failure cites no other member.
fn Run.list_in(edit self, member: Place, path: Path, span: Span) -> VlanSet {
  claim fails == @has_failed_since(old self)

  @network.value_of(member).to_vlans() catch NoAnswer(reason) {
    @cite(Found { span: path.span, place: member })
    fail @give_up(span, reason.message)
  }
}

fn Run.cite_places(edit self, span: Span, places: [Place]) {
  @trail.cite_all(places.map(place => Fact { span, finding: :meaning(:place(place)) }))
}

fn Run.compare_sets(edit self, left: VlanSet, comparison: Comparison, right: VlanSet) -> Bool {
  require comparison.operator.takes_sets()
  claim result == match comparison.operator {
    :contains => every vlan: Vlan {
      if right.has(vlan) { left.has(vlan) }
    }
    :unequal => any vlan: Vlan { left.has(vlan) != right.has(vlan) }
    else => every vlan: Vlan { left.has(vlan) == right.has(vlan) }
  }

  only_left = left.difference(right)
  only_right = right.difference(left)
  are_equal = only_left.is_empty() and only_right.is_empty()
  if comparison.operator is :unequal { return not are_equal }

  is_contains = comparison.operator is :contains
  if are_equal or (is_contains and only_right.is_empty()) { return true }

  // With several items after `in`, the report couldn't say which of them a difference is from.
  if comparison.right.size == 1 {
    finding = Finding.mismatch(if is_contains { none } else { only_left }, only_right)
    @trail.cite(Fact { span: comparison.span, finding })
  }

  false
}

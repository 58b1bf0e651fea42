// Reads values as sets of VLANs, and compares them.
part of interpreter

// Reads something as `vlans()` does. If it has no answer, the failure points to `span`.
fn Run.to_vlans(edit self, meaning: Meaning, span: Span) -> VlanSet {
  claim fails == @has_failed_since(old self)

  {
    match meaning {
      :place(:setting(setting)) if setting.resolution.is_on() and setting.selected_as is none => {
        vlan_lists.apply(@read_entries(setting, span))
      }
      else => @value_of(meaning).to_vlans()
    }
  } catch NoAnswer(reason) {
    fail @give_up(span, reason.message)
  }
}

// Returns what each of a setting's lines says, and adds those lines to the trail.
fn Run.read_entries(edit self, setting: Setting, span: Span) -> List<Entry> {
  section = @network.section(setting.device, setting.section)
  pattern = setting.pattern()
  reading = section.read_vlans(pattern)
  @trail.cite(Fact { span, finding: :lines_read(setting, reading.citations()) })
  reading.lines.map(line => section.entry(line, pattern))
}

// Returns the VLANs of all that a path selects. If a member or a "no" line isn't a list, the
// failure points to `span`.
fn Run.gather(edit self, path: Path, span: Span) -> VlanSet {
  claim fails == @has_failed_since(old self)

  failures_before = @outcome.failures.size
  var unmatched = List<Clues>()
  expansion = @expand(path, if_empty: :fail_plainly, edit unmatched)
  if @outcome.failures.size > failures_before { fail Undecided {} }

  var set = VlanSet.empty(), by_section = Map<(DeviceId, LineId), VlanSet>(), cited = List<Place>()
  for member in expansion.reached {
    place = member.found.place
    list = @network.value_of(place).to_vlans() catch NoAnswer(reason) {
      @cite(Found { span: path.span, place })
      fail @give_up(span, reason.message)
    }

    edit total = if place is :setting(setting) {
      by_section.get_or_insert((setting.device, setting.section), VlanSet.empty())
    } else {
      set
    }

    total = total.union(list)
    cited.push(place)
  }

  // A "no" line only counts in its own place, so another switch may still have that VLAN.
  for (device, section), selected in by_section {
    pattern = expansion.last_pattern else panic("only brackets select a setting")
    wants_off = path.steps[path.steps.size - 1].wants_off
    inside = @network.section(device, section)
    left = inside.vlans_left(selected, pattern, wants_off) catch MistypedList { line } {
      @cite(Found { span: path.span, place: @network.set_by(device, section, line, pattern) })
      fail @give_up(span, NoAnswer.not_vlans.message)
    }

    set = set.union(left.vlans)
    for line in left.cited { cited.push(@network.set_by(device, section, line, pattern)) }
  }

  @trail.cite_all(cited.map(place => Fact { span: path.span, finding: :meaning(:place(place)) }))
  set
}

fn Run.compare_sets(edit self, left: VlanSet, comparison: Comparison, right: VlanSet) -> Bool {
  require comparison.operator.takes_sets()
  claim result == match comparison.operator {
    :contains => every vlan: Vlan {
      if right.has(vlan) { left.has(vlan) }
    }
    :unequal => any vlan: Vlan { left.has(vlan) != right.has(vlan) }
    else => every vlan: Vlan { left.has(vlan) == right.has(vlan) }
  }

  only_left = left.difference(right)
  only_right = right.difference(left)
  are_equal = only_left.is_empty() and only_right.is_empty()
  if comparison.operator is :unequal { return not are_equal }

  is_contains = comparison.operator is :contains
  if are_equal or (is_contains and only_right.is_empty()) { return true }

  // With several items after `in`, the report couldn't say which of them a difference is from.
  if comparison.right.size == 1 {
    finding = Finding.mismatch(if is_contains { none } else { only_left }, only_right)
    @trail.cite(Fact { span: comparison.span, finding })
  }

  false
}

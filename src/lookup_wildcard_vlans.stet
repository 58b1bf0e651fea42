// Works out a wildcard's set of VLANs in one section, and the lines that a failure cites for it.
part of lookup

// Returns the first "no" line to take effect that seems to have a list for a wildcard, but one that
// can't be read. A "$" doesn't keep it out, since `no vlan 50, 51` has a word too many.
pub fn Section.mistyped_negation(self, pattern: Pattern) -> Citation? {
  loose = Pattern { words: pattern.words }
  @negations(loose).first_where(no => {
    words = @line(no).words
    loose.matches(words) and is_mistyped(loose.wild_words(words))
  })
}

fn is_mistyped(list: Str) -> Bool {
  list.get(0) is some('0'..='9') and Entry.parse(list) is not :whole(_)
}

// Returns the "no" lines about a pattern in every section that's searched, in the order that they
// take effect. It only matches those, as the top level may have thousands of other such lines.
fn Section.negations(self, pattern: Pattern) -> List<Citation> {
  start = pattern.literal_start()
  @layers().reversed().flat_map(layer => {
    file = layer.file
    off = layer.candidates(start)
      .filter(id => file.lines[id].is_negation and pattern.is_mentioned_by(file.lines[id]))
    layer.with_repeats(off).map(id => layer.cite(id))
  })
}

// What's left of a wildcard's VLANs. `decided_by` has each line that had the last word on a
// selected one, in the order that they take effect.
pub data Sifted { kept: VlanSet, decided_by: List<Citation> }

// A wildcard selects by words, so it takes all of `vlan 10-12` in spite of `no vlan 11`. This
// leaves each selected VLAN to the last line that names it, in the nearest section that has one.
pub fn Section.sift(self, selected: VlanSet, pattern: Pattern, wants_off: Bool) -> Sifted {
  claim every vlan: Vlan {
    result.kept.has(vlan) == (selected.has(vlan) and @keeps(vlan, 0, pattern, wants_off))
  }

  // The harm: only a later line of the configuration brings back a VLAN that this section turned
  // off, so a default never does.
  claim every vlan: Vlan {
    every no: LineId {
      if not wants_off and @leaves_off(no, vlan, pattern) { not result.kept.has(vlan) }
    }
  }

  var kept = selected, undecided = selected, deciding = List<Citation>()
  for distance, layer in @layers() {
    // What's still undecided is up to the sections that are left.
    invariant every vlan: Vlan {
      (selected.has(vlan) and @keeps(vlan, 0, pattern, wants_off))
        == if undecided.has(vlan) {
          @keeps(vlan, distance, pattern, wants_off)
        } else {
          kept.has(vlan)
        }
    }

    invariant every vlan: Vlan {
      if undecided.has(vlan) { kept.has(vlan) }
    }

    invariant every vlan: Vlan {
      every no: LineId {
        if not wants_off and @leaves_off(no, vlan, pattern) and kept.has(vlan) {
          distance == 0 and undecided.has(vlan)
        }
      }
    }

    if undecided.is_empty() { break }

    file = layer.file
    ids = layer.with_repeats(layer.lines_about(pattern))
    for at, id in reverse ids {
      invariant every vlan: Vlan {
        (selected.has(vlan) and @keeps(vlan, 0, pattern, wants_off))
          == if undecided.has(vlan) {
            last_word(vlan, file, ids[..at], pattern, wants_off)
              else @keeps(vlan, distance + 1, pattern, wants_off)
          } else {
            kept.has(vlan)
          }
      }

      invariant every vlan: Vlan {
        if undecided.has(vlan) { kept.has(vlan) }
      }

      // A VLAN that's left off stays undecided until its "no" line takes it out.
      invariant every vlan: Vlan {
        every no: LineId {
          if not wants_off and @leaves_off(no, vlan, pattern) and kept.has(vlan) {
            distance == 0 and undecided.has(vlan) and ids[..at].has(no)
          }
        }
      }

      line = file.lines[id]
      rest = undecided.difference(named_by(line, pattern, wants_off))
      decided = undecided.difference(rest)
      if line.is_negation != wants_off { kept = kept.difference(decided) }
      if not decided.is_empty() { deciding.push(layer.cite(id)) }
      undecided = rest
    }
  }

  Sifted { kept, decided_by: deciding.reversed() }
}

// If any VLANs were taken out, before or after a wildcard selected its lines, returns each line
// that took some out or decided a selected one, in the order that they take effect.
pub fn Section.last_words(
  self,
  selected: VlanSet,
  sifted: Sifted,
  pattern: Pattern,
  wants_off: Bool,
) -> List<Citation> {
  is_whole = sifted.kept.has_same(selected)
  if wants_off or @negations(pattern).is_empty() {
    return if is_whole { [] } else { sifted.decided_by }
  }

  history = @history(pattern)
  var cited = @removers(history, selected, pattern)
  if is_whole and cited.is_empty() { return [] }

  cited.extend(sifted.decided_by)
  history.filter(line => cited.has(line))
}

// Returns the lines about a pattern in the order that they take effect, even those that were
// removed.
fn Section.history(self, pattern: Pattern) -> List<Citation> {
  var history = List<Citation>()
  for layer in reverse @layers() {
    file = layer.file
    found = layer.mention(pattern)
    removed = found.off
      .flat_map(no => file.lines[no].removed)
      .filter(id => pattern.matches(file.lines[id].words) and layer.counts(file.lines[id]))
    for id in (layer.with_repeats(found.on + found.off) + removed).sorted() {
      history.push(layer.cite(id))
    }
  }

  history
}

// Returns the "no" lines that have the last word on a VLAN that a line had, but that wasn't
// selected.
fn Section.removers(
  self,
  history: [Citation],
  selected: VlanSet,
  pattern: Pattern,
) -> Set<Citation> {
  var had = VlanSet.empty()
  for citation in history {
    line = @line(citation)
    if not line.is_negation { had = had.union(named_by(line, pattern, wants_off: false)) }
  }

  var undecided = had.difference(selected), removers = Set<Citation>()
  var later_nos = Map<List<Text>, Citation>()
  for citation in reverse history {
    if undecided.is_empty() { break }

    line = @line(citation)
    if line.is_negation { _ = later_nos.get_or_insert(line.words, citation) }
    rest = undecided.difference(named_by(line, pattern, wants_off: false))
    if rest == undecided { continue }

    undecided = rest
    if line.is_negation {
      _ = removers.add(citation)
      continue
    }

    // `no vlan 10 name` names no VLAN, but it does remove the line `vlan 10 name users`.
    for size in 1..=line.words.size {
      if later_nos.get(line.words[..size]) is some(no) { _ = removers.add(no) }
    }
  }

  removers
}

// From some distance outward, the first section that names a VLAN decides whether it's kept.
spec fn Section.keeps(self, vlan: Vlan, distance: Int, pattern: Pattern, wants_off: Bool) -> Bool {
  if not 0 <= distance < @layers().size { return true }
  layer = @layers()[distance]
  file = layer.file
  ids = layer.with_repeats(layer.lines_about(pattern))
  last_word(vlan, file, ids, pattern, wants_off) else @keeps(vlan, distance + 1, pattern, wants_off)
}

// Whether the last of some lines to name a VLAN leaves it as wanted, or none if none names it.
spec fn last_word(
  vlan: Vlan,
  file: Config,
  ids: [LineId],
  pattern: Pattern,
  wants_off: Bool,
) -> Bool? {
  line = try file.lines.get(Int(try ids.last()))
  if named_by(line, pattern, wants_off).has(vlan) { return line.is_negation == wants_off }
  last_word(vlan, file, ids[..ids.size - 1], pattern, wants_off)
}

// True if a "no" line in this section names a VLAN, and no later line of the file turns it on.
spec fn Section.leaves_off(self, no: LineId, vlan: Vlan, pattern: Pattern) -> Bool {
  @config.holds(@id, no)
    and pattern.is_about(@config.lines[no])
    and @config.lines[no].is_negation
    and named_by(@config.lines[no], pattern, false).has(vlan)
    and every at, line in @config.lines {
      at <= Int(no) or line.is_negation or not named_by(line, pattern, false).has(vlan)
    }
}

// Returns the VLANs that a line turns on or off, if it's one that a wildcard's pattern is about.
fn named_by(line: Line, pattern: Pattern, wants_off: Bool) -> VlanSet {
  // `no vlan 10 name` leaves VLAN 10 on, though `[no vlan *]` does select it.
  if line.is_negation and line.words.size > pattern.words.size and not wants_off {
    return VlanSet.empty()
  }

  // A "no" line that ends before the wildcard, as `no vlan` does, is about all of them.
  list = Pattern { words: pattern.words.first_items(line.words.size) }.wild_words(line.words)
  :whole(set) = Entry.parse(if list.is_empty() { "all" } else { list }) else return VlanSet.empty()
  set
}

// Returns the state that one line would give its setting.
pub fn Section.resolution_by(self, citation: Citation) -> Resolution {
  line = @line(citation)
  var alone = Mention {}
  if line.is_negation { alone.off.push(citation.id) } else { alone.on.push(citation.id) }

  if citation.is_default { return Resolution { origin: :defaults, mention: alone } }
  Resolution { origin: if line.parent == @id { :own } else { :enclosing }, mention: alone }
}

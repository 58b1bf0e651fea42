// Works out a wildcard's set of VLANs in one section, and the lines that a failure cites for it.
//
// A wildcard selects by words, so it takes all of `vlan 10-12` in spite of `no vlan 11`. So each
// selected VLAN is then left to the line that has the *last word* on it, which is the last line to
// name it in the nearest layer that has one.
part of lookup

// `cited` has the lines that explain why VLANs are gone, in the order that they take effect.
pub data VlansLeft { vlans: VlanSet, cited: List<Citation> }

// A "no" line seems to have a list for the wildcard, but one that can't be read.
pub data MistypedList { line: Citation }

// Returns what's left of the VLANs that a wildcard's members have. It fails with the first mistyped
// line to take effect.
pub fn Section.vlans_left(self, selected: VlanSet, pattern: Pattern, wants_off: Bool) -> VlansLeft {
  // A "$" doesn't keep a mistyped line out, since `no vlan 50, 51` has a word too many.
  loose = Pattern { words: pattern.words }
  negations = @negations(loose)
  if negations.first_where(no => is_mistyped(@line(no), loose)) is some(line) {
    fail MistypedList { line }
  }

  // A "no" line may also have removed a whole line, which the wildcard then never selected. Finding
  // those takes the whole history, which is only worth reading if there is a "no" line.
  seeks_removers = not wants_off and negations.any(no => pattern.is_mentioned_by(@line(no)))
  sifted = @sift(selected, pattern, wants_off, with_history: seeks_removers)
  removers = if seeks_removers { @removers(sifted.history, selected, pattern) } else { Set() }
  VlansLeft { vlans: sifted.kept, cited: explain(sifted, selected, removers) }
}

// If any VLANs were taken out, before or after the wildcard selected its lines, returns each line
// that removed some or decided a selected one.
fn explain(sifted: Sifted, selected: VlanSet, take removers: Set<Citation>) -> List<Citation> {
  if removers.is_empty() {
    return if sifted.kept.has_same(selected) { [] } else { sifted.deciders }
  }

  var cited = removers
  cited.extend(sifted.deciders)
  sifted.history.filter(line => cited.has(line))
}

// Returns the "no" lines about a pattern in every layer, in the order that they take effect. It
// matches no other lines, as the top level may have thousands that `sift` never needs to read.
fn Section.negations(self, pattern: Pattern) -> List<Citation> {
  start = pattern.literal_start()
  @layers().reversed().flat_map(layer => {
    file = layer.file
    off = layer.candidates(start)
      .filter(id => file.lines[id].is_negation and pattern.is_mentioned_by(file.lines[id]))
    layer.with_repeats(off).map(id => layer.cite(id))
  })
}

fn is_mistyped(no: Line, pattern: Pattern) -> Bool {
  if not pattern.matches(no.words) { return false }
  list = pattern.wild_words(no.words)
  list.get(0) is some('0'..='9') and Entry.parse(list) is not :whole(_)
}

// Finds the last word on some VLANs, from lines that it's given in reverse order of effect.
type Sieve { undecided: VlanSet, kept: VlanSet }

fn Sieve.new(vlans: VlanSet) -> Sieve { Sieve { undecided: vlans, kept: vlans } }

fn Sieve.is_done(self) -> Bool { @undecided.is_empty() }

// Lets a line decide the undecided VLANs that it names, and returns whether there were any.
fn Sieve.decide(edit self, line: Line, pattern: Pattern, wants_off: Bool) -> Bool {
  rest = @undecided.difference(named_by(line, pattern, wants_off))
  if rest == @undecided { return false }

  if line.is_negation != wants_off { @kept = @kept.difference(@undecided.difference(rest)) }
  @undecided = rest
  true
}

// Both lists are in the order that their lines take effect.
data Sifted {
  kept: VlanSet,
  deciders: List<Citation>,  // each line that had the last word on a selected VLAN
  history: List<Citation>,   // if asked for, all the lines about the pattern, even removed ones
}

// Leaves each selected VLAN to its last word. Unless the history is wanted, it reads no layer once
// they're all decided.
fn Section.sift(
  self,
  selected: VlanSet,
  pattern: Pattern,
  wants_off: Bool,
  with_history: Bool,
) -> Sifted {
  claim every vlan: Vlan {
    result.kept.has(vlan) == (selected.has(vlan) and @keeps(vlan, 0, pattern, wants_off))
  }

  // The harm: only a later line of the configuration brings back a VLAN that this section turned
  // off, so a default never does.
  claim every vlan: Vlan {
    every no: LineId {
      if not wants_off and @leaves_off(no, vlan, pattern) { not result.kept.has(vlan) }
    }
  }

  var sieve = Sieve(selected), deciders = List<Citation>(), history = List<Citation>()
  for distance, layer in @layers() {
    // What's still undecided is up to the layers that are left.
    invariant every vlan: Vlan {
      (selected.has(vlan) and @keeps(vlan, 0, pattern, wants_off))
        == if sieve.undecided.has(vlan) {
          @keeps(vlan, distance, pattern, wants_off)
        } else {
          sieve.kept.has(vlan)
        }
    }

    invariant every vlan: Vlan {
      if sieve.undecided.has(vlan) { sieve.kept.has(vlan) }
    }

    invariant every vlan: Vlan {
      every no: LineId {
        if not wants_off and @leaves_off(no, vlan, pattern) and sieve.kept.has(vlan) {
          distance == 0 and sieve.undecided.has(vlan)
        }
      }
    }

    if sieve.is_done() and not with_history { break }

    ids = layer.with_repeats(layer.lines_about(pattern))
    if with_history { history = with_removed(layer, ids, pattern) + history }
    for at, id in reverse ids {
      invariant every vlan: Vlan {
        (selected.has(vlan) and @keeps(vlan, 0, pattern, wants_off))
          == if sieve.undecided.has(vlan) {
            last_word_keeps(vlan, layer.file, ids[..at], pattern, wants_off)
              else @keeps(vlan, distance + 1, pattern, wants_off)
          } else {
            sieve.kept.has(vlan)
          }
      }

      invariant every vlan: Vlan {
        if sieve.undecided.has(vlan) { sieve.kept.has(vlan) }
      }

      // A VLAN that's left off stays undecided until its "no" line takes it out.
      invariant every vlan: Vlan {
        every no: LineId {
          if not wants_off and @leaves_off(no, vlan, pattern) and sieve.kept.has(vlan) {
            distance == 0 and sieve.undecided.has(vlan) and ids[..at].has(no)
          }
        }
      }

      if sieve.is_done() { break }
      if sieve.decide(layer.file.lines[id], pattern, wants_off) { deciders.push(layer.cite(id)) }
    }
  }

  Sifted { kept: sieve.kept, deciders: deciders.reversed(), history }
}

// Returns some lines of a layer along with those that they removed, in the order of the file.
fn with_removed(layer: Layer, ids: [LineId], pattern: Pattern) -> List<Citation> {
  file = layer.file
  removed = ids
    .flat_map(id => file.lines[id].removed)
    .filter(id => layer.counts(file.lines[id]) and pattern.matches(file.lines[id].words))
  (ids + removed).sorted().map(id => layer.cite(id))
}

// Returns the "no" lines to blame for the VLANs that a line had, but that weren't selected.
fn Section.removers(
  self,
  history: [Citation],
  selected: VlanSet,
  pattern: Pattern,
) -> Set<Citation> {
  var had = VlanSet.empty()
  for citation in history {
    line = @line(citation)
    if not line.is_negation { had = had.union(named_by(line, pattern, wants_off: false)) }
  }

  var sieve = Sieve(had.difference(selected)), removers = Set<Citation>()
  var later_nos = Map<List<Text>, Citation>()
  for citation in reverse history {
    if sieve.is_done() { break }

    line = @line(citation)
    if line.is_negation { _ = later_nos.get_or_insert(line.words, citation) }
    if not sieve.decide(line, pattern, wants_off: false) { continue }
    if line.is_negation {
      _ = removers.add(citation)
      continue
    }

    // `no vlan 10 name` names no VLAN, but it does remove the line `vlan 10 name users`.
    for size in 1..=line.words.size {
      if later_nos.get(line.words[..size]) is some(no) { _ = removers.add(no) }
    }
  }

  removers
}

// From some distance outward, the first layer that names a VLAN decides whether it's kept.
spec fn Section.keeps(self, vlan: Vlan, distance: Int, pattern: Pattern, wants_off: Bool) -> Bool {
  if not 0 <= distance < @layers().size { return true }
  layer = @layers()[distance]
  ids = layer.with_repeats(layer.lines_about(pattern))
  last_word_keeps(vlan, layer.file, ids, pattern, wants_off)
    else @keeps(vlan, distance + 1, pattern, wants_off)
}

// Whether the last of some lines to name a VLAN leaves it as wanted, or none if none names it.
spec fn last_word_keeps(
  vlan: Vlan,
  file: Config,
  ids: [LineId],
  pattern: Pattern,
  wants_off: Bool,
) -> Bool? {
  line = try file.lines.get(Int(try ids.last()))
  if named_by(line, pattern, wants_off).has(vlan) { return line.is_negation == wants_off }
  last_word_keeps(vlan, file, ids[..ids.size - 1], pattern, wants_off)
}

// True if a "no" line in this section names a VLAN, and no later line there turns it on. Only a
// line that the brackets match can do that, or a repeat of one.
spec fn Section.leaves_off(self, no: LineId, vlan: Vlan, pattern: Pattern) -> Bool {
  own = Layer { file: @config, id: @id, origin: :own }
  own.is_about(no, pattern)
    and @config.lines[no].is_negation
    and named_by(@config.lines[no], pattern, false).has(vlan)
    and every later: LineId {
      if later > no and is_or_repeats_a_match(own, later, pattern) {
        @config.lines[later].is_negation
          or not named_by(@config.lines[later], pattern, false).has(vlan)
      }
    }
}

spec fn is_or_repeats_a_match(layer: Layer, id: LineId, pattern: Pattern) -> Bool {
  Int(id) < layer.file.lines.size and any first: LineId {
    layer.is_about(first, pattern) and (id == first or layer.file.lines[first].repeats.has(id))
  }
}

// Returns the VLANs that a line turns on or off, if it's one that a wildcard's pattern is about.
fn named_by(line: Line, pattern: Pattern, wants_off: Bool) -> VlanSet {
  // `no vlan 10 name` leaves VLAN 10 on, though `[no vlan *]` does select it.
  if line.is_negation and line.words.size > pattern.words.size and not wants_off {
    return VlanSet.empty()
  }

  // A "no" line that ends before the wildcard, as `no vlan` does, is about all of them.
  list = Pattern { words: pattern.words.first_items(line.words.size) }.wild_words(line.words)
  :whole(set) = Entry.parse(if list.is_empty() { "all" } else { list }) else return VlanSet.empty()
  set
}

// Returns the state that one line would give its setting.
pub fn Section.resolution_by(self, citation: Citation) -> Resolution {
  line = @line(citation)
  var alone = Mention {}
  if line.is_negation { alone.off.push(citation.id) } else { alone.on.push(citation.id) }

  if citation.is_default { return Resolution { origin: :defaults, mention: alone } }
  Resolution { origin: if line.parent == @id { :own } else { :enclosing }, mention: alone }
}

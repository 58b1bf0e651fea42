// Decides whether brackets have an answer in a section, and if not, which reason is given.
part of lookup

// A second line that leaves a lookup with no answer.
pub type Doubt =
  | rival(Citation)    // a nearer one that may replace the line that was found
  | remnant(Citation)  // a farther one that the "no" lines that were found leave on
  | beside(Citation)   // a "no" line beside the section's own line, that may turn the setting off

// What a default's name gives when it's spelled out.
pub data Spelled { name: List<Text>, resolution: Resolution }

pub type Answer =
  | sure(Resolution, defaults: List<Spelled>)  // with each default that a wildcard matches
  | doubted(Resolution, Doubt)
  | doubted_default(Spelled, Doubt)  // the first that a wildcard matches to have a doubt

// Looks up brackets in a section that was reached by a name. If there are several reasons to doubt
// them, the first of these wins:
// 1. a rival, or else a remnant, of what the brackets found;
// 2. the same of a default that their wildcard matches;
// 3. a "no" line beside the section's own line.
pub fn Section.answer(self, reached_by: [Text], pattern: Pattern) -> Answer {
  spec found = @find(pattern)
  claim if @inherited_doubt(pattern, found) is some(doubt) {
    result == :doubted(found, doubt)
  } else if pattern.is_wild() and @doubts_a_default(pattern) {
    result is :doubted_default(_, _)
  } else if @negation_beside(reached_by, pattern) is some(line) {
    result == :doubted(found, :beside(line))
  } else {
    result is :sure(resolution, _) and resolution == found
  }

  claim if pattern.is_wild() and result is :sure(_, tried) { @has_every_default(tried, pattern) }

  resolution = @find(pattern)
  if @inherited_doubt(pattern, resolution) is some(doubt) { return :doubted(resolution, doubt) }

  var tried = List<Spelled>()
  if pattern.is_wild() and @try_defaults(pattern, edit tried) is some((default, doubt)) {
    return :doubted_default(default, doubt)
  }

  if @negation_beside(reached_by, pattern) is some(line) {
    return :doubted(resolution, :beside(line))
  }

  :sure(resolution, tried)
}

// Spells out each default's name that a wildcard matches, and adds it to `tried`. It stops at the
// first that has a doubt, and returns that.
fn Section.try_defaults(self, pattern: Pattern, edit tried: List<Spelled>) -> (Spelled, Doubt)? {
  claim (result is not none) == @doubts_a_default(pattern)
  claim if result is none { @has_every_default(tried, pattern) }

  for name in @default_names(pattern) {
    literal = pattern.spelled_as(name)
    default = Spelled { name, resolution: @find(literal) }
    if @inherited_doubt(literal, default.resolution) is some(doubt) { return (default, doubt) }
    tried.push(default)
  }

  none
}

spec fn Section.doubts_a_default(self, pattern: Pattern) -> Bool {
  any name in @default_names(pattern) {
    @inherited_doubt(pattern.spelled_as(name), @find(pattern.spelled_as(name))) is not none
  }
}

spec fn Section.has_every_default(self, tried: [Spelled], pattern: Pattern) -> Bool {
  every name in @default_names(pattern) {
    any default in tried {
      default.name == name and default.resolution == @find(pattern.spelled_as(name))
    }
  }
}

// Returns a doubt about what a setting inherits, or would inherit but for its "no" lines.
fn Section.inherited_doubt(self, pattern: Pattern, resolution: Resolution) -> Doubt? {
  claim if @remnant(pattern, resolution) is not none { result is not none }

  if @rival(pattern, resolution) is some(line) { return :rival(line) }
  :remnant(try @remnant(pattern, resolution))
}

// Returns the first "no" line beside this section's own line that goes on to a setting inside it,
// as `no neighbor a bfd` does beside `neighbor a remote-as 1`. The section was reached by a name,
// and the "no" line may begin with that, or with all the line's words.
fn Section.negation_beside(self, name: [Text], pattern: Pattern) -> Citation? {
  line = @config.lines[@id]
  parent = try line.parent

  // Every step of a path comes here, so the usual cases have to be quick.
  if not @config.lines[parent].has_negations { return none }
  if @config.starting_with(parent, name).size <= 1 { return none }

  outer = Layer { file: @config, id: parent, origin: :enclosing }
  off = negations_after(outer, name, pattern) + negations_after(outer, line.words, pattern)
  outer.cite(try outer.with_repeats(off).first())
}

// Returns the "no" lines that begin with some words, and go on with more that are about a setting.
fn negations_after(layer: Layer, start: [Text], pattern: Pattern) -> List<LineId> {
  layer.mention(pattern.after(start)).off.filter(id => layer.file.lines[id].words.size > start.size)
}

// Returns the nearest line that may replace an inherited one, though the pattern doesn't match it.
// Such a line has one or more words in place of the inherited line's last. Say that the pattern is
// `speed auto`, which is a default, and the port has `speed forced 100gfull`. That looks just like
// `lldp run` beside `lldp timer 30`, where both hold. An exact pattern says that its words are all
// the setting's name, so nothing rivals it.
fn Section.rival(self, pattern: Pattern, resolution: Resolution) -> Citation? {
  size = pattern.words.size
  if resolution.state() is not :inherited or not resolution.is_on() { return none }
  if pattern.is_exact or size < 2 { return none }

  whole_matches = citations(resolution).filter(each => @line(each).words.size == size)
  for nearer in @layers() {
    file = nearer.file
    for inherited in whole_matches {
      // The inherited lines are all in one section, and the search ends there.
      line = @line(inherited)
      if nearer.origin == resolution.origin and line.parent == nearer.id { return none }
      for id in file.starting_with(nearer.id, line.words[..size - 1]) {
        other = file.lines[id]
        if other.words.size >= size and not other.is_negation and not other.is_heading() {
          return nearer.cite(id)
        }
      }
    }
  }

  none
}

// If a name is only off because of "no" lines that are longer than it, returns a line that they
// leave on, as `no ip routing vrf red` leaves a default `ip routing`.
fn Section.remnant(self, pattern: Pattern, resolution: Resolution) -> Citation? {
  claim (result is not none)
    == (resolution.is_off()
      and (every word in pattern.words { not word.is_wild() })
      and (every no in citations(resolution) { @line(no).words.size > pattern.words.size })
      and not is_all_off(@layers(), pattern.literal_start()))

  if not resolution.is_off() or pattern.is_wild() { return none }
  if citations(resolution).any(no => @line(no).words.size <= pattern.words.size) { return none }

  first_left_on(@layers(), pattern.literal_start())
}

// Returns the first setting that begins with a name, and that no nearer "no" line covers, from the
// nearest layer that has one.
fn first_left_on(searched: [Layer], name: [Text]) -> Citation? {
  claim (result is none) == is_all_off(searched, name)

  for distance, layer in searched {
    if first_uncovered(layer, searched[..distance], name) is some(id) { return layer.cite(id) }
  }

  none
}

// The lines are sorted by their words, so any of them could be the first in the file.
fn first_uncovered(layer: Layer, nearer: [Layer], name: [Text]) -> LineId? {
  claim (result is none) == is_off_in(layer, nearer, name)

  var first: LineId? = none
  named = layer.file.starting_with(layer.id, name)
  for at, id in named {
    invariant if first is none {
      every i in 0..at { not is_left_on(layer, named[i], nearer, name) }
    }

    line = layer.file.lines[id]
    if line.is_negation or line.is_heading() { continue }
    if first is some(earliest) and earliest < id { continue }
    if not nearer.any(each => turns_off(each, line.words)) { first = id }
  }

  first
}

// Returns whether some words begin with those of a "no" line in a layer.
fn turns_off(layer: Layer, words: [Text]) -> Bool {
  claim result == is_covered(layer, words)

  file = layer.file
  for size in 1..=words.size {
    if file.spelled(layer.id, words[..size]).any(id => file.lines[id].is_negation) { return true }
  }

  false
}

// True if each setting in these layers that begins with a name is covered in a nearer one.
spec fn is_all_off(searched: [Layer], name: [Text]) -> Bool {
  every far in 0..searched.size { is_off_in(searched[far], searched[..far], name) }
}

spec fn is_off_in(layer: Layer, nearer: [Layer], name: [Text]) -> Bool {
  every id: LineId { not is_left_on(layer, id, nearer, name) }
}

spec fn is_left_on(layer: Layer, id: LineId, nearer: [Layer], name: [Text]) -> Bool {
  file = layer.file
  file.holds(layer.id, id)
    and file.lines[id].words.starts_with(name)
    and not file.lines[id].is_negation
    and file.lines[id].children.is_empty()
    and every each in nearer { not is_covered(each, file.lines[id].words) }
}

spec fn is_covered(layer: Layer, words: [Text]) -> Bool {
  any no: LineId {
    layer.file.holds(layer.id, no)
      and layer.file.lines[no].is_negation
      and words.starts_with(layer.file.lines[no].words)
  }
}

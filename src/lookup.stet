// Finds a setting in a section of a configuration, or wherever it's inherited from.
part lookup_vlans

import ./config { Config, Line, LineId }
import ./defaults { Defaults }
import ./pattern { Pattern }
import ./precedence { Mention, Resolution }
import ./vlan_lists { Entry }
import ./vlan_set { Vlan, VlanSet }

// A section of a device's configuration, with the defaults that stand behind it.
pub data Section { config: read Config, defaults: read Defaults, id: LineId }

// A line in either of a section's two files.
pub data Citation { is_default: Bool, id: LineId }

pub fn Section.find(self, pattern: Pattern) -> Resolution {
  spec enclosing = @config.outward_from(@id)[1..]
  spec is_own = not is_silent(@config, @id, pattern, with_headings: true)
  spec is_enclosed = any id in enclosing { not is_silent(@config, id, pattern, false) }

  // The nearest section that has a line about the setting decides, with all of its lines.
  claim match result.origin {
    :own => is_own and is_whole(result.mention, @config, @id, pattern, with_headings: true)
    :enclosing => not is_own and is_from_nearest(result.mention, @config, enclosing, pattern)
    :defaults => not is_own
      and not is_enclosed
      and is_from_nearest(result.mention, @defaults.config, @default_sections(), pattern)
    :nowhere => not is_own
      and not is_enclosed
      and result.mention.is_silent()
      and every id in @default_sections() { is_silent(@defaults.config, id, pattern, false) }
  }

  // The harm: the defaults have no say in a setting that begins with the words of a "no" line, if
  // that's in its section or in any around it.
  claim every section in @config.outward_from(@id) {
    every no: LineId {
      if @config.holds(section, no)
          and @config.lines[no].is_negation
          and pattern.begins_with(@config.lines[no].words) {
        result.origin is :own | :enclosing
      }
    }
  }

  // No section is searched once one has decided, since the top level can be very large.
  claim before mention(_, _, _, _) {
    every mention(_, _, _, _) returned earlier { earlier.is_silent() }
  }

  // Only settings are inherited. A heading belongs to the section that it's written in.
  own = mention(@config, @id, pattern, with_headings: true)
  var outer = Mention {}, default = Mention {}
  if own.is_silent() {
    outer = nearest_mention(@config, @config.outward_from(@id)[1..], pattern)
    if outer.is_silent() {
      default = nearest_mention(@defaults.config, @default_sections(), pattern)
    }
  }

  precedence.resolve(own, outer, default)
}

// Returns the lines that gave a setting its state.
pub fn citations(resolution: Resolution) -> List<Citation> {
  resolution.lines().map(id => Citation { is_default: resolution.origin is :defaults, id })
}

pub fn Section.file_of(self, citation: Citation) -> read Config {
  if citation.is_default { @defaults.config } else { @config }
}

pub fn Section.line(self, citation: Citation) -> read Line {
  from self

  @file_of(citation).lines[citation.id]
}

// Splits what a wildcard found into one setting for each name, which is a line's first `size`
// words. It returns those that are on, or else those that are off, in the order of the file.
pub fn Section.split_by_name(
  self,
  found: Resolution,
  size: Size,
  wants_off: Bool,
) -> Map<List<Text>, Resolution> {
  var settings = Map<List<Text>, Resolution>()
  for id in (found.mention.on + found.mention.off).sorted() {
    line = @line(Citation { is_default: found.origin is :defaults, id })
    if line.words.size < size { continue }  // A broad "no" line has no name for the wildcard.

    edit setting = settings.get_or_insert(copy line.words[..size], Resolution {
      origin: found.origin,
      mention: Mention {},
    })

    if line.is_negation { setting.mention.off.push(id) } else { setting.mention.on.push(id) }
  }

  settings.retain((_, setting) => setting.is_off() == wants_off)
  settings
}

// Returns each name that a wildcard matches among the default settings that apply, in the order of
// their file.
pub fn Section.default_names(self, pattern: Pattern) -> Set<List<Text>> {
  spec lines = @defaults.config.lines
  claim every id in @default_lines(pattern) { result.has(lines[id].words[..pattern.words.size]) }

  var names = Set<List<Text>>()
  for id in @default_lines(pattern) {
    _ = names.add(copy @defaults.config.lines[id].words[..pattern.words.size])
  }

  names
}

fn Section.default_lines(self, pattern: Pattern) -> List<LineId> {
  spec lines = @defaults.config.lines
  claim every id in result { Int(id) < lines.size and pattern.matches(lines[id].words) }
  claim every section in @default_sections() {
    every id: LineId {
      if @defaults.config.holds(section, id)
          and lines[id].children.is_empty()
          and pattern.matches(lines[id].words) {
        result.has(id)
      }
    }
  }

  file = @defaults.config
  var ids = List<LineId>()
  for at, section in @default_sections() {
    invariant every i in 0..at {
      every id: LineId {
        if is_about(file, @default_sections()[i], id, pattern) { ids.has(id) }
      }
    }

    ids.append(lines_about(file, section, pattern))
  }

  ids.retain(id => pattern.matches(file.lines[id].words) and not file.lines[id].is_heading())
  ids.sort()
  ids
}

fn Section.default_sections(self) -> List<LineId> { @defaults.sections_for(@config.headings(@id)) }

// True if a line is in a section, and sets a setting or turns it off.
spec fn is_about(config: Config, section: LineId, id: LineId, pattern: Pattern) -> Bool {
  config.holds(section, id) and pattern.is_about(config.lines[id])
}

// True if a mention has every line in a section that's about a setting, and no others.
spec fn is_whole(
  found: Mention,
  config: Config,
  section: LineId,
  pattern: Pattern,
  with_headings: Bool,
) -> Bool {
  every id: LineId {
    found.off.has(id) == (is_about(config, section, id, pattern) and config.lines[id].is_negation)
      and found.on.has(id)
        == (is_about(config, section, id, pattern)
          and not config.lines[id].is_negation
          and (with_headings or config.lines[id].children.is_empty()))
  }
}

spec fn is_silent(config: Config, section: LineId, pattern: Pattern, with_headings: Bool) -> Bool {
  every id: LineId {
    if is_about(config, section, id, pattern) {
      not with_headings
        and not config.lines[id].is_negation
        and not config.lines[id].children.is_empty()
    }
  }
}

spec fn is_from_nearest(
  found: Mention,
  config: Config,
  sections: [LineId],
  pattern: Pattern,
) -> Bool {
  any i in 0..sections.size {
    not is_silent(config, sections[i], pattern, false)
      and is_whole(found, config, sections[i], pattern, false)
      and every j in 0..i { is_silent(config, sections[j], pattern, false) }
  }
}

// Returns what's said by the first of some sections to say anything.
fn nearest_mention(config: Config, sections: [LineId], pattern: Pattern) -> Mention {
  claim result.is_silent() == every id in sections { is_silent(config, id, pattern, false) }
  claim result.is_silent() or is_from_nearest(result, config, sections, pattern)

  for section in sections {
    found = mention(config, section, pattern)
    if not found.is_silent() { return found }
  }

  Mention {}
}

fn mention(
  config: Config,
  section: LineId,
  pattern: Pattern,
  with_headings: Bool = false,
) -> Mention {
  claim is_whole(result, config, section, pattern, with_headings)
  claim result.is_silent() == is_silent(config, section, pattern, with_headings)

  lines = lines_about(config, section, pattern)
  Mention {
    on: lines.filter(id => {
      line = config.lines[id]
      not line.is_negation and (with_headings or not line.is_heading())
    }),
    off: lines.filter(id => config.lines[id].is_negation),
  }
}

// Returns them in the order of the file.
fn lines_about(config: Config, section: LineId, pattern: Pattern) -> List<LineId> {
  claim every id: LineId { result.has(id) == is_about(config, section, id, pattern) }

  var lines = candidates(config, section, pattern.literal_start())
  lines.retain(id => pattern.is_mentioned_by(config.lines[id]))
  lines.sort()
  lines
}

// Returns the lines that begin with some words, and the shorter ones that those words begin with.
fn candidates(config: Config, section: LineId, start: [Text]) -> List<LineId> {
  claim every id in result { config.holds(section, id) }
  claim every id: LineId {
    if config.holds(section, id)
        and config.lines[id].words.size > 0
        and is_alike(config.lines[id].words, start) {
      result.has(id)
    }
  }

  var found = copy config.starting_with(section, start)
  for size in 1..start.size {
    invariant every id in found { config.holds(section, id) }
    invariant every id: LineId {
      if config.holds(section, id) and is_alike(config.lines[id].words, start) {
        found.has(id)
          or not 0 < config.lines[id].words.size
          or size <= config.lines[id].words.size < start.size
      }
    }

    found.extend(config.spelled(section, start[..size]))
  }

  found
}

spec fn is_alike(a: [Text], b: [Text]) -> Bool {
  every i in 0..min(a.size, b.size) { a[i] == b[i] }
}

// A second line that leaves a lookup with no answer.
pub type Doubt =
  | rival(Citation)    // a nearer one that may replace the line that was found
  | remnant(Citation)  // a farther one that the "no" lines that were found leave on
  | beside(Citation)   // a "no" line beside the section's own line, that may turn the setting off

pub fn Section.doubt(self, pattern: Pattern, resolution: Resolution) -> Doubt? {
  claim if @remnant(pattern, resolution) is not none { result is not none }

  if @rival(pattern, resolution) is some(line) { return :rival(line) }
  :remnant(try @remnant(pattern, resolution))
}

// Returns the first "no" line beside this section's own line that goes on to a setting inside it,
// as `no neighbor a bfd` does beside `neighbor a remote-as 1`. The section was reached by a name,
// and the "no" line may begin with that, or with all the line's words.
pub fn Section.negation_beside(self, name: [Text], pattern: Pattern) -> Citation? {
  line = @config.lines[@id]
  parent = try line.parent

  // Every step of a path comes here, so the usual cases have to be quick.
  if not @config.lines[parent].has_negations { return none }
  if @config.starting_with(parent, name).size <= 1 { return none }

  off = negations_after(@config, parent, name, pattern)
    + negations_after(@config, parent, line.words, pattern)
  Citation { is_default: false, id: try with_repeats(@config, Mention { off }).first() }
}

// Returns the "no" lines that begin with some words, and go on with more that are about a setting.
fn negations_after(
  config: Config,
  section: LineId,
  start: [Text],
  pattern: Pattern,
) -> List<LineId> {
  mention(config, section, pattern.after(start)).off
    .filter(id => config.lines[id].words.size > start.size)
}

// Returns the headings of the sections that a setting is looked for in, nearest first.
fn Section.searched(self) -> List<Citation> {
  @config.outward_from(@id).map(id => Citation { is_default: false, id })
    + @default_sections().map(id => Citation { is_default: true, id })
}

// Returns the nearest line that may replace an inherited one, though the pattern doesn't match it.
// Such a line has one or more words in place of the inherited line's last. Say that the pattern is
// `speed auto`, which is a default, and the port has `speed forced 100gfull`. That looks just like
// `lldp run` beside `lldp timer 30`, where both hold. An exact pattern says that its words are all
// the setting's name, so nothing rivals it.
fn Section.rival(self, pattern: Pattern, resolution: Resolution) -> Citation? {
  size = pattern.words.size
  if resolution.state() is not :inherited or not resolution.is_on() { return none }
  if pattern.is_exact or size < 2 { return none }

  whole_matches = citations(resolution).filter(each => @line(each).words.size == size)
  for nearer in @searched() {
    file = @file_of(nearer)
    for inherited in whole_matches {
      // The inherited lines are all in one section, and the search ends there.
      line = @line(inherited)
      if nearer.is_default == inherited.is_default and line.parent == nearer.id { return none }
      for id in file.starting_with(nearer.id, line.words[..size - 1]) {
        other = file.lines[id]
        if other.words.size >= size and not other.is_negation and not other.is_heading() {
          return Citation { ..nearer, id }
        }
      }
    }
  }

  none
}

// If a name is only off because of "no" lines that are longer than it, returns a line that they
// leave on, as `no ip routing vrf red` leaves a default `ip routing`.
fn Section.remnant(self, pattern: Pattern, resolution: Resolution) -> Citation? {
  claim (result is not none)
    == (resolution.is_off()
      and (every word in pattern.words { not word.is_wild() })
      and (every no in citations(resolution) { @line(no).words.size > pattern.words.size })
      and not @is_all_off(@searched(), pattern.literal_start()))

  if not resolution.is_off() or pattern.words.any(word => word.is_wild()) { return none }
  if citations(resolution).any(no => @line(no).words.size <= pattern.words.size) { return none }

  @first_left_on(@searched(), pattern.literal_start())
}

// Returns the first setting that begins with a name, and that no nearer "no" line covers, from the
// nearest section that has one.
fn Section.first_left_on(self, sections: [Citation], name: [Text]) -> Citation? {
  claim (result is none) == @is_all_off(sections, name)

  for distance, section in sections {
    if @first_uncovered(section, sections[..distance], name) is some(id) {
      return Citation { ..section, id }
    }
  }

  none
}

// The lines are sorted by their words, so any of them could be the first in the file.
fn Section.first_uncovered(self, section: Citation, nearer: [Citation], name: [Text]) -> LineId? {
  claim (result is none) == @is_off_in(section, nearer, name)

  file = @file_of(section)
  var first: LineId? = none
  named = file.starting_with(section.id, name)
  for at, id in named {
    invariant if first is some(found) { @is_left_on(section, found, nearer, name) }
    invariant if first is none {
      every i in 0..at { not @is_left_on(section, named[i], nearer, name) }
    }

    line = file.lines[id]
    if line.is_negation or line.is_heading() { continue }
    if first is some(earliest) and earliest < id { continue }
    if not nearer.any(each => @turns_off(each, line.words)) { first = id }
  }

  first
}

// Returns whether some words begin with those of a "no" line in a section.
fn Section.turns_off(self, section: Citation, words: [Text]) -> Bool {
  claim result == is_covered(@file_of(section), section.id, words)

  file = @file_of(section)
  for size in 1..=words.size {
    if file.spelled(section.id, words[..size]).any(id => file.lines[id].is_negation) { return true }
  }

  false
}

// True if each setting in these sections that begins with a name is covered in a nearer one.
spec fn Section.is_all_off(self, sections: [Citation], name: [Text]) -> Bool {
  every far in 0..sections.size { @is_off_in(sections[far], sections[..far], name) }
}

spec fn Section.is_off_in(self, section: Citation, nearer: [Citation], name: [Text]) -> Bool {
  every id: LineId { not @is_left_on(section, id, nearer, name) }
}

spec fn Section.is_left_on(
  self,
  section: Citation,
  id: LineId,
  nearer: [Citation],
  name: [Text],
) -> Bool {
  file = @file_of(section)
  file.holds(section.id, id)
    and file.lines[id].words.starts_with(name)
    and not file.lines[id].is_negation
    and file.lines[id].children.is_empty()
    and every each in nearer {
      not is_covered(@file_of(each), each.id, file.lines[id].words)
    }
}

spec fn is_covered(config: Config, section: LineId, words: [Text]) -> Bool {
  any no: LineId {
    config.holds(section, no)
      and config.lines[no].is_negation
      and words.starts_with(config.lines[no].words)
  }
}

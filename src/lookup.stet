// Finds a setting in a section of a configuration, or wherever it's inherited from.
import ./config { Config, Line, LineId }
import ./defaults { Defaults }
import ./pattern { Pattern }
import ./precedence { Mention, Resolution }

// A section of a device's configuration, with the defaults that stand behind it.
pub data Section { config: read Config, defaults: read Defaults, id: LineId }

// A line in either of a section's two files.
pub data Citation { is_default: Bool, id: LineId }

pub fn Section.find(self, pattern: Pattern) -> Resolution {
  // Only settings are inherited. A heading belongs to the section that it's written in.
  precedence.resolve(
    mention(@config, @id, pattern, with_headings: true),
    @config.outward_from(@id)[1..].map(id => mention(@config, id, pattern)),
    @default_sections().map(id => mention(@defaults.config, id, pattern)),
  )
}

// Returns the lines that gave a setting its state.
pub fn citations(resolution: Resolution) -> List<Citation> {
  resolution.lines().map(id => Citation { is_default: resolution.origin is :defaults, id })
}

pub fn Section.file_of(self, citation: Citation) -> read Config {
  if citation.is_default { @defaults.config } else { @config }
}

pub fn Section.line(self, citation: Citation) -> read Line {
  from self

  @file_of(citation).lines[citation.id]
}

// Splits what a wildcard found into one setting for each name, which is a line's first `size`
// words. It returns those that are on, or else those that are off, in the order of the file.
pub fn Section.split_by_name(
  self,
  found: Resolution,
  size: Size,
  wants_off: Bool,
) -> Map<List<Text>, Resolution> {
  var settings = Map<List<Text>, Resolution>()
  for id in (found.mention.on + found.mention.off).sorted() {
    line = @line(Citation { is_default: found.origin is :defaults, id })
    if line.words.size < size { continue }  // A broad "no" line has no name for the wildcard.

    edit setting = settings.get_or_insert(copy line.words[..size], Resolution {
      origin: found.origin,
      mention: Mention {},
    })

    if line.is_negation { setting.mention.off.push(id) } else { setting.mention.on.push(id) }
  }

  settings.retain((_, setting) => setting.is_off() == wants_off)
  settings
}

fn Section.default_sections(self) -> List<LineId> { @defaults.sections_for(@config.headings(@id)) }

fn mention(
  config: Config,
  section: LineId,
  pattern: Pattern,
  with_headings: Bool = false,
) -> Mention {
  start = pattern.literal_start()
  var candidates = copy config.starting_with(section, start)

  // A shorter line counts if it's a "no".
  for size in 1..start.size { candidates.extend(config.spelled(section, start[..size])) }

  candidates.sort()
  var found = Mention {}
  for id in candidates {
    line = config.lines[id]
    if not pattern.is_mentioned_by(line) or (line.is_heading() and not with_headings) { continue }
    if line.is_negation { found.off.push(id) } else { found.on.push(id) }
  }

  found
}

// Returns the nearest line that may replace an inherited one, though the pattern doesn't match it.
// Such a line has one or more words in place of the inherited line's last. Say that the pattern is
// `speed auto`, which is a default, and the port has `speed forced 100gfull`. That looks just like
// `lldp run` beside `lldp timer 30`, where both hold. An exact pattern says that its words are all
// the setting's name, so nothing rivals it.
pub fn Section.rival(self, pattern: Pattern, resolution: Resolution) -> Citation? {
  size = pattern.words.size
  if resolution.state() is not :inherited or not resolution.is_on() { return none }
  if pattern.is_exact or size < 2 { return none }

  searched = @config.outward_from(@id).map(id => Citation { is_default: false, id })
    + @default_sections().map(id => Citation { is_default: true, id })
  whole_matches = citations(resolution).filter(each => @line(each).words.size == size)
  for nearer in searched {
    file = @file_of(nearer)
    for inherited in whole_matches {
      // The inherited lines are all in one section, and the search ends there.
      line = @line(inherited)
      if nearer.is_default == inherited.is_default and line.parent == nearer.id { return none }
      for id in file.starting_with(nearer.id, line.words[..size - 1]) {
        other = file.lines[id]
        if other.words.size >= size and not other.is_negation and not other.is_heading() {
          return Citation { ..nearer, id }
        }
      }
    }
  }

  none
}

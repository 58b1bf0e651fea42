// Finds a setting in a section of a configuration, or wherever it's inherited from.
part lookup_doubts, lookup_vlans, lookup_wildcard_vlans

import ./config { Config, Line, LineId }
import ./defaults { Defaults }
import ./layers { Citation, Layer }
import ./pattern { Pattern }
import ./precedence { Mention, Resolution }
import ./vlan_lists { Entry }
import ./vlan_set { Vlan, VlanSet }

// A section of a device's configuration, with the defaults that stand behind it.
pub data Section { config: read Config, defaults: read Defaults, id: LineId }

pub fn Section.find(self, pattern: Pattern) -> Resolution {
  spec own = Layer { file: @config, id: @id, origin: :own }
  spec enclosing =
    @config.outward_from(@id)[1..].map(id => Layer { file: @config, id, origin: :enclosing })
  spec defaults =
    @default_sections().map(id => Layer { file: @defaults.config, id, origin: :defaults })
  spec is_own = not own.is_silent(pattern)
  spec is_enclosed = any layer in enclosing { not layer.is_silent(pattern) }

  // The nearest section that has a line about the setting decides, with all of its lines.
  claim match result.origin {
    :own => is_own and own.is_whole(result.mention, pattern)
    :enclosing => not is_own and is_from_nearest(result.mention, enclosing, pattern)
    :defaults =>
      not is_own and not is_enclosed and is_from_nearest(result.mention, defaults, pattern)
    :nowhere => not is_own
      and not is_enclosed
      and result.mention.is_silent()
      and every layer in defaults { layer.is_silent(pattern) }
  }

  // The harm: the defaults have no say in a setting that begins with the words of a "no" line, if
  // that's in its section or in any around it.
  claim every section in @config.outward_from(@id) {
    every no: LineId {
      if @config.holds(section, no)
          and @config.lines[no].is_negation
          and pattern.begins_with(@config.lines[no].words) {
        result.origin is :own | :enclosing
      }
    }
  }

  // No section is searched once one has decided, since the top level can be very large.
  claim before Layer.mention(_, _) {
    every Layer.mention(_, _) returned earlier { earlier.is_silent() }
  }

  here = @own_layer().mention(pattern)
  var outer = Mention {}, default = Mention {}
  if here.is_silent() {
    outer = nearest_mention(@enclosing_layers(), pattern)
    if outer.is_silent() { default = nearest_mention(@default_layers(), pattern) }
  }

  precedence.resolve(here, outer, default)
}

// Returns every layer that a setting is looked for in, nearest first.
fn Section.layers(self) -> List<Layer> {
  var all = @enclosing_layers()
  all.insert(0, @own_layer())
  all.append(@default_layers())
  all
}

fn Section.own_layer(self) -> Layer { Layer { file: @config, id: @id, origin: :own } }

fn Section.enclosing_layers(self) -> List<Layer> {
  @config.outward_from(@id)[1..].map(id => Layer { file: @config, id, origin: :enclosing })
}

fn Section.default_layers(self) -> List<Layer> {
  @default_sections().map(id => Layer { file: @defaults.config, id, origin: :defaults })
}

fn Section.default_sections(self) -> List<LineId> { @defaults.sections_for(@config.headings(@id)) }

// Returns the lines that gave a setting its state.
pub fn citations(resolution: Resolution) -> List<Citation> {
  resolution.lines().map(id => Citation { is_default: resolution.origin is :defaults, id })
}

pub fn Section.file_of(self, citation: Citation) -> read Config {
  if citation.is_default { @defaults.config } else { @config }
}

pub fn Section.line(self, citation: Citation) -> read Line {
  from self

  @file_of(citation).lines[citation.id]
}

// Splits what a wildcard found into one setting for each name, which is a line's first `size`
// words. It returns those that are on, or else those that are off, in the order of the file.
pub fn Section.split_by_name(
  self,
  found: Resolution,
  size: Size,
  wants_off: Bool,
) -> Map<List<Text>, Resolution> {
  var settings = Map<List<Text>, Resolution>()
  for id in (found.mention.on + found.mention.off).sorted() {
    line = @line(Citation { is_default: found.origin is :defaults, id })
    if line.words.size < size { continue }  // A broad "no" line has no name for the wildcard.

    edit setting = settings.get_or_insert(copy line.words[..size], Resolution {
      origin: found.origin,
      mention: Mention {},
    })

    if line.is_negation { setting.mention.off.push(id) } else { setting.mention.on.push(id) }
  }

  settings.retain((_, setting) => setting.is_off() == wants_off)
  settings
}

// Returns each name that a wildcard matches among the default settings that apply, in the order of
// their file.
pub fn Section.default_names(self, pattern: Pattern) -> Set<List<Text>> {
  spec lines = @defaults.config.lines
  claim every id in @default_lines(pattern) { result.has(lines[id].words[..pattern.words.size]) }

  var names = Set<List<Text>>()
  for id in @default_lines(pattern) {
    _ = names.add(copy @defaults.config.lines[id].words[..pattern.words.size])
  }

  names
}

fn Section.default_lines(self, pattern: Pattern) -> List<LineId> {
  spec lines = @defaults.config.lines
  claim every id in result { Int(id) < lines.size and pattern.matches(lines[id].words) }
  claim every section in @default_sections() {
    every id: LineId {
      if @defaults.config.holds(section, id)
          and lines[id].children.is_empty()
          and pattern.matches(lines[id].words) {
        result.has(id)
      }
    }
  }

  var ids = List<LineId>()
  for at, layer in @default_layers() {
    invariant every i in 0..at {
      every id: LineId {
        if @default_layers()[i].is_about(id, pattern) { ids.has(id) }
      }
    }

    ids.append(layer.lines_about(pattern))
  }

  ids.retain(id => pattern.matches(@defaults.config.lines[id].words))
  ids.sort()
  ids
}

spec fn is_from_nearest(found: Mention, layers: [Layer], pattern: Pattern) -> Bool {
  any i in 0..layers.size {
    not layers[i].is_silent(pattern)
      and layers[i].is_whole(found, pattern)
      and every j in 0..i { layers[j].is_silent(pattern) }
  }
}

// Returns what's said by the first of some layers to say anything.
fn nearest_mention(layers: [Layer], pattern: Pattern) -> Mention {
  claim result.is_silent() == every layer in layers { layer.is_silent(pattern) }
  claim result.is_silent() or is_from_nearest(result, layers, pattern)

  for layer in layers {
    found = layer.mention(pattern)
    if not found.is_silent() { return found }
  }

  Mention {}
}

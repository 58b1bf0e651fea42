// Finds what one section says about a setting. A lookup goes through several of these layers.
import ./config { Config, Line, LineId }
import ./pattern { Pattern }
import ./precedence { Mention, Origin }

// A section that a setting is looked for in: its own, an enclosing one, or one in the defaults.
// `id` is its heading in `file`.
pub data Layer { file: read Config, id: LineId, origin: Origin }

// A line of a device's configuration, or of the defaults.
pub data Citation { is_default: Bool, id: LineId }

pub fn Layer.cite(self, id: LineId) -> Citation {
  Citation { is_default: @origin is :defaults, id }
}

// Only settings and "no" lines are inherited. A heading counts just in the setting's own section.
pub fn Layer.counts(self, line: Line) -> Bool {
  @origin is :own or line.is_negation or not line.is_heading()
}

// True if a line counts in this layer, and sets a setting or turns it off.
pub spec fn Layer.is_about(self, id: LineId, pattern: Pattern) -> Bool {
  @file.holds(@id, id)
    and pattern.is_about(@file.lines[id])
    and (@origin is :own or @file.lines[id].is_negation or @file.lines[id].children.is_empty())
}

pub spec fn Layer.is_silent(self, pattern: Pattern) -> Bool {
  every id: LineId { not @is_about(id, pattern) }
}

// True if a mention has every line in this layer that's about a setting, and no others.
pub spec fn Layer.is_whole(self, found: Mention, pattern: Pattern) -> Bool {
  every id: LineId {
    found.off.has(id) == (@is_about(id, pattern) and @file.lines[id].is_negation)
      and found.on.has(id) == (@is_about(id, pattern) and not @file.lines[id].is_negation)
  }
}

pub fn Layer.mention(self, pattern: Pattern) -> Mention {
  claim @is_whole(result, pattern)
  claim result.is_silent() == @is_silent(pattern)

  var on = @lines_about(pattern)
  off = on.filter(id => @file.lines[id].is_negation)
  on.retain(id => not @file.lines[id].is_negation)
  Mention { on, off }
}

// Returns them in the order of the file.
pub fn Layer.lines_about(self, pattern: Pattern) -> List<LineId> {
  claim every id: LineId { result.has(id) == @is_about(id, pattern) }

  var lines = @candidates(pattern.literal_start())
  lines.retain(id => @counts(@file.lines[id]) and pattern.is_mentioned_by(@file.lines[id]))
  lines.sort()
  lines
}

// Returns some lines and their repeats, in the order of the file. A repeat matters for a set, since
// `add 10` undoes a `remove 10` between it and the first one.
pub fn Layer.with_repeats(self, ids: [LineId]) -> List<LineId> {
  claim result.is_sorted() and every id in ids { result.has(id) }
  claim every id in result {
    any first in ids { id == first or @file.lines[first].repeats.has(id) }
  }

  ids.flat_map(id => [id] + @file.lines[id].repeats).sorted()
}

// Returns the lines that begin with some words, and the shorter ones that those words begin with.
pub fn Layer.candidates(self, start: [Text]) -> List<LineId> {
  claim every id in result { @file.holds(@id, id) }
  claim every id: LineId {
    if @file.holds(@id, id)
        and @file.lines[id].words.size > 0
        and is_alike(@file.lines[id].words, start) {
      result.has(id)
    }
  }

  var found = copy @file.starting_with(@id, start)
  for size in 1..start.size {
    invariant every id in found { @file.holds(@id, id) }
    invariant every id: LineId {
      if @file.holds(@id, id) and is_alike(@file.lines[id].words, start) {
        found.has(id)
          or not 0 < @file.lines[id].words.size
          or size <= @file.lines[id].words.size < start.size
      }
    }

    found.extend(@file.spelled(@id, start[..size]))
  }

  found
}

spec fn is_alike(a: [Text], b: [Text]) -> Bool {
  every i in 0..min(a.size, b.size) { a[i] == b[i] }
}

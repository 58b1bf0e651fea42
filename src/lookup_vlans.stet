// Finds the lines that build a setting's set of VLANs, which may be in several sections.
part of lookup

pub data Reading {
  ended_by: Citation? = none,  // a "no" line that covers the whole setting
  lines: List<Citation> = [],  // in the order that they take effect
}

pub fn Reading.citations(self) -> List<Citation> {
  if @ended_by is some(no) { [no] + @lines } else { @lines }
}

// Reads each section's lines for a setting, going outward for as long as they're all changes.
pub fn Section.read_vlans(self, pattern: Pattern) -> Reading {
  // The nearest sections are read, the farthest of them first, up to one that has more than
  // changes.
  claim any count in 0..=@layers().size {
    result.lines == @lines_in_nearest(count, pattern)
      and (every i in 0..count - 1 { @reads_on(@read_at(i, pattern), pattern) })
      and (count == @layers().size
        or (count > 0 and not @reads_on(@read_at(count - 1, pattern), pattern)))
  }

  // The harm: no line reaches past a "no" line that covers the setting.
  claim every at, layer in @layers() {
    every no: LineId {
      if ends_reading(layer, no, pattern) {
        every line in result.lines {
          any i in 0..at + 1 {
            @read_at(i, pattern).lines.has(line) and (i < at or line.id > no)
          }
        }
      }
    }
  }

  var lines = List<Citation>()
  for distance, layer in @layers() {
    invariant lines == @lines_in_nearest(distance, pattern)
    invariant every i in 0..distance { @reads_on(@read_at(i, pattern), pattern) }
    invariant every line in lines {
      any i in 0..distance { @read_at(i, pattern).lines.has(line) }
    }

    here = read_layer(layer, pattern)
    lines = here.lines + lines
    if not @reads_on(here, pattern) { return Reading { ended_by: here.ended_by, lines } }
  }

  Reading { lines }
}

spec fn Section.read_at(self, distance: Int, pattern: Pattern) -> Reading {
  layer = @layers().get(distance) else return Reading {}
  read_layer(layer, pattern)
}

spec fn Section.lines_in_nearest(self, count: Int, pattern: Pattern) -> [Citation] {
  if count <= 0 { return [] }
  @read_at(count - 1, pattern).lines + @lines_in_nearest(count - 1, pattern)
}

spec fn ends_reading(layer: Layer, no: LineId, pattern: Pattern) -> Bool {
  layer.file.holds(layer.id, no)
    and layer.file.lines[no].is_negation
    and pattern.begins_with(layer.file.lines[no].words)
}

fn Section.reads_on(self, here: Reading, pattern: Pattern) -> Bool {
  here.ended_by is none and here.lines.all(line => @entry(line, pattern).is_change())
}

fn read_layer(layer: Layer, pattern: Pattern) -> Reading {
  claim every no: LineId {
    if ends_reading(layer, no, pattern) {
      result.ended_by is not none and every line in result.lines { line.id > no }
    }
  }

  found = layer.mention(pattern)
  last_no = found.off.filter(id => layer.file.lines[id].words.size <= pattern.words.size).max()

  var ids = layer.with_repeats(found.on + found.off)
  if last_no is some(no) { ids.retain(id => id > no) }
  Reading { ended_by: last_no.map(id => layer.cite(id)), lines: ids.map(id => layer.cite(id)) }
}

// Returns what a line that was read for a setting says.
pub fn Section.entry(self, citation: Citation, pattern: Pattern) -> Entry {
  line = @line(citation)
  if line.is_negation { return :unreadable }
  Entry.parse(line.words[pattern.words.size..].join(" "))
}

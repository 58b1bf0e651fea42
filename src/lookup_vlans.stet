// Finds the lines that build a setting's set of VLANs, which may be in several sections.
part of lookup

pub data Reading {
  ended_by: Citation? = none,  // a "no" line that covers the whole setting
  lines: List<Citation> = [],  // in the order that they take effect
}

pub fn Reading.citations(self) -> List<Citation> {
  if @ended_by is some(no) { [no] + @lines } else { @lines }
}

// Reads each section's lines for a setting, going outward for as long as they're all changes.
pub fn Section.read_vlans(self, pattern: Pattern) -> Reading {
  // The nearest sections are read, the farthest of them first, up to one that has more than
  // changes.
  claim any count in 0..=@searched().size {
    result.lines == @lines_in_nearest(count, pattern)
      and (every i in 0..count - 1 { @reads_on(@read_at(i, pattern), pattern) })
      and (count == @searched().size
        or (count > 0 and not @reads_on(@read_at(count - 1, pattern), pattern)))
  }

  // The harm: no line reaches past a "no" line that covers the setting.
  claim every at, section in @searched() {
    every no: LineId {
      if @ends_reading(section, no, pattern) {
        every line in result.lines {
          any i in 0..at + 1 {
            @read_at(i, pattern).lines.has(line) and (i < at or line.id > no)
          }
        }
      }
    }
  }

  var lines = List<Citation>()
  for distance, section in @searched() {
    invariant lines == @lines_in_nearest(distance, pattern)
    invariant every i in 0..distance { @reads_on(@read_at(i, pattern), pattern) }
    invariant every line in lines {
      any i in 0..distance { @read_at(i, pattern).lines.has(line) }
    }

    here = @read_section(section, pattern, with_headings: distance == 0)
    lines = here.lines + lines
    if not @reads_on(here, pattern) { return Reading { ended_by: here.ended_by, lines } }
  }

  Reading { lines }
}

spec fn Section.read_at(self, distance: Int, pattern: Pattern) -> Reading {
  section = @searched().get(distance) else return Reading {}
  @read_section(section, pattern, distance == 0)
}

spec fn Section.lines_in_nearest(self, count: Int, pattern: Pattern) -> [Citation] {
  if count <= 0 { return [] }
  @read_at(count - 1, pattern).lines + @lines_in_nearest(count - 1, pattern)
}

spec fn Section.ends_reading(self, section: Citation, no: LineId, pattern: Pattern) -> Bool {
  file = @file_of(section)
  file.holds(section.id, no)
    and file.lines[no].is_negation
    and pattern.begins_with(file.lines[no].words)
}

fn Section.reads_on(self, here: Reading, pattern: Pattern) -> Bool {
  here.ended_by is none and here.lines.all(line => @entry(line, pattern).is_change())
}

fn Section.read_section(self, section: Citation, pattern: Pattern, with_headings: Bool) -> Reading {
  claim every no: LineId {
    if @ends_reading(section, no, pattern) {
      result.ended_by is not none and every line in result.lines { line.id > no }
    }
  }

  file = @file_of(section)
  found = mention(file, section.id, pattern, with_headings)
  last_no = found.off.filter(id => file.lines[id].words.size <= pattern.words.size).max()

  // A repeat matters here, since `add 10` undoes a `remove 10` between it and the first one.
  var ids = (found.on + found.off).flat_map(id => [id] + file.lines[id].repeats)
  if last_no is some(no) { ids.retain(id => id > no) }
  ids.sort()
  Reading {
    ended_by: last_no.map(id => Citation { ..section, id }),
    lines: ids.map(id => Citation { ..section, id }),
  }
}

// Returns what a line that was read for a setting says.
pub fn Section.entry(self, citation: Citation, pattern: Pattern) -> Entry {
  line = @line(citation)
  if line.is_negation { return :unreadable }
  Entry.parse(line.words[pattern.words.size..].join(" "))
}

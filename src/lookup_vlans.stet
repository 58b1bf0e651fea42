// Finds the lines that build a setting's set of VLANs, which may be in several sections.
part of lookup

pub data Reading {
  ended_by: Citation? = none,  // a "no" line that covers the whole setting
  lines: List<Citation> = [],  // in the order that they take effect
}

pub fn Reading.citations(self) -> List<Citation> {
  if @ended_by is some(no) { [no] + @lines } else { @lines }
}

// Reads each section's lines for a setting, going outward for as long as they're all changes.
pub fn Section.read_vlans(self, pattern: Pattern) -> Reading {
  var lines = List<Citation>()
  for distance, section in @searched() {
    here = @read_section(section, pattern, with_headings: distance == 0)
    lines = here.lines + lines
    if not @reads_on(here, pattern) { return Reading { ended_by: here.ended_by, lines } }
  }

  Reading { lines }
}

fn Section.reads_on(self, here: Reading, pattern: Pattern) -> Bool {
  here.ended_by is none and here.lines.all(line => @entry(line, pattern).is_change())
}

fn Section.read_section(self, section: Citation, pattern: Pattern, with_headings: Bool) -> Reading {
  file = @file_of(section)
  found = mention(file, section.id, pattern, with_headings)
  last_no = found.off.filter(id => file.lines[id].words.size <= pattern.words.size).max()

  // A repeat matters here, since `add 10` undoes a `remove 10` between it and the first one.
  var ids = (found.on + found.off).flat_map(id => [id] + file.lines[id].repeats)
  if last_no is some(no) { ids.retain(id => id > no) }
  ids.sort()
  Reading {
    ended_by: last_no.map(id => Citation { ..section, id }),
    lines: ids.map(id => Citation { ..section, id }),
  }
}

// Returns what a line that was read for a setting says.
pub fn Section.entry(self, citation: Citation, pattern: Pattern) -> Entry {
  line = @line(citation)
  if line.is_negation { return :unreadable }
  Entry.parse(line.words[pattern.words.size..].join(" "))
}

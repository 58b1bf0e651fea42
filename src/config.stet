// Reads a configuration into a tree of lines, nested by their indentation. Lines take effect in
// order, as they would on a switch: a repeated heading reopens its section, and a "no" line removes
// the earlier lines that begin with its words.
import scan { Position }
import ./source { Mistake }

pub type LineId = index of Config.lines

pub data Line {
  words: List<Text>,  // without a leading "no"
  is_negation: Bool,
  position: Position,
  parent: LineId?,
  children: List<LineId> = [],  // those still in effect, sorted by their words
  repeats: List<LineId> = [],   // the other lines with its words that it stands for
  removed: List<LineId> = [],   // the settings that it's the last "no" line to cover
  has_negations: Bool = false,  // a "no" line is directly under it
}

// The first line has no words, and stands for the top level of the file.
pub type Config { pub readonly file: Text, pub readonly lines: List<Line> }
  // Lookups search a section's lines by halves, and would miss one that's out of order.
  claim every line in @lines { are_sorted(@lines, line.children) }
  claim every line in @lines {
    if line.is_negation { line.words.size > 0 }
  }

spec fn are_sorted(lines: [Line], ids: [LineId]) -> Bool {
  (every id in ids { Int(id) < lines.size }) and every j in 0..ids.size {
    every i in 0..j { lines[Int(ids[i])].words <= lines[Int(ids[j])].words }
  }
}

// True if a line is in effect directly under a heading.
pub spec fn Config.holds(self, section: LineId, id: LineId) -> Bool {
  Int(section) < @lines.size and Int(id) < @lines.size and @lines[section].children.has(id)
}

const indentation = ascii_set(" \t")

pub fn Line.text(self) -> Text {
  if @is_negation { "no {@words.join(" ")}" } else { @words.join(" ") }
}

pub fn Line.is_heading(self) -> Bool { not @children.is_empty() }

pub fn Config.top(self) -> LineId { LineId.at(@lines, 0) }

// Returns a section and those that enclose it, from the section itself out to the top level.
pub fn Config.outward_from(self, section: LineId) -> List<LineId> {
  claim result.first() == section
  claim every i, id in result {
    Int(id) < @lines.size and @lines[id].parent == result.get(i + 1)
  }

  var sections: List<LineId> = [section], current = section
  while @lines[current].parent is some(parent) {
    invariant sections.first() == section and sections.last() == current

    // Each section but the last is followed by its parent.
    invariant every i in 0..sections.size - 1 {
      Int(sections[i]) < @lines.size and @lines[sections[i]].parent == sections[i + 1]
    }

    sections.push(parent)
    current = parent
  }

  sections
}

// Returns the words of the headings that lead to a section, from the top level in.
pub fn Config.headings(self, section: LineId) -> List<[Text]> {
  var headings = List<[Text]>(), current = section
  while @lines[current].parent is some(parent) {
    headings.push(@lines[current].words)
    current = parent
  }

  headings.reverse()
  headings
}

// Returns the lines in a section that begin with these words, shortest first.
pub fn Config.starting_with(self, section: LineId, words: [Text]) -> [LineId] {
  from self
  claim every id: LineId {
    result.has(id) == (@holds(section, id) and @lines[id].words.starts_with(words))
  }

  children = @lines[section].children
  rest = children[children.partition_point(id => @lines[id].words[..] < words)..]
  rest[..rest.partition_point(id => @lines[id].words.starts_with(words))]
}

// Returns the lines in a section that have just these words.
pub fn Config.spelled(self, section: LineId, words: [Text]) -> [LineId] {
  from self
  claim every id: LineId {
    result.has(id) == (@holds(section, id) and @lines[id].words == words)
  }

  children = @lines[section].children
  rest = children[children.partition_point(id => @lines[id].words[..] < words)..]
  rest[..rest.partition_point(id => @lines[id].words[..] <= words)]
}

pub fn empty(file: Str) -> Config {
  position = Position { line: 1, column: 1 }
  Config { file, lines: [Line { words: [], is_negation: false, position, parent: none }] }
}

// For each line, those that are nested under it and aren't settled yet, in the order of the file.
type Nested = List<List<LineId>>

// What a file's headings are.
pub type Headings =
  | settings  // like any other line, so a "no" removes one
  | scopes    // only places for the lines under them, apart from any setting with the same words

pub fn parse(file: Str, text: Str, headings: Headings = :settings) -> Config {
  var config = empty(file)
  var nested: Nested = [[]]
  var open = List<(Str, LineId)>()  // the lines that the next could nest under, with their indents
  for index, row in text.lines() {
    content = row.trim_start_chars(indentation)
    indent = row.first_bytes(row.size - content.size)
    position = Position { line: index + 1, column: indent.size + 1 }
    check_spacing(content, position)
    if content.is_blank() or content.starts_with("!") or content.starts_with("#") { continue }

    while open.last() is some((outer, _)) and not source.is_nested(indent, outer, position) {
      _ = open.pop()
    }

    parent = if open.last() is some((_, id)) { id } else { config.top() }
    id = config.add(parent, content, position)
    nested.push([])
    nested[Int(parent)].push(id)
    open.push((indent, id))
  }

  // A heading comes before its lines, so it's merged with its repeats before they're settled.
  for index in 0..config.lines.size {
    config.settle(LineId.at(config.lines, index), edit nested, headings)
  }

  config
}

// Refuses spacing that looks like an indent, but would hide a setting from rules.
fn check_spacing(content: Str, position: Position) {
  if not content.is_blank() and content.first_chars(1).char_list().any(c => c.is_space()) {
    fail Mistake { position, message: "indent with ordinary spaces or tabs" }
  }
}

fn Config.add(edit self, parent: LineId, content: Str, position: Position) -> LineId {
  if @lines[parent].is_negation {
    fail Mistake { position, message: "this is nested under a \"no\" line, which has no settings" }
  }

  var words: List<Text> = content.words().map(word => copy word)
  is_negation = words[0] == "no"
  if is_negation { _ = words.remove(0) }
  if words.is_empty() {
    fail Mistake { position, message: "expected a setting after \"no\"" }
  }

  @lines.push(Line { words, is_negation, position, parent })
  LineId.at(@lines, @lines.size - 1)
}

// Sorts a section's lines, drops those that a later "no" removes, and merges repeated ones.
fn Config.settle(edit self, section: LineId, edit nested: Nested, headings: Headings) {
  var settings = List<LineId>(), scopes = List<LineId>()
  for id in replace(edit nested[Int(section)], []) {
    is_scope = headings is :scopes and not nested[Int(id)].is_empty()
    if is_scope { scopes.push(id) } else { settings.push(id) }
  }

  var merges = List<(LineId, LineId)>(), removals = List<(LineId, LineId)>()
  var kept = @in_effect(@sorted(settings), edit merges, edit removals)
  kept.append(@in_effect(@sorted(scopes), edit merges, edit removals))
  @lines[section].has_negations = kept.any(id => @lines[id].is_negation)
  @lines[section].children = @sorted(kept)
  for (setting, no) in removals { @lines[no].removed.push(setting) }
  for (repeat, original) in merges {
    @lines[original].repeats.push(repeat)
    @move_children(repeat, original, edit nested)
  }
}

fn Config.sorted(self, take ids: List<LineId>) -> List<LineId> {
  require ids.all(id => Int(id) < @lines.size)
  claim are_sorted(@lines, result) and is_permutation(result, old ids)

  ids.sort_with((a, b) => @lines[a].words < @lines[b].words)
  ids
}

// Returns the lines that stay. Each that only repeats one of them is paired with it in `merges`,
// and each that a "no" line removes is paired with that in `removals`.
fn Config.in_effect(
  self,
  ids: [LineId],
  edit merges: List<(LineId, LineId)>,
  edit removals: List<(LineId, LineId)>,
) -> List<LineId> {
  proved require are_sorted(@lines, ids)
  claim are_sorted(@lines, result)

  // A "no" line is only ever dropped for another with the same words.
  claim every id in ids {
    if @lines[id].is_negation { @has_negation(result, @lines[id].words) }
  }

  var kept = List<LineId>()
  var negations = List<LineId>()  // the "no" lines whose words begin the current line
  var start = 0
  while start < ids.size {
    // What's kept is in order, and comes before all that's left.
    invariant 0 <= start <= ids.size and are_sorted(@lines, kept)
    invariant start == ids.size or every id in kept { @lines[id].words <= @lines[ids[start]].words }

    // Each "no" line so far has been kept, or another with its words has.
    invariant every i in 0..start {
      if @lines[ids[i]].is_negation { @has_negation(kept, @lines[ids[i]].words) }
    }

    words = @lines[ids[start]].words
    rest = ids[start..]
    repeats = rest[..rest.find_where(id => @lines[id].words != words) else rest.size]
    start += repeats.size

    negations.retain(id => words.starts_with(@lines[id].words))
    if repeats.last_where(id => @lines[id].is_negation) is some(negation) {
      negations.push(negation)
      kept.push(negation)
      for repeat in repeats {
        if @lines[repeat].is_negation and repeat != negation { merges.push((repeat, negation)) }
      }
    }

    // Ids are in the order of the file.
    if negations.max() is some(no) {
      for id in repeats {
        if not @lines[id].is_negation and id < no { removals.push((id, no)) }
      }
    }

    live = repeats.filter(id => not @lines[id].is_negation and negations.all(no => no < id))
    [original, ..] = live else continue
    kept.push(original)
    for repeat in live[1..] { merges.push((repeat, original)) }
  }

  kept
}

spec fn Config.has_negation(self, ids: [LineId], words: [Text]) -> Bool {
  any id in ids {
    Int(id) < @lines.size and @lines[id].is_negation and @lines[id].words == words
  }
}

fn Config.move_children(edit self, repeat: LineId, original: LineId, edit nested: Nested) {
  for child in replace(edit nested[Int(repeat)], []) {
    @lines[child].parent = original
    nested[Int(original)].push(child)
  }
}

// Writes the report. Each citation begins with FILE:LINE:COLUMN, which editors can jump to.
import printf
import scan { LineIndex }
import ./config { Config, LineId }
import ./layers { Citation }
import ./lookup
import ./network { Network, Place, Setting }
import ./outcome { Fact, Failure, Note, Outcome, Verdict }
import ./precedence { Resolution }
import ./syntax { Rule }
import ./tokens { Span }

// The lines behind each setting that a failure read as a set of VLANs.
type LinesRead = Map<Setting, List<Citation>>

pub type Report { rules_file: Str, rules_text: Str, rules_index: LineIndex, network: read Network }

pub fn Report.new(rules_file: Str, rules_text: Str, network: Network) -> Report {
  Report { rules_file, rules_text, rules_index: LineIndex(rules_text), network }
}

// Every line goes through here, so that no file can send control codes to the terminal.
fn line_of(indent: Int, text: Str) -> Text {
  "{" ".repeat(indent)}{printf.replace_control_chars(text)}\n"
}

fn add_line(edit output: Text, indent: Int, text: Str) { output.add(line_of(indent, text)) }

pub fn Report.rule(self, rule: Rule, outcome: Outcome) -> Text {
  // No failure or note is left out.
  claim every failure in outcome.failures { result.contains(@failure(failure)) }
  claim every span, note in outcome.notes { result.contains(line_of(2, @note(span, note))) }

  var tally = outcome.checks.with_noun("check", "checks")
  if not outcome.failures.is_empty() {
    tally += ", {outcome.failures.size.with_noun("failure", "failures")}"
  }

  heading = line_of(0, "{outcome.verdict().label}  {rule.title} ({tally})")
  var output = heading + @notes(outcome.notes)
  @add_failures(edit output, outcome.failures)
  output
}

fn Report.notes(self, notes: Map<Span, Note>) -> Text {
  claim every span, note in notes { result.contains(line_of(2, @note(span, note))) }

  var output = ""
  for span, note in notes { output.add(line_of(2, @note(span, note))) }
  output
}

fn Report.add_failures(self, edit output: Text, failures: [Failure]) {
  claim output.starts_with(old output)
  claim every failure in failures { output.contains(@failure(failure)) }

  for at, failure in failures {
    invariant every i in 0..at { output.contains(@failure(failures[i])) }

    add_text(edit output, @failure(failure))
  }

  if not failures.is_empty() { add_text(edit output, "\n") }
}

fn add_text(edit output: Text, text: Str) {
  claim output == old output + text and output.contains(text)
  claim every part: Text {
    if (old output).contains(part) { output.contains(part) }
  }

  output.add(text)
}

pub fn Report.summary(self, verdicts: [Verdict]) -> Text {
  counts = Verdict.all
    .filter(verdict => verdicts.has(verdict))
    .map(verdict => { "{verdicts.count(other => other == verdict)} {verdict.name}" })
  devices = @network.devices.size.with_noun("device", "devices")
  "{verdicts.size.with_noun("rule", "rules")} on {devices}: {counts.join(", ")}\n"
}

fn Report.position_of(self, span: Span) -> Text {
  position = @rules_index.position(span.start)
  "{@rules_file}:{position.line}:{position.column}"
}

fn Report.note(self, span: Span, note: Note) -> Text {
  remark = match note.first_place {
    some(place) if note.times == 1 => " in {place}"
    some(place) => " in {place}, and in {(note.times - 1).with_noun("other place", "other places")}"
    none => if note.times == 1 { "" } else { ", {note.times} times" }
  }

  "{@position_of(span)}: note: {note.message}{remark}"
}

fn Report.failure(self, failure: Failure) -> Text {
  claim result.contains(line_of(2, @headline(failure)))

  var output = "\n"
  add_line(edit output, 2, @headline(failure))
  @add_excerpt(edit output, failure.span)

  // A `let` may have found a setting long before it's read as a set.
  var lines_read: LinesRead = Map()
  for fact in failure.facts {
    if fact.finding is :lines_read(setting, lines) { lines_read[setting] = lines }
  }

  // The same path may be written twice, as in a filter and then in the assertion.
  var shown = Set<Text>()
  for fact in failure.facts {
    var entry = ""
    @add_fact(edit entry, fact, lines_read)
    if shown.add(entry) { output.add(entry) }
  }

  output
}

fn Report.headline(self, failure: Failure) -> Text {
  "{@position_of(failure.span)}: {failure.message}"
}

// Quotes each line of the rule that the span touches, and underlines the span.
fn Report.add_excerpt(self, edit output: Text, span: Span) {
  var start = if @rules_text[..span.start].find_last('\n') is some(at) { at + 1 } else { 0 }
  while start < span.end {
    row = @rules_text[start..].cut('\n').0
    shown = row.trim()
    shown_start = start + row.size - row.trim_start().size
    first = max(span.start, shown_start)
    last = min(span.end, shown_start + shown.size)
    if first < last {
      margin = " ".repeat(@rules_text[shown_start..first].char_count())
      add_line(edit output, 4, "| {shown.replace("\t", " ")}")
      add_line(edit output, 4, "| {margin}{"^".repeat(@rules_text[first..last].char_count())}")
    }

    start += row.size + 1
  }
}

fn Report.add_fact(self, edit output: Text, fact: Fact, lines_read: LinesRead) {
  label = @rules_text[fact.span.start..fact.span.end].words().list().join(" ")
  match fact.finding {
    :meaning(:place(place)) => @add_place(edit output, label, place, lines_read)
    :meaning(:value(value)) => add_line(edit output, 4, "{label}: {value.describe()}")
    :lines_read(_, _) => {}  // They're shown under their setting.
    :mismatch(only_left, only_right) => {
      left = if only_left is some(set) { "only on the left: {set.text()}; " } else { "" }
      add_line(edit output, 4, "{label}: {left}only on the right: {only_right.text()}")
    }
  }
}

fn Report.add_place(self, edit output: Text, label: Str, place: Place, lines_read: LinesRead) {
  subject = "{label}: {@network.describe(place)}"
  match place {
    :device(id) => add_line(edit output, 4, "{subject}, in {@network.devices[id].config.file}")
    :unknown_device(_) => add_line(edit output, 4, "{subject} has no configuration")
    :setting(setting) => {
      add_line(edit output, 4, "{subject} is {describe_state(setting.resolution)}")
      lines = lines_read.get(setting) else lookup.citations(setting.resolution)
      @add_citations(edit output, setting, lines)
    }
  }
}

fn describe_state(resolution: Resolution) -> Text {
  switched_off = if resolution.is_off() { ", and turned off" } else { "" }
  match resolution.origin {
    :own | :nowhere => resolution.state().name
    :enclosing => "inherited from an enclosing section{switched_off}"
    :defaults => "inherited from the defaults{switched_off}"
  }
}

// A setting that isn't in its section is cited by that section, and then by where it came from.
fn Report.add_citations(self, edit output: Text, setting: Setting, lines: [Citation]) {
  section = @network.section(setting.device, setting.section)
  if setting.resolution.origin is not :own {
    add_line(edit output, 6, "{cite(section.config, section.id)}  (not set here)")
  }

  for citation in lines {
    is_own = not citation.is_default and section.line(citation).parent == section.id
    remark = if is_own { "" } else { "  (inherited from here)" }
    add_line(edit output, 6, cite(section.file_of(citation), citation.id) + remark)
  }

  (second, remark) = match setting.doubt {
    some(:rival(line)) => (line, "may replace it")
    some(:remnant(line)) => (line, "isn't turned off")
    some(:beside(line)) => (line, "may turn it off")
    none => return
  }

  add_line(edit output, 6, "{cite(section.file_of(second), second.id)}  ({remark})")
}

fn cite(config: Config, id: LineId) -> Text {
  line = config.lines[id]
  text = if id == config.top() { "the top level" } else { line.text() }
  "{config.file}:{line.position.line}:{line.position.column}: {text}"
}

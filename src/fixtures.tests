// Helpers that the tests of several modules share.
import ./config
import ./defaults
import ./interpreter
import ./network { Network }
import ./parser
import ./pattern { Glob, Pattern }
import ./report { Report }

// Reads a pattern such as `interface Eth*` or `ip routing $`.
pub fn pattern_of(text: Str) -> Pattern {
  words = text.trim_suffix("$").words().map(word => Glob.parse(word))
  Pattern { words, is_exact: text.ends_with("$") }
}

// Builds a network from pairs of a file's name and its text.
pub fn network_of(files: [(Str, Str)], default_text: Str = "") -> Network {
  var built = Network(defaults.parse("defaults.cfg", default_text))
  for (file, text) in files { built.add(config.parse(file, text)) }
  built
}

// Returns the report on one rule, without running main. Each line of `body` but the first has to be
// indented.
pub fn report_of(body: Str, files: [(Str, Str)], default_text: Str) -> Text {
  network = network_of(files, default_text)
  text = "rule \"r\"\n {body}"
  rule = parser.parse(text)[0]
  Report("rules", text, network).rule(rule, interpreter.run(rule, network))
}

// Returns the rows of a report that cite a line of a configuration or of the defaults.
pub fn cited_rows(report: Str) -> List<Str> { report.lines().filter(row => is_citation(row)) }

pub fn is_citation(row: Str) -> Bool { row.starts_with("      ") }

// Returns the FILE:LINE that such a row begins with.
pub fn file_and_line(row: Str) -> Text { row.trim().split(':').list()[..2].join(":") }

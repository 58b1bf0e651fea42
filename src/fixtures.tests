// Helpers that the tests of several modules share.
import ./config
import ./defaults
import ./network { Network }
import ./pattern { Glob, Pattern }

// Reads a pattern such as `interface Eth*` or `ip routing $`.
pub fn pattern_of(text: Str) -> Pattern {
  words = text.trim_suffix("$").words().map(word => Glob.parse(word))
  Pattern { words, is_exact: text.ends_with("$") }
}

// Builds a network from pairs of a file's name and its text.
pub fn network_of(files: [(Str, Str)], default_text: Str = "") -> Network {
  var built = Network(defaults.parse("defaults.cfg", default_text))
  for (file, text) in files { built.add(config.parse(file, text)) }
  built
}

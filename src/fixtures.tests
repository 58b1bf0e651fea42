// Helpers that the tests of several modules share.
import ./pattern { Glob, Pattern }

// Reads a pattern such as `interface Eth*` or `ip routing $`.
pub fn pattern_of(text: Str) -> Pattern {
  words = text.trim_suffix("$").words().map(word => Glob.parse(word))
  Pattern { words, is_exact: text.ends_with("$") }
}

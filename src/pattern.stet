// Patterns for the words of a line. A pattern matches every line that begins with its words.
import ./config { Line }

// A pattern for one word: the literal parts, with a wildcard between each and the next.
pub data Glob { parts: List<Text> } where parts.size > 0

// An exact pattern only matches a line that has no more words.
pub data Pattern { words: List<Glob>, is_exact: Bool = false }

// Reads text in which each star is a wildcard.
pub fn Glob.parse(text: Str) -> Glob { Glob { parts: text.split('*').map(part => copy part) } }

pub fn Glob.is_wild(self) -> Bool { @parts.size > 1 }

// Every lookup names its setting by this, and a copy is quicker than a join.
pub fn Glob.text(self) -> Text {
  if @is_wild() { @parts.join("*") } else { @parts[0] }
}

// Returns what each wildcard stands for, or none if the text doesn't match. From the left, each
// wildcard takes as little as it can.
pub fn Glob.capture(self, text: Str) -> List<Str>? {
  from text

  var rest = try text.strip_prefix(@parts[0]), captures = List<Str>()
  if not @is_wild() {
    return if rest.is_empty() { captures } else { none }
  }

  rest = try rest.strip_suffix(@parts[@parts.size - 1])
  for part in @parts[1..@parts.size - 1] {
    if part.is_empty() {
      captures.push("")
      continue
    }

    (before, after) = rest.cut_text(part)
    captures.push(before)
    rest = try after
  }

  captures.push(rest)
  captures
}

pub fn Glob.matches(self, text: Str) -> Bool {
  claim if not @is_wild() { result == (text == @parts[0]) }

  @capture(text) is not none
}

pub fn Pattern.is_wild(self) -> Bool { @words.any(word => word.is_wild()) }

pub fn Pattern.text(self) -> Text { @words.map(word => word.text()).join(" ") }

// Returns one glob for all the words, in which a wildcard can match spaces too.
pub fn Pattern.joined(self) -> Glob {
  var parts = List<Text>()
  for word in @words {
    start = if parts.pop() is some(end) { "{end} " } else { "" }
    parts.push(start + word.parts[0])
    parts.extend(word.parts[1..])
  }

  Glob { parts }
}

pub spec fn Pattern.begins_with(self, words: [Text]) -> Bool {
  words.size <= @words.size and every i, word in words { @words[i].parts == [word] }
}

// Returns the pattern with a name that it matches in place of its words.
pub fn Pattern.spelled_as(self, name: [Text]) -> Pattern {
  Pattern { words: name.map(word => Glob { parts: [word] }), is_exact: @is_exact }
}

// Returns the pattern with some literal words in front of it.
pub fn Pattern.after(self, start: [Text]) -> Pattern {
  Pattern { words: @spelled_as(start).words + @words, is_exact: @is_exact }
}

// Returns the words before the first wildcard.
pub fn Pattern.literal_start(self) -> List<Text> {
  claim @begins_with(result)

  end = @words.find_where(word => word.is_wild()) else @words.size
  @words[..end].map(word => word.parts[0])
}

pub fn Pattern.matches(self, words: [Text]) -> Bool {
  fits = if @is_exact { words.size == @words.size } else { words.size >= @words.size }
  fits and @agrees_with(words)
}

// Returns whether the pattern would match these words if they were a line, which may be a "no".
pub fn Pattern.matches_as_line(self, words: [Text]) -> Bool {
  @matches(words) or (words is ["no", ..] and @matches(words[1..]))
}

// Returns what each wildcard stands for in words that match.
pub fn Pattern.captures(self, words: [Text]) -> List<Text> {
  var captures = List<Text>()
  for index, word in @words {
    for text in word.capture(words[index]) else panic("the words match") { captures.push(text) }
  }

  captures
}

// Returns the whole words that have wildcards in them, out of words that match.
pub fn Pattern.wild_words(self, words: [Text]) -> Text {
  var wild = List<Text>()
  for index, word in @words {
    if word.is_wild() { wild.push(words[index]) }
  }

  wild.join(" ")
}

// Returns whether a line turns this setting on or off. A "no" line can have fewer words than the
// pattern, since `no ntp` turns off `ntp server` too.
pub fn Pattern.is_mentioned_by(self, line: Line) -> Bool {
  claim result == @is_about(line)

  @matches(line.words)
    or (line.is_negation and line.words.size < @words.size and @agrees_with(line.words))
}

// The same, for claims. A line that's longer than the pattern has a value, unless the pattern is
// exact, and a line that's shorter only counts if it's a "no".
pub spec fn Pattern.is_about(self, line: Line) -> Bool {
  (line.words.size <= @words.size or not @is_exact)
    and (line.words.size >= @words.size or line.is_negation)
    and every i in 0..min(@words.size, line.words.size) { @words[i].matches(line.words[i]) }
}

// Compares the words that both the pattern and the line have.
fn Pattern.agrees_with(self, words: [Text]) -> Bool {
  claim result == every i in 0..min(@words.size, words.size) { @words[i].matches(words[i]) }

  for index, word in words.first_items(@words.size) {
    if not @words[index].matches(word) { return false }
  }

  true
}

// Builds a pattern from left to right. Only `add_wildcard` adds a wildcard, so text that comes from
// a configuration is always literal.
pub type Builder { words: List<Glob> = [], parts: List<Text> = [], part: Text = "" }

pub fn Builder.new() -> Builder { Builder {} }

pub fn Builder.add_char(edit self, character: Char) {
  if character is ' ' | '\t' { @end_word() } else { @part.push_char(character) }
}

pub fn Builder.add_wildcard(edit self) { @parts.push(replace(edit @part, "")) }

pub fn Builder.finish(edit self, is_exact: Bool) -> Pattern {
  @end_word()
  Pattern { words: replace(edit @words, []), is_exact }
}

fn Builder.end_word(edit self) {
  if @parts.is_empty() and @part.is_empty() { return }
  @parts.push(replace(edit @part, ""))
  @words.push(Glob { parts: replace(edit @parts, []) })
}

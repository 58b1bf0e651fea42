// Reads the tokens of a rules file. A statement ends with its line, unless a parenthesis is open.
import scan
import ./source { Mistake }

// A part of the rules file, as byte offsets.
pub data Span { start: Size, end: Size }

pub type Tokens {
  input: scan.Scanner,
  last_end: Size = 0,  // where the latest token ended
  open_parentheses: Int = 0,
}

const blanks = ascii_set(" \t\r")
const name_bytes = ascii_set_where(c => c.is_letter() or c.is_digit() or c == '_')

pub fn Tokens.new(text: Str) -> Tokens { Tokens { input: scan.new(text) } }

pub fn Tokens.mistake_at(self, offset: Size, message: Str) -> Mistake {
  Mistake { position: scan.position(@input.text, offset), message }
}

pub fn Tokens.mistake(edit self, message: Str) -> Mistake {
  offset = @start()
  @mistake_at(offset, message)
}

// Skips spaces and comments, and returns where the next token starts.
pub fn Tokens.start(edit self) -> Size {
  loop {
    @input.skip_while(blanks)
    if @input.eat("#") { _ = @input.eat_until('\n') }
    if @open_parentheses == 0 or not @input.eat("\n") { return @input.offset() }
  }
}

pub fn Tokens.span_from(self, start: Size) -> Span { Span { start, end: @last_end } }

pub fn Tokens.is_next(edit self, symbol: Str) -> Bool {
  _ = @start()
  @input.rest.starts_with(symbol)
}

// Consumes a symbol or a whole keyword if it comes next, and returns whether it did.
pub fn Tokens.eat(edit self, token: Str) -> Bool {
  if not @is_next(token) { return false }
  is_cut_short = name_bytes.has(token[0]) and @input.rest.bytes.skip(0, name_bytes) > token.size
  if is_cut_short { return false }

  if token == "(" { @open_parentheses += 1 }
  if token == ")" { @open_parentheses -= 1 }
  @eat_here(token)
}

// Consumes a word and an opening parenthesis if both come next. The word alone may be a name.
pub fn Tokens.eat_call(edit self, word: Str) -> Bool {
  var ahead = self
  if not (ahead.eat(word) and ahead.eat("(")) { return false }
  self = ahead
  true
}

pub fn Tokens.demand(edit self, token: Str) {
  if not @eat(token) { fail @mistake("expected \"{token}\"") }
}

// Like `eat`, but it skips nothing. It's for the inside of brackets, where spaces matter.
pub fn Tokens.eat_here(edit self, text: Str) -> Bool {
  if not @input.eat(text) { return false }
  @last_end = @input.offset()
  true
}

// Consumes one character, or returns none at the end of the line.
pub fn Tokens.char_here(edit self) -> Char? {
  if @input.peek() is none or @input.peek() is some('\r' | '\n') { return none }
  @input.next()
}

pub fn Tokens.offset(self) -> Size { @input.offset() }

// Consumes a run of letters, digits and underscores, which may be empty.
pub fn Tokens.word(edit self) -> Text {
  _ = @start()
  word = @input.eat_while(name_bytes)
  @last_end = @input.offset()
  word
}

// Consumes a whole number if one comes next.
pub fn Tokens.number(edit self) -> Int? {
  start = @start()
  if not (try @input.rest.trim_prefix("-").get(0)).is_digit() { return none }

  _ = @input.eat("-")
  _ = @word()
  number = @input.text_since(start).to_int()
  if number is none or @input.peek() is some('.' | '/') {
    fail @mistake_at(start, "this isn't a whole number of at most 64 bits, so put it in quotes")
  }

  number
}

// Consumes text in double quotes, in which a backslash escapes a quote or another backslash.
pub fn Tokens.quoted(edit self) -> Text {
  start = @start()
  if not @eat("\"") { fail @mistake("expected text in double quotes") }

  var text = ""
  while not @eat_here("\"") {
    if @eat_here("\\") and @input.peek() is not some('"' | '\\') {
      fail @mistake_at(@offset() - 1, "a backslash here has to come before a quote or a backslash")
    }

    text.push_char(@char_here() else fail @mistake_at(start, "this quote is never closed"))
  }

  text
}

pub fn Tokens.end_line(edit self) {
  _ = @start()
  if not @input.is_at_end() and not @input.eat("\n") {
    fail @mistake("expected the end of the line")
  }
}

// Skips to the start of the next line that has a token, and returns that line's indentation.
pub fn Tokens.next_indent(edit self) -> Text? {
  loop {
    var ahead = @input
    indent = ahead.eat_while(blanks)
    if ahead.eat("#") { _ = ahead.eat_until('\n') }
    if ahead.is_at_end() { return none }
    if not ahead.eat("\n") { return indent }
    @input = ahead
  }
}

test "a keyword is a whole word, and a line goes on only inside parentheses" {
  var tokens = Tokens.new("notes (  # why\n \"a\\\"b\")\n\n # more\n  next")
  expect not tokens.eat("not") and tokens.word() == "notes"
  expect tokens.eat("(") and tokens.quoted() == "a\"b" and tokens.eat(")")
  expect not tokens.eat("next")
  tokens.end_line()
  expect tokens.next_indent() == "  " and tokens.eat("next")
  expect tokens.next_indent() is none
}

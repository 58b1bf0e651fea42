// Parses paths, and what's inside their brackets.
part of parser

fn Parser.path(edit self, take root: Root, start: Size) -> Path {
  var steps = List<Step>()
  while @tokens.is_next("[") { steps.push(@step()) }
  Path { root, steps, span: @tokens.span_from(start) }
}

fn Parser.device_step(edit self) -> Step {
  if not @tokens.is_next("[") { fail @tokens.mistake("expected a device's name in brackets") }
  @step()
}

fn Parser.step(edit self) -> Step {
  start = @tokens.start()
  @tokens.demand("[")
  if @tokens.eat_here("no ") {
    fail @tokens.mistake_at(start, "leave out \"no\", and test the setting with \"is negated\"")
  }

  var pieces = List<Piece>(), is_exact = false
  while not @tokens.eat_here("]") {
    if @tokens.eat_here("$]") {
      is_exact = true
      break
    }

    pieces.push(@piece(start))
  }

  if pieces.all(piece => piece is :space) {
    fail @tokens.mistake_at(start, "these brackets are empty")
  }

  Step { pieces, is_exact, span: @tokens.span_from(start) }
}

fn Parser.piece(edit self, bracket: Size) -> Piece {
  start = @tokens.offset()
  if @tokens.eat_here("\{") {
    inserted = @expression()
    @tokens.demand("}")
    return :insertion(inserted)
  }

  is_escaped = @tokens.eat_here("\\")
  character =
    @tokens.char_here() else fail @tokens.mistake_at(bracket, "this \"[\" is never closed")
  if character is ' ' | '\t' { return :space }
  if not is_escaped and character is '[' | '<' | '>' | '}' | '$' | '?' | '"' | '*' {
    fail @tokens.mistake_at(start, "to match a literal {character}, write \\{character}")
  }

  :character(character)
}

// Parses paths, and what's inside their brackets.
part of parser

fn Parser.path(edit self, take root: Root, start: Size) -> Path {
  var steps = List<Step>()
  while @tokens.is_next("[") { steps.push(@step()) }
  Path { root, steps, span: @tokens.span_from(start) }
}

fn Parser.device_step(edit self) -> Step {
  if not @tokens.is_next("[") { fail @tokens.mistake("expected a device's name in brackets") }
  step = @step()
  if step.wants_off {
    fail @tokens.mistake_at(step.span.start, "a device can't be turned off")
  }

  step
}

fn Parser.step(edit self) -> Step {
  start = @tokens.start()
  @tokens.demand("[")
  while @tokens.eat_here(" ") or @tokens.eat_here("\t") {}
  wants_off = @tokens.eat_here("no ") or @tokens.eat_here("no\t")

  var pieces = List<Piece>(), is_exact = false
  while not @tokens.eat_here("]") {
    if @tokens.eat_here("$]") {
      is_exact = true
      break
    }

    pieces.push(@piece(start))
  }

  if pieces.all(piece => piece is :space) {
    fail @tokens.mistake_at(start, "these brackets are empty")
  }

  step = Step { pieces, wants_off, is_exact, span: @tokens.span_from(start) }
  if wants_off and not step.is_wild() { fail @tokens.mistake_at(start, syntax.negation_advice) }

  step
}

fn Parser.piece(edit self, bracket: Size) -> Piece {
  start = @tokens.offset()
  if @tokens.eat_here("\{") {
    inserted = @expression()
    @tokens.demand("}")
    return :insertion(inserted)
  }

  if @tokens.eat_here("*") { return :wildcard(none) }
  if @tokens.eat_here("<") {
    name = @new_name()
    @tokens.demand(">")
    return :wildcard(name)
  }

  is_escaped = @tokens.eat_here("\\")
  character =
    @tokens.char_here() else fail @tokens.mistake_at(bracket, "this \"[\" is never closed")
  if character is ' ' | '\t' { return :space }
  if not is_escaped and character is '[' | '>' | '}' | '$' | '?' | '"' {
    fail @tokens.mistake_at(start, "to match a literal {character}, write \\{character}")
  }

  :character(character)
}

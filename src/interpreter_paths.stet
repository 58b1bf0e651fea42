// Follows paths to devices and settings.
part of interpreter

// A place, with the part of a path that led to it.
// `is_named` says that the part is just a name, whose facts are already on the trail.
data Found { span: Span, place: Place, is_named: Bool = false }

fn Run.cite(edit self, found: Found) {
  if not found.is_named {
    @trail.cite(Fact { span: found.span, finding: :meaning(:place(found.place)) })
  }
}

// Returns where a path leads, and adds that to the trail.
fn Run.follow(edit self, path: Path) -> Place {
  claim fails == @has_failed_since(old self)

  var found = @start_of(path)
  for step in path.steps { found = @look_inside(found, step, @pattern_for(step)) }

  @cite(found)
  found.place
}

fn Run.start_of(edit self, path: Path) -> Found {
  claim fails == @has_failed_since(old self)

  match path.root {
    :device(step) => {
      name = @pattern_for(step).text()
      Found { span: Span { ..path.span, end: step.span.end }, place: @network.find_device(name) }
    }
    :name(slot, span) => Found { span, place: @named_place(slot), is_named: true }
  }
}

fn Run.named_place(edit self, slot: Size) -> Place {
  :place(place) = @trail.use_name(slot) else panic("the parser only starts a path at a place")
  place
}

// Takes one step along a path, through brackets with no wildcard.
fn Run.look_inside(edit self, outer: Found, step: Step, pattern: Pattern) -> Found {
  answered = @network.find(outer.place, pattern) catch reason {
    fail @give_up_inside(outer, step, pattern, reason)
  }

  outer.then(step, take answered.setting)
}

fn Found.then(self, step: Step, take setting: Setting) -> Found {
  Found { span: Span { ..@span, end: step.span.end }, place: :setting(setting) }
}

// Records why a step has no answer, and cites the place that shows it.
fn Run.give_up_inside(
  edit self,
  outer: Found,
  step: Step,
  pattern: Pattern,
  reason: Unanswered,
) -> Undecided {
  match reason {
    :begins_with_no => {
      @cite(outer)
      @give_up(step.span, syntax.negation_advice)
    }
    :not_a_section(kind) => {
      @cite(outer)
      @give_up(outer.span, kind.message)
    }
    :doubted(setting, doubt) => {
      @cite(outer.then(step, setting))
      @give_up(step.span, advice_for(doubt, pattern))
    }
    :doubted_default(setting) => {
      @cite(outer.then(step, setting))
      @give_up(step.span, doubtful_default_advice)
    }
  }
}

fn advice_for(doubt: Doubt, pattern: Pattern) -> Text {
  match doubt {
    :rival(_) => rival_advice(pattern)
    :remnant(_) => "a \"no\" line turns off only a part of this, so add more words or end it with $"
    :beside(_) => beside_advice
  }
}

const doubtful_default_advice = "this wildcard matches a default that may no longer hold: "
  + "compare a value instead, or write or negate that line"

const beside_advice =
  "a \"no\" line in the enclosing section may turn this off, so join the two pairs of brackets"

fn rival_advice(pattern: Pattern) -> Text {
  name = Pattern { words: pattern.words[..pattern.words.size - 1] }
  "a nearer line may replace the inherited one: if it does, compare the value of [{name.text()}], "
    + "and if it doesn't, write [{pattern.text()} $]"
}

fn Run.pattern_for(edit self, step: Step) -> Pattern {
  claim fails == @has_failed_since(old self)

  var builder = Builder.new()
  for piece in step.pieces {
    match piece {
      :character(character) => builder.add_char(character)
      :space => builder.add_char(' ')
      :insertion(expression) => for character in @text_to_insert(expression, step.span).chars {
        builder.add_char(character)
      }
      :wildcard(_) => builder.add_wildcard()
    }
  }

  builder.finish(is_exact: step.is_exact)
}

fn Run.text_to_insert(edit self, expression: Expression, span: Span) -> Text {
  claim fails == @has_failed_since(old self)

  meaning = @evaluate(expression)
  text = @value_of(meaning).to_text() catch NoAnswer(reason) { fail @give_up(span, reason.message) }

  if text.is_blank() { fail @give_up(span, "the value in braces is empty") }
  text
}

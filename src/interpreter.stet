// Runs a rule against the network.
import ./network { Network, NotASection, Place }
import ./outcome { Fact, Failure, Meaning, Outcome }
import ./pattern { Glob, Pattern }
import ./syntax {
  Assertion, Comparison, Condition, Expression, Path, Rule, Statement, Step, Term, Test,
}
import ./tokens { Span }
import ./values { NoAnswer, Value }

// Abandons a statement that has no answer. Its failure is already in the outcome, so neither a
// `not` in the rule nor a `catch` here can turn it into a pass.
type Undecided {}

// A place, with the part of a path that led to it.
data Found { span: Span, place: Place }

type Run {
  network: read Network,
  outcome: Outcome = Outcome {},
  trail: List<Fact> = [],  // all that was read on the way to here, which a failure cites
}

pub fn run(rule: Rule, network: Network) -> Outcome {
  var running = Run { network }
  running.block(rule.body)
  take running.outcome
}

fn Run.record_failure(edit self, span: Span, message: Str) {
  @outcome.failures.push(Failure { span, message, facts: @trail })
}

fn Run.cite(edit self, found: Found) {
  @trail.push(Fact { span: found.span, meaning: :place(found.place) })
}

fn Run.give_up(edit self, span: Span, message: Str) -> Undecided {
  @record_failure(span, message)
  Undecided {}
}

fn Run.block(edit self, statements: [Statement]) {
  for statement in statements {
    trail_size = @trail.size
    match statement {
      :assertion(assertion) => @check_assertion(assertion) catch Undecided(_) {}
    }

    @trail.truncate(trail_size)
  }
}

fn Run.check_assertion(edit self, assertion: Assertion) {
  @outcome.checks += 1
  if not @holds(assertion.condition) {
    @record_failure(assertion.span, assertion.message else "this is false")
  }
}

fn Run.holds(edit self, condition: Condition) -> Bool {
  match condition {
    :test(path, wanted) => passes(@follow(path), wanted)
    :comparison(comparison) => @compare(comparison)
    :opposite(inner) => not @holds(inner)
    :conjunction(parts) => parts.all(part => @holds(part))
    :disjunction(choices) => choices.any(choice => @holds(choice))
  }
}

fn passes(place: Place, wanted: Test) -> Bool {
  match wanted {
    :written => place.state() is :written
    :negated => place.state() is :negated
    :inherited => place.state() is :inherited
    :missing => place.state() is :missing
    :on => place.is_on()
    :off => place.is_off()
  }
}

fn Run.compare(edit self, comparison: Comparison) -> Bool {
  left = @value_of(comparison.left)
  choices = comparison.right.map(expression => @value_of(expression))
  choices.any(right => values.compare(left, comparison.operator, right)) catch NoAnswer(reason) {
    fail @give_up(comparison.span, reason.message)
  }
}

fn Run.evaluate(edit self, expression: Expression) -> Meaning {
  match expression {
    :literal(value) => :value(value)
    :path(path) => :place(@follow(path))
    :sum(terms, span) => @cite_number(span, @add_up(terms, span))
  }
}

fn Run.value_of(edit self, expression: Expression) -> Value {
  match @evaluate(expression) {
    :place(place) => @network.value_of(place)
    :value(value) => value
  }
}

fn Run.cite_number(edit self, span: Span, number: Int) -> Meaning {
  meaning = Meaning.value(:number(number))
  @trail.push(Fact { span, meaning })
  meaning
}

fn Run.add_up(edit self, terms: [Term], span: Span) -> Int {
  var total = 0
  for term in terms {
    number = @value_of(term.expression).to_number() catch NoAnswer(reason) {
      fail @give_up(span, reason.message)
    }

    next = if term.is_subtracted { total.checked_sub(number) } else { total.checked_add(number) }
    total = next else fail @give_up(span, "this sum doesn't fit in 64 bits")
  }

  total
}

// Returns where a path leads, and adds that to the trail.
fn Run.follow(edit self, path: Path) -> Place {
  var found = Found {
    span: Span { ..path.span, end: path.steps[0].span.end },
    place: @network.find_device(pattern_for(path.steps[0]).text()),
  }

  for step in path.steps[1..] { found = @look_inside(found, step, pattern_for(step)) }

  @cite(found)
  found.place
}

// Takes one step along a path.
fn Run.look_inside(edit self, outer: Found, step: Step, pattern: Pattern) -> Found {
  setting = @network.find(outer.place, pattern) catch NotASection(reason) {
    @cite(outer)
    fail @give_up(outer.span, reason.message)
  }

  found = Found { span: Span { ..outer.span, end: step.span.end }, place: :setting(setting) }
  if setting.rival is not none {
    @cite(found)
    fail @give_up(step.span, rival_advice(pattern))
  }

  found
}

fn rival_advice(pattern: Pattern) -> Text {
  name = Pattern { words: pattern.words[..pattern.words.size - 1] }
  "a nearer line may replace the inherited one: if it does, compare the value of [{name.text()}], "
    + "and if it doesn't, write [{pattern.text()} $]"
}

fn pattern_for(step: Step) -> Pattern {
  var text = ""
  for piece in step.pieces {
    match piece {
      :character(character) => text.push_char(character)
      :space => text.push(' ')
    }
  }

  Pattern { words: text.words().map(word => Glob.literal(word)), is_exact: step.is_exact }
}

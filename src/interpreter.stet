// Runs a rule against the network.
import ./network { Network, NotASection, Place }
import ./outcome { Fact, Failure, Outcome }
import ./pattern { Glob, Pattern }
import ./syntax { Assertion, Condition, Path, Rule, Statement, Step, Test }
import ./tokens { Span }

// Abandons a statement that has no answer. Its failure is already in the outcome, so neither a
// `not` in the rule nor a `catch` here can turn it into a pass.
type Undecided {}

type Run {
  network: read Network,
  outcome: Outcome = Outcome {},
  trail: List<Fact> = [],  // all that was read on the way to here, which a failure cites
}

pub fn run(rule: Rule, network: Network) -> Outcome {
  var running = Run { network }
  running.block(rule.body)
  take running.outcome
}

fn Run.record_failure(edit self, span: Span, message: Str) {
  @outcome.failures.push(Failure { span, message, facts: @trail })
}

fn Run.give_up(edit self, span: Span, message: Str) -> Undecided {
  @record_failure(span, message)
  Undecided {}
}

fn Run.block(edit self, statements: [Statement]) {
  for statement in statements {
    trail_size = @trail.size
    match statement {
      :assertion(assertion) => @check_assertion(assertion) catch Undecided(_) {}
    }

    @trail.truncate(trail_size)
  }
}

fn Run.check_assertion(edit self, assertion: Assertion) {
  @outcome.checks += 1
  if not @holds(assertion.condition) {
    @record_failure(assertion.span, assertion.message else "this is false")
  }
}

fn Run.holds(edit self, condition: Condition) -> Bool {
  match condition {
    :test(path, wanted) => passes(@follow(path), wanted)
    :opposite(inner) => not @holds(inner)
    :conjunction(parts) => parts.all(part => @holds(part))
    :disjunction(choices) => choices.any(choice => @holds(choice))
  }
}

fn passes(place: Place, wanted: Test) -> Bool {
  match wanted {
    :written => place.state() is :written
    :negated => place.state() is :negated
    :inherited => place.state() is :inherited
    :missing => place.state() is :missing
    :on => place.is_on()
    :off => place.is_off()
  }
}

// Returns where a path leads, and adds that to the trail.
fn Run.follow(edit self, path: Path) -> Place {
  var found = Fact {
    span: Span { ..path.span, end: path.steps[0].span.end },
    place: @network.find_device(pattern_for(path.steps[0]).text()),
  }

  for step in path.steps[1..] { found = @look_inside(found, step, pattern_for(step)) }

  @trail.push(found)
  found.place
}

// Takes one step along a path.
fn Run.look_inside(edit self, outer: Fact, step: Step, pattern: Pattern) -> Fact {
  setting = @network.find(outer.place, pattern) catch NotASection(reason) {
    @trail.push(outer)
    fail @give_up(outer.span, reason.message)
  }

  found = Fact { span: Span { ..outer.span, end: step.span.end }, place: :setting(setting) }
  if setting.rival is not none {
    @trail.push(found)
    fail @give_up(step.span, rival_advice(pattern))
  }

  found
}

fn rival_advice(pattern: Pattern) -> Text {
  name = Pattern { words: pattern.words[..pattern.words.size - 1] }
  "a nearer line may replace the inherited one: if it does, compare the value of [{name.text()}], "
    + "and if it doesn't, write [{pattern.text()} $]"
}

fn pattern_for(step: Step) -> Pattern {
  var text = ""
  for piece in step.pieces {
    match piece {
      :character(character) => text.push_char(character)
      :space => text.push(' ')
    }
  }

  Pattern { words: text.words().map(word => Glob.literal(word)), is_exact: step.is_exact }
}

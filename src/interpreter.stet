// Runs a rule against the network.
part interpreter_paths, interpreter_selections, interpreter_vlans

import ./config { LineId }
import ./lookup { Doubt, MistypedList }
import ./network { DeviceId, Match, Network, Place, Setting, Unanswered }
import ./outcome { Fact, Failure, Finding, Meaning, Note, Outcome }
import ./pattern { Builder, Pattern }
import ./syntax {
  Assertion, Branch, Comparison, Condition, Expression, IfEmpty, Path, Rule, Selection, Statement,
  Step, Term, Test,
}
import ./tokens { Span }
import ./trail { Clues, Facts, Trail }
import ./values { NoAnswer, Value }
import ./vlan_lists { Entry }
import ./vlan_set { Vlan, VlanSet }

// Abandons a statement that has no answer. Its failure is already in the outcome, so neither a
// `not` in the rule nor a `catch` here can turn it into a pass.
type Undecided {}

type Run {
  network: read Network,
  outcome: Outcome = Outcome {},
  trail: Trail = Trail.new(),
  // what the branches read, as long as no assertion has been reached
  untested: Facts = Facts.new(),
}
  // Once a failure or a note is recorded, nothing that the rule goes on to do removes it.
  claim every method { @outcome.keeps(old @outcome) }

  // A check with no answer records a failure, whatever it's nested in, and nothing is abandoned
  // without one.
  claim every method {
    if met_no_answer() or fails { @has_failed_since(old self) }
  }

  // A wildcard that matches nothing records a failure or a note, whatever it's nested in.
  claim every method {
    if matched_nothing() { @has_failed_since(old self) or @outcome.notes.size > 0 }
  }

  // Whoever asks for a value has to use it in a way that fails if there's none.
  claim every method except [value_of] {
    if read_unknown_value() { @has_failed_since(old self) }
  }

spec fn Run.has_failed_since(self, earlier: Run) -> Bool {
  @outcome.failures.size > earlier.outcome.failures.size
}

// True if a value couldn't be compared, added, read as a set or put in a path, or a path went
// through something that isn't a section, or led to a setting that a second line puts in doubt.
spec fn met_no_answer() -> Bool {
  values.compare failed _
    or Value.to_number failed _
    or Value.to_text failed _
    or Value.to_vlans failed _
    or vlan_lists.apply failed _
    or Network.find failed _
    or Network.matching_settings failed _
}

spec fn matched_nothing() -> Bool {
  any Network.matching_devices(_, _) returned matches { matches.is_empty() }
    or any Network.matching_settings(_, _, _, _) returned matching { matching.matches.is_empty() }
}

spec fn read_unknown_value() -> Bool {
  any Network.value_of(_, _) returned value { value.is_unknown() }
}

pub fn run(rule: Rule, network: Network) -> Outcome {
  claim if met_no_answer() { result.verdict() is :failed }

  // The harm: no rule passes on the strength of a value that's missing or on several lines.
  claim if read_unknown_value() { result.verdict() is :failed }

  claim if matched_nothing() { result.verdict() is :failed or result.notes.size > 0 }

  // A FAIL always has a failure to show.
  claim (result.verdict() is :failed) == (result.failures.size > 0)

  var running = Run { network }
  running.block(rule.body)
  if running.outcome.verdict() is :failed and running.outcome.failures.is_empty() {
    message = "no assertion was reached, so this rule checked nothing"
    running.outcome.failures.push(Failure {
      span: rule.span,
      message,
      facts: running.untested.list(),
    })
  }

  take running.outcome
}

fn Run.record_failure(edit self, span: Span, message: Str) {
  @outcome.failures.push(Failure { span, message, facts: @trail.facts() })
}

fn Run.give_up(edit self, span: Span, message: Str) -> Undecided {
  @record_failure(span, message)
  Undecided {}
}

fn Run.block(edit self, statements: [Statement]) {
  start = @trail.mark()
  for statement in statements {
    mark = @trail.mark()
    match statement {
      :assertion(assertion) => @check_assertion(assertion) catch Undecided(_) {}
      :branch(branch) => @branch(branch) catch Undecided(_) {}
      :repetition(selection, body) => @repeat(selection, body) catch Undecided(_) {}
      :binding(expression) => {
        // The rest of the block can't run without the name.
        meaning = @evaluate(expression) catch Undecided(_) { break }
        @trail.bind(meaning, since: mark)
        continue
      }
    }

    @trail.go_back(mark)
  }

  @trail.go_back(start)
}

// The condition's facts stay on the trail, since they're why the statements apply.
fn Run.branch(edit self, branch: Branch) {
  is_true = @holds(branch.condition)
  if @outcome.checks == 0 { @trail.collect(edit @untested) }
  @block(if is_true { branch.then } else { branch.otherwise })
}

fn Run.check_assertion(edit self, assertion: Assertion) {
  // An assertion that leaves no failure was found to be true.
  claim @has_failed_since(old self) or Run.holds(_, assertion.condition) returned true

  @outcome.checks += 1
  if not @holds(assertion.condition) {
    @record_failure(assertion.span, assertion.message else "this is false")
  }
}

fn Run.holds(edit self, condition: Condition) -> Bool {
  // A condition has no answer if any part that it tried had none, so `not`, `or` and the rest can't
  // turn that into true or false. The same goes for each function below that has this claim.
  claim fails == @has_failed_since(old self)

  match condition {
    :test(path, wanted) => passes(@follow(path), wanted)
    :comparison(comparison) => @compare(comparison)
    :for_any(selection, inner) => @finds_example(selection, inner, wanted: true)
    :for_all(selection, inner) => not @finds_example(selection, inner, wanted: false)
    :opposite(inner) => not @holds(inner)
    :conjunction(parts) => parts.all(part => @holds(part))
    :disjunction(choices) => choices.any(choice => @holds(choice))
  }
}

fn passes(place: Place, wanted: Test) -> Bool {
  match wanted {
    :written => place.state() is :written
    :negated => place.state() is :negated
    :inherited => place.state() is :inherited
    :missing => place.state() is :missing
    :on => place.is_on()
    :off => place.is_off()
  }
}

// It tries every choice, so that their order can't hide one that has no answer.
fn Run.compare(edit self, comparison: Comparison) -> Bool {
  claim fails == @has_failed_since(old self)

  left = @evaluate(comparison.left)
  var choices = List<Meaning>()
  for expression in comparison.right { choices.push(@evaluate(expression)) }

  span = comparison.span
  var is_true = false
  var left_value: Value? = none  // It's read once, and not at all if it's only needed as a set.
  for right in choices {
    if comparison.operator.takes_sets() and (left.is_set() or right.is_set()) {
      if @compare_sets(@to_vlans(left, span), comparison, @to_vlans(right, span)) { is_true = true }
      continue
    }

    value = left_value.take() else @value_of(left)
    is_match = values.compare(value, comparison.operator, @value_of(right)) catch NoAnswer(reason) {
      fail @give_up(span, reason.message)
    }

    left_value = value
    if is_match { is_true = true }
  }

  // This comes last, so that any other reason for having no answer is the one that's given.
  if @is_whole_section(left) or choices.any(right => @is_whole_section(right)) {
    fail @give_up(span, "this is a section, so compare the lines under it")
  }

  is_true
}

fn Run.is_whole_section(self, meaning: Meaning) -> Bool {
  meaning is :place(place) and @network.is_whole_section(place)
}

fn Run.evaluate(edit self, expression: Expression) -> Meaning {
  claim fails == @has_failed_since(old self)

  match expression {
    :literal(value) => :value(value)
    :name(slot) => @trail.use_name(slot)
    :path(path) => :place(@follow(path))
    :count(selection, span) => @cite_value(span, :number(@count(selection)))
    :sum(terms, span) => @cite_value(span, @sum(terms, span))
    :vlans(inner, span) => @cite_value(span, :vlans(@to_vlans(@evaluate(inner), span)))
    :gathered(path, span) => @cite_value(span, :vlans(@gather(path, span)))
  }
}

fn Run.value_of(self, meaning: Meaning) -> Value {
  claim if read_unknown_value() { result.is_unknown() }

  match meaning {
    :place(place) => @network.value_of(place)
    :value(value) => value
  }
}

fn Run.cite_value(edit self, span: Span, take value: Value) -> Meaning {
  meaning = Meaning.value(value)
  @trail.cite(Fact { span, finding: :meaning(meaning) })
  meaning
}

// It goes from left to right, so any terms before the first set make a plain value.
fn Run.sum(edit self, terms: [Term], span: Span) -> Value {
  claim fails == @has_failed_since(old self)

  first_set =
    terms.find_where(term => @is_set(term.expression)) else return :number(@add_up(terms, span))
  start: Meaning = if first_set > 1 {
    :value(:number(@add_up(terms[..first_set], span)))
  } else {
    @evaluate(terms[0].expression)
  }

  var total = @to_vlans(start, span)
  for term in terms[max(first_set, 1)..] {
    set = @to_vlans(@evaluate(term.expression), span)
    total = if term.is_subtracted { total.difference(set) } else { total.union(set) }
  }

  :vlans(total)
}

// This doesn't evaluate it, since a sum of numbers has to stop at its first term with no answer.
fn Run.is_set(self, expression: Expression) -> Bool {
  expression.is_set(slot => @trail.is_set(slot))
}

fn Run.add_up(edit self, terms: [Term], span: Span) -> Int {
  claim fails == @has_failed_since(old self)

  var total = 0
  for term in terms {
    operand = @evaluate(term.expression)
    number = @value_of(operand).to_number() catch NoAnswer(reason) {
      fail @give_up(span, reason.message)
    }

    next = if term.is_subtracted { total.checked_sub(number) } else { total.checked_add(number) }
    total = next else fail @give_up(span, "this sum doesn't fit in 64 bits")
  }

  total
}

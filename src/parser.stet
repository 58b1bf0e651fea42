// Parses a rules file. README.md has the grammar.
part parser_paths, parser_selections

import ./syntax {
  Assertion, Branch, Comparison, Condition, Expression, Filter, IfEmpty, Path, Piece, Root, Rule,
  Selection, Source, Statement, Step, Term, Test,
}
import ./tokens { Tokens }
import ./values { Operator }

// Keeps the parser and the interpreter from running out of stack.
const max_nesting = 200

const keywords: List<Text> = [
  "rule", "assert", "let", "if", "else", "and", "or", "not", "is", "in", "matches", "contains",
  "device", "for", "where", "optional", "any", "all", "count",
]

type Kind =
  | place      // a device or a setting
  | plain      // text or a number
  | maybe_set  // a set, or an item of a list that has one

data Name { text: Text, kind: Kind }

type Parser { tokens: Tokens, names: List<Name> = [] }

pub fn parse(text: Str) -> List<Rule> {
  var parser = Parser { tokens: Tokens(text) }, rules = List<Rule>()
  while parser.tokens.next_indent() is some(indent) {
    if not indent.is_empty() {
      fail parser.tokens.mistake("a rule starts at the left margin")
    }

    rules.push(parser.rule() catch TooDeep(_) {
      fail parser.tokens.mistake("this nests too deeply")
    })
  }

  if rules.is_empty() {
    fail parser.tokens.mistake_at(0, "there are no rules in this file")
  }

  rules
}

fn Parser.rule(edit self) -> Rule {
  start = @tokens.start()
  @tokens.demand("rule")
  title = @tokens.quoted()
  span = @tokens.span_from(start)
  Rule { title, span, body: @block("") }
}

// Parses the end of a line, and the statements that are indented under it.
fn Parser.block(edit self, outer: Str) -> List<Statement> {
  max_depth max_nesting

  line_end = @tokens.start()
  @tokens.end_line()
  indent = @tokens.next_indent() else ""
  if indent == outer or not indent.starts_with(outer) {
    fail @tokens.mistake_at(line_end, "expected an indented statement under this line")
  }

  names_outside = @names.size
  var statements: List<Statement> = [@statement(indent)]
  while @tokens.next_indent() is some(next) and not outer.starts_with(next) {
    if next != indent {
      fail @tokens.mistake("this isn't indented like the statements above it")
    }

    statements.push(@statement(indent))
  }

  @names.truncate(names_outside)
  statements
}

fn Parser.statement(edit self, indent: Str) -> Statement {
  if @tokens.eat("assert") { return :assertion(@assertion()) }
  if @tokens.eat("let") { return :binding(@binding()) }
  if @tokens.eat("if") { return :branch(@branch(indent)) }
  if @tokens.eat("for") { return @repetition(indent) }
  fail @tokens.mistake("expected assert, let, if or for")
}

fn Parser.repetition(edit self, indent: Str) -> Statement {
  names_outside = @names.size
  selection = @selection()
  body = @block(indent)
  @names.truncate(names_outside)
  :repetition(selection, body)
}

fn Parser.binding(edit self) -> Expression {
  start = @tokens.start()
  text = @new_name()
  @tokens.demand("=")
  expression = @expression()
  @tokens.end_line()
  @declare(text, start, @kind_of([expression]))
  expression
}

// Returns the kind of a name that stands for each of these in turn.
fn Parser.kind_of(self, items: [Expression]) -> Kind {
  if items.all(item => item is :path(_)) { return :place }
  if items.any(item => @may_be_set(item)) { :maybe_set } else { :plain }
}

fn Parser.may_be_set(self, expression: Expression) -> Bool {
  expression.is_set(slot => @names[slot].kind is :maybe_set)
}

fn Parser.new_name(edit self) -> Text {
  start = @tokens.start()
  text = @tokens.word()
  if text.is_empty() or text[0].is_digit() { fail @tokens.mistake_at(start, "expected a name") }
  if keywords.has(text) { fail @tokens.mistake_at(start, "\"{text}\" is a keyword") }
  text
}

fn Parser.declare(edit self, text: Str, offset: Size, kind: Kind) {
  if @names.any(name => name.text == text) {
    fail @tokens.mistake_at(offset, "the name \"{text}\" is already in use")
  }

  @names.push(Name { text, kind })
}

fn Parser.branch(edit self, indent: Str) -> Branch {
  var branch = Branch { condition: @condition(), then: @block(indent), otherwise: [] }
  var ahead = @tokens
  if ahead.next_indent() == indent and ahead.eat("else") {
    @tokens = ahead
    branch.otherwise = @block(indent)
  }

  branch
}

fn Parser.assertion(edit self) -> Assertion {
  start = @tokens.start()
  condition = @condition()
  span = @tokens.span_from(start)
  message: Text? = if @tokens.eat(",") { @tokens.quoted() } else { none }
  @tokens.end_line()
  Assertion { condition, message, span }
}

fn Parser.condition(edit self) -> Condition {
  var choices: List<Condition> = [@conjunction()]
  while @tokens.eat("or") { choices.push(@conjunction()) }
  if choices.size == 1 { choices.remove(0) } else { :disjunction(choices) }
}

fn Parser.conjunction(edit self) -> Condition {
  var parts: List<Condition> = [@simple_condition()]
  while @tokens.eat("and") { parts.push(@simple_condition()) }
  if parts.size == 1 { parts.remove(0) } else { :conjunction(parts) }
}

fn Parser.simple_condition(edit self) -> Condition {
  max_depth max_nesting

  if @tokens.eat("not") { return :opposite(@simple_condition()) }
  if @tokens.eat("any") { return @quantified(is_any: true) }
  if @tokens.eat("all") { return @quantified(is_any: false) }
  if @tokens.eat("(") {
    inner = @condition()
    @tokens.demand(")")
    return inner
  }

  start = @tokens.start()
  left = @expression()
  if not @tokens.eat("is") { return :comparison(@comparison(left, start)) }
  :path(path) = left else fail @tokens.mistake_at(start, "only a setting or a device has a state")
  @state_test(path)
}

fn Parser.comparison(edit self, take left: Expression, start: Size) -> Comparison {
  if @tokens.eat("in") {
    right = @list()
    return Comparison { left, operator: :equal, right, span: @tokens.span_from(start) }
  }

  operator = Operator.all.first_where(each => @tokens.eat(each.symbol))
    else fail @tokens.mistake("expected is, ==, !=, <, <=, >, >=, in, matches or contains")

  // Only the rule's own text is a pattern, so a star in a configuration is never a wildcard.
  right: Expression = if operator is :matches {
    :literal(:text(@tokens.quoted()))
  } else {
    @expression()
  }

  Comparison { left, operator, right: [right], span: @tokens.span_from(start) }
}

fn Parser.list(edit self) -> List<Expression> {
  @tokens.demand("(")
  var items: List<Expression> = [@expression()]
  while @tokens.eat(",") { items.push(@expression()) }
  @tokens.demand(")")
  items
}

fn Parser.expression(edit self) -> Expression {
  start = @tokens.start()
  @rest_of_expression(@operand(), start)
}

fn Parser.rest_of_expression(edit self, take first: Expression, start: Size) -> Expression {
  if not @tokens.is_next("+") and not @tokens.is_next("-") { return first }

  var terms: List<Term> = [Term { is_subtracted: false, expression: first }]
  loop {
    is_subtracted = @tokens.eat("-")
    if not is_subtracted and not @tokens.eat("+") { return :sum(terms, @tokens.span_from(start)) }
    terms.push(Term { is_subtracted, expression: @operand() })
  }
}

fn Parser.operand(edit self) -> Expression { @without_wildcards(@any_operand()) }

fn Parser.without_wildcards(self, take operand: Expression) -> Expression {
  if operand is :path(path) and path.all_steps().first_where(step => step.is_wild()) is some(step) {
    fail @tokens.mistake_at(
      step.span.start,
      "a wildcard can match many things, so use for, any, all or count",
    )
  }

  operand
}

fn Parser.any_operand(edit self) -> Expression {
  max_depth max_nesting

  if @tokens.is_next("\"") { return :literal(:text(@tokens.quoted())) }
  if @tokens.number() is some(number) { return :literal(:number(number)) }

  start = @tokens.start()
  if @tokens.eat("count") { return @counted(start) }
  if @tokens.eat_call("vlans") { return @vlans(start) }
  if @tokens.eat("device") { return :path(@path(:device(@device_step()), start)) }

  slot = @known_name()
  if @names[slot].kind is :place {
    return :path(@path(:name(slot, @tokens.span_from(start)), start))
  }

  if @tokens.is_next("[") {
    fail @tokens.mistake("only a section or a device has settings inside it")
  }

  :name(slot)
}

fn Parser.vlans(edit self, start: Size) -> Expression {
  inner_start = @tokens.start()
  first = @any_operand()
  if first is :path(path) and can_gather(path) and @tokens.eat(")") {
    return :gathered(path, @tokens.span_from(start))
  }

  inner = @rest_of_expression(@without_wildcards(first), inner_start)
  @tokens.demand(")")
  :vlans(inner, @tokens.span_from(start))
}

// A wildcard can't have a name here, since nothing could use it.
fn can_gather(path: Path) -> Bool {
  steps = path.all_steps()
  has_name = steps.any(step => step.pieces.any(piece => piece is :wildcard(some(_))))
  steps.last() is some(last) and last.is_wild() and not has_name
}

fn Parser.known_name(edit self) -> Size {
  start = @tokens.start()
  text = @tokens.word()
  if @names.find_where(name => name.text == text) is some(slot) { return slot }
  if text.is_empty() or keywords.has(text) {
    fail @tokens.mistake_at(start, "expected a path, a name, a number or quoted text")
  }

  fail @tokens.mistake_at(start, "nothing is named \"{text}\" here (text goes in double quotes)")
}

fn Parser.state_test(edit self, take path: Path) -> Condition {
  is_opposite = @tokens.eat("not")
  start = @tokens.start()
  wanted = Test.from_name(@tokens.word())
    else fail @tokens.mistake_at(start, "expected written, negated, inherited, missing, on or off")
  if is_opposite { :opposite(:test(path, wanted)) } else { :test(path, wanted) }
}

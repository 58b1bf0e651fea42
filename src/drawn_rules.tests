// Draws rules that use each construct of the language, for the networks in drawn_networks.tests.
// They have a tree of their own, so that the parser is tested along with the rest.
import random { Rng }
import ./drawn_networks { pick }

pub data DrawnRule { line: Int, body: List<Statement> }
pub data Statement { line: Int, action: Action }

pub type Action =
  | assertion(Condition)
  | binding(Text, Expression)
  | branch(Condition, List<Statement>, List<Statement>)
  | repetition(Selection, List<Statement>)

pub type Condition =
  | state(Path, Text)
  | equal(Expression, List<Expression>)
  | less(Expression, Expression)
  | opposite(Condition)
  | both(Condition, Condition)
  | either(Condition, Condition)
  | for_any(Selection, Condition)
  | for_all(Selection, Condition)

pub type Expression =
  | number(Int)
  | path(Path)
  | count(Selection)
  | sum(Expression, Expression)
  | vlans(Expression)
  | gathered(Path)

pub data Selection { name: Text, source: Source, filter: Condition?, is_optional: Bool }
pub type Source = path(Path) | list(List<Expression>) | set(Expression)

// The root is a name, or else it's "device", and the first step chooses which.
pub data Path { root: Text, steps: List<Step> = [] }

// Brackets have a setting's first word, unless they choose a device, and may have one more.
pub data Step { first: Text, second: Word?, wants_off: Bool = false }
pub type Word = literal(Text) | braces(Expression) | wildcard(name: Text?)

pub fn Condition.text(self) -> Text {
  match self {
    :state(path, state) => "{path.text()} is {state}"
    :equal(left, right) if right.size == 1 => "{left.text()} == {right[0].text()}"
    :equal(left, right) => "{left.text()} in {list_text(right)}"
    :less(left, right) => "{left.text()} < {right.text()}"
    :opposite(inner) => "not {inner.text()}"
    :both(left, right) => "({left.text()} and {right.text()})"
    :either(left, right) => "({left.text()} or {right.text()})"
    :for_any(selection, inner) => "any({selection.text()}: {inner.text()})"
    :for_all(selection, inner) => "all({selection.text()}: {inner.text()})"
  }
}

pub fn Expression.text(self) -> Text {
  match self {
    :number(number) => "{number}"
    :path(path) => path.text()
    :count(selection) => "count({selection.text()})"
    :sum(left, right) => "{left.text()} + {right.text()}"
    :vlans(inner) => "vlans({inner.text()})"
    :gathered(path) => "vlans({path.text()})"
  }
}

fn list_text(items: [Expression]) -> Text { "({items.map(item => item.text()).join(", ")})" }

fn Selection.text(self) -> Text {
  var text = if @is_optional { "{@name} in optional " } else { "{@name} in " }
  text += match @source {
    :path(path) => path.text()
    :list(items) => list_text(items)
    :set(expression) => expression.text()
  }

  if @filter is some(filter) { text += " where {filter.text()}" }
  text
}

pub fn Path.text(self) -> Text { @root + @steps.map(step => step.text()).join("") }

pub fn Step.text(self) -> Text {
  second: Text = match @second {
    none => ""
    some(:literal(word)) => word
    some(:braces(inserted)) => "\{{inserted.text()}}"
    some(:wildcard(some(name))) => "<{name}>"
    some(:wildcard(none)) => "*"
  }

  words = "{if @wants_off { "no " } else { "" }}{@first} {second}"
  "[{words.trim()}]"
}

// What a name stands for, so that it's only used where the parser allows it.
type Kind = device | port | setting | value

type Writer {
  rng: Rng,
  with_sets: Bool = false,
  lines: List<Text> = [],
  names: List<(Text, Kind)> = [],
  names_made: Int = 0,
}

// Returns the text of a rules file, and its rules.
pub fn draw_rules(edit rng: Rng, count: Int, with_sets: Bool = false) -> (Text, List<DrawnRule>) {
  var writer = Writer { rng: random.new(rng.next()), with_sets }, rules = List<DrawnRule>()
  for _ in 0..count {
    line = writer.write("", "rule \"r\"")
    rules.push(DrawnRule { line, body: writer.block(" ", depth: 2) })
  }

  (writer.lines.join("\n"), rules)
}

pub fn draw_condition(edit rng: Rng) -> Condition {
  var writer = Writer { rng: random.new(rng.next()) }
  writer.condition(depth: 3)
}

// Returns the new line's number.
fn Writer.write(edit self, indent: Str, text: Str) -> Int {
  @lines.push("{indent}{text}")
  @lines.size
}

fn Writer.one_in(edit self, n: Int) -> Bool { @rng.below(n) == 0 }

fn Writer.new_name(edit self) -> Text {
  @names_made += 1
  "n{@names_made}"
}

fn Writer.block(edit self, indent: Str, depth: Int) -> List<Statement> {
  names_outside = @names.size
  var statements = List<Statement>()
  while @one_in(3) { statements.push(@binding(indent)) }
  statements.push(@statement(indent, depth))
  if @one_in(4) { statements.push(@statement(indent, depth)) }
  @names.truncate(names_outside)
  statements
}

fn Writer.binding(edit self, indent: Str) -> Statement {
  kind = Kind.all[@rng.below(Kind.all.size)]
  expression = @expression_of(kind, depth: 1)
  name = @new_name()
  @names.push((name, kind))
  line = @write(indent, "let {name} = {expression.text()}")
  Statement { line, action: :binding(name, expression) }
}

fn Writer.statement(edit self, indent: Str, depth: Int) -> Statement {
  if depth == 0 or @one_in(4) {
    condition = @condition(depth: 2)
    line = @write(indent, "assert {condition.text()}")
    return Statement { line, action: :assertion(condition) }
  }

  if @one_in(3) {
    condition = @condition(depth: 1)
    line = @write(indent, "if {condition.text()}")
    then = @block("{indent} ", depth - 1)
    if @one_in(3) {
      return Statement { line, action: :branch(condition, then, []) }
    }

    _ = @write(indent, "else")
    return Statement { line, action: :branch(condition, then, @block("{indent} ", depth - 1)) }
  }

  names_outside = @names.size
  selection = @selection(depth: 1)
  line = @write(indent, "for {selection.text()}")
  body = @block("{indent} ", depth - 1)
  @names.truncate(names_outside)
  Statement { line, action: :repetition(selection, body) }
}

fn Writer.condition(edit self, depth: Int) -> Condition {
  match @rng.below(if depth == 0 { 4 } else { 10 }) {
    0 | 1 => {
      path = @path_to(if @one_in(5) { :port } else { :setting }, depth)
      :state(path, pick(edit @rng, [
        "on", "on", "off", "written", "negated", "inherited", "missing",
      ]))
    }
    2 => :less(@value(depth), @value(depth))
    3 | 4 => {
      var right: List<Expression> = [@value(depth)]
      if @one_in(4) { right.push(@value(depth)) }
      :equal(@value(depth), right)
    }
    5 => :opposite(@condition(depth - 1))
    6 => :both(@condition(depth - 1), @condition(depth - 1))
    7 => :either(@condition(depth - 1), @condition(depth - 1))
    else => {
      names_outside = @names.size
      selection = @selection(depth - 1)
      inner = @condition(depth - 1)
      @names.truncate(names_outside)
      if @one_in(2) { :for_any(selection, inner) } else { :for_all(selection, inner) }
    }
  }
}

fn Writer.expression_of(edit self, kind: Kind, depth: Int) -> Expression {
  if kind is :value { @value(depth) } else { :path(@path_to(kind, depth)) }
}

fn Writer.value(edit self, depth: Int) -> Expression {
  if depth > 0 and @one_in(6) { :sum(@operand(depth), @operand(depth)) } else { @operand(depth) }
}

fn Writer.operand(edit self, depth: Int) -> Expression {
  if @with_sets and @one_in(4) { return @vlans(depth) }
  if depth > 0 and @one_in(3) {
    names_outside = @names.size
    selection = @selection(depth - 1)
    @names.truncate(names_outside)
    return :count(selection)
  }

  if @known_name(:value) is some(path) { return :path(path) }
  if @one_in(2) { return :number(@rng.between(0, 2)) }
  if @one_in(3) and @known_name(:setting) is some(path) { return :path(path) }
  :path(if @one_in(10) { @path_to(:setting, depth) } else { @port_setting("mtu", depth) })
}

fn Writer.vlans(edit self, depth: Int) -> Expression {
  if @one_in(3) {
    var path = @wildcard_path(:setting, max(depth - 1, 0))
    for edit step in path.steps {
      if step.second is some(:wildcard(_)) { step.second = Word.wildcard(none) }
    }

    return :gathered(path)
  }

  :vlans(@expression_of(if @one_in(3) { :value } else { :setting }, max(depth - 1, 0)))
}

// Usually returns a name of this kind, if there's one in scope.
fn Writer.known_name(edit self, kind: Kind) -> Path? {
  if @one_in(3) { return none }
  Path { root: (try @rng.choice(@names.filter(name => name.1 == kind))).0 }
}

fn Writer.path_to(edit self, kind: Kind, depth: Int) -> Path {
  if @known_name(kind) is some(path) { return path }
  if kind is :device {
    device = @word(if @one_in(30) { ["c"][..] } else { ["a", "b"][..] }, "peer", depth)
    return Path { root: "device", steps: [Step { first: "", second: device }] }
  }

  var path = @path_to(if kind is :port or @one_in(3) { :device } else { :port }, depth)
  path.steps.push(
    if kind is :port {
      Step { first: "port", second: @word(["1", "1", "2"], "mtu", depth) }
    } else if @one_in(5) {
      Step { first: "vlan", second: @word(["1", "2"], "mtu", depth) }
    } else {
      Step { first: pick(edit @rng, ["mtu", "mtu", "mtu", "mtu", "peer", "vlan"]), second: none }
    }
  )

  path
}

// Draws one of some words, or braces with a name or a setting that's likely to hold one.
fn Writer.word(edit self, words: [Str], setting: Str, depth: Int) -> Word {
  if depth == 0 or not @one_in(4) { return :literal(pick(edit @rng, words)) }
  if @one_in(2) and @known_name(if @one_in(2) { :value } else { :setting }) is some(path) {
    return :braces(:path(path))
  }

  :braces(:path(@port_setting(setting, depth - 1)))
}

fn Writer.port_setting(edit self, setting: Str, depth: Int) -> Path {
  var path = @path_to(:port, depth)
  path.steps.push(Step { first: setting, second: none })
  path
}

// Brings the selection's names into scope, so the caller has to drop them when it ends.
fn Writer.selection(edit self, depth: Int) -> Selection {
  kind = Kind.all[@rng.below(Kind.all.size)]
  source: Source = if kind is :value and @with_sets and @one_in(2) {
    :set(if @one_in(2) { @vlans(depth) } else { :sum(@operand(depth), @vlans(depth)) })
  } else if kind is :value or @one_in(8) {
    :list([@expression_of(kind, depth), @expression_of(kind, depth)])
  } else {
    :path(@wildcard_path(kind, depth))
  }

  if source is :path(path) {
    for step in path.steps {
      if step.second is some(:wildcard(some(name))) { @names.push((name, :value)) }
    }
  }

  name = @new_name()
  @names.push((name, kind))
  filter: Condition? = if @one_in(3) { @condition(depth) } else { none }
  Selection { name, source, filter, is_optional: @one_in(2) }
}

fn Writer.wildcard_path(edit self, kind: Kind, depth: Int) -> Path {
  wildcard = Word.wildcard(if @one_in(3) { @new_name() } else { none })
  if kind is :device {
    return Path { root: "device", steps: [Step { first: "", second: wildcard }] }
  }

  outer: Kind = if kind is :port or @one_in(3) { :device } else { :port }
  var path = if @one_in(2) { @wildcard_path(outer, depth) } else { @path_to(outer, depth) }
  if outer is :device and kind is :setting and @one_in(4) {
    path.steps.push(Step { first: "port", second: @word(["1", "2"], "mtu", depth) })
  }

  first = if kind is :port { "port" } else { pick(edit @rng, ["vlan", "vlan", "peer", "mtu"]) }
  path.steps.push(Step { first, second: wildcard, wants_off: @one_in(10) })
  path
}

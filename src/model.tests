// A plain model of the language, written from README.md and NOTES.md. It shares no code with the
// program. It has no trail either: each scope is a copy, with the set of all the lines behind it.
import ./drawn_networks { DrawnNetwork, File, Line }
import ./drawn_rules { Condition, DrawnRule, Expression, Path, Selection, Statement, Step }

pub type Problem = is_false | no_answer | found_nothing | checked_nothing

// `part` is what's underlined in the rule's line. A citation is FILE:LINE, and then any remark.
pub data Failure {
  line: Int,
  part: Text,
  problem: Problem,
  citations: Set<Text>,
  advises_optional: Bool = false,
}

// `notes` has how many times an optional selection was empty, for each line of the rule.
pub data Findings { checks: Int = 0, failures: List<Failure> = [], notes: Map<Int, Int> = Map() }

pub fn Findings.label(self) -> Str {
  if not @failures.is_empty() { "FAIL" } else if @checks > 0 { "PASS" } else { "SKIP" }
}

type Value = text(Text) | set(Set<Int>) | off | unknown

// What a name or an expression stands for. `inside` is a file and a section that it opens.
data Thing {
  value: Value,
  citations: List<Text> = [],
  states: List<Text> = [],
  inside: (File, Text)? = none,
  no_lines: List<Text> = [],          // those beside a setting that's on, which only a set reads
  selected_in: (File, Text)? = none,  // where a wildcard found it
}

data Scope { line: Int, names: Map<Text, Thing> = Map(), citations: Set<Text> = Set() }

// `left_out` has the lines that kept anything else from being a member.
data Selected { members: List<Scope>, left_out: Set<Text>, is_complete: Bool }

type NoAnswer {}
type Model { network: DrawnNetwork, findings: Findings = Findings {}, untested: Set<Text> = Set() }

pub fn findings(rule: DrawnRule, network: DrawnNetwork) -> Findings {
  var model = Model { network }
  model.block(rule.body, Scope { line: rule.line })
  if model.findings == (Findings {}) {
    _ = model.report(
      Scope { line: rule.line, citations: model.untested },
      "rule \"r\"",
      :checked_nothing,
    )
  }

  model.findings
}

fn Model.report(edit self, scope: Scope, part: Str, problem: Problem = :no_answer) -> NoAnswer {
  @findings.failures.push(Failure { line: scope.line, part, problem, citations: scope.citations })
  NoAnswer {}
}

fn Model.found_nothing(edit self, scope: Scope, part: Str, selection: Selection) {
  if selection.is_optional {
    @findings.notes.increment(scope.line)
    return
  }

  // What `vlans()` selects has no name, and nowhere to write "optional".
  no_answer = @report(scope, part, :found_nothing)
  @findings.failures[@findings.failures.size - 1].advises_optional = not selection.name.is_empty()
  fail no_answer
}

fn Scope.citing(self, thing: Thing) -> Scope {
  var scope = copy self
  scope.citations.extend(thing.citations)
  scope
}

fn Model.block(edit self, statements: [Statement], take outer: Scope) {
  for statement in statements {
    var scope = Scope { ..outer, line: statement.line }
    match statement.action {
      :binding(name, expression) => {
        thing = @evaluate(expression, edit scope) catch _ { return }
        outer.names[name] = Thing { ..thing, citations: scope.citations.keys() }
      }
      :assertion(condition) => {
        @findings.checks += 1
        is_true = @holds(condition, edit scope) catch _ { continue }
        if not is_true { _ = @report(scope, condition.text(), :is_false) }
      }
      :branch(condition, then, otherwise) => {
        is_true = @holds(condition, edit scope) catch _ { continue }
        @untested.add_all(scope.citations)
        @block(if is_true { then } else { otherwise }, scope)
      }
      :repetition(selection, body) => {
        selected = @select(selection, edit scope, may_filter_all: false) catch _ { continue }
        for member in selected.members { @block(body, member) }
      }
    }
  }
}

fn Model.holds(edit self, condition: Condition, edit scope: Scope) -> Bool {
  match condition {
    :state(path, state) => @evaluate(:path(path), edit scope).states.has(state)
    :equal(left, right) => {
      things = ([left] + right).map(each => @evaluate(each, edit scope))
      things[1..].map(item => @are_equal(things[0], item, condition.text(), edit scope)).has(true)
    }
    :less(left, right) => {
      numbers = [left, right].map(each => number_in(@evaluate(each, edit scope)))
      [some(a), some(b)] = numbers else fail @report(scope, condition.text())
      a < b
    }
    :opposite(inner) => not @holds(inner, edit scope)
    :both(left, right) => @holds(left, edit scope) and @holds(right, edit scope)
    :either(left, right) => @holds(left, edit scope) or @holds(right, edit scope)
    :for_any(selection, inner) => @has_example(selection, inner, edit scope)
    :for_all(selection, inner) => not @has_example(selection, :opposite(inner), edit scope)
  }
}

fn Model.are_equal(edit self, left: Thing, right: Thing, part: Str, edit scope: Scope) -> Bool {
  if left.value is :set(_) or right.value is :set(_) {
    return @set_in(left, part, edit scope) == @set_in(right, part, edit scope)
  }

  if left.value is :unknown or right.value is :unknown { fail @report(scope, part) }
  left.value == right.value
}

// A drawn list is one small number, and a setting's lines all differ. trunks.tests models the rest.
fn Model.set_in(edit self, thing: Thing, part: Str, edit scope: Scope) -> Set<Int> {
  if thing.value is :set(set) { return set }
  scope.citations.extend(thing.no_lines)
  number = number_in(thing) else fail @report(scope, part)
  if number == 0 or not thing.no_lines.is_empty() { fail @report(scope, part) }
  Set.of([number])
}

fn Scope.is_set(self, operand: Expression) -> Bool {
  operand is :vlans(_) | :gathered(_)
    or (operand is :path(path) and @names.get(path.root)?.value is some(:set(_)))
}

// An example is enough to show that there's one, but it takes every line to show that there's none.
fn Model.has_example(edit self, selection: Selection, inner: Condition, edit scope: Scope) -> Bool {
  selected = @select(selection, edit scope, may_filter_all: false)
  if not selected.is_complete { fail NoAnswer {} }

  var answers = List<(Bool, Scope)>()
  for member in selected.members {
    var tried = copy member
    is_true = @holds(inner, edit tried)
    answers.push((is_true, tried))
  }

  has_example = answers.any(answer => answer.0)
  for (is_true, tried) in answers {
    if is_true == has_example { scope.citations.add_all(tried.citations) }
  }

  if not has_example { scope.citations.add_all(selected.left_out) }
  has_example
}

fn number_in(thing: Thing) -> Int? {
  if thing.value is :text(text) { text.to_int() } else { none }
}

fn plain(text: Str) -> Thing { Thing { value: :text(text) } }

fn Model.evaluate(edit self, expression: Expression, edit scope: Scope) -> Thing {
  match expression {
    :number(number) => plain("{number}")
    :vlans(inner) => {
      thing = @evaluate(inner, edit scope)
      Thing { value: :set(@set_in(thing, expression.text(), edit scope)) }
    }
    :gathered(path) => Thing { value: :set(@gather(path, expression.text(), edit scope)) }
    :sum(left, right) if scope.is_set(left) or scope.is_set(right) => {
      var union = Set<Int>()
      for term in [left, right] {
        thing = @evaluate(term, edit scope)
        union.add_all(@set_in(thing, expression.text(), edit scope))
      }

      Thing { value: :set(union) }
    }
    :sum(left, right) => {
      total = [left, right].sum(term => {
        number_in(@evaluate(term, edit scope)) else fail @report(scope, expression.text())
      })

      plain("{total}")
    }
    :count(selection) => {
      selected = @select(selection, edit scope, may_filter_all: true)
      if not selected.is_complete { fail NoAnswer {} }
      for member in selected.members { scope.citations.add_all(member.citations) }
      scope.citations.add_all(selected.left_out)
      plain("{selected.members.size}")
    }
    :path(path) => {
      var thing = root_of(path, edit scope)
      for index, step in path.steps {
        name = @name_in(step, edit scope)
        thing = @step_into(thing, path, index, name, scope)
      }

      scope.citations.extend(thing.citations)
      thing
    }
  }
}

// With one VLAN on each line, no line overrules a member. switches.tests models longer lists.
fn Model.gather(edit self, path: Path, part: Str, edit scope: Scope) -> Set<Int> {
  failures_before = @findings.failures.size
  var union = Set<Int>(), left_out = Set<Text>()
  selection = Selection { name: "", source: :path(path), filter: none, is_optional: false }
  members = @candidates(selection, edit scope, edit left_out).map(each => each.0)
  if @findings.failures.size > failures_before { fail NoAnswer {} }

  for member in members {
    _ = union.add(number_in(member) else fail @report(scope.citing(member), part))
  }

  for member in members {
    scope.citations.extend(member.citations)
    if member.selected_in is some((file, section))
        and not path.steps[path.steps.size - 1].wants_off {
      scope.citations.extend(@removals(file, section, path.steps[path.steps.size - 1].first))
    }
  }

  union
}

// Cites each "no" line that's the nearest to name a VLAN, if a farther line has that VLAN.
fn Model.removals(self, file: File, section: Str, setting: Str) -> List<Text> {
  var citations = List<Text>()
  searched = @searched(file, section)
  for vlan in ["1", "2"] {
    name: List<Text> = [setting, vlan]
    is_anywhere = searched.any(place => place.1.any(line => line.words == name and not line.is_no))
    nearest = @setting(file, section, name)
    if is_anywhere and nearest.states.has("off") { citations.extend(nearest.citations) }
  }

  citations
}

fn root_of(path: Path, edit scope: Scope) -> Thing {
  if path.root == "device" { return plain("") }
  thing = scope.names[path.root]
  scope.citations.extend(thing.citations)
  thing
}

// Returns the words in a pair of brackets, with a star for a wildcard.
fn Model.name_in(edit self, step: Step, edit scope: Scope) -> List<Text> {
  second: Text = match step.second {
    none => ""
    some(:literal(word)) => word
    some(:wildcard(_)) => "*"
    some(:braces(inserted)) => match @evaluate(inserted, edit scope).value {
      :text(word) if not word.is_empty() => word
      else => fail @report(scope, step.text())
    }
  }

  [step.first, second].filter(word => not word.is_empty())
}

fn Model.device(self, name: Str) -> Thing {
  file = @network.devices.first_where(file => file.name == name) else return Thing {
    value: :unknown,
    citations: ["{name} has no configuration"],
    states: ["missing"],
  }

  Thing { value: :text(name), citations: [name], states: ["written", "on"], inside: (file, "") }
}

fn Model.step_into(
  edit self,
  outer: Thing,
  path: Path,
  index: Int,
  name: [Text],
  scope: Scope,
) -> Thing {
  if path.steps[index].first.is_empty() { return @device(name[0]) }
  (file, section) = outer.inside
    else fail @report(scope.citing(outer), Path { ..path, steps: path.steps[..index] }.text())

  thing = @setting(file, section, name)
  if thing.is_in_doubt() { fail @report(scope.citing(thing), path.steps[index].text()) }

  thing
}

fn Thing.is_in_doubt(self) -> Bool {
  @citations.any(each => each.ends_with("(may replace it)") or each.ends_with("(isn't turned off)"))
}

fn mentions(line: Line, name: [Text]) -> Bool {
  if line.words[0] != name[0] { return false }
  if name.size == 1 { return true }
  if line.words.size == 1 { line.is_no } else { name[1] == "*" or name[1] == line.words[1] }
}

// Returns the lines of each section that a setting is looked for in, nearest first.
fn Model.searched(self, file: File, section: Str) -> List<(Text, List<Line>)> {
  defaults = @network.defaults
  places: List<(File, Text)> = if section.is_empty() {
    [(file, ""), (defaults, "")]
  } else {
    [(file, section), (file, ""), (defaults, "port *"), (defaults, "")]
  }

  places.map(((source, heading)) => {
    (
      source.name,
      source.lines.filter(line => line.section == heading and line.words != ["port", "*"]),
    )
  })
}

// `only` limits the lines to those that a wildcard selected.
fn Model.setting(self, file: File, section: Str, name: [Text], only: Line? = none) -> Thing {
  heading = file.lines.first_where(line => line.words.join(" ") == section)?.number else 1
  not_set = "{file.name}:{heading} (not set here)"
  searched = @searched(file, section)
  distance = searched.find_where(place => place.1.any(line => mentions(line, name)))
    else return Thing { value: :unknown, citations: [not_set], states: ["missing"] }

  (source, all_lines) = searched[distance]
  mentioning = all_lines.filter(line => mentions(line, name) and (only is none or only == line))
  is_off = mentioning.all(line => line.is_no)
  lines = mentioning.filter(line => line.is_no == is_off)
  value: Value = match lines {
    _ if is_off => :off
    [line] => :text(line.words[name.size..].join(" "))
    else => :unknown
  }

  is_partial = is_off and lines.all(line => line.words.size > name.size)
  left_on: List<Text> = if is_partial { first_left_on(searched, name) } else { [] }
  switch = if is_off { "off" } else { "on" }
  remark = if distance == 0 { "" } else { " (inherited from here)" }
  no_lines =
    mentioning.filter(line => line.is_no != is_off).map(line => "{source}:{line.number}{remark}")
  if distance == 0 {
    return Thing {
      value,
      no_lines,
      citations: lines.map(line => "{source}:{line.number}") + left_on,
      states: [if is_off { "negated" } else { "written" }, switch],
      inside: if name[0] == "port" and not is_off {
        (file, lines[0].words.join(" "))
      } else {
        none
      },
    }
  }

  var citations = [not_set] + lines.map(line => "{source}:{line.number} (inherited from here)")
  for (nearer, others) in searched[..distance] {
    rival = others.first_where(line => line.words[0] == name[0] and not line.is_no) else continue
    if not is_off { citations.push("{nearer}:{rival.number} (may replace it)") }
    break
  }

  Thing { value, no_lines, citations: citations + left_on, states: ["inherited", switch] }
}

// Cites the first line that sets a name, of those that no nearer "no" line covers.
fn first_left_on(searched: [(Text, List<Line>)], name: [Text]) -> List<Text> {
  var nearer = List<Line>()
  for (source, lines) in searched {
    for line in lines {
      is_covered = nearer.any(other => other.is_no and line.words.starts_with(other.words))
      if mentions(line, name) and not line.is_no and not is_covered {
        return ["{source}:{line.number} (isn't turned off)"]
      }
    }

    nearer.extend(lines)
  }

  []
}

// Returns what a wildcard matches. Each stands for the word that it matched.
fn Model.matches(edit self, outer: Thing, step: Step, scope: Scope) -> List<Thing> {
  (file, section) = outer.inside else return @network.devices.map(file => @device(file.name))
  name: List<Text> = [step.first, "*"]
  searched = @searched(file, section)
  place = searched.first_where(place => place.1.any(line => mentions(line, name))) else return []
  var matches = place.1
    .filter(line => mentions(line, name) and line.words.size == 2 and line.is_no == step.wants_off)
    .map(line => Thing { ..@setting(file, section, name, line), value: :text(line.words[1]) })

  defaults = searched.filter(each => each.0 == @network.defaults.name).flat_map(each => each.1)
  for line in defaults.sorted_by(each => each.number) {
    if not mentions(line, name) or line.words.size < 2 { continue }
    spelled = Thing { ..@setting(file, section, line.words), value: :text(line.words[1]) }
    if spelled.is_in_doubt() { fail @report(scope.citing(spelled), step.text()) }

    is_wanted = spelled.states.has(if step.wants_off { "off" } else { "on" })
    if is_wanted and matches.all(other => other.value != spelled.value) { matches.push(spelled) }
  }

  matches.map(member => Thing { ..member, selected_in: (file, section) })
}

fn Model.select(
  edit self,
  selection: Selection,
  edit scope: Scope,
  may_filter_all: Bool,
) -> Selected {
  failures_before = @findings.failures.size
  var members = List<Scope>(), left_out = Set<Text>()
  candidates = @candidates(selection, edit scope, edit left_out)
  for (thing, found) in candidates {
    var member = found.citing(thing)
    member.citations.add_all(scope.citations)
    member.names[selection.name] = thing
    is_kept =
      selection.filter is not some(filter) or (@holds(filter, edit member) catch _ { false })
    if is_kept { members.push(member) } else { left_out.add_all(member.citations) }
  }

  is_complete = @findings.failures.size == failures_before
  is_emptied = is_complete and members.is_empty() and not candidates.is_empty()
  if selection.filter is some(filter) and is_emptied and not may_filter_all {
    @found_nothing(Scope { ..scope, citations: left_out }, "where {filter.text()}", selection)
  }

  Selected { members, left_out, is_complete }
}

// Returns each thing that a selection has before it's filtered, and the scope that it was found in.
fn Model.candidates(
  edit self,
  selection: Selection,
  edit scope: Scope,
  edit left_out: Set<Text>,
) -> List<(Thing, Scope)> {
  match selection.source {
    :list(items) => items.map(item => {
      var found = copy scope
      thing = @evaluate(item, edit found)
      (thing, found)
    })
    :set(expression) => {
      var found = copy scope
      :set(set) = @evaluate(expression, edit found).value else panic("only sets are drawn here")
      set.keys().sorted().map(vlan => (plain("{vlan}"), found))
    }
    :path(path) => {
      var reached: List<(Thing, Scope)> = [(root_of(path, edit scope), scope)]
      for index, step in path.steps {
        name = @name_in(step, edit scope)
        for (outer, found) in replace(edit reached, []) {
          thing = @step_into(outer, path, index, name, scope) catch _ { continue }
          some(:wildcard(capture)) = step.second else {
            reached.push((thing, found))
            continue
          }

          matches = @matches(outer, step, scope) catch _ { continue }
          if matches.is_empty() {
            @found_nothing(scope.citing(thing), step.text(), selection) catch _ {}
            left_out.extend(thing.citations)
          }

          for matched in matches {
            var inner = copy found
            if capture is some(word) { inner.names[word] = Thing { value: matched.value } }
            reached.push((matched, inner))
          }
        }
      }

      reached
    }
  }
}

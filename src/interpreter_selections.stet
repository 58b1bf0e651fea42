// Expands wildcards into the things that they select.
part of interpreter

// A place that's been reached so far, with the text of each named wildcard on the way.
data Reached { found: Found, captures: List<Text> }

// One selected thing, with the clues that led to it alone.
data Member { meaning: Meaning, captures: List<Text> = [], clues: Clues = Clues.new() }

data Selected {
  members: List<Member>,
  rejected: List<Clues>,   // for each member that the filter left out
  unmatched: List<Clues>,  // for each place where an optional wildcard matched nothing
  has_failed: Bool,
}

fn Run.repeat(edit self, selection: Selection, body: [Statement]) {
  // A loop never runs zero times in silence.
  claim Run.block called or @has_owned_up(old self, selection.if_empty)

  for member in @select_some(selection).members {
    mark = @trail.mark()
    @enter(selection, member)
    @block(body)
    @trail.go_back(mark)
  }
}

// Returns whether the condition is as wanted for any member. It tries them all, so that their order
// can't hide one that has no answer. It cites the examples, or everything if there are none.
fn Run.finds_example(edit self, selection: Selection, condition: Condition, wanted: Bool) -> Bool {
  claim fails == @has_failed_since(old self)
  claim Run.holds(_, condition) called or @has_owned_up(old self, selection.if_empty)

  selected = @select_some(selection)
  if selected.has_failed { fail Undecided {} }

  var examples = List<Clues>(), others = List<Clues>()
  for member in selected.members {
    mark = @trail.mark()
    @enter(selection, member)
    is_example = @holds(condition) == wanted
    clues = @trail.detach(since: mark)
    if is_example { examples.push(clues) } else { others.push(clues) }
  }

  has_example = not examples.is_empty()
  for clues in (if has_example { examples } else { others }) { @trail.restore(clues) }
  if not has_example { @cite_left_out(selected) }

  has_example
}

// Here a filter may leave nothing, since how much it leaves is the question.
fn Run.count(edit self, selection: Selection) -> Int {
  claim fails == @has_failed_since(old self)
  claim if succeeds and result == 0 and selection.filter is none {
    selection.if_empty is :leave_note and @outcome.notes.size > 0
  }

  selected = @select(selection)
  if selected.has_failed { fail Undecided {} }

  for member in selected.members { @cite_member(selection, member) }
  @cite_left_out(selected)
  selected.members.size
}

// Cites why a selection has no more members than it does.
fn Run.cite_left_out(edit self, selected: Selected) {
  for clues in selected.rejected { @trail.restore(clues) }
  for clues in selected.unmatched { @trail.restore(clues) }
}

// Binds a member's names, in the order that the parser declared them.
fn Run.enter(edit self, selection: Selection, member: Member) {
  for text in member.captures { @trail.bind(:value(:text(text)), since: @trail.mark()) }
  @trail.bind(member.meaning, since: @trail.mark())
  @cite_member(selection, member)
}

fn Run.cite_member(edit self, selection: Selection, member: Member) {
  @trail.cite(Fact { span: selection.name, finding: :meaning(member.meaning) })
  @trail.restore(member.clues)
}

// A member that can't be reached or filtered is reported, and the others are still selected.
fn Run.select(edit self, selection: Selection) -> Selected {
  claim if succeeds { result.has_failed == @has_failed_since(old self) }
  claim if succeeds and selection.filter is none { result.rejected.is_empty() }
  claim if succeeds and result.members.is_empty() and result.rejected.is_empty() {
    @has_owned_up(old self, selection.if_empty)
  }

  failures_before = @outcome.failures.size
  var members = List<Member>(), rejected = List<Clues>(), unmatched = List<Clues>()
  for member in take @candidates(selection, edit unmatched) {
    filter = selection.filter else {
      members.push(member)
      continue
    }

    mark = @trail.mark()
    @enter(selection, member)
    is_kept = @holds(filter.condition) catch Undecided(_) { false }
    clues = @trail.detach(since: mark)
    if is_kept { members.push(Member { ..member, clues }) } else { rejected.push(clues) }
  }

  Selected { members, rejected, unmatched, has_failed: @outcome.failures.size > failures_before }
}

// A filter that leaves nothing would let anything pass, just as an empty wildcard would.
fn Run.select_some(edit self, selection: Selection) -> Selected {
  claim if succeeds { result.has_failed == @has_failed_since(old self) }

  // However it comes to have no members, the rule fails, or else it's optional and there's a note.
  claim if succeeds and result.members.is_empty() { @has_owned_up(old self, selection.if_empty) }

  // If it's the filter that left nothing, the note is at the filter.
  claim if succeeds and result.members.is_empty() and not result.rejected.is_empty() {
    result.has_failed or (selection.filter is some(filter) and @outcome.notes.has(filter.span))
  }

  selected = @select(selection)
  filter = selection.filter else return selected
  if selected.members.is_empty() and not selected.rejected.is_empty() and not selected.has_failed {
    for clues in selected.rejected { @trail.restore(clues) }
    @found_nothing(filter.span, "this filter leaves nothing", none, selection.if_empty)
  }

  selected
}

spec fn Run.has_owned_up(self, earlier: Run, if_empty: IfEmpty) -> Bool {
  @has_failed_since(earlier) or (if_empty is :leave_note and @outcome.notes.size > 0)
}

fn Run.found_nothing(edit self, span: Span, message: Str, place: Place?, if_empty: IfEmpty) {
  match if_empty {
    :fail_plainly => fail @give_up(span, message)
    :fail_with_advice => fail @give_up(span, "{message} (write \"optional\" if that's allowed)")
    :leave_note => {
      first_place = place.map(inside => @network.describe(inside))
      @outcome.notes.get_or_insert(span, Note { message, times: 0, first_place }).times += 1
    }
  }
}

fn Run.candidates(edit self, selection: Selection, edit unmatched: List<Clues>) -> List<Member> {
  claim if succeeds and result.is_empty() { @has_owned_up(old self, selection.if_empty) }

  match selection.source {
    :list(items) => items.map(item => {
      mark = @trail.mark()
      meaning = @evaluate(item)
      Member { meaning, clues: @trail.detach(since: mark) }
    })
    :path(path) => members_at(@expand(path, path.steps, selection.if_empty, edit unmatched))
    :set(expression, span) => @expand_set(expression, span, selection.if_empty, edit unmatched)
  }
}

fn members_at(take all_reached: List<Reached>) -> List<Member> {
  claim result.size == (old all_reached).size

  var members = List<Member>()
  for reached in take all_reached {
    members.push(Member { meaning: :place(reached.found.place), captures: reached.captures })
  }

  members
}

fn Run.expand_set(
  edit self,
  expression: Expression,
  span: Span,
  if_empty: IfEmpty,
  edit unmatched: List<Clues>,
) -> List<Member> {
  // An empty set fails the rule, or leaves a note if it's optional.
  claim if succeeds and result.is_empty() { if_empty is :leave_note and @outcome.notes.has(span) }

  mark = @trail.mark()
  :value(:vlans(set)) =
    @evaluate(expression) else fail @give_up(span, "this isn't a set, so put it inside vlans()")
  numbers = set.numbers()
  if numbers.is_empty() { @found_nothing(span, "this set is empty", none, if_empty) }

  clues = @trail.detach(since: mark)
  if numbers.is_empty() { unmatched.push(clues) }
  numbers.map(vlan => Member { meaning: :value(:number(vlan)), clues })
}

// Returns all that a path reaches by some of its first steps, or by all of them.
fn Run.expand(
  edit self,
  path: Path,
  steps: [Step],
  if_empty: IfEmpty,
  edit unmatched: List<Clues>,
) -> List<Reached> {
  claim if succeeds and result.is_empty() { @has_owned_up(old self, if_empty) }

  var frontier = @expand_root(path, if_empty)
  for step in steps {
    // A path only dies out at a step that reports it.
    invariant if frontier.is_empty() { @has_owned_up(old self, if_empty) }

    frontier = @expand_each(frontier, step, @pattern_for(step), if_empty, edit unmatched)
  }

  frontier
}

fn Run.expand_root(edit self, path: Path, if_empty: IfEmpty) -> List<Reached> {
  // A wildcard that matches no device fails the rule, or leaves a note if it's optional.
  claim fails == @has_failed_since(old self)
  claim if succeeds and result.is_empty() {
    if_empty is :leave_note and path.root is :device(step) and @outcome.notes.has(step.span)
  }

  if path.root is :device(step) and step.is_wild() {
    pattern = @pattern_for(step)
    matches = @network.matching_devices(pattern)
    if matches.is_empty() {
      @found_nothing(step.span, "this wildcard matches no device", none, if_empty)
    }

    return reach(matches, Span { ..path.span, end: step.span.end }, step, [])
  }

  [Reached { found: @start_of(path), captures: [] }]
}

// Takes a step from each place. One that fails is reported, and the path goes on in the others.
fn Run.expand_each(
  edit self,
  frontier: [Reached],
  step: Step,
  pattern: Pattern,
  if_empty: IfEmpty,
  edit unmatched: List<Clues>,
) -> List<Reached> {
  claim if result.is_empty() and not frontier.is_empty() { @has_owned_up(old self, if_empty) }

  var next = List<Reached>()
  for outer in frontier {
    mark = @trail.mark()
    inside = @expand_step(outer, step, pattern, if_empty) catch Undecided(_) {
      @trail.go_back(mark)
      continue
    }

    if inside.is_empty() { unmatched.push(@trail.detach(since: mark)) }
    next.append(inside)
  }

  next
}

fn Run.expand_step(
  edit self,
  outer: Reached,
  step: Step,
  pattern: Pattern,
  if_empty: IfEmpty,
) -> List<Reached> {
  // A wildcard that matches nothing in a section fails the rule, or leaves a note if it's optional.
  claim if fails { @outcome.failures.size > old @outcome.failures.size }
  claim if succeeds and result.is_empty() {
    if_empty is :leave_note and @outcome.notes.has(step.span)
  }

  if not pattern.is_wild() {
    return [Reached { found: @look_inside(outer.found, step, pattern), captures: outer.captures }]
  }

  matching = @network.matching_settings(outer.found.place, pattern, step.wants_off) catch reason {
    fail @give_up_inside(outer.found, step, pattern, reason)
  }

  found = outer.found.then(step, take matching.found)
  if matching.matches.is_empty() {
    @cite(found)
    @found_nothing(step.span, "this wildcard matches nothing", outer.found.place, if_empty)
  }

  reach(take matching.matches, found.span, step, outer.captures)
}

fn reach(take matches: List<Match>, span: Span, step: Step, earlier: [Text]) -> List<Reached> {
  claim result.size == (old matches).size

  wildcards = step.pieces.filter(piece => piece is :wildcard(_))
  var reached = List<Reached>()
  for matched in take matches {
    var captures = copy earlier
    for index, wildcard in wildcards {
      if wildcard is :wildcard(some(_)) { captures.push(matched.captures[index]) }
    }

    reached.push(Reached { found: Found { span, place: matched.place }, captures })
  }

  reached
}

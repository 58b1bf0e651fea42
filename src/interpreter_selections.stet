// Expands wildcards into the things that they select.
part of interpreter

// A place that's been reached so far, with the text of each named wildcard on the way.
data Reached { found: Found, captures: List<Text> }

// One selected thing, with the clues that led to it alone.
data Member { meaning: Meaning, captures: List<Text> = [], clues: Clues = Clues.new() }

fn Run.repeat(edit self, selection: Selection, body: [Statement]) {
  for member in @select(selection) {
    mark = @trail.mark()
    @enter(selection, member)
    @block(body)
    @trail.go_back(mark)
  }
}

// Binds a member's names, in the order that the parser declared them.
fn Run.enter(edit self, selection: Selection, member: Member) {
  for text in member.captures { @trail.bind(:value(:text(text)), since: @trail.mark()) }
  @trail.bind(member.meaning, since: @trail.mark())
  @trail.cite(Fact { span: selection.name, meaning: member.meaning })
  @trail.restore(member.clues)
}

fn Run.select(edit self, selection: Selection) -> List<Member> {
  match selection.source {
    :list(items) => items.map(item => {
      mark = @trail.mark()
      meaning = @evaluate(item)
      Member { meaning, clues: @trail.detach(since: mark) }
    })
    :path(path) => @expand(path).map(reached => {
      Member { meaning: :place(reached.found.place), captures: reached.captures }
    })
  }
}

// A step that fails in one place is reported, and the path goes on in the others.
fn Run.expand(edit self, path: Path) -> List<Reached> {
  var frontier: List<Reached> = if path.root is :device(step) and step.is_wild() {
    @expand_devices(Span { ..path.span, end: step.span.end }, step, @pattern_for(step))
  } else {
    [Reached { found: @start_of(path), captures: [] }]
  }

  for step in path.steps {
    pattern = @pattern_for(step)
    var next = List<Reached>()
    for outer in frontier {
      mark = @trail.mark()
      next.append(@expand_step(outer, step, pattern) catch Undecided(_) { [] })
      @trail.go_back(mark)
    }

    frontier = next
  }

  frontier
}

fn Run.expand_devices(edit self, span: Span, step: Step, pattern: Pattern) -> List<Reached> {
  matches = @network.matching_devices(pattern)
  if matches.is_empty() {
    fail @give_up(step.span, "no device's name matches this wildcard")
  }

  matches.map(each => reach(each, span, step, []))
}

fn Run.expand_step(edit self, outer: Reached, step: Step, pattern: Pattern) -> List<Reached> {
  found = @look_inside(outer.found, step, pattern)
  if not step.is_wild() { return [Reached { found, captures: outer.captures }] }

  :setting(setting) = found.place else panic("only settings are inside a place")
  matches = @network.matching_settings(setting, pattern, wants_off: step.wants_off)
  if matches.is_empty() {
    @cite(found)
    fail @give_up(step.span, "this wildcard matches nothing")
  }

  matches.map(each => reach(each, found.span, step, outer.captures))
}

fn reach(matched: Match, span: Span, step: Step, earlier: [Text]) -> Reached {
  var captures = copy earlier
  for index, wildcard in step.pieces.filter(piece => piece is :wildcard(_)) {
    if wildcard is :wildcard(some(_)) { captures.push(matched.captures[index]) }
  }

  Reached { found: Found { span, place: matched.place }, captures }
}

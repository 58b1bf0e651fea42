// Parses selections, as in `port in device[*][interface *]`.
part of parser

fn Parser.quantified(edit self, is_any: Bool) -> Condition {
  names_outside = @names.size
  @tokens.demand("(")
  selection = @selection()
  @tokens.demand(":")
  condition = @condition()
  @tokens.demand(")")
  @names.truncate(names_outside)
  if is_any { :for_any(selection, condition) } else { :for_all(selection, condition) }
}

fn Parser.counted(edit self, start: Size) -> Expression {
  names_outside = @names.size
  @tokens.demand("(")
  selection = @selection()
  @tokens.demand(")")
  @names.truncate(names_outside)
  :count(selection, @tokens.span_from(start))
}

// Brings the selection's names into scope, so the caller has to drop them when it ends.
fn Parser.selection(edit self) -> Selection {
  start = @tokens.start()
  text = @new_name()
  name = @tokens.span_from(start)
  @tokens.demand("in")
  if_empty: IfEmpty = if @tokens.eat("optional") { :leave_note } else { :fail_with_advice }

  source: Source = if @tokens.is_next("(") { :list(@list()) } else { @wildcard_or_set() }
  match source {
    :list(items) => @declare(text, start, @kind_of(items))
    :set(_, _) => @declare(text, start, :plain)
    :path(path) => {
      @declare_captures(path)
      @declare(text, start, :place)
    }
  }

  Selection { name, source, filter: @filter(), if_empty }
}

fn Parser.declare_captures(edit self, path: Path) {
  for step in path.all_steps() {
    for piece in step.pieces {
      if piece is :wildcard(some(name)) { @declare(name, step.span.start, :plain) }
    }
  }
}

fn Parser.filter(edit self) -> Filter? {
  start = @tokens.start()
  if not @tokens.eat("where") { return none }
  condition = @condition()
  Filter { condition, span: @tokens.span_from(start) }
}

// A path that ends with a wildcard only selects things that exist, so it's safe to count them.
fn Parser.wildcard_or_set(edit self) -> Source {
  start = @tokens.start()
  first = @any_operand()
  var advice = "expected a path or a list"
  if first is :path(path) {
    steps = path.all_steps()
    if steps.last() is some(last) and last.is_wild() { return :path(path) }
    advice = "a selection's last brackets need a wildcard: * or <name>"
    if steps.any(step => step.is_wild()) { fail @tokens.mistake_at(start, advice) }
  }

  expression = @rest_of_expression(first, start)
  if not @may_be_set(expression) { fail @tokens.mistake_at(start, advice) }
  :set(expression, @tokens.span_from(start))
}

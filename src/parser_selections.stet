// Parses selections, as in `port in device[*][interface *]`.
part of parser

fn Parser.quantified(edit self, is_any: Bool) -> Condition {
  names_outside = @names.size
  @tokens.demand("(")
  selection = @selection()
  @tokens.demand(":")
  condition = @condition()
  @tokens.demand(")")
  @names.truncate(names_outside)
  if is_any { :for_any(selection, condition) } else { :for_all(selection, condition) }
}

fn Parser.counted(edit self, start: Size) -> Expression {
  names_outside = @names.size
  @tokens.demand("(")
  selection = @selection()
  @tokens.demand(")")
  @names.truncate(names_outside)
  :count(selection, @tokens.span_from(start))
}

// Brings the selection's names into scope, so the caller has to drop them when it ends.
fn Parser.selection(edit self) -> Selection {
  start = @tokens.start()
  text = @new_name()
  name = @tokens.span_from(start)
  @tokens.demand("in")
  is_optional = @tokens.eat("optional")

  source: Source = if @tokens.is_next("(") { :list(@list()) } else { :path(@wildcard_path()) }
  match source {
    :list(items) => @declare(text, start, is_place: items.all(item => item is :path(_)))
    :path(path) => {
      @declare_captures(path)
      @declare(text, start, is_place: true)
    }
  }

  Selection { name, source, filter: @filter(), is_optional }
}

fn Parser.declare_captures(edit self, path: Path) {
  for step in path.all_steps() {
    for piece in step.pieces {
      if piece is :wildcard(some(name)) { @declare(name, step.span.start, is_place: false) }
    }
  }
}

fn Parser.filter(edit self) -> Filter? {
  start = @tokens.start()
  if not @tokens.eat("where") { return none }
  condition = @condition()
  Filter { condition, span: @tokens.span_from(start) }
}

// A path that ends with a wildcard only selects things that exist, so it's safe to count them.
fn Parser.wildcard_path(edit self) -> Path {
  start = @tokens.start()
  :path(path) = @any_operand() else fail @tokens.mistake_at(start, "expected a path or a list")
  if not (path.all_steps().last() is some(last) and last.is_wild()) {
    fail @tokens.mistake_at(start, "a selection's last brackets need a wildcard: * or <name>")
  }

  path
}

// Parses selections, as in `port in device[*][interface *]`.
part of parser

// Brings the selection's names into scope, so the caller has to drop them when it ends.
fn Parser.selection(edit self) -> Selection {
  start = @tokens.start()
  text = @new_name()
  name = @tokens.span_from(start)
  @tokens.demand("in")

  if @tokens.is_next("(") {
    items = @list()
    @declare(text, start, is_place: items.all(item => item is :path(_)))
    return Selection { name, source: :list(items) }
  }

  path = @wildcard_path()
  for step in path.all_steps() {
    for piece in step.pieces {
      if piece is :wildcard(some(capture)) { @declare(capture, step.span.start, is_place: false) }
    }
  }

  @declare(text, start, is_place: true)
  Selection { name, source: :path(path) }
}

// A path that ends with a wildcard only selects things that exist, so it's safe to count them.
fn Parser.wildcard_path(edit self) -> Path {
  start = @tokens.start()
  :path(path) = @any_operand() else fail @tokens.mistake_at(start, "expected a path or a list")
  if not (path.all_steps().last() is some(last) and last.is_wild()) {
    fail @tokens.mistake_at(start, "a selection's last brackets need a wildcard: * or <name>")
  }

  path
}

// Compares the trail with a plain list of facts, on walks that are long enough to be packed.
import random { Rng }
import ./tokens { Span }

// `expected` has every fact that's on the trail, repeats included. `collected` outlives each scope,
// as the facts of a rule that has checked nothing do.
type Walk {
  rng: Rng,
  trail: Trail = Trail.new(),
  expected: List<Fact> = [],
  collected: Facts = Facts.new(),
  expected_collected: Set<Fact> = Set(),
}

fn numbered(number: Int) -> Fact {
  Fact { span: Span { start: 0, end: 0 }, finding: :meaning(:value(:number(number))) }
}

fn Walk.draw_facts(edit self) -> List<Fact> {
  first = @rng.below(300)
  List.filled_by(@rng.below(2 * few_clues), at => numbered(first + at))
}

// The name in each slot has just the fact with the opposite of that number.
fn Walk.bind_names(edit self) {
  for slot in 0..3 {
    mark = @trail.mark()
    @trail.cite(numbered(-slot))
    @trail.bind(:value(:off), since: mark)
  }
}

fn Walk.take_steps(edit self, depth: Int) {
  for _ in 0..4 {
    match @rng.below(if depth == 0 { 3 } else { 5 }) {
      0 => for fact in @draw_facts() {
        @trail.cite(fact)
        @expected.push(fact)
      }
      1 => {
        facts = @draw_facts()
        @trail.cite_all(facts)
        @expected.extend(facts)
      }
      2 => {
        slot = @rng.below(3)
        _ = @trail.use_name(slot)
        @expected.push(numbered(-slot))
      }
      3 => @select(depth - 1)
      else => @enter_scope(depth - 1)
    }
  }

  expect @trail.facts() == Set.of(@expected).keys()
}

// Detaches the clues of three members, and restores two of them out of order.
fn Walk.select(edit self, depth: Int) {
  members = List.filled_by(3, _ => {
    (mark, size) = (@trail.mark(), @expected.size)
    @take_steps(depth)
    (@trail.detach(since: mark), @expected.split_off(size))
  })

  for (clues, facts) in [members[2], members[0]] {
    @trail.restore(clues)
    @expected.extend(facts)
  }
}

fn Walk.enter_scope(edit self, depth: Int) {
  (mark, size) = (@trail.mark(), @expected.size)
  @take_steps(depth)
  @trail.collect(edit @collected)
  @expected_collected.extend(@expected)
  @trail.go_back(mark)
  @expected.truncate(size)
  expect @trail.mark() == mark
}

test "a trail has each fact once, in the order that it was first cited" (seed: u64) {
  var walk = Walk { rng: random.new(seed) }
  walk.bind_names()
  for _ in 0..4 { walk.enter_scope(depth: 2) }
  expect walk.collected.list() == walk.expected_collected.keys()
}

test "facts that are filed where earlier ones were aren't taken for those" {
  var trail = Trail.new(), facts = Facts.new()
  many = List.filled_by(4 * few_clues, at => numbered(at))
  for half in many.chunks(2 * few_clues) {
    mark = trail.mark()
    trail.cite_all(half)
    trail.collect(edit facts)
    trail.go_back(mark)
  }

  expect facts.list() == many
}

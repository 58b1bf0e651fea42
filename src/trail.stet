// The names that are in scope as a rule runs, and all that it read on the way to where it is.
// A failure cites the whole trail, so no expression has to say what it depends on.
import ./outcome { Fact, Meaning }

// A use of a name stands for the clues behind that name's value, which saves copying them.
// Facts are shared, since each of a set's members has all of that set's clues.
// A batch has a number, so that its facts are only gone through once, however often it's met.
type Clue = fact(Frozen<Fact>) | name(Size) | batch(Size, Frozen<List<Fact>>)
type Binding { meaning: Meaning, clues: List<Clue> }

// A name's slot is its position among the bindings.
pub type Trail { bindings: List<Binding> = [], clues: List<Clue> = [], batches: Size = 0 }

// A point that the trail can go back to.
pub type Mark { bindings: Size, clues: Size }

// Clues that were taken off the trail, to be put back later.
pub type Clues { clues: List<Clue> }

pub fn Clues.new() -> Clues { Clues { clues: [] } }

// Facts that were collected from one trail, each of them once.
pub type Facts { all: Set<Fact> = Set(), batches: Set<Size> = Set() }

pub fn Facts.new() -> Facts { Facts {} }

pub fn Facts.list(self) -> List<Fact> { @all.keys() }

pub fn Trail.new() -> Trail { Trail {} }

pub fn Trail.mark(self) -> Mark { Mark { bindings: @bindings.size, clues: @clues.size } }

pub fn Trail.go_back(edit self, mark: Mark) {
  @bindings.truncate(mark.bindings)
  @clues.truncate(mark.clues)
}

// Goes back to a mark, and returns the clues since then. A name that was bound since then has to
// have no clues of its own, as a selection's names don't.
pub fn Trail.detach(edit self, since: Mark) -> Clues {
  var clues = @clues.split_off(since.clues)
  clues.retain(clue => not (clue is :name(slot) and slot >= since.bindings))
  @go_back(since)
  Clues { clues }
}

pub fn Trail.restore(edit self, detached: Clues) { @clues.extend(detached.clues) }

pub fn Trail.cite(edit self, take fact: Fact) { @clues.push(:fact(Frozen.of(fact))) }

// Cites many facts as one clue, which is as cheap to detach and restore as any other.
pub fn Trail.cite_all(edit self, take facts: List<Fact>) {
  @clues.push(:batch(@batches, Frozen.of(facts)))
  @batches += 1
}

// Binds the next name. What was read since the mark is then only cited where the name is used.
pub fn Trail.bind(edit self, take meaning: Meaning, since: Mark) {
  @bindings.push(Binding { meaning, clues: @clues.split_off(since.clues) })
}

pub fn Trail.use_name(edit self, slot: Size) -> Meaning {
  @clues.push(:name(slot))
  @bindings[slot].meaning
}

pub fn Trail.is_set(self, slot: Size) -> Bool { @bindings[slot].meaning.is_set() }

// Returns each fact once, with a name's facts before those that were found through it.
pub fn Trail.facts(self) -> List<Fact> {
  var facts = Facts.new()
  @collect(edit facts)
  facts.list()
}

pub fn Trail.collect(self, edit facts: Facts) {
  var expanded = Set<Size>(), pending = @clues.reversed()
  while pending.pop() is some(clue) {
    match clue {
      :fact(fact) => _ = facts.all.add(fact)
      :name(slot) => if expanded.add(slot) { pending.append(@bindings[slot].clues.reversed()) }
      :batch(number, batch) => if facts.batches.add(number) { facts.all.extend(batch.value) }
    }
  }
}

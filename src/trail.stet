// The names that are in scope as a rule runs, and all that it read on the way to where it is.
// A failure cites the whole trail, so no expression has to say what it depends on.
part trail_archive

import ./outcome { Fact, Meaning }

type Clue =
  | fact(Frozen<Fact>)  // It's shared, since each of a set's members has all of that set's clues.
  | name(Size)          // the clues behind the value in a slot, which saves copying them
  | stretch(Stretch)    // facts that are in the archive

type Binding { meaning: Meaning, clues: List<Clue> }

// A name's slot is its position among the bindings.
pub type Trail {
  bindings: List<Binding> = [],
  clues: List<Clue> = [],
  archive: Archive = Archive {},
}

// A point that the trail can go back to.
pub type Mark { bindings: Size, clues: Size, archive: Size }

// Clues that were taken off the trail, to be put back later.
pub type Clues { clues: List<Clue> }

pub fn Clues.new() -> Clues { Clues { clues: [] } }

pub fn Trail.new() -> Trail { Trail {} }

pub fn Trail.mark(self) -> Mark {
  Mark { bindings: @bindings.size, clues: @clues.size, archive: @archive.size() }
}

// Clues that were detached since the mark can't be restored after this.
pub fn Trail.go_back(edit self, mark: Mark) {
  @bindings.truncate(mark.bindings)
  @clues.truncate(mark.clues)
  @archive.truncate(mark.archive)
}

// Takes off the names and clues since a mark, and returns the clues. A name that was bound since
// then has to have no clues of its own, as a selection's names don't.
pub fn Trail.detach(edit self, since: Mark) -> Clues {
  var clues = @clues.split_off(since.clues)
  clues.retain(clue => not (clue is :name(slot) and slot >= since.bindings))
  @bindings.truncate(since.bindings)
  Clues { clues: @archive.pack(clues) }
}

pub fn Trail.restore(edit self, detached: Clues) { @clues.extend(detached.clues) }

pub fn Trail.cite(edit self, take fact: Fact) { @clues.push(:fact(Frozen.of(fact))) }

// Cites many facts as a few clues, which are as cheap to detach and restore as any others.
pub fn Trail.cite_all(edit self, take facts: List<Fact>) {
  var clues = List<Clue>()
  for fact in take facts { clues.push(:fact(Frozen.of(fact))) }
  @clues.append(@archive.pack(clues))
}

// Binds the next name. What was read since the mark is then only cited where the name is used.
pub fn Trail.bind(edit self, take meaning: Meaning, since: Mark) {
  @bindings.push(Binding { meaning, clues: @clues.split_off(since.clues) })
}

pub fn Trail.use_name(edit self, slot: Size) -> Meaning {
  @clues.push(:name(slot))
  @bindings[slot].meaning
}

pub fn Trail.is_set(self, slot: Size) -> Bool { @bindings[slot].meaning.is_set() }

// Returns each fact once, with a name's facts before those that were found through it.
pub fn Trail.facts(self) -> List<Fact> {
  var facts = Facts.new()
  @collect(edit facts)
  facts.list()
}

// Adds the facts that are on the trail now to those that were collected from it earlier.
pub fn Trail.collect(self, edit facts: Facts) {
  var expanded = Set<Size>(), pending = @clues.reversed()
  while pending.pop() is some(clue) {
    match clue {
      :fact(fact) => facts.add(fact)
      :name(slot) => if expanded.add(slot) { pending.append(@bindings[slot].clues.reversed()) }
      :stretch(stretch) => facts.add_stretch(@archive, stretch)
    }
  }
}

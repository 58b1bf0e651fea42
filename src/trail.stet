// The names that are in scope as a rule runs, and all that it read on the way to where it is.
// A failure cites the whole trail, so no expression has to say what it depends on.
import ./outcome { Fact, Meaning }

// A use of a name stands for the clues behind that name's value, which saves copying them.
// Facts are shared, since each of a set's members has all of that set's clues.
// A stretch stands for the facts from one position in `Trail.filed` up to another.
type Clue = fact(Frozen<Fact>) | name(Size) | stretch(start: Size, end: Size)
type Binding { meaning: Meaning, clues: List<Clue> }

// A name's slot is its position among the bindings.
pub type Trail {
  bindings: List<Binding> = [],
  clues: List<Clue> = [],
  // One copy of each fact that was read in bulk. Positions are used again after going back, so each
  // fact has a serial number too.
  filed: Map<Fact, Size> = Map(),
  next_serial: Size = 0,
}

// Up to this many clues are quicker to keep as they are than to file.
const few_clues = 32

// A point that the trail can go back to.
pub type Mark { bindings: Size, clues: Size, filed: Size }

// Clues that were taken off the trail, to be put back later.
pub type Clues { clues: List<Clue> }

pub fn Clues.new() -> Clues { Clues { clues: [] } }

// Facts that were collected from one trail, each of them once.
// A stretch is only gone through once, and is known by its start and its last fact's serial number.
pub type Facts { all: Set<Fact> = Set(), stretches: Set<(Size, Size)> = Set() }

pub fn Facts.new() -> Facts { Facts {} }

pub fn Facts.list(self) -> List<Fact> { @all.keys() }

pub fn Trail.new() -> Trail { Trail {} }

pub fn Trail.mark(self) -> Mark {
  Mark { bindings: @bindings.size, clues: @clues.size, filed: @filed.size }
}

// Clues that were detached since the mark can't be restored after this.
pub fn Trail.go_back(edit self, mark: Mark) {
  @bindings.truncate(mark.bindings)
  @clues.truncate(mark.clues)
  while @filed.size > mark.filed { _ = @filed.swap_remove(copy @filed.key_at(@filed.size - 1)) }
}

// Takes off the names and clues since a mark, and returns the clues. A name that was bound since
// then has to have no clues of its own, as a selection's names don't.
pub fn Trail.detach(edit self, since: Mark) -> Clues {
  var clues = @clues.split_off(since.clues)
  clues.retain(clue => not (clue is :name(slot) and slot >= since.bindings))
  @bindings.truncate(since.bindings)
  Clues { clues: if clues.size > few_clues { @pack(clues) } else { clues } }
}

// Returns clues that cite the same facts in the same order, in less room. If each member of a
// selection reads all the others, those facts are filed once, and each member keeps a few
// stretches.
fn Trail.pack(edit self, clues: [Clue]) -> List<Clue> {
  var packed = List<Clue>(), names = Set<Size>(), stretches = Set<(Size, Size)>()
  for clue in clues {
    (start, end) = match clue {
      :fact(fact) => @file(fact)
      :stretch(first, past) => (first, past)
      :name(slot) => {
        if names.add(slot) { packed.push(clue) }
        continue
      }
    }

    if not stretches.add((start, end)) { continue }
    if packed.last() is some(:stretch(earlier, joint)) and joint == start {
      packed[packed.size - 1] = :stretch(earlier, end)
    } else {
      packed.push(:stretch(start, end))
    }
  }

  packed
}

// Returns the stretch that has just this fact.
fn Trail.file(edit self, fact: Fact) -> (Size, Size) {
  position = @filed.position_or_insert(fact, @next_serial)
  @next_serial += 1
  (position, position + 1)
}

pub fn Trail.restore(edit self, detached: Clues) { @clues.extend(detached.clues) }

pub fn Trail.cite(edit self, take fact: Fact) { @clues.push(:fact(Frozen.of(fact))) }

// Cites many facts as a few clues, which are as cheap to detach and restore as any others.
pub fn Trail.cite_all(edit self, take facts: List<Fact>) {
  mark = @mark()
  for fact in take facts { @cite(fact) }
  @restore(@detach(since: mark))
}

// Binds the next name. What was read since the mark is then only cited where the name is used.
pub fn Trail.bind(edit self, take meaning: Meaning, since: Mark) {
  @bindings.push(Binding { meaning, clues: @clues.split_off(since.clues) })
}

pub fn Trail.use_name(edit self, slot: Size) -> Meaning {
  @clues.push(:name(slot))
  @bindings[slot].meaning
}

pub fn Trail.is_set(self, slot: Size) -> Bool { @bindings[slot].meaning.is_set() }

// Returns each fact once, with a name's facts before those that were found through it.
pub fn Trail.facts(self) -> List<Fact> {
  var facts = Facts.new()
  @collect(edit facts)
  facts.list()
}

pub fn Trail.collect(self, edit facts: Facts) {
  var expanded = Set<Size>(), pending = @clues.reversed()
  while pending.pop() is some(clue) {
    match clue {
      :fact(fact) => _ = facts.all.add(fact)
      :name(slot) => if expanded.add(slot) { pending.append(@bindings[slot].clues.reversed()) }
      :stretch(start, end) => if facts.stretches.add((start, @filed.value_at(end - 1))) {
        for position in start..end { _ = facts.all.add(@filed.key_at(position)) }
      }
    }
  }
}

// Keeps long lists of clues in little memory. It changes nothing about what a failure cites.
//
// Each member of a selection keeps its clues until it's known whether a failure will cite them. If
// every member reads all the others, that's a fact for each pair, which takes gigabytes for a few
// thousand ports. But those are the same few facts again and again, and mostly in the same order.
// So the archive holds one copy of each, and a long list of clues is packed into stretches of it.
//
// The rules:
// 1. Packed clues cite the same facts as before, and each first appears in the same order.
// 2. The archive only grows at its end, and is cut back when the trail goes back to a mark. A
//    stretch that was made since that mark must not be used again.
// 3. A position may therefore hold different facts at different times, while `Facts` outlives them.
//    So each fact gets a serial number, which is never used again. A stretch's start and the serial
//    number of its last fact tell it from any other, as nothing before that fact can have changed.
part of trail

// Up to this many clues are quicker to keep as they are than to pack.
const few_clues = 32

type Archive { serials: Map<Fact, Size> = Map(), next_serial: Size = 0 }

// The facts from one position in the archive up to another.
type Stretch { start: Size, end: Size }

fn Archive.size(self) -> Size { @serials.size }

fn Archive.truncate(edit self, size: Size) {
  while @serials.size > size {
    _ = @serials.swap_remove(copy @serials.key_at(@serials.size - 1))
  }
}

fn Archive.pack(edit self, take clues: List<Clue>) -> List<Clue> {
  if clues.size <= few_clues { return clues }

  var packed = List<Clue>(), names = Set<Size>(), stretches = Set<Stretch>()
  for clue in clues {
    stretch = match clue {
      :fact(fact) => @file(fact)
      :stretch(filed) => filed
      :name(slot) => {
        if names.add(slot) { packed.push(clue) }
        continue
      }
    }

    if not stretches.add(stretch) { continue }
    if packed.last() is some(:stretch(previous)) and previous.end == stretch.start {
      packed[packed.size - 1] = :stretch(Stretch { start: previous.start, end: stretch.end })
    } else {
      packed.push(:stretch(stretch))
    }
  }

  packed
}

// Returns the stretch that has just this fact, which is added if it's new.
fn Archive.file(edit self, fact: Fact) -> Stretch {
  position = @serials.position_or_insert(fact, @next_serial)
  @next_serial += 1
  Stretch { start: position, end: position + 1 }
}

// Facts that were collected from one trail, each of them once. It goes through a stretch only the
// first time that it meets it.
pub type Facts { all: Set<Fact> = Set(), seen: Set<StretchId> = Set() }

type StretchId { start: Size, last_serial: Size }

pub fn Facts.new() -> Facts { Facts {} }

pub fn Facts.list(self) -> List<Fact> { @all.keys() }

fn Facts.add(edit self, fact: Fact) { _ = @all.add(fact) }

fn Facts.add_stretch(edit self, archive: Archive, stretch: Stretch) {
  last_serial = archive.serials.value_at(stretch.end - 1)
  if not @seen.add(StretchId { start: stretch.start, last_serial }) { return }
  for position in stretch.start..stretch.end { @add(archive.serials.key_at(position)) }
}

// What the search knows about its marks, for the proof that it misses no cycle.

part of cycles

spec fn is_clear(marks: [Mark], index: Size) -> Bool {
  index < marks.size and marks[index] is :clear
}

spec fn stays_clear(before: [Mark], after: [Mark]) -> Bool {
  before.size == after.size and every index in 0..before.size {
    if before[index] is :clear { after[index] is :clear }
  }
}

spec fn unseen_count(marks: [Mark]) -> Int { marks.count(mark => mark is :unseen) }

spec fn avoids_clear(walk: [Size], marks: [Mark]) -> Bool {
  every index in walk { not is_clear(marks, index) }
}

spec fn clears_no_cycle(marks: [Mark], blanks: [Blank]) -> Bool {
  every walk: List<Size> {
    if is_cycle(walk, blanks) { avoids_clear(walk, marks) }
  }
}

// A cycle through this blank would go on to one that it shows, but those are all clear.
proof fn on_no_cycle(walk: List<Size>, index: Size, marks: [Mark], blanks: [Blank]) {
  require clears_no_cycle(marks, blanks)
  require every inner: Size {
    if shows(blanks, index, inner) { is_clear(marks, inner) }
  }

  claim if is_cycle(walk, blanks) { not walk.has(index) }
}

// Keeps the stops numbered without gaps.

import ./template { Blank, Piece, Template }

// Drops the blanks that appear nowhere in the snippet's text, and renumbers the rest in order.
pub fn close_gaps(edit template: Template) {
  is_shown = find_shown(template)
  indexes = new_indexes(is_shown)

  var kept = List<Blank>()
  for index, blank in take replace(edit template.blanks, []) {
    if is_shown[index] { kept.push(blank) }
  }

  template.blanks = kept
  template.edit_pieces(piece => piece.renumber(index => indexes[index]))
}

// Says for each blank whether it's in the body, or in the default of one that's shown.
fn find_shown(template: Template) -> List<Bool> {
  var is_shown = List.filled(template.blanks.size, false)
  var waiting = indexes_in(template.before) + indexes_in(template.after)
  while waiting.pop() is some(index) {
    decreases (is_shown.count(shown => not shown), waiting.size)

    if is_shown[index] { continue }
    is_shown[index] = true
    waiting.append(indexes_in(template.blanks[index].pieces()))
  }

  is_shown
}

fn indexes_in(pieces: [Piece]) -> List<Size> { pieces.filter_map(piece => piece.index()) }

// Returns the index that each blank will have if it's kept.
fn new_indexes(is_kept: [Bool]) -> List<Size> {
  claim result.size == is_kept.size
  claim every at, index in result { index == is_kept[..at].count(keep => keep) }

  // Kept blanks stay in order, and no two of them come to share a number, which would link them.
  claim every later in 0..result.size {
    every earlier in 0..later {
      if is_kept[earlier] { result[earlier] < result[later] }
    }
  }

  var indexes = List<Size>(), next = 0
  for keep in is_kept {
    indexes.push(next)
    if keep { next += 1 }
  }

  indexes
}

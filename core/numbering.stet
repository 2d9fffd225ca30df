// Keeps the stops numbered without gaps.

part proofs/numbering

import ./template { Blank, Piece, Template }

// What became of a template's blanks when its gaps were closed.
pub data Renumbering {
  // The name of a blank that was dropped, if any of those had one.
  lost_name: Text?,
  // The index that each of the remaining blanks had before.
  origins: ProofOnly<List<Size>>,
}

// Drops the blanks that appear nowhere in the snippet's text, and renumbers the rest in order.
pub fn close_gaps(edit template: Template) -> Renumbering {
  claim is_rising(result.origins) and is_kept_from(template, old template, result.origins)
  claim is_lost_name(result.lost_name, old template.blanks, result.origins)
  claim template.is_in_range()
  claim every index in 0..template.blanks.size { template.shows(index) }

  is_shown = find_shown(template)
  indexes = new_indexes(is_shown)

  var kept = List<Blank>()
  var lost_name: Text? = none
  spec var origins = List<Size>()
  for index, blank in take replace(edit template.blanks, []) {
    invariant kept.size == is_shown[..index].count(keep => keep)

    // This is why no two blanks get mixed up.
    invariant are_inverse(origins, indexes, is_shown[..index])

    if is_shown[index] {
      kept.push(blank)
      spec origins += [index]
    } else if lost_name is none {
      lost_name = blank.name
    }
  }

  spec chosen = kept
  template.blanks = kept
  renumber(edit template, indexes)
  proof gaps_are_closed(template, old template, chosen, is_shown, indexes, origins)
  Renumbering { lost_name, origins: proof_only(origins) }
}

fn renumber(edit template: Template, indexes: [Size]) {
  proved require template.is_below(indexes.size)
  claim is_renumbered(template, old template, indexes)

  template.replace_stops(piece => piece.renumbered(index => indexes[index]))
}

pub spec fn is_rising(origins: [Size]) -> Bool {
  every later in 0..origins.size {
    every earlier in 0..later { origins[earlier] < origins[later] }
  }
}

// Says whether this is the name of a blank that isn't at `origins`, or none if no such blank has
// one.
pub spec fn is_lost_name(name: Text?, blanks: [Blank], origins: [Size]) -> Bool {
  if name is none {
    every index, blank in blanks { blank.name is none or origins.has(index) }
  } else {
    any index, blank in blanks { blank.name == name and not origins.has(index) }
  }
}

// Says whether the new template is the old one with only the blanks at `origins`, in their order.
pub spec fn is_kept_from(new: Template, was: Template, origins: [Size]) -> Bool {
  origins.size == new.blanks.size
    and new.is_cursor_marked == was.is_cursor_marked
    and are_renumbered(new.before, was.before, origins)
    and are_renumbered(new.after, was.after, origins)
    and every at, blank in new.blanks {
      origins[at] < was.blanks.size
        and blank.name == was.blanks[origins[at]].name
        and are_renumbered(blank.pieces(), was.blanks[origins[at]].pieces(), origins)
    }
}

pub spec fn are_renumbered(new: [Piece], was: [Piece], origins: [Size]) -> Bool {
  new.size == was.size and every at, piece in new {
    if piece.index() is some(index) {
      index < origins.size and was[at].index() == origins[index]
    } else {
      was[at].index() is none
    }
  }
}

// Says for each blank whether it's in the body, or in the default of one that's shown.
fn find_shown(template: Template) -> List<Bool> {
  claim result.size == template.blanks.size
  claim every index: Size {
    is_called_for(index, result, template) == (result.get(index) == true)
  }

  var is_shown = List.filled(template.blanks.size, false)
  var waiting = indexes_in(template.before) + indexes_in(template.after)
  while waiting.pop() is some(index) {
    decreases (is_shown.count(shown => not shown), waiting.size)
    invariant every other: Size {
      is_called_for(other, is_shown, template)
        == (is_shown.get(other) == true or waiting.has(other))
    }

    if is_shown[index] { continue }
    is_shown[index] = true
    waiting.append(indexes_in(template.blanks[index].pieces()))
  }

  is_shown
}

fn indexes_in(pieces: [Piece]) -> List<Size> { pieces.filter_map(piece => piece.index()) }

// Returns the index that each blank will have if it's kept.
fn new_indexes(is_kept: [Bool]) -> List<Size> {
  claim result.size == is_kept.size
  claim every at, index in result { index == is_kept[..at].count(keep => keep) }

  // Kept blanks stay in order, and no two of them come to share a number, which would link them.
  claim every later in 0..result.size {
    every earlier in 0..later {
      if is_kept[earlier] { result[earlier] < result[later] }
    }
  }

  var indexes = List<Size>(), next = 0
  for keep in is_kept {
    indexes.push(next)
    if keep { next += 1 }
  }

  indexes
}

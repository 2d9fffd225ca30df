// The proof that closing gaps keeps just the blanks that are shown, and mixes none of them up.

part of numbering

spec fn show(pieces: [Piece], index: Size) -> Bool {
  pieces.has(:blank(index)) or pieces.has(:mirror(index))
}

// Says whether the blank is in the body, or in the default of one that's marked as shown.
spec fn is_called_for(index: Size, is_shown: [Bool], template: Template) -> Bool {
  show(template.before, index)
    or show(template.after, index)
    or any outer, blank in template.blanks {
      is_shown.get(outer) == true and show(blank.pieces(), index)
    }
}

spec fn got_numbers(new: [Piece], was: [Piece], indexes: [Size]) -> Bool {
  new.size == was.size and every at, piece in was {
    if piece.index() is some(index) {
      index < indexes.size and new[at].index() == indexes[index]
    } else {
      new[at] == piece
    }
  }
}

proof fn numbers_lead_back(new: [Piece], was: [Piece], indexes: [Size], origins: [Size]) {
  require got_numbers(new, was, indexes)
  require every index in 0..indexes.size {
    if show(was, index) { origins.get(indexes[index]) == index }
  }

  claim are_renumbered(new, was, origins)
  claim every index: Size {
    if show(was, index) { index < indexes.size and show(new, indexes[index]) }
  }
}

spec fn is_renumbered(new: Template, was: Template, indexes: [Size]) -> Bool {
  got_numbers(new.before, was.before, indexes)
    and got_numbers(new.after, was.after, indexes)
    and new.is_cursor_marked == was.is_cursor_marked
    and new.blanks.size == was.blanks.size
    and every at, blank in new.blanks {
      blank.name == was.blanks[at].name
        and got_numbers(blank.pieces(), was.blanks[at].pieces(), indexes)
    }
}

spec fn are_taken_from(kept: [Blank], blanks: [Blank], origins: [Size]) -> Bool {
  origins.size == kept.size
    and every at, origin in origins { origin < blanks.size and kept[at] == blanks[origin] }
}

// Says whether the old and the new index of each shown blank lead to each other.
spec fn are_inverse(origins: [Size], indexes: [Size], is_shown: [Bool]) -> Bool {
  is_shown.size <= indexes.size
    and (every at, origin in origins {
      origin < is_shown.size and is_shown[origin] and indexes[origin] == at
    })
    and every origin, shown in is_shown {
      if shown { origins.get(indexes[origin]) == origin }
    }
}

proof fn gaps_are_closed(
  new: Template,
  was: Template,
  kept: List<Blank>,
  is_shown: [Bool],
  indexes: [Size],
  origins: [Size],
) {
  require is_shown.size == was.blanks.size, indexes.size == was.blanks.size
  require every index: Size {
    is_called_for(index, is_shown, was) == (is_shown.get(index) == true)
  }

  require are_taken_from(kept, was.blanks, origins), are_inverse(origins, indexes, is_shown)
  require is_renumbered(new, Template { ..was, blanks: kept }, indexes)
  claim is_kept_from(new, was, origins)
  claim every index in 0..new.blanks.size { new.shows(index) }

  // Each new number before the cursor leads back to its old one.
  numbers_lead_back(new.before, was.before, indexes, origins)

  // The same goes for what follows the cursor.
  numbers_lead_back(new.after, was.after, indexes, origins)

  // A kept blank's default shows only blanks that are kept too.
  prove every at, blank in new.blanks {
    are_renumbered(blank.pieces(), kept[at].pieces(), origins) and every index: Size {
      if show(kept[at].pieces(), index) {
        index < indexes.size and show(blank.pieces(), indexes[index])
      }
    }
  } by {
    // This default calls for each blank that it shows.
    prove every index: Size {
      if show(kept[at].pieces(), index) { is_called_for(index, is_shown, was) }
    }

    // So their numbers lead back as well.
    numbers_lead_back(blank.pieces(), kept[at].pieces(), indexes, origins)
  }

  // A blank was kept only because some piece that remains called for it.
  prove every index in 0..new.blanks.size { new.shows(index) } by {
    prove is_called_for(origins[index], is_shown, was)  // That piece had its old index.
  }
}

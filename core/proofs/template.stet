// Terms for the claims about where a template shows its blanks.

part of template

pub spec fn are_below(pieces: [Piece], limit: Int) -> Bool {
  every piece in pieces {
    if piece.index() is some(index) { index < limit }
  }
}

pub spec fn show_only(blanks: [Blank], limit: Int) -> Bool {
  every blank in blanks { are_below(blank.pieces(), limit) }
}

// Says whether every piece that shows a blank names one that's in the list.
pub spec fn Template.is_in_range(self) -> Bool { @is_below(@blanks.size) }

pub spec fn Template.is_below(self, limit: Int) -> Bool {
  are_below(@before, limit) and are_below(@after, limit) and show_only(@blanks, limit)
}

// Says whether each of these blanks has its place in the default of the one before.
pub spec fn is_nesting(walk: [Size], blanks: [Blank]) -> Bool {
  every at in 1..walk.size {
    walk[at - 1] < blanks.size and blanks[walk[at - 1]].pieces().has(:blank(walk[at]))
  }
}

pub spec fn is_way_in(walk: [Size], pieces: [Piece], blanks: [Blank]) -> Bool {
  walk.size > 0 and pieces.has(:blank(walk[0])) and is_nesting(walk, blanks)
}

// Says whether the blank has its place in the body, or some levels of defaults down from there.
pub spec fn Template.reaches(self, index: Int) -> Bool {
  any walk: List<Size> {
    (is_way_in(walk, @before, @blanks) or is_way_in(walk, @after, @blanks))
      and walk[walk.size - 1] == index
  }
}

pub spec fn Template.reaches_all(self) -> Bool {
  every index in 0..@blanks.size { @reaches(index) }
}

// Says whether this piece is in the body, or in any default.
pub spec fn Template.has_piece(self, piece: Piece) -> Bool {
  @before.has(piece) or @after.has(piece) or any blank in @blanks { blank.pieces().has(piece) }
}

pub spec fn Template.places_all(self) -> Bool {
  every index in 0..@blanks.size { @has_piece(:blank(index)) }
}

pub spec fn Template.shows(self, index: Size) -> Bool {
  @has_piece(:blank(index)) or @has_piece(:mirror(index))
}

// Says whether two templates have the same blanks and mirrors in the body, and in each default.
pub spec fn Template.has_same_stops(self, other: Template) -> Bool {
  have_same_stops(@before, other.before)
    and have_same_stops(@after, other.after)
    and have_same_blanks(@blanks, other.blanks)
}

pub spec fn have_same_blanks(blanks: [Blank], others: [Blank]) -> Bool {
  blanks.size == others.size and every at, blank in blanks {
    blank.name == others[at].name and have_same_stops(blank.pieces(), others[at].pieces())
  }
}

pub spec fn have_same_stops(pieces: [Piece], others: [Piece]) -> Bool {
  only_stops(pieces) == only_stops(others)
}

pub spec fn only_stops(pieces: [Piece]) -> [Piece] {
  pieces.filter(piece => piece.index() is not none)
}

// Says whether two templates show the same blanks everywhere, whichever of those are the mirrors.
pub spec fn Template.shows_same_as(self, other: Template) -> Bool {
  show_same(@before, other.before)
    and show_same(@after, other.after)
    and @blanks.size == other.blanks.size
    and every at, blank in @blanks {
      blank.name == other.blanks[at].name and show_same(blank.pieces(), other.blanks[at].pieces())
    }
}

pub spec fn show_same(pieces: [Piece], others: [Piece]) -> Bool {
  pieces.size == others.size and every at, piece in pieces { piece.index() == others[at].index() }
}

pub spec fn is_replaced(new: Blank, was: Blank, change: fn(Piece) -> Piece) -> Bool {
  new.name == was.name and are_replaced(new.pieces(), was.pieces(), change)
}

pub spec fn are_replaced(new: [Piece], was: [Piece], change: fn(Piece) -> Piece) -> Bool {
  new.size == was.size and every at, piece in was {
    if piece.index() is none { new[at] == piece } else { new[at] == change(piece) }
  }
}

// Returns the blanks that these pieces show, from left to right.
pub spec fn stops_in(pieces: [Piece]) -> [Int] {
  last = pieces.last() else return []
  before = stops_in(pieces[..pieces.size - 1])
  match last {
    :text(_) | :edge(_) | :variable(_) => before
    :blank(index) | :mirror(index) => before + [Int(index)]
  }
}

pub proof fn stops_are_equal(pieces: [Piece], others: [Piece]) {
  require show_same(pieces, others)
  claim stops_in(pieces) == stops_in(others)

  if pieces.size > 0 {
    stops_are_equal(pieces[..pieces.size - 1], others[..others.size - 1])
  }
}

pub proof fn stops_are_listed(pieces: [Piece]) {
  claim every piece in pieces {
    if piece.index() is some(index) { stops_in(pieces).has(index) }
  }
}

pub proof fn stops_join(left: [Piece], right: [Piece]) {
  claim stops_in(left + right) == stops_in(left) + stops_in(right)
}

pub spec fn have_distinct_names(blanks: [Blank]) -> Bool {
  every later, blank in blanks {
    every earlier in 0..later { blank.name is none or blank.name != blanks[earlier].name }
  }
}

// Says whether this variable is in the body or in any default, or in a fallback there.
pub spec fn Template.uses_variable(self, name: Text) -> Bool {
  any_piece_uses(@before, name)
    or any_piece_uses(@after, name)
    or any blank in @blanks { any_piece_uses(blank.pieces(), name) }
}

spec fn any_piece_uses(pieces: [Piece], name: Text) -> Bool {
  any piece in pieces { piece is :variable(variable) and variable.uses(name) }
}

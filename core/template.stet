// The form in which a finished snippet is kept.

// A blank is named by its index in the template's list. Its content is kept there and nowhere else,
// so a mirror can't come to differ from it.
pub type Piece = text(Text) | blank(Size) | mirror(Size)

pub type Content = default(List<Piece>) | choice(List<Text>)
pub data Blank { name: Text?, content: Content }

// The final cursor stands between `before` and `after`, so there's always exactly one. The blanks
// are in visiting order, so the one at index i is stop i + 1.
pub data Template {
  before: List<Piece>,
  after: List<Piece>,
  // This is false if the cursor is only at the end for want of a mark.
  is_cursor_marked: Bool,
  blanks: List<Blank>,
}

// Returns the index of the blank that this piece shows.
pub fn Piece.index(self) -> Size? {
  match self {
    :text(_) => none
    :blank(index) | :mirror(index) => index
  }
}

pub fn Piece.renumber(edit self, new_index: fn(Size) -> Size) {
  match edit self {
    :text(_) => {}
    :blank(index) | :mirror(index) => index = new_index(index)
  }
}

// Returns the pieces of the default. A choice has none.
pub fn Blank.pieces(self) -> [Piece] {
  match @content {
    :default(pieces) => pieces
    :choice(_) => []
  }
}

// Calls `change` on each piece of the body, and then on those of each default.
pub fn Template.edit_pieces(edit self, change: fn(edit Piece)) {
  for edit piece in @before { change(edit piece) }
  for edit piece in @after { change(edit piece) }
  for edit blank in @blanks {
    if edit blank.content is :default(pieces) {
      for edit piece in pieces { change(edit piece) }
    }
  }
}

// Calls `change` on each literal text of the default, or on each option.
pub fn Blank.edit_texts(edit self, change: fn(edit Text)) {
  match edit @content {
    :default(pieces) => edit_texts_in(edit pieces, change)
    :choice(options) => for edit option in options { change(edit option) }
  }
}

// Calls `change` on each literal text and each option, wherever it is.
pub fn Template.edit_texts(edit self, change: fn(edit Text)) {
  edit_texts_in(edit @before, change)
  edit_texts_in(edit @after, change)
  for edit blank in @blanks { blank.edit_texts(change) }
}

fn edit_texts_in(edit pieces: [Piece], change: fn(edit Text)) {
  for edit piece in pieces {
    if edit piece is :text(text) { change(edit text) }
  }
}

pub spec fn are_below(pieces: [Piece], limit: Int) -> Bool {
  every piece in pieces {
    if piece.index() is some(index) { index < limit }
  }
}

pub spec fn show_only(blanks: [Blank], limit: Int) -> Bool {
  every blank in blanks { are_below(blank.pieces(), limit) }
}

// Says whether every piece that shows a blank names one that's in the list.
pub spec fn Template.is_in_range(self) -> Bool {
  are_below(@before, @blanks.size)
    and are_below(@after, @blanks.size)
    and show_only(@blanks, @blanks.size)
}

// Says whether each of these blanks has its place in the default of the one before.
pub spec fn is_nesting(walk: [Size], blanks: [Blank]) -> Bool {
  every at in 1..walk.size {
    walk[at - 1] < blanks.size and blanks[walk[at - 1]].pieces().has(:blank(walk[at]))
  }
}

pub spec fn is_way_in(walk: [Size], pieces: [Piece], blanks: [Blank]) -> Bool {
  walk.size > 0 and pieces.has(:blank(walk[0])) and is_nesting(walk, blanks)
}

// Says whether the blank has its place in the body, or some levels of defaults down from there.
pub spec fn Template.reaches(self, index: Int) -> Bool {
  any walk: List<Size> {
    (is_way_in(walk, @before, @blanks) or is_way_in(walk, @after, @blanks))
      and walk[walk.size - 1] == index
  }
}

pub spec fn Template.reaches_all(self) -> Bool {
  every index in 0..@blanks.size { @reaches(index) }
}

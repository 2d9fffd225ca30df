// The form in which a finished snippet is kept.

part proofs/template

import ./variables { Variable }

// A blank is named by its index in the template's list. Its content is kept there and nowhere else,
// so a mirror can't come to differ from it. Texts aren't indented until a layout is applied.
pub type Piece =
  | text(Text)
  | edge(Edge)
  | blank(Size)
  | mirror(Size)
  // Without the box, every piece would be larger.
  | variable(Box<Variable>)

// Where an inserted snippet starts or ends. A layout needs this to indent it.
pub type Edge = start | end

pub type Content = default(List<Piece>) | choice(List<Text>)
pub data Blank { name: Text?, content: Content }

// The final cursor stands between `before` and `after`, so there's always exactly one. The blanks
// are in visiting order, so the one at index i is stop i + 1.
pub data Template {
  before: List<Piece>,
  after: List<Piece>,
  // This is false if the cursor is only at the end for want of a mark.
  is_cursor_marked: Bool,
  blanks: List<Blank>,
}

// Returns the index of the blank that this piece shows.
pub fn Piece.index(self) -> Size? {
  match self {
    :text(_) | :edge(_) | :variable(_) => none
    :blank(index) | :mirror(index) => index
  }
}

pub fn Piece.renumbered(self, new_index: fn(Size) -> Size) -> Piece {
  match self {
    :text(_) | :edge(_) | :variable(_) => self
    :blank(index) => :blank(new_index(index))
    :mirror(index) => :mirror(new_index(index))
  }
}

// Returns the pieces of the default. A choice has none.
pub fn Blank.pieces(self) -> [Piece] {
  match @content {
    :default(pieces) => pieces
    :choice(_) => []
  }
}

pub fn Template.is_empty(self) -> Bool {
  @before.is_empty() and @after.is_empty() and not @is_cursor_marked
}

// Returns the variables in the body and in each default, along with those in their fallbacks.
pub fn Template.variable_names(self) -> Set<Text> {
  claim every name: Text { result.has(name) == @uses_variable(name) }

  var names = Set<Text>()
  add_variable_names(@before, edit names)
  add_variable_names(@after, edit names)
  for blank in @blanks { add_variable_names(blank.pieces(), edit names) }
  names
}

fn add_variable_names(pieces: [Piece], edit names: Set<Text>) {
  claim every name: Text {
    names.has(name) == ((old names).has(name) or any_piece_uses(pieces, name))
  }

  for piece in pieces {
    if piece is :variable(variable) { variable.add_names(edit names) }
  }
}

// Replaces each piece that shows a blank, in the body and in each default.
pub fn Template.replace_stops(edit self, change: fn(Piece) -> Piece) {
  claim are_replaced(@before, old @before, change) and are_replaced(@after, old @after, change)
  claim @is_cursor_marked == old @is_cursor_marked and @blanks.size == old @blanks.size
  claim every at, blank in @blanks { is_replaced(blank, (old @blanks)[at], change) }

  replace_stops_in(edit @before, change)
  replace_stops_in(edit @after, change)
  for edit blank in @blanks { blank.replace_stops(change) }
}

fn Blank.replace_stops(edit self, change: fn(Piece) -> Piece) {
  claim is_replaced(self, old self, change)

  if edit @content is :default(pieces) { replace_stops_in(edit pieces, change) }
}

fn replace_stops_in(edit pieces: [Piece], change: fn(Piece) -> Piece) {
  claim are_replaced(pieces, old pieces, change)

  for edit piece in pieces {
    if piece is (:blank(_) | :mirror(_)) { piece = change(piece) }
  }
}

// Removes the spaces and tabs that end a line, from a template that has been laid out.

import ./lines
import ./template { Piece, Template }

pub fn trim(edit template: Template) {
  trim_pieces(edit template.before)
  trim_pieces(edit template.after)
  for edit blank in template.blanks {
    if edit blank.content is :default(pieces) { trim_pieces(edit pieces) }
  }
}

// A layout leaves no texts that touch, and trimming halts at any other piece, so each text can be
// trimmed by itself.
fn trim_pieces(edit pieces: List<Piece>) {
  for edit piece in pieces {
    if edit piece is :text(text) { text = lines.trimmed(text) }
  }
}

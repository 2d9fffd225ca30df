// Turns an author's parts into a template.

import ../snippets { Part, Problem }
import ./template { Piece, Template }

pub fn compose(parts: [Part]) -> Template fails Problem {
  var pieces = List<Piece>(), cursor: Size? = none
  for part in parts {
    match part {
      :text(text) => if not text.is_empty() { pieces.push(:text(text)) }
      :cursor => {
        if cursor is not none { fail :second_cursor }
        cursor = pieces.size
      }
    }
  }

  after = pieces.split_off(cursor else pieces.size)
  Template { before: pieces, after }
}

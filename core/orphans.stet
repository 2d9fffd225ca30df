// A link drops the inner blank's default, and with it the place of any blank in there. If that
// blank still has mirrors, one of them becomes its place.

part proofs/orphans

import ./cycles
import ./template { Piece, Template }

pub fn rehome(edit template: Template) {
  claim template.shows_same_as(old template)
  claim every index: Size {
    if (old template).shows(index) { template.has_piece(:blank(index)) }
  }

  var has_place = List.filled(template.blanks.size, false)
  mark_places(template.before, edit has_place)
  mark_places(template.after, edit has_place)
  for blank in template.blanks { mark_places(blank.pieces(), edit has_place) }

  rehome_in(edit template.before, edit has_place)
  rehome_in(edit template.after, edit has_place)
  for at in 0..template.blanks.size {
    invariant every index, has in has_place {
      if has { template.has_piece(:blank(index)) }
    }

    // Each mirror that has been passed has a blank with a place.
    invariant have_places(template.before, has_place) and have_places(template.after, has_place)
    invariant every done in 0..at { have_places(template.blanks[done].pieces(), has_place) }

    if edit template.blanks[at].content is :default(pieces) {
      rehome_in(edit pieces, edit has_place)
    }
  }
}

fn mark_places(pieces: [Piece], edit has_place: [Bool]) {
  for piece in pieces {
    if piece is :blank(index) { has_place[index] = true }
  }
}

fn rehome_in(edit pieces: [Piece], edit has_place: [Bool]) {
  claim template.show_same(pieces, old pieces) and have_places(pieces, has_place)
  claim every at, piece in old pieces {
    if piece is :blank(_) { pieces[at] == piece }
  }

  claim every index, has in has_place {
    if (old has_place)[index] { has } else { not has or pieces.has(:blank(index)) }
  }

  for edit piece in pieces {
    if piece is :mirror(index) and not has_place[index] {
      has_place[index] = true
      piece = :blank(index)
    }
  }
}

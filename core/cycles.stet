// Looks for a default that contains its own mirror, which would have no end when written out.

import ./template { Blank }

type Mark = unseen | open | clear

// Returns the index of a blank that's inside its own default, directly or by way of other blanks.
pub fn find(blanks: [Blank]) -> Size? {
  var marks = List.filled(blanks.size, Mark.unseen)
  for index in 0..blanks.size {
    if search(index, blanks, edit marks) is some(found) { return found }
  }

  none
}

fn search(index: Size, blanks: [Blank], edit marks: [Mark]) -> Size? {
  match marks[index] {
    :clear => return none
    :open => return index
    :unseen => marks[index] = :open
  }

  for piece in blanks[index].pieces() {
    if piece.index() is some(inner) and search(inner, blanks, edit marks) is some(found) {
      return found
    }
  }

  marks[index] = :clear
  none
}

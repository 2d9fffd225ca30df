// Looks for a default that contains its own mirror, which would have no end when written out.

import ./template { Blank }

type Mark = unseen | open | clear

// The open blanks are those on the path, where each one's default shows the next.
type Search { marks: List<Mark>, path: List<Size> = [] }

// Returns the indexes of some blanks whose defaults each show the next, and the last the first.
pub fn find(blanks: [Blank]) -> List<Size>? {
  var search = Search { marks: List.filled(blanks.size, Mark.unseen) }
  for index in 0..blanks.size {
    if search.visit(index, blanks) is some(cycle) { return cycle }
  }

  none
}

fn Search.visit(edit self, index: Size, blanks: [Blank]) -> List<Size>? {
  match @marks[index] {
    :clear => return none
    :open => return @path[(@path.find(index) else panic("an open blank is on the path"))..]
    :unseen => @marks[index] = :open
  }

  @path.push(index)
  for piece in blanks[index].pieces() {
    if piece.index() is some(inner) and @visit(inner, blanks) is some(cycle) { return cycle }
  }

  _ = @path.pop()
  @marks[index] = :clear
  none
}

// Looks for a default that contains its own mirror, which would have no end when written out.

part proofs/cycles

import ./template { Blank }

type Mark = unseen | open | clear

// The open blanks are those on the path, where each one's default shows the next.
type Search { marks: List<Mark>, path: List<Size> = [] }

// Says whether the default of `outer` has the blank `inner` in it, or a mirror of that.
pub spec fn shows(blanks: [Blank], outer: Size, inner: Size) -> Bool {
  outer < blanks.size
    and blanks[outer].content is :default(pieces)
    and any piece in pieces { piece == :blank(inner) or piece == :mirror(inner) }
}

spec fn is_chain(walk: [Size], blanks: [Blank]) -> Bool {
  every at in 1..walk.size { shows(blanks, walk[at - 1], walk[at]) }
}

// Says whether each of these blanks shows the next, and the last shows the first.
pub spec fn is_cycle(walk: [Size], blanks: [Blank]) -> Bool {
  walk.size > 0 and is_chain(walk, blanks) and shows(blanks, walk[walk.size - 1], walk[0])
}

pub spec fn has_no_cycle(blanks: [Blank]) -> Bool {
  every walk: List<Size> { not is_cycle(walk, blanks) }
}

pub fn find(blanks: [Blank]) -> List<Size>? {
  claim if result is some(cycle) { is_cycle(cycle, blanks) } else { has_no_cycle(blanks) }

  var search = Search { marks: List.filled(blanks.size, Mark.unseen) }
  for index in 0..blanks.size {
    invariant search.path == [] and search.marks.size == blanks.size

    if search.visit(index, blanks) is some(cycle) { return cycle }
  }

  none
}

fn Search.visit(edit self, index: Size, blanks: [Blank]) -> List<Size>? {
  proved require @marks.size == blanks.size and clears_no_cycle(@marks, blanks)
  proved require is_chain(@path + [index], blanks)
  claim terminates
  decreases unseen_count(@marks)
  claim unseen_count(@marks) <= unseen_count(old @marks)
  claim if result is some(cycle) { is_cycle(cycle, blanks) }
  claim if result is none {
    @marks.size == blanks.size
      and @path == old @path
      and clears_no_cycle(@marks, blanks)
      and is_clear(@marks, index)
      and stays_clear(old @marks, @marks)
  }

  match @marks[index] {
    :clear => return none
    :open => return @path[(@path.find(index) else panic("an open blank is on the path"))..]
    :unseen => @marks[index] = :open
  }

  @path.push(index)
  for piece in blanks[index].pieces() {
    invariant @marks.size == blanks.size and @path == old @path + [index]
    invariant stays_clear(old @marks, @marks) and unseen_count(@marks) < unseen_count(old @marks)

    // allow(deep-input): It goes only as deep as the longest chain of defaults that the author made.
    if piece.index() is some(inner) and @visit(inner, blanks) is some(cycle) { return cycle }
  }

  _ = @path.pop()
  prove every walk: List<Size> {
    if is_cycle(walk, blanks) { not walk.has(index) }
  } by {
    on_no_cycle(walk, index, @marks, blanks)
  }

  @marks[index] = :clear
  none
}

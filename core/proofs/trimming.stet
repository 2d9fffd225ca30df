// The proof that trimming removes only white space that ends a line, even where mirrors repeat it.

part of trimming

// Says whether the user sees the same text in both, apart from white space that ends a line.
spec fn differ_only_at_line_ends(new: Template, was: Template) -> Bool {
  every depth: Int {
    stripped(whole_text(new, depth), []) == stripped(whole_text(was, depth), [])
  }
}

// Returns the text that the user first sees, leaving out any blanks below this depth.
spec fn whole_text(template: Template, depth: Int) -> [u8] {
  seen_bytes(template.before, template.blanks, depth)
    + seen_bytes(template.after, template.blanks, depth)
}

// Returns the bytes that the user sees of some pieces, leaving out any blanks below this depth.
// Plain text's proof has `seen_in_unit` instead, which encodes each text. That gives a list of
// Ints, and `stripped` needs a text's own bytes.
spec fn seen_bytes(pieces: [Piece], blanks: [Blank], depth: Int) -> [u8] {
  decreases (max(depth, 0), pieces.size)

  last = pieces.last() else return []
  before = seen_bytes(pieces[..pieces.size - 1], blanks, depth)
  match last {
    :text(text) => before + text.bytes
    :variable(variable) => before + variable.shown()
    :edge(_) => before
    :blank(index) | :mirror(index) => {
      if depth <= 0 or index >= blanks.size { return before }
      match blanks[index].content {
        :default(inner) => before + seen_bytes(inner, blanks, depth - 1)
        :choice(options) => if options.size > 0 { before + options[0].bytes } else { before }
      }
    }
  }
}

// Says whether a line break comes next in these pieces, after nothing but texts' spaces and tabs.
// `ends_line` says that of whatever follows them.
spec fn pieces_reach_break(following: [Piece], ends_line: Bool) -> Bool {
  first = following.first() else return ends_line
  first is :text(text) and text_reaches_break(text, pieces_reach_break(following[1..], ends_line))
}

// Says whether each blank in these pieces that's marked as ending a line really does, or is still
// waiting to lose its mark.
spec fn marks_hold_in(pieces: [Piece], ends_line: Bool, marks: [Bool], pending: [Size]) -> Bool {
  every at, piece in pieces {
    if piece.index() is some(index) and index < marks.size and marks[index] {
      pieces_reach_break(pieces[at + 1..], ends_line) or pending.has(index)
    }
  }
}

// Says that of the body and of every default.
spec fn marks_hold_throughout(template: Template, marks: [Bool], pending: [Size]) -> Bool {
  marks.size == template.blanks.size
    and marks_hold_in(template.before, false, marks, pending)
    and marks_hold_in(template.after, false, marks, pending)
    and every at, blank in template.blanks {
      marks_hold_in(blank.pieces(), marks[at], marks, pending)
    }
}

// Says whether `new` is what's left of the first `count` pieces.
spec fn are_trimmed(new: [Piece], was: [Piece], count: Int, ends_line: Bool) -> Bool {
  if count <= 0 or count > was.size { return new.size == 0 }

  is_at_end = pieces_reach_break(was[count..], ends_line)
  is_gone = was[count - 1] is :text(text) and is_trimmed_text([], text, is_at_end)
  if is_gone and are_trimmed(new, was, count - 1, ends_line) { return true }

  last = new.last() else return false
  is_left_of(last, was[count - 1], is_at_end)
    and are_trimmed(new[..new.size - 1], was, count - 1, ends_line)
}

spec fn is_left_of(new: Piece, was: Piece, ends_line: Bool) -> Bool {
  if was is :text(text) {
    new is :text(left) and is_trimmed_text(left, text, ends_line)
  } else {
    new == was
  }
}

spec fn is_trimmed_blank(new: Blank, was: Blank, ends_line: Bool) -> Bool {
  if was.content is :default(pieces) {
    new.content is :default(left) and are_trimmed(left, pieces, pieces.size, ends_line)
  } else {
    new == was
  }
}

spec fn have_trimmed_defaults(new: [Blank], was: [Blank], marks: [Bool]) -> Bool {
  new.size == was.size and marks.size == was.size and every at, blank in was {
    is_trimmed_blank(new[at], blank, marks[at])
      and marks_hold_in(blank.pieces(), marks[at], marks, [])
  }
}

// This works back from the last piece, as trimming does, and into each default that it shows.
proof fn pieces_are_alike(
  new: [Piece],
  was: [Piece],
  count: Int,
  ends_line: Bool,
  new_blanks: [Blank],
  blanks: [Blank],
  marks: [Bool],
  depth: Int,
  rest: [u8],
) {
  require have_trimmed_defaults(new_blanks, blanks, marks) and 0 <= count <= was.size
  require are_trimmed(new, was, count, ends_line) and marks_hold_in(was, ends_line, marks, [])
  require if pieces_reach_break(was[count..], ends_line) { starts_with_break(rest) }
  claim stripped(seen_bytes(new, new_blanks, depth), rest)
    == stripped(seen_bytes(was[..count], blanks, depth), rest)
  decreases (max(depth, 0), count)

  if count > 0 {
    piece = was[count - 1]
    shown = seen_bytes([piece], blanks, depth)
    next = stripped(shown, rest)
    prove seen_bytes(was[..count], blanks, depth)
      == seen_bytes(was[..count - 1], blanks, depth) + shown
    stripping_joins(seen_bytes(was[..count - 1], blanks, depth), shown, rest)
    if piece is :text(text) {
      break_comes_first(text, pieces_reach_break(was[count..], ends_line), rest)
    }

    // If trimming gets past this piece, a line break really does come next.
    prove if pieces_reach_break(was[count - 1..], ends_line) { starts_with_break(next) }

    if piece is :text(text)
        and is_trimmed_text([], text, pieces_reach_break(was[count..], ends_line))
        and are_trimmed(new, was, count - 1, ends_line) {
      trimmed_is_alike([], text, pieces_reach_break(was[count..], ends_line), rest)
      pieces_are_alike(new, was, count - 1, ends_line, new_blanks, blanks, marks, depth, next)
    } else {
      earlier = new[..new.size - 1]
      last = new[new.size - 1]
      if piece is :text(text) and last is :text(left) {
        trimmed_is_alike(left, text, pieces_reach_break(was[count..], ends_line), rest)
      }

      if piece.index() is some(index) and depth > 0 and index < blanks.size {
        inner = blanks[index].pieces()
        pieces_are_alike(
          new_blanks[index].pieces(),
          inner,
          inner.size,
          marks[index],
          new_blanks,
          blanks,
          marks,
          depth - 1,
          rest,
        )
      }

      prove stripped(seen_bytes([last], new_blanks, depth), rest) == next
      stripping_joins(
        seen_bytes(earlier, new_blanks, depth),
        seen_bytes([last], new_blanks, depth),
        rest,
      )
      pieces_are_alike(earlier, was, count - 1, ends_line, new_blanks, blanks, marks, depth, next)
    }
  }
}

proof fn templates_are_alike(new: Template, was: Template, marks: [Bool]) {
  require marks_hold_throughout(was, marks, [])
    and have_trimmed_defaults(new.blanks, was.blanks, marks)
  require are_trimmed(new.before, was.before, was.before.size, false)
  require are_trimmed(new.after, was.after, was.after.size, false)
  claim differ_only_at_line_ends(new, was)

  prove every depth: Int {
    stripped(whole_text(new, depth), []) == stripped(whole_text(was, depth), [])
  } by {
    after = seen_bytes(was.after, was.blanks, depth)
    pieces_are_alike(
      new.after,
      was.after,
      was.after.size,
      false,
      new.blanks,
      was.blanks,
      marks,
      depth,
      [],
    )
    pieces_are_alike(
      new.before,
      was.before,
      was.before.size,
      false,
      new.blanks,
      was.blanks,
      marks,
      depth,
      stripped(after, []),
    )
    stripping_joins(seen_bytes(was.before, was.blanks, depth), after, [])
    stripping_joins(
      seen_bytes(new.before, new.blanks, depth),
      seen_bytes(new.after, new.blanks, depth),
      [],
    )
  }
}

// The proof that mirrors match their blanks. A blank unfolds to just one text, and every range
// that the writer records for it holds that text.

part of plain

// Returns the text of some pieces, leaving out any blanks below this depth.
spec fn unfolded(pieces: [Piece], blanks: [Blank], depth: Int) -> [u8] {
  decreases (max(depth, 0), pieces.size)

  last = pieces.last() else return []
  before = unfolded(pieces[..pieces.size - 1], blanks, depth)
  match last {
    :text(text) => before + text.bytes
    :blank(index) | :mirror(index) => {
      if depth <= 0 or index >= blanks.size { return before }
      match blanks[index].content {
        :default(inner) => before + unfolded(inner, blanks, depth - 1)
        :choice(options) => if options.size > 0 { before + options[0].bytes } else { before }
      }
    }
  }
}

spec data Depth { levels: Int }

spec fn settles_by(enough: Depth, pieces: [Piece], blanks: [Blank], text: [u8]) -> Bool {
  every depth: Depth {
    if depth.levels >= enough.levels { unfolded(pieces, blanks, depth.levels) == text }
  }
}

// Says whether the pieces unfold to this text, once the depth is enough to leave nothing out.
spec fn reads_as(pieces: [Piece], blanks: [Blank], text: [u8]) -> Bool {
  opaque
  any enough: Depth { settles_by(enough, pieces, blanks, text) }
}

spec fn holds(text: [u8], range: Range, index: Size, blanks: [Blank]) -> Bool {
  range.start <= range.end <= text.size
    and reads_as([:blank(index)], blanks, text[range.start..range.end])
}

spec fn all_hold(text: [u8], places: Places, index: Size, blanks: [Blank]) -> Bool {
  (if places.own is some(own) { holds(text, own, index, blanks) } else { true })
    and every mirror in places.mirrors { holds(text, mirror, index, blanks) }
}

spec fn is_sound(writer: Writer, blanks: [Blank]) -> Bool {
  if writer.unit is :bytes {
    writer.position == writer.text.size
      and every index, places in writer.places { all_hold(writer.text, places, index, blanks) }
  } else {
    true
  }
}

spec fn has_added(before: Writer, after: Writer, pieces: [Piece], blanks: [Blank]) -> Bool {
  after.unit == before.unit
    and after.places.size == before.places.size
    and before.text.bytes.is_prefix_of(after.text.bytes)
    and reads_as(pieces, blanks, after.text.bytes[before.text.size..])
}

proof fn settled(enough: Depth, pieces: [Piece], blanks: [Blank], text: [u8]) {
  require settles_by(enough, pieces, blanks, text)
  claim reads_as(pieces, blanks, text)
}

proof fn at_depth(enough: Depth, depth: Depth, pieces: [Piece], blanks: [Blank], text: [u8]) {
  require settles_by(enough, pieces, blanks, text), depth.levels >= enough.levels
  claim unfolded(pieces, blanks, depth.levels) == text
}

spec fn shown_pieces(blank: Blank) -> [Piece] {
  match blank.content {
    :default(pieces) => pieces
    :choice(options) => if options.size > 0 { [:text(options[0])] } else { [] }
  }
}

proof fn blank_was_added(before: Writer, after: Writer, index: Size, blanks: [Blank]) {
  require index < blanks.size and has_added(before, after, shown_pieces(blanks[index]), blanks)
  claim has_added(before, after, [:blank(index)], blanks)

  text = after.text.bytes[before.text.size..]
  inner = shown_pieces(blanks[index])
  prove every a: Depth {
    if settles_by(a, inner, blanks, text) { reads_as([:blank(index)], blanks, text) }
  } by {
    enough = Depth { levels: max(a.levels, 0) + 1 }
    prove every depth: Depth {
      if depth.levels >= enough.levels { unfolded([:blank(index)], blanks, depth.levels) == text }
    } by {
      at_depth(a, Depth { levels: depth.levels - 1 }, inner, blanks, text)
    }

    settled(enough, [:blank(index)], blanks, text)
  }
}

proof fn piece_was_added(
  start: Writer,
  before: Writer,
  after: Writer,
  done: [Piece],
  piece: Piece,
  blanks: [Blank],
) {
  require has_added(start, before, done, blanks)
  require has_added(
    before,
    after,
    [if piece is :mirror(index) { :blank(index) } else { piece }],
    blanks,
  )
  claim has_added(start, after, done + [piece], blanks)
}

// Two ranges that both hold what a blank settles on are equal, since one depth is enough for both.
proof fn places_agree(text: [u8], places: Places, index: Size, blanks: [Blank]) {
  require all_hold(text, places, index, blanks)
  claim if places.own is some(own) {
    every mirror in places.mirrors { hold_same(text, mirror, own) }
  }
}

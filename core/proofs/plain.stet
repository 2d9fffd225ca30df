// The proof that mirrors match their blanks. A blank unfolds to just one text, and every range
// that the writer records for it holds that text.

part of plain

spec fn written(writer: Writer) -> [Int] { encoded(writer.text, writer.unit) }

proof fn encoding_joins(first: Str, second: Str, unit: Unit) {
  claim encoded(first.bytes + second.bytes, unit) == encoded(first, unit) + encoded(second, unit)
  claim encoded(second, :code_points).size == second.char_count()

  utf16_join(first, second)
}

// Returns the text that the user sees of some pieces, in this unit, leaving out any blanks below
// this depth. It encodes each text by itself, just as the writer counts them. Trimming's proof has
// `seen_bytes` instead, since it takes texts apart a byte at a time and has no use for a unit.
spec fn seen_in_unit(pieces: [Piece], blanks: [Blank], unit: Unit, depth: Int) -> [Int] {
  decreases (max(depth, 0), pieces.size)

  last = pieces.last() else return []
  before = seen_in_unit(pieces[..pieces.size - 1], blanks, unit, depth)
  match last {
    :text(text) => before + encoded(text, unit)
    :variable(variable) => before + encoded(variable.shown(), unit)
    :edge(_) => before
    :blank(index) | :mirror(index) => {
      if depth <= 0 or index >= blanks.size { return before }
      match blanks[index].content {
        :default(inner) => before + seen_in_unit(inner, blanks, unit, depth - 1)
        :choice(options) => if options.size > 0 {
          before + encoded(options[0], unit)
        } else {
          before
        }
      }
    }
  }
}

// An `any` or an `every` over a bare Int covers only 64 bits. A spec record's Int has no limit, so
// the proof can always go one level deeper.
spec data Depth { levels: Int }

spec fn settles_by(
  enough: Depth,
  pieces: [Piece],
  blanks: [Blank],
  unit: Unit,
  text: [Int],
) -> Bool {
  every depth: Depth {
    if depth.levels >= enough.levels { seen_in_unit(pieces, blanks, unit, depth.levels) == text }
  }
}

// Says whether the pieces unfold to this text, once the depth is enough to leave nothing out.
spec fn reads_as(pieces: [Piece], blanks: [Blank], unit: Unit, text: [Int]) -> Bool {
  opaque
  any enough: Depth { settles_by(enough, pieces, blanks, unit, text) }
}

spec fn holds(text: [Int], range: Range, index: Size, blanks: [Blank], unit: Unit) -> Bool {
  range.start <= range.end <= text.size
    and reads_as([:blank(index)], blanks, unit, text[range.start..range.end])
}

spec fn all_hold(text: [Int], places: Places, index: Size, blanks: [Blank], unit: Unit) -> Bool {
  (if places.own is some(own) { holds(text, own, index, blanks, unit) } else { true })
    and every mirror in places.mirrors { holds(text, mirror, index, blanks, unit) }
}

spec fn is_sound(writer: Writer, blanks: [Blank]) -> Bool {
  writer.position == written(writer).size and every index, places in writer.places {
    all_hold(written(writer), places, index, blanks, writer.unit)
  }
}

spec fn has_added(before: Writer, after: Writer, pieces: [Piece], blanks: [Blank]) -> Bool {
  after.unit == before.unit
    and after.places.size == before.places.size
    and written(before).is_prefix_of(written(after))
    and reads_as(pieces, blanks, after.unit, written(after)[written(before).size..])
}

proof fn settled(enough: Depth, pieces: [Piece], blanks: [Blank], unit: Unit, text: [Int]) {
  require settles_by(enough, pieces, blanks, unit, text)
  claim reads_as(pieces, blanks, unit, text)
}

proof fn at_depth(
  enough: Depth,
  depth: Depth,
  pieces: [Piece],
  blanks: [Blank],
  unit: Unit,
  text: [Int],
) {
  require settles_by(enough, pieces, blanks, unit, text), depth.levels >= enough.levels
  claim seen_in_unit(pieces, blanks, unit, depth.levels) == text
}

spec fn shown_pieces(blank: Blank) -> [Piece] {
  match blank.content {
    :default(pieces) => pieces
    :choice(options) => if options.size > 0 { [:text(options[0])] } else { [] }
  }
}

proof fn blank_was_added(before: Writer, after: Writer, index: Size, blanks: [Blank]) {
  require index < blanks.size and has_added(before, after, shown_pieces(blanks[index]), blanks)
  claim has_added(before, after, [:blank(index)], blanks)

  unit = after.unit
  text = written(after)[written(before).size..]
  inner = shown_pieces(blanks[index])
  prove every a: Depth {
    if settles_by(a, inner, blanks, unit, text) { reads_as([:blank(index)], blanks, unit, text) }
  } by {
    enough = Depth { levels: max(a.levels, 0) + 1 }
    prove every depth: Depth {
      if depth.levels >= enough.levels {
        seen_in_unit([:blank(index)], blanks, unit, depth.levels) == text
      }
    } by {
      at_depth(a, Depth { levels: depth.levels - 1 }, inner, blanks, unit, text)
    }

    settled(enough, [:blank(index)], blanks, unit, text)
  }
}

proof fn piece_was_added(
  start: Writer,
  before: Writer,
  after: Writer,
  done: [Piece],
  piece: Piece,
  blanks: [Blank],
) {
  require has_added(start, before, done, blanks)
  require has_added(
    before,
    after,
    [if piece is :mirror(index) { :blank(index) } else { piece }],
    blanks,
  )
  claim has_added(start, after, done + [piece], blanks)
}

// Two ranges that both hold what a blank settles on are equal, since one depth is enough for both.
proof fn places_agree(text: [Int], places: Places, index: Size, blanks: [Blank], unit: Unit) {
  require all_hold(text, places, index, blanks, unit)
  claim if places.own is some(own) {
    every mirror in places.mirrors { hold_same(text, mirror, own) }
  }
}

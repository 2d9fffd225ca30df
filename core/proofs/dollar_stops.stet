// The proof that an editor finds just the template's stops in the text that's written.

part of dollar

spec fn found(out: [u8]) -> [Int] { settled(scan(out)).stops }

spec fn with_stop(out: [u8], number: Int) -> Scan {
  Scan { ..settled(scan(out)), stops: found(out) + [number] }
}

spec fn ends_a_number(text: [u8]) -> Bool { text.size > 0 and not '0' <= text[0] <= '9' }

// Says whether the editor is between two pieces, and won't take the next for more of a number.
spec fn is_ready(out: [u8], next: [Piece]) -> Bool {
  settled(scan(out)).mode is :text
    and scan(out).depth >= 0
    and if next is [:text(text), ..] {
      scan(out).mode is :text or ends_a_number(text)
    } else {
      true
    }
}

// The editor is back where it was, and has found every blank that these pieces reach, but no stop
// that isn't a blank's.
spec fn has_written(before: [u8], after: [u8], pieces: [Piece], blanks: [Blank]) -> Bool {
  is_ready(after, [])
    and scan(after).depth == scan(before).depth
    and has_found(found(before), found(after), pieces, blanks)
}

spec fn has_found(before: [Int], after: [Int], pieces: [Piece], blanks: [Blank]) -> Bool {
  before.is_prefix_of(after)
    and (every walk: List<Size> {
      if template.is_way_in(walk, pieces, blanks) { after.has(walk[walk.size - 1] + 1) }
    })
    and if template.are_below(pieces, blanks.size) and template.show_only(blanks, blanks.size) {
      every at in before.size..after.size { 1 <= after[at] <= blanks.size }
    } else {
      true
    }
}

proof fn number_is_read(out: [u8], number: Int) {
  require scan(out).mode is (:dollar | :brace) and number >= 0
  decreases number
  claim scan(out + signed_decimal(number))
    == Scan { ..scan(out), mode: :number(number, scan(out).mode is :brace) }

  if number >= 10 { number_is_read(out, number / 10) }
}

proof fn name_is_read(out: [u8], name: [u8]) {
  require scan(out).mode is :brace
  require name.size > 0 and every byte in name { grammar.is_in_name(byte) }
  claim scan(out + name) == Scan { ..scan(out), mode: :name(name) }

  if name.size > 1 { name_is_read(out, name[..name.size - 1]) }
}

proof fn text_has_no_stop(out: [u8], text: [u8]) {
  require settled(scan(out)).mode is :text
  require scan(out).mode is :text or ends_a_number(text)
  claim scan(out + escaped(text, special_in_text)) == settled(scan(out))

  if text.size > 1 { text_has_no_stop(out, text[..text.size - 1]) }
  if text.size > 0 { last_byte_is_read(out, text, special_in_text) }
}

proof fn option_has_no_stop(out: [u8], option: [u8]) {
  require scan(out).mode is :options
  claim scan(out + escaped(option, special_in_option)) == scan(out)

  if option.size > 0 { option_has_no_stop(out, option[..option.size - 1]) }
}

proof fn last_byte_is_read(out: [u8], text: [u8], special: AsciiSet) {
  require text.size > 0

  spec last = text[text.size - 1]
  spec before = scan(out + escaped(text[..text.size - 1], special))
  claim scan(out + escaped(text, special))
    == grammar.step(if special.has(last) { grammar.step(before, '\\') } else { before }, last)

  prove escaped(text, special) == escaped(text[..text.size - 1], special) + escaped([last], special)
}

proof fn piece_was_written(
  start: [u8],
  before: [u8],
  after: [u8],
  done: [Piece],
  piece: Piece,
  blanks: [Blank],
) {
  require has_written(start, before, done, blanks), has_written(before, after, [piece], blanks)
  claim has_written(start, after, done + [piece], blanks)
}

proof fn default_was_written(
  start: [u8],
  opened: [u8],
  filled: [u8],
  index: Size,
  blanks: [Blank],
) {
  require index < blanks.size and is_ready(start, [])
  require scan(opened) == Scan { ..with_stop(start, index + 1), depth: scan(start).depth + 1 }
  require has_written(opened, filled, blanks[index].pieces(), blanks)
  claim scan(filled + ['}']).mode is :text
  claim has_written(start, filled + ['}'], [:blank(index)], blanks)

  prove every walk: List<Size> {
    if template.is_way_in(walk, [:blank(index)], blanks) {
      found(filled).has(walk[walk.size - 1] + 1)
    }
  } by {
    if walk.size > 1 {
      prove template.is_way_in(walk[1..], blanks[index].pieces(), blanks)
    }
  }
}

proof fn all_was_written(before: [u8], cursor: [u8], after: [u8], whole: Template) {
  require has_written([], before, whole.before, whole.blanks)
  require settled(scan(cursor)) == with_stop(before, 0)
  require has_written(cursor, after, whole.after, whole.blanks)
  claim if whole.is_in_range() and whole.reaches_all() {
    grammar.has_stops_up_to(after, whole.blanks.size)
  }

  prove found(after) == found(before) + [0] + found(after)[found(cursor).size..]
}

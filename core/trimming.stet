// Removes the spaces and tabs that end a line, from a template that has been laid out.

part proofs/trimming, proofs/trimming_text

import ./lines { indenting }
import ./template { Blank, Piece, Template, have_same_stops }

// Once a text is laid out, a line break may begin with a CR.
const breaking = ascii_set("\r\n")

pub fn trim(edit template: Template) {
  claim template.has_same_stops(old template)
  claim differ_only_at_line_ends(template, old template)

  ends_line = find_line_ends(template)

  // The cursor follows one half of the body, and the file's own text may follow the other.
  trim_pieces(edit template.before, ends_line: false)
  trim_pieces(edit template.after, ends_line: false)
  for index, edit blank in template.blanks {
    if edit blank.content is :default(pieces) { trim_pieces(edit pieces, ends_line[index]) }
  }

  proof templates_are_alike(template, old template, ends_line)
}

// Says of each blank whether it ends a line wherever it's shown. Its mirrors share its text, so
// only then can that lose its last spaces. This neither spells a mirror out nor recurses, since a
// chain of them may be far too long for either.
fn find_line_ends(template: Template) -> List<Bool> {
  claim marks_hold_throughout(template, result, [])

  var ends_line = List.filled(template.blanks.size, true), mid_line = List<Size>()
  add_mid_line(template.before, false, edit mid_line)
  add_mid_line(template.after, false, edit mid_line)
  for blank in template.blanks { add_mid_line(blank.pieces(), true, edit mid_line) }

  // If a default doesn't end a line, nor does a blank that's shown at its end.
  while mid_line.pop() is some(index) {
    invariant marks_hold_throughout(template, ends_line, mid_line)

    if ends_line[index] {
      ends_line[index] = false
      add_mid_line(template.blanks[index].pieces(), false, edit mid_line)
    }
  }

  ends_line
}

// Adds each blank that these pieces show anywhere but at the end of a line.
fn add_mid_line(pieces: [Piece], ends_line: Bool, edit mid_line: List<Size>) {
  claim every index in old mid_line { mid_line.has(index) }
  claim every at, piece in pieces {
    if piece.index() is some(index) {
      pieces_reach_break(pieces[at + 1..], ends_line) or mid_line.has(index)
    }
  }

  for at, piece in pieces {
    if piece.index() is some(index) and not is_line_end(pieces[at + 1..], ends_line) {
      mid_line.push(index)
    }
  }
}

fn trim_pieces(edit pieces: List<Piece>, ends_line: Bool) {
  claim have_same_stops(pieces, old pieces)
  claim are_trimmed(pieces, old pieces, old pieces.size, ends_line)

  var out = List<Piece>()
  for at, piece in pieces {
    if piece is :text(text) {
      left = trimmed(text, is_line_end(pieces[at + 1..], ends_line))
      if not left.is_empty() { out.push(:text(left)) }
    } else {
      out.push(piece)
    }
  }

  pieces = out
}

// Says whether trimming works back as far as the start of these pieces. `ends_line` says whether it
// gets to their end, from a line break after them.
fn is_line_end(following: [Piece], ends_line: Bool) -> Bool {
  claim result == pieces_reach_break(following, ends_line)

  for at, piece in following {
    invariant pieces_reach_break(following, ends_line)
      == pieces_reach_break(following[at..], ends_line)

    :text(text) = piece else return false
    rest = text.trim_start_chars(indenting)
    proof white_space_is_passed(
      text,
      text.size - rest.size,
      pieces_reach_break(following[at + 1..], ends_line),
    )
    if rest.get(0) is some(byte) { return breaking.has(byte) }
  }

  ends_line
}

// Removes the spaces and tabs just before each line break, and the last ones if they end a line
// too.
fn trimmed(text: Str, ends_line: Bool) -> Text {
  claim is_trimmed_text(result, text, ends_line)

  var out = "", rest = text
  while rest.find_in(breaking) is some(at) {
    invariant rest.size <= text.size and rest.bytes == text.bytes[text.size - rest.size..]
    invariant is_trimmed_text(out, text.bytes[..text.size - rest.size], false)

    spec done = text.bytes[..text.size - rest.size]
    proof line_is_trimmed(out, done, rest[..at], true)
    out.add(rest[..at].trim_end_chars(indenting))
    out.push(rest[at])
    rest = rest[at + 1..]
  }

  proof line_is_trimmed(out, text.bytes[..text.size - rest.size], rest, ends_line)
  out.add(if ends_line { rest.trim_end_chars(indenting) } else { rest })
  out
}

// Replaces the tabs that start a line with spaces. Any other tab may mean something to the code.

import ./lines { indenting }
import ./template { Blank, Piece }
import ./variables { Segment }

// The last thing in a text, apart from spaces and tabs. A variable counts as a letter, whatever it
// shows.
type Ending = nothing | line_break | other

// Follows the text that the user first sees, from its start to its end.
pub type Expander {
  width: Int,
  // How each blank's text ends. This is all that's needed of a mirror, whose text may be far too
  // long to spell out.
  endings: List<Ending?>,
  is_line_blank: Bool = true,
}

pub fn Expander.new(width: Int, blanks: [Blank]) -> Expander {
  Expander { width, endings: find_endings(blanks) }
}

// Returns the text as it should be written if it comes next. It doesn't move on, since each option
// of a choice starts from the same place.
pub fn Expander.expanded(self, text: Str) -> Text {
  var out = "", is_first = true
  for line in text.split('\n') {
    if not is_first { out.push('\n') }
    rest = if is_first and not @is_line_blank { line } else { line.trim_start_chars(indenting) }
    for byte in line.bytes[..line.size - rest.size] {
      spaces = if byte == '\t' { @width } else { 1 }
      for _ in 0..spaces { out.push(' ') }
    }

    out.add(rest)
    is_first = false
  }

  out
}

// Moves to the end of a piece. For a blank, it does no harm if its default was passed already.
pub fn Expander.pass(edit self, piece: Piece) { @pass_ending(ending_of(piece, @endings)) }

// Moves to the end of one segment of a fallback.
pub fn Expander.pass_segment(edit self, segment: Segment) {
  @pass_ending(match segment {
    :text(text) => ending_of_text(text)
    :variable(_) => :other
  })
}

fn Expander.pass_ending(edit self, ending: Ending) {
  if ending is not :nothing { @is_line_blank = ending is :line_break }
}

// Returns the expander as it would be after a letter.
pub spec fn after_letter(expander: Expander?) -> Expander? {
  Expander { ..try expander, is_line_blank: false }
}

// Each blank waits for those that its default shows, which ends because none shows itself. This
// doesn't recurse, since a chain of mirrors can be longer than the stack is deep.
fn find_endings(blanks: [Blank]) -> List<Ending?> {
  var endings = List<Ending?>.filled(blanks.size, none)
  var waiting: List<Size> = List.filled_by(blanks.size, index => index)
  while waiting.last() is some(index) {
    if endings[index] is not none {
      _ = waiting.pop()
      continue
    }

    for piece in blanks[index].pieces() {
      if piece.index() is some(inner) and endings[inner] is none { waiting.push(inner) }
    }

    if waiting.last() == index { endings[index] = ending_of_blank(blanks[index], endings) }
  }

  endings
}

fn ending_of_blank(blank: Blank, endings: [Ending?]) -> Ending {
  if blank.content is :choice(options) { return ending_of_text(options[0]) }
  for piece in reverse blank.pieces() {
    ending = ending_of(piece, endings)
    if ending is not :nothing { return ending }
  }

  :nothing
}

fn ending_of(piece: Piece, endings: [Ending?]) -> Ending {
  match piece {
    :text(text) => ending_of_text(text)
    :variable(_) => :other
    :edge(_) => :nothing
    :blank(index) | :mirror(index) => endings[index] else panic("inner blanks are done first")
  }
}

fn ending_of_text(text: Str) -> Ending {
  match text.trim_end_chars(indenting).bytes.last() {
    none => :nothing
    some('\n') => :line_break
    some(_) => :other
  }
}

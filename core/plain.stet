// Writes a template as plain text, with the ranges of its stops.

part proofs/plain

import ./template { Blank, Piece, Template }
import ./variables { Variable }

// What a position counts. VS Code, JavaScript and most language clients count UTF-16 code units.
pub type Unit = bytes | utf16 | code_points

// From `start` up to `end`, counted from the beginning of the text. An empty blank has them equal.
pub data Range { start: Size, end: Size }

pub data Stop {
  number: Int,
  // The name that the outermost snippet has for this blank, if it has one.
  name: Text?,
  // What to select when the user gets here.
  range: Range,
  // What to keep equal to it, from left to right.
  mirrors: List<Range>,
  // This is empty unless the blank is a choice.
  options: List<Text>,
}

// The stops are in visiting order, and the cursor comes after the last of them.
pub data Plain { text: Text, stops: List<Stop>, cursor: Size }

// Returns a text as an editor that counts in this unit holds it.
spec fn encoded(text: [u8], unit: Unit) -> [Int] {
  opaque
  match unit {
    :bytes => text.map(byte => Int(byte))
    :utf16 => utf16_of_utf8(text).map(code => Int(code))
    :code_points => utf8_chars(text)
  }
}

// Says whether each mirror's range holds the same text as its blank's.
pub spec fn mirrors_match(plain: Plain, unit: Unit) -> Bool {
  every stop in plain.stops {
    every mirror in stop.mirrors { hold_same(encoded(plain.text, unit), mirror, stop.range) }
  }
}

spec fn hold_same(text: [Int], a: Range, b: Range) -> Bool {
  a.start <= a.end <= text.size
    and b.start <= b.end <= text.size
    and text[a.start..a.end] == text[b.start..b.end]
}

pub spec fn is_numbered_from_one(plain: Plain) -> Bool {
  every at, stop in plain.stops { stop.number == at + 1 }
}

pub spec fn stays_in_text(plain: Plain, unit: Unit) -> Bool {
  size = encoded(plain.text, unit).size
  plain.cursor <= size and every stop in plain.stops { stop.range.start <= stop.range.end <= size }
}

// Where one blank has been written so far.
type Places { own: Range? = none, mirrors: List<Range> = [] }

type Writer { unit: Unit, text: Text = "", position: Size = 0, places: List<Places> }

pub fn write(template: Template, unit: Unit) -> Plain {
  claim is_numbered_from_one(result) and result.stops.size == template.blanks.size
  claim every at, stop in result.stops { stop.name == template.blanks[at].name }
  claim stays_in_text(result, unit)
  claim mirrors_match(result, unit)

  var writer = Writer { unit, places: List.filled(template.blanks.size, Places {}) }
  writer.write_pieces(template.before, template.blanks, in_mirror: false)
  cursor = writer.position
  writer.write_pieces(template.after, template.blanks, in_mirror: false)

  var stops = List<Stop>()
  for index, blank in template.blanks {
    invariant stops.size == index and every at, stop in stops { stop.number == at + 1 }

    proof places_agree(written(writer), writer.places[index], index, template.blanks, unit)
    stops.push(stop_for(index, blank, writer.places[index]))
  }

  Plain { text: writer.text, stops, cursor }
}

fn stop_for(index: Size, blank: Blank, places: Places) -> Stop {
  Stop {
    number: index + 1,
    name: blank.name,
    range: places.own else panic("every blank has a place in the text"),
    mirrors: places.mirrors,
    options: if blank.content is :choice(options) { options } else { [] },
  }
}

// A mirror repeats the blanks in its default too, and each such copy is a mirror as well.
fn Writer.write_pieces(edit self, pieces: [Piece], blanks: [Blank], in_mirror: Bool) {
  proved require is_sound(self, blanks)
  claim is_sound(self, blanks) and has_added(old self, self, pieces, blanks)

  for at, piece in pieces {
    spec before = self
    match piece {
      :text(text) => @write_text(text)
      :variable(variable) => @write_variable(variable)
      :edge(_) => panic("a layout leaves no edges")
      // allow(may-not-terminate): No default contains its own blank, or a mirror of that.
      :blank(index) => @write_blank(index, blanks, is_mirror: in_mirror)
      :mirror(index) => @write_blank(index, blanks, is_mirror: true)
    }

    proof piece_was_added(old self, before, self, pieces[..at], piece, blanks)
  }
}

fn Writer.write_blank(edit self, index: Size, blanks: [Blank], is_mirror: Bool) {
  proved require is_sound(self, blanks)
  claim is_sound(self, blanks) and has_added(old self, self, [:blank(index)], blanks)

  start = @position
  match blanks[index].content {
    :default(pieces) => @write_pieces(pieces, blanks, in_mirror: is_mirror)
    :choice(options) => @write_text(options[0])
  }

  proof blank_was_added(old self, self, index, blanks)
  range = Range { start, end: @position }
  if is_mirror { @places[index].mirrors.push(range) } else { @places[index].own = range }
}

fn Writer.write_variable(edit self, variable: Variable) {
  var text = ""
  variable.spell_out(edit text)
  @write_text(text)
}

fn Writer.write_text(edit self, text: Str) {
  claim written(self) == written(old self) + encoded(text, @unit)
  claim @position == old @position + encoded(text, @unit).size

  proof encoding_joins(@text, text, @unit)
  @text.add(text)
  @position += match @unit {
    :bytes => text.size
    :utf16 => text.utf16_size()
    :code_points => text.char_count()
  }
}

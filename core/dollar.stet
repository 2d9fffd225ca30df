// Writes a template as dollar-sign snippet text.

import ./template { Piece, Template }

const special_in_text = ascii_set("$}\\")

pub fn write(template: Template) -> Text {
  var out = List<u8>()
  write_pieces(edit out, template.before)
  write_bare_stop(edit out, 0, template.after)
  write_pieces(edit out, template.after)
  out.into_text() else panic("escaping never splits a character")
}

fn write_pieces(edit out: List<u8>, pieces: [Piece]) {
  for piece in pieces {
    match piece {
      :text(text) => write_escaped(edit out, text, special_in_text)
    }
  }
}

// Writes a stop with no default. It needs braces if the next digit would be read as part of it.
fn write_bare_stop(edit out: List<u8>, number: Int, following: [Piece]) {
  needs_braces = following is [:text(text), ..] and text.get(0) is some('0'..='9')
  out.extend(if needs_braces { "$\{{number}}" } else { "${number}" })
}

fn write_escaped(edit out: List<u8>, text: [u8], special: AsciiSet) {
  for byte in text {
    if special.has(byte) { out.push('\\') }
    out.push(byte)
  }
}

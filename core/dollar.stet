// Writes a template as dollar-sign snippet text.

part proofs/dollar

import ./template { Blank, Piece, Template }

const special_in_text = ascii_set("$}\\")

// An editor keeps the backslash of a `\$` or a `\}` in an option, so those aren't escaped there.
const special_in_option = ascii_set(",|\\")

pub fn write(template: Template) -> Text {
  var out = List<u8>()
  write_pieces(edit out, template.before, template.blanks)
  write_bare_stop(edit out, 0, template.after)
  write_pieces(edit out, template.after, template.blanks)
  out.into_text() else panic("escaping never splits a character")
}

fn write_pieces(edit out: List<u8>, pieces: [Piece], blanks: [Blank]) {
  for at, piece in pieces {
    match piece {
      :text(text) => write_escaped(edit out, text, special_in_text)
      // allow(may-not-terminate): No blank is inside its own default.
      :blank(index) => write_blank(edit out, index, blanks, pieces[at + 1..])
      :mirror(index) => write_bare_stop(edit out, index + 1, pieces[at + 1..])
    }
  }
}

fn write_blank(edit out: List<u8>, index: Size, blanks: [Blank], following: [Piece]) {
  number = index + 1
  match blanks[index].content {
    :default([]) => write_bare_stop(edit out, number, following)
    :default(pieces) => {
      out.extend("$\{{number}:")
      write_pieces(edit out, pieces, blanks)
      out.push('}')
    }
    :choice(options) => {
      out.extend("$\{{number}|")
      for at, option in options {
        if at > 0 { out.push(',') }
        write_escaped(edit out, option, special_in_option)
      }

      out.extend("|}")
    }
  }
}

// Writes a stop with no default. It needs braces if the next digit would be read as part of it.
fn write_bare_stop(edit out: List<u8>, number: Int, following: [Piece]) {
  needs_braces = following is [:text(text), ..] and text.get(0) is some('0'..='9')
  out.extend(if needs_braces { "$\{{number}}" } else { "${number}" })
}

fn write_escaped(edit out: List<u8>, text: [u8], special: AsciiSet) {
  claim out == old out + escaped(text, special)

  for byte in text {
    if special.has(byte) { out.push('\\') }
    out.push(byte)
  }
}

spec fn escaped(text: [u8], special: AsciiSet) -> [u8] {
  text.flat_map(byte => if special.has(byte) { ['\\', byte] } else { [byte] })
}

// Returns the text that an editor reads before it comes to a byte in `syntax`. A backslash makes
// one of those literal, or another backslash, and otherwise stands for itself.
spec fn read_literal(source: [u8], syntax: [u8]) -> [u8] {
  first = source.first() else return []
  if syntax.has(first) { return [] }
  if first == '\\' and source.get(1) is some(next) and (next == '\\' or syntax.has(next)) {
    [next] + read_literal(source[2..], syntax)
  } else {
    [first] + read_literal(source[1..], syntax)
  }
}

// An editor reads all of a text or an option back, and what follows it keeps its meaning.
pub proof fn escaping_reads_back(text: [u8], rest: [u8]) {
  claim read_literal(escaped(text, special_in_text) + rest, ['$', '}'])
    == text + read_literal(rest, ['$', '}'])
  claim read_literal(escaped(text, special_in_option) + rest, [',', '|'])
    == text + read_literal(rest, [',', '|'])

  // Both are the same induction, with different special characters.
  reads_back(text, rest, special_in_text, ['$', '}'])
  reads_back(text, rest, special_in_option, [',', '|'])
}

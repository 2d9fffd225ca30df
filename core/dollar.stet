// Writes a template as dollar-sign snippet text.

part proofs/dollar, proofs/dollar_stops

import ./grammar { Scan, scan, settled }
import ./template { Blank, Piece, Template }
import ./variables { Name, Variable }

const special_in_text = ascii_set("$}\\")

// An editor keeps the backslash of a `\$` or a `\}` in an option, so those aren't escaped there.
const special_in_option = ascii_set(",|\\")

pub fn write(template: Template) -> Text {
  claim if template.is_in_range() and template.reaches_all() {
    grammar.has_stops_up_to(result, template.blanks.size)
  }

  var out = List<u8>()
  write_pieces(edit out, template.before, template.blanks)
  spec before = out
  write_bare_stop(edit out, 0, template.after)
  spec cursor = out
  write_pieces(edit out, template.after, template.blanks)
  proof all_was_written(before, cursor, out, template)
  out.into_text() else panic("escaping never splits a character")
}

fn write_pieces(edit out: List<u8>, pieces: [Piece], blanks: [Blank]) {
  proved require is_ready(out, pieces)
  claim has_written(old out, out, pieces, blanks)

  for at, piece in pieces {
    invariant is_ready(out, pieces[at..]) and has_written(old out, out, pieces[..at], blanks)

    spec before = out
    match piece {
      :text(text) => write_text(edit out, text)
      :variable(variable) => write_variable(edit out, variable)
      :edge(_) => panic("a layout leaves no edges")
      // allow(may-not-terminate): No blank is inside its own default.
      :blank(index) => write_blank(edit out, index, blanks, pieces[at + 1..])
      :mirror(index) => write_bare_stop(edit out, index + 1, pieces[at + 1..])
    }

    proof piece_was_written(old out, before, out, pieces[..at], piece, blanks)
  }
}

fn write_blank(edit out: List<u8>, index: Size, blanks: [Blank], following: [Piece]) {
  proved require is_ready(out, [])
  claim is_ready(out, following) and has_written(old out, out, [:blank(index)], blanks)

  number = index + 1
  match blanks[index].content {
    :default([]) => write_bare_stop(edit out, number, following)
    :default(pieces) => {
      open_stop(edit out, number)
      out.push(':')
      spec opened = out
      write_pieces(edit out, pieces, blanks)
      proof default_was_written(old out, opened, out, index, blanks)
      out.push('}')
    }
    :choice(options) => write_choice(edit out, number, options)
  }
}

fn write_choice(edit out: List<u8>, number: Int, options: [Text]) {
  proved require is_ready(out, []) and number >= 0
  claim scan(out) == with_stop(old out, number)

  open_stop(edit out, number)
  out.push('|')
  for at, option in options {
    invariant scan(out) == Scan { ..with_stop(old out, number), mode: :options }

    if at > 0 { out.push(',') }
    proof option_has_no_stop(out, option)
    write_escaped(edit out, option, special_in_option)
  }

  out.push('|')
  out.push('}')
}

// Snippet text is laid out with no values, so the content is always the fallback.
fn write_variable(edit out: List<u8>, variable: Variable) {
  proved require is_ready(out, [])
  claim scan(out) == settled(scan(old out))

  open_variable(edit out, variable.name)
  if not variable.content.is_empty() {
    out.push(':')
    for segment in variable.content {
      invariant scan(out) == Scan { ..settled(scan(old out)), depth: scan(old out).depth + 1 }

      match segment {
        :text(text) => write_text(edit out, text)
        :variable(inner) => write_variable(edit out, inner)
      }
    }
  }

  out.push('}')
}

fn open_variable(edit out: List<u8>, name: Name) {
  proved require is_ready(out, [])
  claim scan(out) == Scan { ..settled(scan(old out)), mode: :name(name.spelling.bytes) }

  out.push('$')
  out.push('{')
  proof name_is_read(out, name.spelling)
  out.extend(name.spelling)
}

// Writes a stop with no default. It needs braces if a digit could come next, and join its number.
fn write_bare_stop(edit out: List<u8>, number: Int, following: [Piece]) {
  proved require is_ready(out, []) and number >= 0
  claim is_ready(out, following) and settled(scan(out)) == with_stop(old out, number)

  if following is [:text(text), ..] and text.get(0) is (some('0'..='9') | none) {
    open_stop(edit out, number)
    out.push('}')
  } else {
    out.push('$')
    write_number(edit out, number)
  }
}

fn open_stop(edit out: List<u8>, number: Int) {
  proved require is_ready(out, []) and number >= 0
  claim scan(out) == Scan { ..settled(scan(old out)), mode: :number(number, true) }

  out.push('$')
  out.push('{')
  write_number(edit out, number)
}

fn write_number(edit out: List<u8>, number: Int) {
  proved require scan(out).mode is (:dollar | :brace) and number >= 0
  claim scan(out) == Scan { ..scan(old out), mode: :number(number, scan(old out).mode is :brace) }

  proof number_is_read(out, number)
  out.extend("{number}")
}

fn write_text(edit out: List<u8>, text: Text) {
  proved require is_ready(out, [:text(text)])
  claim scan(out) == settled(scan(old out))

  proof text_has_no_stop(out, text)
  write_escaped(edit out, text, special_in_text)
}

fn write_escaped(edit out: List<u8>, text: [u8], special: AsciiSet) {
  claim out == old out + escaped(text, special)

  // This is inlined at each level of nested defaults, where a loop over the bytes takes more stack.
  var rest = text
  while rest.find_in(special) is some(at) {
    invariant out + escaped(rest, special) == old out + escaped(text, special)

    proof is_left_alone(rest[..at], special)
    out.extend(rest[..at])
    out.push('\\')
    out.push(rest[at])
    rest = rest[at + 1..]
  }

  out.extend(rest)
}

spec fn escaped(text: [u8], special: AsciiSet) -> [u8] {
  text.flat_map(byte => if special.has(byte) { ['\\', byte] } else { [byte] })
}

// Returns the text that an editor reads before it comes to a byte in `syntax`. A backslash makes
// one of those literal, or another backslash, and otherwise stands for itself.
spec fn read_literal(source: [u8], syntax: [u8]) -> [u8] {
  first = source.first() else return []
  if syntax.has(first) { return [] }
  if first == '\\' and source.get(1) is some(next) and (next == '\\' or syntax.has(next)) {
    [next] + read_literal(source[2..], syntax)
  } else {
    [first] + read_literal(source[1..], syntax)
  }
}

// An editor reads all of a text or an option back, and what follows it keeps its meaning.
pub proof fn escaping_reads_back(text: [u8], rest: [u8]) {
  claim read_literal(escaped(text, special_in_text) + rest, ['$', '}'])
    == text + read_literal(rest, ['$', '}'])
  claim read_literal(escaped(text, special_in_option) + rest, [',', '|'])
    == text + read_literal(rest, [',', '|'])

  // Both are the same induction, with different special characters.
  reads_back(text, rest, special_in_text, ['$', '}'])
  reads_back(text, rest, special_in_option, [',', '|'])
}

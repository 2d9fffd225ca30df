// The induction behind the proof that escaped text reads back.

part of dollar

proof fn reads_back(text: [u8], rest: [u8], special: AsciiSet, syntax: [u8]) {
  require not syntax.has('\\')
  require every byte: u8 { special.has(byte) == (byte == '\\' or syntax.has(byte)) }
  claim read_literal(escaped(text, special) + rest, syntax) == text + read_literal(rest, syntax)

  if text.size > 0 {
    prove escaped(text, special) == escaped([text[0]], special) + escaped(text[1..], special)
    reads_back(text[1..], rest, special, syntax)
  }
}

proof fn is_left_alone(text: [u8], special: AsciiSet) {
  require every byte in text { not special.has(byte) }
  claim escaped(text, special) == text

  if text.size > 0 { is_left_alone(text[..text.size - 1], special) }
}

// The proof that trimming one text removes only white space that ends a line.

part of trimming

// Puts a text before `rest`, leaving out each space or tab that would come just before a line
// break.
spec fn stripped(text: [u8], rest: [u8]) -> [u8] {
  last = text.last() else return rest
  ends_line = last is (' ' | '\t') and starts_with_break(rest)
  stripped(text[..text.size - 1], if ends_line { rest } else { [last] + rest })
}

spec fn starts_with_break(text: [u8]) -> Bool { text.first() is some('\r' | '\n') }

// Says whether a line break comes next after any spaces and tabs. `ends_line` says that of whatever
// follows this text.
spec fn text_reaches_break(text: [u8], ends_line: Bool) -> Bool {
  first = text.first() else return ends_line
  if first is (' ' | '\t') {
    text_reaches_break(text[1..], ends_line)
  } else {
    starts_with_break(text)
  }
}

// The text that follows another. An `every` over a bare list covers only the sizes that code can
// hold, and spelled-out mirrors may be longer than that. A spec record's list has no limit.
spec data Sequel { text: List<u8> }

// Says whether two texts differ only in white space that ends a line, whatever follows them. With
// `ends_line`, that has to be a line break.
spec fn is_trimmed_text(new: [u8], was: [u8], ends_line: Bool) -> Bool {
  opaque
  every rest: Sequel {
    if not ends_line or starts_with_break(rest.text) {
      stripped(new, rest.text) == stripped(was, rest.text)
    }
  }
}

proof fn trimmed_is_alike(new: [u8], was: [u8], ends_line: Bool, rest: [u8]) {
  require is_trimmed_text(new, was, ends_line) and (not ends_line or starts_with_break(rest))
  claim stripped(new, rest) == stripped(was, rest)
}

proof fn stripping_joins(first: [u8], second: [u8], rest: [u8]) {
  claim stripped(first + second, rest) == stripped(first, stripped(second, rest))

  if second.last() is some(last) {
    stripping_joins(first, second[..second.size - 1], stripped([last], rest))
  }
}

proof fn break_comes_first(text: [u8], ends_line: Bool, rest: [u8]) {
  require not ends_line or starts_with_break(rest)
  claim if text_reaches_break(text, ends_line) { starts_with_break(stripped(text, rest)) }

  if text.size > 0 {
    stripping_joins([text[0]], text[1..], rest)
    break_comes_first(text[1..], ends_line, rest)
  }
}

proof fn white_space_goes(text: [u8], size: Int, rest: [u8]) {
  require 0 <= size <= text.size and starts_with_break(rest)
  require every at in size..text.size { text[at] is (' ' | '\t') }
  claim stripped(text[..size], rest) == stripped(text, rest)

  if size < text.size { white_space_goes(text[..text.size - 1], size, rest) }
}

proof fn line_is_trimmed(new: [u8], was: [u8], line: Str, ends_line: Bool) {
  require is_trimmed_text(new, was, false)

  spec left = if ends_line { line.trim_end_chars(indenting) } else { line }
  claim is_trimmed_text(new + left.bytes, was + line.bytes, ends_line)

  prove every rest: Sequel {
    if not ends_line or starts_with_break(rest.text) {
      stripped(new + left.bytes, rest.text) == stripped(was + line.bytes, rest.text)
    }
  } by {
    if ends_line { white_space_goes(line, left.size, rest.text) }
    stripping_joins(new, left, rest.text)
  }
}

proof fn white_space_is_passed(text: [u8], count: Int, ends_line: Bool) {
  require 0 <= count <= text.size and every at in 0..count { text[at] is (' ' | '\t') }
  claim text_reaches_break(text, ends_line) == text_reaches_break(text[count..], ends_line)

  if count > 0 { white_space_is_passed(text[1..], count - 1, ends_line) }
}

// Terms for the claims that what a variable shows has no effect on the lines around it, and that a
// selected line loses nothing. Then the proof that trimming one text removes only white space that
// ends a line.

part of lines

// Says whether the indenter is as it was, except that the line's indentation has ended.
pub spec fn Indenter.is_past_letter(self, was: Indenter) -> Bool {
  self == Indenter { ..was, progress: :past_indent }
}

// Says whether the same things are open, and the innermost one's margin still has the same text.
pub spec fn Indenter.keeps_margin(self, was: Indenter) -> Bool {
  @line_break == was.line_break
    and @file_indent_size == was.file_indent_size
    and @margins == was.margins
    and if @margins.last() is some(margin) and margin <= was.line_indent.size {
      was.line_indent.bytes[..margin].is_prefix_of(@line_indent.bytes)
    } else {
      true
    }
}

// Says whether `out` is `before` and then the whole line, with the snippet's own indentation put
// in after the file's.
spec fn Indenter.is_indented(self, out: [u8], before: [u8], line: [u8]) -> Bool {
  size = @file_indent_size
  size <= min(line.size, @line_indent.size)
    and line[..size] == @line_indent.bytes[..size]
    and out == before + line[..size] + @line_indent.bytes[size..] + line[size..]
}

// Puts a text before `rest`, leaving out each space or tab that would come just before a line
// break.
pub spec fn stripped(text: [u8], rest: [u8]) -> [u8] {
  last = text.last() else return rest
  ends_line = last is (' ' | '\t') and starts_with_break(rest)
  stripped(text[..text.size - 1], if ends_line { rest } else { [last] + rest })
}

pub spec fn starts_with_break(text: [u8]) -> Bool { text.first() is some('\r' | '\n') }

// Says whether a line break comes next after any spaces and tabs. `ends_line` says that of whatever
// follows this text.
pub spec fn text_reaches_break(text: [u8], ends_line: Bool) -> Bool {
  first = text.first() else return ends_line
  if first is (' ' | '\t') {
    text_reaches_break(text[1..], ends_line)
  } else {
    starts_with_break(text)
  }
}

// The text that follows another. An `every` over a bare list covers only the sizes that code can
// hold, and spelled-out mirrors may be longer than that. A spec record's list has no limit.
spec data Sequel { text: List<u8> }

// Says whether two texts differ only in white space that ends a line, whatever follows them. With
// `ends_line`, that has to be a line break.
pub spec fn is_trimmed(new: [u8], was: [u8], ends_line: Bool) -> Bool {
  opaque
  every rest: Sequel {
    if not ends_line or starts_with_break(rest.text) {
      stripped(new, rest.text) == stripped(was, rest.text)
    }
  }
}

pub proof fn trimmed_is_alike(new: [u8], was: [u8], ends_line: Bool, rest: [u8]) {
  require is_trimmed(new, was, ends_line) and (not ends_line or starts_with_break(rest))
  claim stripped(new, rest) == stripped(was, rest)
}

pub proof fn stripping_joins(first: [u8], second: [u8], rest: [u8]) {
  claim stripped(first + second, rest) == stripped(first, stripped(second, rest))

  if second.last() is some(last) {
    stripping_joins(first, second[..second.size - 1], stripped([last], rest))
  }
}

pub proof fn break_comes_first(text: [u8], ends_line: Bool, rest: [u8]) {
  require not ends_line or starts_with_break(rest)
  claim if text_reaches_break(text, ends_line) { starts_with_break(stripped(text, rest)) }

  if text.size > 0 {
    stripping_joins([text[0]], text[1..], rest)
    break_comes_first(text[1..], ends_line, rest)
  }
}

proof fn white_space_goes(text: [u8], size: Int, rest: [u8]) {
  require 0 <= size <= text.size and starts_with_break(rest)
  require every at in size..text.size { text[at] is (' ' | '\t') }
  claim stripped(text[..size], rest) == stripped(text, rest)

  if size < text.size { white_space_goes(text[..text.size - 1], size, rest) }
}

proof fn line_is_trimmed(new: [u8], was: [u8], line: Str, ends_line: Bool) {
  require is_trimmed(new, was, false)

  spec left = if ends_line { line.trim_end_chars(indenting) } else { line }
  claim is_trimmed(new + left.bytes, was + line.bytes, ends_line)

  prove every rest: Sequel {
    if not ends_line or starts_with_break(rest.text) {
      stripped(new + left.bytes, rest.text) == stripped(was + line.bytes, rest.text)
    }
  } by {
    if ends_line { white_space_goes(line, left.size, rest.text) }
    stripping_joins(new, left, rest.text)
  }
}

pub proof fn white_space_is_passed(text: [u8], count: Int, ends_line: Bool) {
  require 0 <= count <= text.size and every at in 0..count { text[at] is (' ' | '\t') }
  claim text_reaches_break(text, ends_line) == text_reaches_break(text[count..], ends_line)

  if count > 0 { white_space_is_passed(text[1..], count - 1, ends_line) }
}

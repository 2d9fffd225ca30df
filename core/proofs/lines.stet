// Terms for the claims that what a variable shows has no effect on the lines around it, and that a
// selected line loses nothing.

part of lines

// Says whether the indenter is as it was, except that the line's indentation has ended.
pub spec fn Indenter.is_past_letter(self, was: Indenter) -> Bool {
  self == Indenter { ..was, progress: :past_indent }
}

// Says whether the same things are open, and the innermost one's margin still has the same text.
pub spec fn Indenter.keeps_margin(self, was: Indenter) -> Bool {
  @line_break == was.line_break
    and @file_indent_size == was.file_indent_size
    and @margins == was.margins
    and if @margins.last() is some(margin) and margin <= was.line_indent.size {
      was.line_indent.bytes[..margin].is_prefix_of(@line_indent.bytes)
    } else {
      true
    }
}

// Says whether `out` is `before` and then the whole line, with the snippet's own indentation put
// in after the file's.
spec fn Indenter.is_indented(self, out: [u8], before: [u8], line: [u8]) -> Bool {
  size = @file_indent_size
  size <= min(line.size, @line_indent.size)
    and line[..size] == @line_indent.bytes[..size]
    and out == before + line[..size] + @line_indent.bytes[size..] + line[size..]
}

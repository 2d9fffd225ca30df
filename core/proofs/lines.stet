// Terms for the claim that what a variable shows has no effect on the lines around it.

part of lines

// Says whether the indenter is as it was, except that the line's indentation has ended.
pub spec fn Indenter.is_past_letter(self, was: Indenter) -> Bool {
  self == Indenter { ..was, progress: :past_indent }
}

// Says whether the same things are open, and the innermost one's margin still has the same text.
pub spec fn Indenter.keeps_margin(self, was: Indenter) -> Bool {
  @line_break == was.line_break
    and @margins == was.margins
    and if @margins.last() is some(margin) and margin <= was.indent.size {
      was.indent.bytes[..margin].is_prefix_of(@indent.bytes)
    } else {
      true
    }
}

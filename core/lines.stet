// Line breaks and indentation. Inside a template, every line break is a line feed.

part proofs/lines

pub const indenting = ascii_set(" \t")

// An empty line's indentation is held back until there's something to put after it.
type Progress = empty | in_indent | past_indent

// Follows a snippet's lines from first to last, and writes their breaks and indentation. A line
// that it indents gets the file's indent, and then the snippet's own.
pub type Indenter {
  line_break: Text,
  // The current line's whole indentation, and how far that line has got.
  line_indent: Text,
  progress: Progress = :in_indent,
  // How much of `line_indent` is the file's. It's kept in there so that one copy indents a line.
  file_indent_size: Size,
  // For each snippet, blank or variable that's open, the size of the indentation that it was placed
  // at. That much of `line_indent` is kept at each line break, until it's closed.
  margins: List<Size>,
}

pub fn Indenter.new(file_indent: Str, line_break: Str) -> Indenter {
  size = file_indent.size
  Indenter { line_break, line_indent: file_indent, file_indent_size: size, margins: [size] }
}

// Returns the layout's `indent`.
fn Indenter.file_indent(self) -> Str { @line_indent[..@file_indent_size] }

// Writes a text, and indents each line that it begins, unless that stays empty.
pub fn Indenter.write(edit self, text: Str, edit out: Text) {
  claim @keeps_margin(old self)

  var is_first = true
  for line in text.split('\n') {
    if not is_first { @break_line(edit out) }
    is_first = false
    if line.is_empty() { continue }

    @flush(edit out)
    out.add(line)
    if @progress is :in_indent {
      content = line.trim_start_chars(indenting)
      @line_indent.add(line.first_bytes(line.size - content.size))
      if not content.is_empty() { @progress = :past_indent }
    }
  }
}

// Writes the selection, whose later lines come with the file's own indentation.
pub fn Indenter.write_selection(edit self, text: Str, edit out: Text) {
  claim @keeps_margin(old self)

  (first, later) = text.cut('\n')
  @write(first, edit out)
  for line in (later else return).split('\n') {
    @break_line(edit out)
    @write_selected_line(line, edit out)
  }
}

fn Indenter.write_selected_line(edit self, line: Str, edit out: Text) {
  proved require @progress is :empty

  // A line that isn't blank loses nothing. At most it gains the snippet's own indentation, just
  // after the file's.
  claim if any byte in line.bytes { byte is not (' ' | '\t') } {
    out.bytes == (old out).bytes + line.bytes or (old self).is_indented(out, old out, line)
  }

  file_indent = @file_indent()
  if file_indent.starts_with(line) and line.trim_start_chars(indenting).is_empty() { return }

  if line.strip_prefix(file_indent) is some(rest) and not rest.is_empty() {
    @flush(edit out)
    out.add(rest)
  } else {
    // Indenting this line could pull it into a block that it had left.
    out.add(line)
  }

  @progress = :past_indent
}

fn Indenter.break_line(edit self, edit out: Text) {
  out.add(@line_break)
  @return_to_margin()
  @progress = :empty
}

// Writes any indentation that was held back. A stop needs that at its start and its end, and so
// does whatever comes after the snippet.
pub fn Indenter.flush(edit self, edit out: Text) {
  if @progress is :empty {
    out.add(@line_indent)
    @progress = :in_indent
  }
}

// Begins an inserted snippet, a blank or a variable, whose later lines are indented like the
// current one.
pub fn Indenter.open(edit self) { @margins.push(@line_indent.size) }

pub fn Indenter.close_snippet(edit self) { _ = @margins.pop() }

// The user may type over a blank, and a variable may have any value. So what they held has no say
// in the indentation of what follows.
pub fn Indenter.close_blank_or_variable(edit self) {
  @return_to_margin()
  _ = @margins.pop()
  @end_indent()
}

// No more of this line's white space counts as its indentation.
pub fn Indenter.end_indent(edit self) { @progress = :past_indent }

fn Indenter.return_to_margin(edit self) {
  @line_indent.truncate(@margins.last() else panic("the outermost snippet is never closed"))
}

// Turns each CR LF and each lone CR into a line feed.
pub fn with_line_feeds(text: Str) -> Text {
  var out = "", rest = text
  out.reserve(text.size)
  while rest.cut('\r') is (line, some(after)) {
    out.add(line)
    out.push('\n')
    rest = after.trim_prefix("\n")
  }

  out.add(rest)
  out
}

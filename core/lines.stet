// Line breaks and indentation. Inside a template, every line break is a line feed.

part proofs/lines

pub const indenting = ascii_set(" \t")

// Once a text is laid out, a line break may begin with a CR.
pub const breaking = ascii_set("\r\n")

// An empty line's indentation is held back until there's something to put after it.
type Progress = empty | in_indent | past_indent

// Follows a snippet's lines from first to last, and indents each but the first.
pub type Indenter {
  line_break: Text,
  // The current line's indentation, and how far that line has got.
  indent: Text,
  progress: Progress = :in_indent,
  // For each snippet, blank or variable that's open, the size of the indentation that it was placed
  // at. Every line since then has begun with that, so it's a prefix of `indent`.
  margins: List<Size>,
}

pub fn Indenter.new(indent: Str, line_break: Str) -> Indenter {
  Indenter { line_break, indent, margins: [indent.size] }
}

pub fn Indenter.write(edit self, text: Str, edit out: Text) {
  claim @keeps_margin(old self)

  var is_first = true
  for line in text.split('\n') {
    if not is_first { @break_line(edit out) }
    is_first = false
    if line.is_empty() { continue }

    @flush(edit out)
    out.add(line)
    if @progress is :in_indent {
      content = line.trim_start_chars(indenting)
      @indent.add(line.first_bytes(line.size - content.size))
      if not content.is_empty() { @progress = :past_indent }
    }
  }
}

// Writes the selection, whose later lines come with the file's own indentation.
pub fn Indenter.write_selection(edit self, text: Str, edit out: Text) {
  claim @keeps_margin(old self)

  (first, later) = text.cut('\n')
  @write(first, edit out)
  for line in (later else return).split('\n') {
    @break_line(edit out)
    @write_selected_line(line, edit out)
  }
}

fn Indenter.write_selected_line(edit self, line: Str, edit out: Text) {
  proved require @progress is :empty

  // A line that isn't blank loses nothing. At most it gains the snippet's own indentation, just
  // after the file's.
  claim if any byte in line.bytes { byte is not (' ' | '\t') } {
    out.bytes == (old out).bytes + line.bytes or (old self).is_indented(out, old out, line)
  }

  file_indent = @indent[..@margins[0]]
  if file_indent.starts_with(line) and line.trim_start_chars(indenting).is_empty() { return }

  if line.strip_prefix(file_indent) is some(rest) and not rest.is_empty() {
    @flush(edit out)
    out.add(rest)
  } else {
    // Indenting this line could pull it into a block that it had left.
    out.add(line)
  }

  @progress = :past_indent
}

fn Indenter.break_line(edit self, edit out: Text) {
  out.add(@line_break)
  @return_to_margin()
  @progress = :empty
}

// Writes any indentation that was held back. A stop needs that at its start and its end, and so
// does whatever comes after the snippet.
pub fn Indenter.flush(edit self, edit out: Text) {
  if @progress is :empty {
    out.add(@indent)
    @progress = :in_indent
  }
}

// Begins an inserted snippet, a blank or a variable, whose later lines are indented like the
// current one.
pub fn Indenter.open(edit self) { @margins.push(@indent.size) }

pub fn Indenter.close_snippet(edit self) { _ = @margins.pop() }

// The user may type over a blank, so what it held has no say in the indentation of what follows.
// A variable is closed in the same way, so that its value has none either.
pub fn Indenter.close_blank(edit self) {
  @return_to_margin()
  _ = @margins.pop()
  @pass_stop()
}

pub fn Indenter.pass_stop(edit self) { @progress = :past_indent }

fn Indenter.return_to_margin(edit self) {
  @indent.truncate(@margins.last() else panic("the outermost snippet is never closed"))
}

pub fn with_line_feeds(text: Str) -> Text { text.replace("\r\n", "\n").replace("\r", "\n") }

// Removes the spaces and tabs just before each line break, and the last ones if they end a line
// too.
pub fn trimmed(text: Str, ends_line: Bool) -> Text {
  claim is_trimmed(result, text, ends_line)

  var out = "", rest = text
  while rest.find_in(breaking) is some(at) {
    invariant rest.size <= text.size and rest.bytes == text.bytes[text.size - rest.size..]
    invariant is_trimmed(out, text.bytes[..text.size - rest.size], false)

    spec done = text.bytes[..text.size - rest.size]
    proof line_is_trimmed(out, done, rest[..at], true)
    out.add(rest[..at].trim_end_chars(indenting))
    out.push(rest[at])
    rest = rest[at + 1..]
  }

  proof line_is_trimmed(out, text.bytes[..text.size - rest.size], rest, ends_line)
  out.add(if ends_line { rest.trim_end_chars(indenting) } else { rest })
  out
}

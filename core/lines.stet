// Line breaks and indentation. Inside a template, every line break is a line feed.

const indenting = ascii_set(" \t")

// The line that's being written.
pub type Line { pub readonly indent: Text = "", has_content: Bool = false }

pub fn Line.new() -> Line { Line {} }

// Moves past some text.
pub fn Line.pass_text(edit self, text: Str) {
  (first, last) = text.cut_last('\n')
  if last is not none { self = Line {} }
  if @has_content { return }

  rest = last else first
  content = rest.trim_start_chars(indenting)
  @indent.add(rest.first_bytes(rest.size - content.size))
  @has_content = not content.is_empty()
}

// Moves past a blank. The user may type over it, so what it holds has no say in the indentation.
pub fn Line.pass_blank(edit self) { @has_content = true }

// Returns the same line as a default that starts here sees it, with the indentation so far left
// out.
pub fn Line.relative(self) -> Line { Line { has_content: @has_content } }

pub fn with_line_feeds(text: Str) -> Text { text.replace("\r\n", "\n").replace("\r", "\n") }

// Indents each line but the first. An empty line stays empty, unless it's the last, since whatever
// comes after this text will be on that one.
pub fn indent(edit text: Text, prefix: Str, line_break: Str = "\n") {
  if not text.has('\n') { return }

  lines = text.split('\n').list()
  var indented = copy lines[0]
  for at in 1..lines.size {
    indented.add(line_break)
    if not lines[at].is_empty() or at == lines.size - 1 { indented.add(prefix) }
    indented.add(lines[at])
  }

  text = indented
}

// Joins an author's texts that touch, in a body, a default or a fallback. Line breaks are only read
// once that's done, since a CR LF may be divided between two of them.

import ./lines

pub type Literal { text: Text }

pub fn Literal.new() -> Literal { Literal { text: "" } }

pub fn Literal.add(edit self, text: Str) { @text.add(text) }

// Returns what was added, with a line feed for each break, and starts again. It returns none in
// place of an empty text.
pub fn Literal.end(edit self) -> Text? {
  if @text.is_empty() { return none }
  text = replace(edit @text, "")
  if text.has('\r') { lines.with_line_feeds(text) } else { text }
}

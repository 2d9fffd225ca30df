// Fits a template to the file that it's going into.

import ./lines
import ./template { Template }

pub type TabWidth = Int where it >= 1
pub type LineEnding = lf | crlf

pub data Layout {
  // What to put before each line but the first. This is usually how the user's line is indented.
  // An editor that expands snippet text does that by itself.
  indent: Text = "",
  // If this is given, each of the snippet's tabs becomes that many spaces.
  spaces_per_tab: TabWidth? = none,
  line_ending: LineEnding = :lf,
}

// Each text is changed without regard to where it stands, so mirrors still match their blanks.
pub fn apply(layout: Layout, take template: Template) -> Template {
  claim result.has_same_stops(old template)
  claim if (old template).is_in_range() { result.is_in_range() }
  claim if (old template).reaches_all() { result.reaches_all() }

  template.edit_texts(text => {
    if layout.spaces_per_tab is some(width) { text = text.replace("\t", " ".repeat(width)) }
    lines.indent(edit text, layout.indent, if layout.line_ending is :crlf { "\r\n" } else { "\n" })
  })

  template
}

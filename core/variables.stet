// Variables, which show values that the editor knows.

import ./grammar
import ./lines

pub table Name        | spelling: Str {
  selection           | "TM_SELECTED_TEXT"
  current_line        | "TM_CURRENT_LINE"
  current_word        | "TM_CURRENT_WORD"
  line_index          | "TM_LINE_INDEX"
  line_number         | "TM_LINE_NUMBER"
  file_name           | "TM_FILENAME"
  file_name_base      | "TM_FILENAME_BASE"
  directory           | "TM_DIRECTORY"
  file_path           | "TM_FILEPATH"
  relative_file_path  | "RELATIVE_FILEPATH"
  workspace_name      | "WORKSPACE_NAME"
  clipboard           | "CLIPBOARD"
  year                | "CURRENT_YEAR"
  month               | "CURRENT_MONTH"
  date                | "CURRENT_DATE"
  line_comment        | "LINE_COMMENT"
  block_comment_start | "BLOCK_COMMENT_START"
  block_comment_end   | "BLOCK_COMMENT_END"
}

// The content is what the variable shows. That's its fallback, until a layout fills in a value. It
// can't hold a stop, so numbering and links never look inside. Its texts neither touch nor are
// empty.
pub data Variable { name: Name, content: List<Segment> }
pub type Segment = text(Text) | variable(Variable)

pub fn Name.from_spelling(spelling: Str) -> Name? {
  claim (result is not none) == grammar.is_variable(spelling)
  claim if result is some(name) { name.spelling == spelling }

  Name.all.first_where(name => name.spelling == spelling)
}

// Adds this variable's name, and those in its content.
pub fn Variable.add_names(self, edit names: Set<Text>) {
  claim every name: Text { names.has(name) == ((old names).has(name) or @uses(name)) }

  names.add(@name.spelling)
  for segment in @content {
    if segment is :variable(inner) { inner.add_names(edit names) }
  }
}

pub spec fn Variable.uses(self, name: Text) -> Bool {
  @name.spelling == name
    or any segment in @content { segment is :variable(inner) and inner.uses(name) }
}

// Returns the values that variables will show, ready to be indented.
pub fn prepare(given: Map<Text, Text>) -> Map<Name, Text> {
  var values = Map<Name, Text>()
  for spelling, value in given {
    if Name.from_spelling(spelling) is some(name) and not value.is_empty() {
      values[name] = lines.with_line_feeds(value)
    }
  }

  values
}

// Adds the text that this variable shows.
pub fn Variable.spell_out(self, edit out: Text) {
  claim out.bytes == (old out).bytes + @shown()

  for segment in @content {
    match segment {
      :text(text) => out.add(text)
      :variable(inner) => inner.spell_out(edit out)
    }
  }
}

pub spec fn Variable.shown(self) -> [u8] {
  @content.flat_map(segment => match segment {
    :text(text) => text.bytes
    :variable(inner) => inner.shown()
  })
}

// Indents a template, and fits it to the file that it's going into. Nothing is indented before
// this, since only the outermost snippet knows which line each part ends up on.

part proofs/layout

import ./lines { Indenter }
import ./tabs { Expander }
import ./template { Blank, Piece, Template, have_same_blanks, have_same_stops }
import ./trimming
import ./variables { Name, Segment, Variable }

pub type TabWidth = Int where it >= 1
pub type LineEnding = lf | crlf

pub data Layout {
  // What to put before each line but the first. This is usually how the user's line is indented.
  // An editor that expands snippet text does that by itself.
  indent: Text = "",
  // If this is given, a tab becomes that many spaces where only spaces and tabs come before it on
  // its line, in the text that the user first sees. `indent` doesn't count, and isn't changed.
  spaces_per_tab: TabWidth? = none,
  line_ending: LineEnding = :lf,
  // Whether to remove the spaces and tabs just before each line break, as far back as the cursor or
  // the start of a blank or a mirror. Options, fallbacks and values are left as they are.
  trim_line_ends: Bool = false,
}

// `fitted` has all of the template's blanks, and each is laid out when its place is reached.
type Fitter {
  expander: Expander?,
  indenter: Indenter,
  values: Map<Name, Text>,
  fitted: List<Blank>,
}

// A blank is laid out at its own place and nowhere else, so its mirrors still match it. The result
// has no edges, and its texts neither touch nor are empty. Where a variable has a value, that
// becomes its content.
pub fn apply(layout: Layout, template: Template, values: Map<Text, Text>) -> Template {
  claim result.has_same_stops(template)
  claim if template.is_in_range() { result.is_in_range() }
  claim if template.reaches_all() { result.reaches_all() }

  var fitter = Fitter {
    expander: layout.spaces_per_tab.map(width => Expander(width, template.blanks)),
    indenter: Indenter(layout.indent, if layout.line_ending is :crlf { "\r\n" } else { "\n" }),
    values: variables.prepare(values),
    fitted: template.blanks,
  }

  before = fitter.fit_pieces(template.before, template.blanks)
  fitter.indenter.end_indent()  // The cursor stands here.
  after = fitter.fit_pieces(template.after, template.blanks)
  var laid_out = Template {
    before,
    after,
    is_cursor_marked: template.is_cursor_marked,
    blanks: fitter.fitted,
  }

  if layout.trim_line_ends { trimming.trim(edit laid_out) }
  proof all_are_still_reached(laid_out, template)
  laid_out
}

fn Fitter.fit_pieces(edit self, pieces: [Piece], blanks: [Blank]) -> List<Piece> {
  proved require have_same_blanks(@fitted, blanks)
  claim have_same_blanks(@fitted, blanks) and have_same_stops(result, pieces)

  var out = List<Piece>(), text = ""
  for at, piece in pieces {
    invariant have_same_blanks(@fitted, blanks) and have_same_stops(out, pieces[..at])

    match piece {
      :text(literal) => @write(literal, edit text)
      :variable(variable) => {
        @end_text(replace(edit text, ""), edit out)
        out.push(:variable(Box.of(@fit_variable(variable))))
      }
      :edge(:start) => @indenter.open()
      :edge(:end) => @indenter.close_snippet()
      :blank(index) | :mirror(index) => {
        @end_text(replace(edit text, ""), edit out)
        out.push(piece)

        // allow(may-not-terminate): No blank is inside its own default.
        if piece is :blank(_) { @fit_blank(index, blanks) } else { @indenter.end_indent() }
      }
    }

    if edit @expander is some(expander) { expander.pass(piece) }
  }

  @end_text(text, edit out)
  out
}

fn Fitter.fit_blank(edit self, index: Size, blanks: [Blank]) {
  proved require have_same_blanks(@fitted, blanks)
  claim have_same_blanks(@fitted, blanks)

  @indenter.open()
  @fitted[index].content = match blanks[index].content {
    :default(pieces) => :default(@fit_pieces(pieces, blanks))
    :choice(options) => :choice(options.map(option => @fit_text(option)))
  }

  @indenter.close_blank_or_variable()
}

fn Fitter.fit_variable(edit self, variable: Variable) -> Variable {
  // Neither its value nor its fallback has any say in how the rest is laid out.
  claim @indenter.is_past_letter(old @indenter) and @keeps_the_rest(old self)

  @indenter.open()
  content = if @values.get(variable.name) is some(value) {
    fit_value(variable.name, value, edit @indenter)
  } else {
    @fit_fallback(variable.content)
  }

  @indenter.close_blank_or_variable()
  Variable { name: variable.name, content }
}

// A value is the user's own text, so its tabs are never replaced.
fn fit_value(name: Name, value: Str, edit indenter: Indenter) -> List<Segment> {
  var text = ""
  if name is :selection {
    indenter.write_selection(value, edit text)
  } else {
    indenter.write(value, edit text)
  }

  indenter.flush(edit text)
  [:text(text)]
}

fn Fitter.fit_fallback(edit self, fallback: [Segment]) -> List<Segment> {
  claim @indenter.keeps_margin(old @indenter) and @keeps_the_rest(old self)

  var out = List<Segment>()
  for segment in fallback {
    invariant @indenter.keeps_margin(old @indenter) and @keeps_the_rest(old self)

    out.push(match segment {
      :text(text) => :text(@fit_text(text))
      :variable(inner) => :variable(@fit_variable(inner))
    })

    if edit @expander is some(expander) { expander.pass_segment(segment) }
  }

  out
}

// Lays out an option, or a text in a fallback.
fn Fitter.fit_text(edit self, literal: Str) -> Text {
  var text = ""
  @write(literal, edit text)
  @indenter.flush(edit text)
  text
}

fn Fitter.write(edit self, text: Str, edit out: Text) {
  if @expander is some(expander) and text.has('\t') {
    @indenter.write(expander.expanded(text), edit out)
  } else {
    @indenter.write(text, edit out)
  }
}

fn Fitter.end_text(edit self, take text: Text, edit out: List<Piece>) {
  @indenter.flush(edit text)
  if not text.is_empty() { out.push(:text(text)) }
}

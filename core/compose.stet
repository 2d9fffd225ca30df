// Turns an author's parts into a template.

import ../snippets { Link, Part, Problem }
import ./cycles
import ./lines { Line }
import ./numbering
import ./orphans
import ./template { Blank, Content, Piece, Template }

type Draft {
  // The blanks that have been met so far, in visiting order.
  blanks: List<Blank> = [],
  names: Map<Text, Size> = Map(),
  // A mirror may come before its blank, so it starts as a blank of its own, as does one that's made
  // by a link. This has the name that each such blank stands for.
  stand_ins: Map<Size, Text> = Map(),
}

// The pieces of a snippet's body or of one default.
type Run {
  is_default: Bool,
  pieces: List<Piece> = [],
  cursor: Cursor = :unmarked,
  line: Line = Line(),
  // Whether the last thing that was added is a line break that the author wrote as a CR.
  is_after_cr: Bool = false,
}

// The position of the piece that will become the final cursor. Until then each cursor is an empty
// blank, and those that lose stay that way.
type Cursor = unmarked | inserted(Size) | own(Size)

pub fn compose(parts: [Part]) -> Template fails Problem {
  claim if succeeds {
    cycles.has_no_cycle(result.blanks) and result.is_in_range() and result.reaches_all()
  }

  var draft = Draft {}, body = Run { is_default: false }
  for part in parts { draft.add(part, edit body) }

  var template = body.into_template(take draft.blanks)
  resolve_mirrors(edit template, draft.stand_ins, draft.names)
  _ = numbering.close_gaps(edit template)
  orphans.rehome(edit template)
  if cycles.find(template.blanks) is some(cycle) {
    // Inserted snippets have no cycles, so it took a name in this one to close this.
    names = cycle.filter_map(index => copy template.blanks[index].name)
    fail :contains_own_mirror(names.first() else panic("a cycle has a named blank"))
  }

  proof orphans.all_are_reached(template)
  template
}

fn resolve_mirrors(edit template: Template, stand_ins: Map<Size, Text>, names: Map<Text, Size>)
    fails Problem {
  for _, name in stand_ins {
    if not names.has(name) { fail :unknown_name(name) }
  }

  template.replace_stops(piece => {
    if piece.index() is some(index) and stand_ins.get(index) is some(name) {
      :mirror(names[name])
    } else {
      piece
    }
  })
}

fn Draft.add(edit self, part: Part, edit run: Run) fails Problem {
  // allow(may-not-terminate): It goes only as deep as the author's own parts are nested.
  match part {
    :text(text) => run.add_text(text)
    :blank(name, default) => @add_blank(name, [:text(default)], edit run)
    :nested(name, default) => @add_blank(name, default, edit run)
    :choice(name, options) => @add_choice(name, options, edit run)
    :mirror(name) => {
      index = @add_unnamed()
      @stand_ins[index] = name
      run.add(:blank(index))
    }
    :cursor => run.add_own_cursor(@add_unnamed())
    :insert(snippet) => @insert(snippet.template, [], edit run)
    :insert_linked(snippet, links) => @insert(snippet.template, links, edit run)
  }
}

fn Draft.add_blank(edit self, name: Str, parts: [Part], edit run: Run) fails Problem {
  // A blank is visited before those in its default, so it takes its place in the list first.
  index = @declare(name, :default([]))
  var default = Run { is_default: true, line: run.line.relative() }
  for part in parts { @add(part, edit default) }
  @blanks[index].content = :default(default.pieces)
  @place(index, edit run)
}

fn Draft.add_choice(edit self, name: Str, options: [Text], edit run: Run) fails Problem {
  // Snippet text has no way to write either of these. An editor would insert the raw syntax.
  if options.is_empty() { fail :no_options(name) }
  if options.any(option => option.is_empty()) { fail :empty_option(name) }

  @place(@declare(name, :choice(options.map(lines.with_line_feeds))), edit run)
}

// Puts the newest blank on the run's line. It's indented here and only here, along with the later
// ones that are in its default, so its mirrors have the same text on any other line.
fn Draft.place(edit self, index: Size, edit run: Run) {
  if not run.line.indent.is_empty() {
    for edit blank in @blanks[index..] {
      blank.edit_texts(text => lines.indent(edit text, run.line.indent))
    }
  }

  run.add(:blank(index))
}

fn Draft.insert(edit self, take inner: Template, links: [Link], edit run: Run) fails Problem {
  first = @blanks.size
  inner.replace_stops(piece => piece.renumbered(index => first + index))
  inner.edit_texts(text => lines.indent(edit text, run.line.indent))

  var inner_names = Map<Text, Size>()
  for blank in inner.blanks {
    if blank.name is some(name) { inner_names[name] = @blanks.size }
    @blanks.push(Blank { name: none, content: blank.content })
  }

  for link in links { @link(link, inner_names) }

  for piece in inner.before { run.add(piece) }
  if inner.is_cursor_marked { run.add_inserted_cursor(@add_unnamed()) }
  for piece in inner.after { run.add(piece) }
}

fn Draft.link(edit self, link: Link, inner_names: Map<Text, Size>) fails Problem {
  match link {
    :mirror(inner, outer) => @stand_ins[@find_unlinked(inner, inner_names)] = outer
    :expose(inner, outer) => @name_blank(@find_unlinked(inner, inner_names), outer)
  }
}

fn Draft.find_unlinked(self, name: Str, inner_names: Map<Text, Size>) -> Size fails Problem {
  index = inner_names.get(name) else fail :unknown_inner_name(name)
  if @stand_ins.has(index) or @blanks[index].name is not none { fail :linked_twice(name) }
  index
}

fn Draft.declare(edit self, name: Str, take content: Content) -> Size fails Problem {
  index = @blanks.size
  @blanks.push(Blank { name: none, content })
  @name_blank(index, name)
  index
}

fn Draft.name_blank(edit self, index: Size, name: Str) fails Problem {
  // Linking two blanks because their names match would be a guess. That's what a mirror asks for.
  if @names.has(name) { fail :duplicate_name(name) }

  @names[name] = index
  @blanks[index].name = name
}

fn Draft.add_unnamed(edit self) -> Size {
  @blanks.push(Blank { name: none, content: :default([]) })
  @blanks.size - 1
}

// Adds an author's text, which may begin with the second half of a CR LF.
fn Run.add_text(edit self, text: Str) {
  if text.is_empty() { return }
  @add(:text(lines.with_line_feeds(if @is_after_cr { text.trim_prefix("\n") } else { text })))
  @is_after_cr = text.ends_with("\r")
}

// Texts that touch are joined, so it makes no difference how the author divided them.
fn Run.add(edit self, take piece: Piece) {
  @is_after_cr = false
  if piece is :text(text) {
    if text.is_empty() { return }
    @line.pass_text(text)
    if edit @pieces.last() is some(:text(last)) { return last.add(text) }
  } else {
    @line.pass_blank()
  }

  @pieces.push(piece)
}

fn Run.add_own_cursor(edit self, index: Size) fails Problem {
  // Typing over the default would delete the cursor's place, and a mirror would repeat it.
  if @is_default { fail :cursor_in_default }
  if @cursor is :own(_) { fail :second_cursor }
  @cursor = :own(@pieces.size)
  @add(:blank(index))
}

fn Run.add_inserted_cursor(edit self, index: Size) {
  if @cursor is not :own(_) { @cursor = :inserted(@pieces.size) }
  @add(:blank(index))
}

fn Run.into_template(take self, take blanks: List<Blank>) -> Template {
  match @cursor {
    :unmarked => Template { before: @pieces, after: [], is_cursor_marked: false, blanks }
    :inserted(at) | :own(at) => {
      Template { before: @pieces[..at], after: @pieces[at + 1..], is_cursor_marked: true, blanks }
    }
  }
}

// Turns an author's parts into a template.

import ../snippets { Link, Part, Problem }
import ./cycles
import ./numbering
import ./template { Blank, Content, Piece, Template }

type Draft {
  // The blanks that have been met so far, in visiting order.
  blanks: List<Blank> = [],
  names: Map<Text, Size> = Map(),
  // A mirror may come before its blank, so it starts as a blank of its own, as does one that's made
  // by a link. This has the name that each such blank stands for.
  stand_ins: Map<Size, Text> = Map(),
}

// The pieces of a snippet's body or of one default.
type Run { is_default: Bool, pieces: List<Piece> = [], cursor: Cursor = :unmarked }

// The position of the piece that will become the final cursor. Until then each cursor is an empty
// blank, and those that lose stay that way.
type Cursor = unmarked | inserted(Size) | own(Size)

pub fn compose(parts: [Part]) -> Template fails Problem {
  var draft = Draft {}, body = Run { is_default: false }
  for part in parts { draft.add(part, edit body) }

  var template = body.into_template(take draft.blanks)
  resolve_mirrors(edit template, draft.stand_ins, draft.names)
  numbering.close_gaps(edit template)
  rehome_orphans(edit template)
  if cycles.find(template.blanks) is some(cycle) {
    // Inserted snippets have no cycles, so it took a name in this one to close this.
    names = cycle.filter_map(index => copy template.blanks[index].name)
    fail :contains_own_mirror(names.first() else panic("a cycle has a named blank"))
  }

  template
}

fn resolve_mirrors(edit template: Template, stand_ins: Map<Size, Text>, names: Map<Text, Size>)
    fails Problem {
  for _, name in stand_ins {
    if not names.has(name) { fail :unknown_name(name) }
  }

  template.edit_pieces(piece => {
    if piece.index() is some(index) and stand_ins.get(index) is some(name) {
      piece = :mirror(names[name])
    }
  })
}

// A link drops the inner blank's default, and with it the place of any blank in there. If that
// blank still has mirrors, one of them becomes its place.
fn rehome_orphans(edit template: Template) {
  var has_place = List.filled(template.blanks.size, false)
  template.edit_pieces(piece => {
    if piece is :blank(index) { has_place[index] = true }
  })

  template.edit_pieces(piece => {
    if piece is :mirror(index) and not has_place[index] {
      has_place[index] = true
      piece = :blank(index)
    }
  })
}

fn Draft.add(edit self, part: Part, edit run: Run) fails Problem {
  match part {
    :text(text) => run.add_text(text)
    :blank(name, default) => @add_blank(name, [:text(default)], edit run)
    :nested(name, default) => @add_blank(name, default, edit run)
    :choice(name, options) => @add_choice(name, options, edit run)
    :mirror(name) => {
      index = @add_unnamed()
      @stand_ins[index] = name
      run.pieces.push(:blank(index))
    }
    :cursor => run.add_own_cursor(@add_unnamed())
    :insert(snippet) => @insert(snippet.template, [], edit run)
    :insert_linked(snippet, links) => @insert(snippet.template, links, edit run)
  }
}

fn Draft.add_blank(edit self, name: Str, parts: [Part], edit run: Run) fails Problem {
  // A blank is visited before those in its default, so it takes its place in the list first.
  index = @declare(name, :default([]))
  var default = Run { is_default: true }
  for part in parts { @add(part, edit default) }
  @blanks[index].content = :default(default.pieces)
  run.pieces.push(:blank(index))
}

fn Draft.add_choice(edit self, name: Str, options: [Text], edit run: Run) fails Problem {
  // Snippet text has no way to write either of these. An editor would insert the raw syntax.
  if options.is_empty() { fail :no_options(name) }
  if options.any(option => option.is_empty()) { fail :empty_option(name) }

  run.pieces.push(:blank(@declare(name, :choice(copy options))))
}

fn Draft.insert(edit self, take inner: Template, links: [Link], edit run: Run) fails Problem {
  first = @blanks.size
  inner.edit_pieces(piece => piece.renumber(index => first + index))

  var inner_names = Map<Text, Size>()
  for blank in inner.blanks {
    if blank.name is some(name) { inner_names[name] = @blanks.size }
    @blanks.push(Blank { name: none, content: blank.content })
  }

  for link in links { @link(link, inner_names) }

  run.pieces.extend(inner.before)
  if inner.is_cursor_marked { run.add_inserted_cursor(@add_unnamed()) }
  run.pieces.extend(inner.after)
}

fn Draft.link(edit self, link: Link, inner_names: Map<Text, Size>) fails Problem {
  match link {
    :mirror(inner, outer) => @stand_ins[@find_unlinked(inner, inner_names)] = outer
    :expose(inner, outer) => @name_blank(@find_unlinked(inner, inner_names), outer)
  }
}

fn Draft.find_unlinked(self, name: Str, inner_names: Map<Text, Size>) -> Size fails Problem {
  index = inner_names.get(name) else fail :unknown_inner_name(name)
  if @stand_ins.has(index) or @blanks[index].name is not none { fail :linked_twice(name) }
  index
}

fn Draft.declare(edit self, name: Str, take content: Content) -> Size fails Problem {
  index = @blanks.size
  @blanks.push(Blank { name: none, content })
  @name_blank(index, name)
  index
}

fn Draft.name_blank(edit self, index: Size, name: Str) fails Problem {
  // Linking two blanks because their names match would be a guess. That's what a mirror asks for.
  if @names.has(name) { fail :duplicate_name(name) }

  @names[name] = index
  @blanks[index].name = name
}

fn Draft.add_unnamed(edit self) -> Size {
  @blanks.push(Blank { name: none, content: :default([]) })
  @blanks.size - 1
}

fn Run.add_text(edit self, text: Str) {
  if not text.is_empty() { @pieces.push(:text(text)) }
}

fn Run.add_own_cursor(edit self, index: Size) fails Problem {
  // Typing over the default would delete the cursor's place, and a mirror would repeat it.
  if @is_default { fail :cursor_in_default }
  if @cursor is :own(_) { fail :second_cursor }
  @cursor = :own(@pieces.size)
  @pieces.push(:blank(index))
}

fn Run.add_inserted_cursor(edit self, index: Size) {
  if @cursor is not :own(_) { @cursor = :inserted(@pieces.size) }
  @pieces.push(:blank(index))
}

fn Run.into_template(take self, take blanks: List<Blank>) -> Template {
  match @cursor {
    :unmarked => Template { before: @pieces, after: [], is_cursor_marked: false, blanks }
    :inserted(at) | :own(at) => {
      Template { before: @pieces[..at], after: @pieces[at + 1..], is_cursor_marked: true, blanks }
    }
  }
}

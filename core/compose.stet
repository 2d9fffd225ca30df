// Turns an author's parts into a template.

part proofs/compose, proofs/compose_drops, proofs/compose_links, proofs/compose_refusals

import ../snippets { Link, Part, Problem }
import ./cycles
import ./lines
import ./literal { Literal }
import ./numbering { Renumbering }
import ./orphans
import ./outline { Mark, Outline, Role, Row, Slot, plain_row }
import ./refusals { cursor_count, times_named }
import ./template { Blank, Content, Piece, Template, have_distinct_names, stops_in }
import ./variables { Name, Segment, Variable }

type Draft {
  // The blanks that have been met so far, in visiting order.
  blanks: List<Blank> = [],
  names: Map<Text, Size> = Map(),
  // A mirror may come before its blank, so it starts as a blank of its own, as does one that's made
  // by a link. This has the name that each such blank stands for.
  stand_ins: Map<Size, Text> = Map(),
}

// The pieces of a snippet's body or of one default.
type Run {
  is_default: Bool,
  pieces: List<Piece> = [],
  cursor: Cursor = :unmarked,
  // The author's text since the last piece.
  literal: Literal = Literal(),
}

// The position of the piece that will become the final cursor. Until then each cursor is an empty
// blank, and those that lose stay that way.
type Cursor = unmarked | inserted(Size) | own(Size)

// A template that hasn't yet been checked for a cycle or a lost name.
type Finished {
  template: Template,
  // The name of a blank that was dropped from it, if any of those had one.
  lost_name: Text?,
  // The index that each of its blanks had in the draft.
  origins: ProofOnly<List<Size>>,
}

pub fn compose(parts: [Part]) -> Template fails Problem {
  claim if succeeds {
    cycles.has_no_cycle(result.blanks) and result.is_in_range() and result.reaches_all()
  }

  claim if succeeds { have_distinct_names(result.blanks) }
  claim if succeeds { outline.is_followed_by(outline.of(parts), result) }
  claim if succeeds { outline.has_every_name(outline.of(parts), result) }
  claim if succeeds { refusals.are_acceptable(parts) }
  claim if fails Problem(problem) { refusals.has_problem(parts, problem) }

  var draft = Draft {}, body = Run { is_default: false }
  draft.add_all(parts, edit body)
  proof names_are_single(draft, outline.of(parts).slots)

  spec drafted = draft
  Finished { template, lost_name, origins } = draft.finish(body, proof_only(outline.of(parts)))
  if cycles.find(template.blanks) is some(cycle) {
    proof circle_is_real(cycle, template, outline.of(parts), origins)

    // Inserted snippets have no cycles, so it took a name in this one to close this.
    names = cycle.filter_map(index => copy template.blanks[index].name)
    fail :contains_own_mirror(names.first() else panic("a cycle has a named blank"))
  }

  if lost_name is some(name) {
    proof drop_is_real(name, drafted, template, outline.of(parts), origins)

    // Only an inserted snippet's defaults are given up, so it took a link to name a blank in one.
    fail :exposed_blank_dropped(name)
  }

  proof orphans.all_are_reached(template)
  proof nothing_is_missed(drafted, template, outline.of(parts), origins)
  template
}

fn Draft.finish(take self, take body: Run, asked: ProofOnly<Outline>) -> Finished fails Problem {
  proved require @holds(asked.slots) and body.is_valid() and body.row() == asked.row
  claim if succeeds {
    numbering.is_rising(result.origins)
      and outline.is_traced_by(asked, result.template, result.origins)
  }

  claim if succeeds {
    numbering.is_lost_name(result.lost_name, old @blanks, result.origins)
  }

  claim if succeeds {
    every name: Text { not refusals.is_unknown(asked.slots, name) }
  }

  claim if fails Problem(problem) {
    problem is :unknown_name(name) and refusals.is_unknown(asked.slots, name)
  }

  claim if succeeds {
    result.template.is_in_range()
      and have_distinct_names(result.template.blanks)
      and result.template.places_all()
  }

  spec draft = self
  var template = body.into_template(take @blanks)
  spec drafted = template
  resolve_mirrors(edit template, @stand_ins, @names)
  spec resolved = template
  Renumbering { lost_name, origins } = numbering.close_gaps(edit template)
  orphans.rehome(edit template)
  proof outline_is_traced(template, resolved, drafted, draft, asked, origins)
  Finished { template, lost_name, origins }
}

fn resolve_mirrors(edit template: Template, stand_ins: Map<Size, Text>, names: Map<Text, Size>)
    fails Problem {
  claim if succeeds { is_resolved(template, old template, stand_ins, names) }

  for _, name in stand_ins {
    if not names.has(name) { fail :unknown_name(name) }
  }

  template.replace_stops(piece => {
    if piece.index() is some(index) and stand_ins.get(index) is some(name) {
      :mirror(names[name])
    } else {
      piece
    }
  })
}

fn Draft.add_all(edit self, parts: [Part], edit run: Run) fails Problem {
  proved require @is_valid() and run.is_valid()
  spec first = old @blanks.size
  spec asked = outline.of_parts(parts, parts.size, first)
  claim if succeeds { has_added(self, run, old self, old run, asked) }
  claim if succeeds { are_flawless(parts, old run) }
  claim if fails Problem(problem) { is_cause(problem, parts, asked.slots, old self, old run) }

  for at, part in parts {
    invariant has_added(self, run, old self, old run, outline.of_parts(parts, at, first))
    invariant are_flawless(parts[..at], old run)

    proof cause_is_kept(parts, at, self, run, old self, old run)
    @add(part, edit run)
  }

  run.end_literal()
}

fn Draft.add(edit self, part: Part, edit run: Run) fails Problem {
  proved require @is_valid() and run.is_valid()
  spec asked = outline.of_part(part, old @blanks.size)
  claim if succeeds { has_added(self, run, old self, old run, asked) }
  claim if succeeds { are_flawless([part], old run) }
  claim if fails Problem(problem) { is_cause(problem, [part], asked.slots, old self, old run) }

  // allow(may-not-terminate): It goes only as deep as the author's own parts are nested.
  match part {
    :text(text) => run.literal.add(text)
    :blank(name, default) => @add_blank(name, [:text(default)], edit run)
    :nested(name, default) => @add_blank(name, default, edit run)
    :choice(name, options) => @add_choice(name, options, edit run)
    :mirror(name) => {
      index = @add_unnamed()
      @stand_ins[index] = name
      run.add(:blank(index))
    }
    :cursor => run.add_own_cursor(@add_unnamed())
    :insert(snippet) => @insert(snippet.template, [], edit run)
    :insert_linked(snippet, links) => @insert(snippet.template, links, edit run)
    :variable(name, fallback) => run.add(:variable(Box.of(variable_of(name, fallback))))
  }
}

fn variable_of(spelling: Str, parts: [Part]) -> Variable fails Problem {
  claim if succeeds {
    every problem: Problem { not refusals.has_bad_variable(spelling, parts, problem) }
  }

  claim if fails Problem(problem) { refusals.has_bad_variable(spelling, parts, problem) }

  // An editor would make a stop of a name that it doesn't know.
  name = Name.from_spelling(spelling) else fail :unknown_variable(spelling)

  var fallback = List<Segment>(), literal = Literal()
  for part in parts {
    match part {
      :text(text) => literal.add(text)
      :variable(inner, inner_parts) => {
        if literal.end() is some(text) { fallback.push(:text(text)) }
        fallback.push(:variable(variable_of(inner, inner_parts)))
      }
      else => fail :invalid_fallback(spelling)
    }
  }

  if literal.end() is some(text) { fallback.push(:text(text)) }
  Variable { name, content: fallback }
}

fn Draft.add_blank(edit self, name: Str, parts: [Part], edit run: Run) fails Problem {
  proved require @is_valid() and run.is_valid()
  spec first = old @blanks.size
  spec asked = outline.around(name, outline.of_parts(parts, parts.size, first + 1), first)
  claim if succeeds { has_added(self, run, old self, old run, asked) }
  claim if succeeds { are_flawless(parts, Run { is_default: true }) }
  claim if fails Problem(problem) {
    is_cause(problem, parts, asked.slots, old self, Run { is_default: true })
  }

  // A blank is visited before those in its default, so it takes its place in the list first.
  index = @declare(name, :default([]))
  var default = Run { is_default: true }
  @add_all(parts, edit default)
  @blanks[index].content = :default(default.pieces)
  run.add(:blank(index))
}

fn Draft.add_choice(edit self, name: Str, options: [Text], edit run: Run) fails Problem {
  proved require @is_valid() and run.is_valid()
  spec asked = outline.single(:named(name), old @blanks.size, :unmarked)
  claim if succeeds { has_added(self, run, old self, old run, asked) }

  // Snippet text has no way to write either of these. An editor would insert the raw syntax.
  if options.is_empty() { fail :no_options(name) }
  if options.any(option => option.is_empty()) { fail :empty_option(name) }

  run.add(:blank(@declare(name, :choice(options.map(lines.with_line_feeds)))))
}

fn Draft.insert(edit self, take inner: Template, links: [Link], edit run: Run) fails Problem {
  proved require @is_valid() and run.is_valid()
  proved require inner.is_in_range() and have_distinct_names(inner.blanks)
  spec asked = outline.of_inserted(old inner, links, old @blanks.size)
  claim if succeeds { has_added(self, run, old self, old run, asked) }
  claim if succeeds { are_good(links, old inner.blanks) }
  claim if fails Problem(problem) {
    is_link_cause(problem, links, old inner.blanks, asked.slots, old self)
  }

  move_to(edit inner, @blanks.size)
  @add_linked(inner.blanks, links)

  // An empty snippet leaves no piece, so the texts on either side of it still touch.
  if inner.is_empty() { return }

  run.add(:edge(:start))
  run.add_pieces(inner.before)
  if inner.is_cursor_marked { run.add_inserted_cursor(@add_unnamed()) }
  run.add_pieces(inner.after)
  run.add(:edge(:end))
}

// Gives an inserted snippet the indexes that it has in the outer one.
fn move_to(edit inner: Template, first: Size) {
  proved require inner.is_in_range() and first <= Size.max_items()
  claim is_moved(inner, old inner, first)

  inner.replace_stops(piece => piece.renumbered(index => first + index))
  proof stops_move(inner.before, old inner.before, first)
  proof stops_move(inner.after, old inner.after, first)
  prove every at, blank in inner.blanks {
    stops_in(blank.pieces()) == outline.moved(stops_in((old inner.blanks)[at].pieces()), first)
  } by {
    stops_move(blank.pieces(), (old inner.blanks)[at].pieces(), first)
  }
}

// Takes in an inserted snippet's blanks. They lose their names, so only a link can reach them.
fn Draft.add_linked(edit self, take blanks: List<Blank>, links: [Link]) fails Problem {
  proved require @is_valid() and have_distinct_names(blanks)
  spec given = old blanks
  claim if succeeds { @has_gained(old self, linked_slots(given, links)) }
  claim if succeeds { are_good(links, given) }
  claim if fails Problem(problem) {
    is_link_cause(problem, links, given, linked_slots(given, links), old self)
  }

  var inner_names = Map<Text, Size>()
  for at, blank in take blanks {
    invariant @has_gained(old self, linked_slots(given[..at], []))
    invariant lists_names(inner_names, given[..at], old @blanks.size)

    if blank.name is some(name) { inner_names[name] = @blanks.size }
    @blanks.push(Blank { name: none, content: blank.content })
  }

  for at, link in links {
    invariant @has_gained(old self, linked_slots(given, links[..at]))
    invariant are_good(links[..at], given)

    proof roles_so_far(links, at)
    proof clash_is_kept(links, at, given, self, old self)
    @link(link, inner_names)
  }
}

fn Draft.link(edit self, link: Link, inner_names: Map<Text, Size>) fails Problem {
  match link {
    :mirror(inner, outer) => @stand_ins[@find_unlinked(inner, inner_names)] = outer
    :expose(inner, outer) => @name_blank(@find_unlinked(inner, inner_names), outer)
  }
}

fn Draft.find_unlinked(self, name: Str, inner_names: Map<Text, Size>) -> Size fails Problem {
  index = inner_names.get(name) else fail :unknown_inner_name(name)
  if @stand_ins.has(index) or @blanks[index].name is not none { fail :linked_twice(name) }
  index
}

fn Draft.declare(edit self, name: Str, take content: Content) -> Size fails Problem {
  proved require @is_valid() and content is (:default([]) | :choice(_))
  claim if succeeds {
    result == old @blanks.size and @has_gained(old self, [Slot { role: :named(name), inside: [] }])
  }

  index = @blanks.size
  @blanks.push(Blank { name: none, content })
  @name_blank(index, name)
  index
}

fn Draft.name_blank(edit self, index: Size, name: Str) fails Problem {
  // Linking two blanks because their names match would be a guess. That's what a mirror asks for.
  if @names.has(name) { fail :duplicate_name(name) }

  @names[name] = index
  @blanks[index].name = name
}

fn Draft.add_unnamed(edit self) -> Size {
  @blanks.push(Blank { name: none, content: :default([]) })
  @blanks.size - 1
}

fn Run.add_pieces(edit self, take pieces: List<Piece>) {
  proved require @is_valid()
  claim @has_gained(old self, plain_row(stops_in(old pieces)))

  @end_literal()
  @pieces.append(pieces)
}

fn Run.add(edit self, take piece: Piece) {
  proved require @is_valid()
  claim @has_gained(old self, plain_row(stops_in([old piece])))

  @end_literal()
  @pieces.push(piece)
}

fn Run.end_literal(edit self) {
  proved require @is_valid()
  claim @has_gained(old self, plain_row([]))

  if @literal.end() is some(text) { @pieces.push(:text(text)) }
}

fn Run.add_own_cursor(edit self, index: Size) fails Problem {
  proved require @is_valid()
  claim if succeeds {
    @has_gained(old self, Row { stops: [index], cursor: :own(0) })
  }

  // Typing over the default would delete the cursor's place, and a mirror would repeat it.
  if @is_default { fail :cursor_in_default }
  if @cursor is :own(_) { fail :second_cursor }
  @add(:blank(index))
  @cursor = :own(@pieces.size - 1)
}

fn Run.add_inserted_cursor(edit self, index: Size) {
  proved require @is_valid()
  claim @has_gained(old self, Row { stops: [index], cursor: :inserted(0) })

  @add(:blank(index))
  if @cursor is not :own(_) { @cursor = :inserted(@pieces.size - 1) }
}

fn Run.into_template(take self, take blanks: List<Blank>) -> Template {
  proved require @is_valid()
  claim (stops_in(result.before), stops_in(result.after)) == outline.around_cursor((old self).row())
  claim result.blanks == old blanks and result.is_cursor_marked == (old @cursor is not :unmarked)

  match @cursor {
    :unmarked => Template { before: @pieces, after: [], is_cursor_marked: false, blanks }
    :inserted(at) | :own(at) => {
      proof template.stops_join(@pieces[..at + 1], @pieces[at + 1..])
      Template { before: @pieces[..at], after: @pieces[at + 1..], is_cursor_marked: true, blanks }
    }
  }
}

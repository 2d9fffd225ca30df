// The proof that a draft holds just what the outline of its parts says.

part of compose

// Each name leads to the one blank that has it, and no stand-in has a name.
spec fn Draft.is_valid(self) -> Bool {
  (every index, _ in @stand_ins { index < @blanks.size and @blanks[index].name is none })
    and (every name, index in @names { index < @blanks.size and @blanks[index].name == name })
    and every index, blank in @blanks {
      if blank.name is some(name) { @names.get(name) == index }
    }
}

spec fn Draft.role(self, index: Size) -> Role {
  if @stand_ins.get(index) is some(name) { return :repeats(name) }
  if index < @blanks.size and @blanks[index].name is some(name) { :named(name) } else { :private }
}

spec fn Draft.slot(self, index: Size) -> Slot {
  Slot {
    role: @role(index),
    inside: if index < @blanks.size { stops_in(@blanks[index].pieces()) } else { [] },
  }
}

spec fn Draft.has_gained(self, was: Draft, slots: [Slot]) -> Bool {
  @is_valid() and @blanks.size == was.blanks.size + slots.size and every index in 0..@blanks.size {
    @slot(index)
      == if index < was.blanks.size { was.slot(index) } else { slots[index - was.blanks.size] }
  }
}

spec fn Run.is_valid(self) -> Bool {
  match @cursor {
    :unmarked => true
    :inserted(at) | :own(at) => at < @pieces.size and @pieces[at] is :blank(_)
  }
}

spec fn Run.row(self) -> Row {
  cursor: Mark = match @cursor {
    :unmarked => :unmarked
    :inserted(at) => :inserted(stops_in(@pieces[..min(at, @pieces.size)]).size)
    :own(at) => :own(stops_in(@pieces[..min(at, @pieces.size)]).size)
  }

  Row { stops: stops_in(@pieces), cursor }
}

spec fn Run.has_gained(self, was: Run, row: Row) -> Bool {
  @is_valid() and @is_default == was.is_default and @row() == outline.joined(was.row(), row)
}

spec fn has_added(draft: Draft, run: Run, old_draft: Draft, old_run: Run, added: Outline) -> Bool {
  draft.has_gained(old_draft, added.slots) and run.has_gained(old_run, added.row)
}

spec fn are_moved(new: [Piece], was: [Piece], first: Int) -> Bool {
  new.size == was.size and every at, piece in was {
    if piece.index() is some(index) {
      new[at].index() is some(now) and now == first + index
    } else {
      new[at] is :text(_)
    }
  }
}

spec fn is_moved(new: Template, was: Template, first: Int) -> Bool {
  stops_in(new.before) == outline.moved(stops_in(was.before), first)
    and stops_in(new.after) == outline.moved(stops_in(was.after), first)
    and new.is_cursor_marked == was.is_cursor_marked
    and new.blanks.size == was.blanks.size
    and every at, blank in new.blanks {
      blank.name == was.blanks[at].name
        and stops_in(blank.pieces()) == outline.moved(stops_in(was.blanks[at].pieces()), first)
    }
}

proof fn stops_move(new: [Piece], was: [Piece], first: Int) {
  require are_moved(new, was, first)
  claim stops_in(new) == outline.moved(stops_in(was), first)

  if new.size > 0 { stops_move(new[..new.size - 1], was[..was.size - 1], first) }
}

// Says whether the map has each of these blanks by its name, as if they stood at `first`.
spec fn lists_names(names: Map<Text, Size>, blanks: [Blank], first: Int) -> Bool {
  (every name, index in names {
    first <= index < first + blanks.size and blanks[index - first].name == name
  })
    and every at, blank in blanks {
      if blank.name is some(name) { names.get(name) is some(index) and index == first + at }
    }
}

spec fn linked_slots(blanks: [Blank], links: [Link]) -> [Slot] {
  blanks.map(blank => Slot {
    role: outline.role_under(links, blank.name),
    inside: stops_in(blank.pieces()),
  })
}

spec fn Draft.holds(self, slots: [Slot]) -> Bool {
  @is_valid()
    and @blanks.size == slots.size
    and every index in 0..@blanks.size { @slot(index) == slots[index] }
}

spec fn are_resolved(
  new: [Piece],
  was: [Piece],
  stand_ins: Map<Size, Text>,
  names: Map<Text, Size>,
) -> Bool {
  new.size == was.size and every at, piece in was {
    if piece.index() is some(index) and stand_ins.get(index) is some(name) {
      names.has(name) and new[at].index() == names.get(name)
    } else {
      new[at] == piece
    }
  }
}

spec fn is_resolved(
  new: Template,
  was: Template,
  stand_ins: Map<Size, Text>,
  names: Map<Text, Size>,
) -> Bool {
  are_resolved(new.before, was.before, stand_ins, names)
    and are_resolved(new.after, was.after, stand_ins, names)
    and new.is_cursor_marked == was.is_cursor_marked
    and new.blanks.size == was.blanks.size
    and every at, blank in new.blanks {
      blank.name == was.blanks[at].name
        and are_resolved(blank.pieces(), was.blanks[at].pieces(), stand_ins, names)
    }
}

proof fn source_is_found(index: Size, draft: Draft, slots: [Slot]) {
  require draft.holds(slots)
  claim outline.source(index, slots)
    == if draft.stand_ins.get(index) is some(name) { draft.names.get(name) else -1 } else { index }
}

proof fn stops_are_traced(
  made: [Piece],
  resolved: [Piece],
  drafted: [Piece],
  draft: Draft,
  slots: [Slot],
  origins: [Size],
) {
  require draft.holds(slots), are_resolved(resolved, drafted, draft.stand_ins, draft.names)
  require numbering.are_renumbered(made, resolved, origins)
  claim outline.stand_for(stops_in(made), stops_in(drafted), slots, origins)

  if made.size > 0 {
    last = made.size - 1
    stops_are_traced(made[..last], resolved[..last], drafted[..last], draft, slots, origins)
    if drafted[last].index() is some(index) { source_is_found(index, draft, slots) }
  }
}

proof fn outline_is_traced(
  made: Template,
  resolved: Template,
  drafted: Template,
  draft: Draft,
  asked: Outline,
  origins: [Size],
) {
  require draft.holds(asked.slots), drafted.blanks == draft.blanks
  require (stops_in(drafted.before), stops_in(drafted.after)) == outline.around_cursor(asked.row)
  require drafted.is_cursor_marked == (asked.row.cursor is not :unmarked)
  require is_resolved(resolved, drafted, draft.stand_ins, draft.names)
  require numbering.is_kept_from(made, resolved, origins)
  claim outline.is_traced_by(asked, made, origins)

  stops_are_traced(made.before, resolved.before, drafted.before, draft, asked.slots, origins)
  stops_are_traced(made.after, resolved.after, drafted.after, draft, asked.slots, origins)
  prove every at, blank in made.blanks {
    outline.stand_for(
      stops_in(blank.pieces()),
      asked.slots[origins[at]].inside,
      asked.slots,
      origins,
    )
  } by {
    stops_are_traced(
      blank.pieces(),
      resolved.blanks[origins[at]].pieces(),
      drafted.blanks[origins[at]].pieces(),
      draft,
      asked.slots,
      origins,
    )
  }
}

spec fn is_clash(name: Text, slots: [Slot], draft: Draft) -> Bool {
  Int(draft.names.has(name)) + times_named(slots, name) > 1
}

// Says whether adding these parts, which have these slots, would bring the problem about.
spec fn is_cause(problem: Problem, parts: [Part], slots: [Slot], draft: Draft, run: Run) -> Bool {
  match problem {
    :duplicate_name(name) => is_clash(name, slots, draft)
    :second_cursor => not run.is_default and Int(run.cursor is :own(_)) + cursor_count(parts) > 1
    :unknown_name(_) | :contains_own_mirror(_) => false
    else => any part in parts { refusals.has_flaw(part, problem, run.is_default) }
  }
}

spec fn is_link_cause(
  problem: Problem,
  links: [Link],
  blanks: [Blank],
  slots: [Slot],
  draft: Draft,
) -> Bool {
  if problem is :duplicate_name(name) {
    is_clash(name, slots, draft)
  } else {
    refusals.has_bad_link(links, blanks, problem)
  }
}

spec fn are_flawless(parts: [Part], run: Run) -> Bool {
  Int(run.cursor is :own(_)) + cursor_count(parts) <= 1 and every problem: Problem {
    every part in parts { not refusals.has_flaw(part, problem, run.is_default) }
  }
}

spec fn are_good(links: [Link], blanks: [Blank]) -> Bool {
  every problem: Problem { not refusals.has_bad_link(links, blanks, problem) }
}

proof fn names_are_single(draft: Draft, slots: [Slot]) {
  require draft.holds(slots)
  claim every name: Text { times_named(slots, name) == Int(draft.names.has(name)) }
}

proof fn name_has_slot(name: Text, draft: Draft, was: Draft, slots: [Slot]) {
  require was.is_valid(), draft.has_gained(was, slots)
  claim draft.names.has(name) == (was.names.has(name) or times_named(slots, name) > 0)
}

spec fn is_settled(links: [Link], count: Int, name: Text?) -> Bool {
  require 0 <= count <= links.size

  role = outline.role_under(links[..count], name)
  role is :private or role == outline.role_under(links, name)
}

proof fn first_link_counts(links: [Link], count: Int, name: Text?) {
  require 0 <= count <= links.size
  claim is_settled(links, count, name)
}

// The links before this one have given a role to just the blanks that they name, and for good.
proof fn roles_so_far(links: [Link], at: Size) {
  require at < links.size
  claim every name: Text {
    (outline.role_under(links[..at], name) is :private)
      == (refusals.times_linked(links[..at], name) == 0)
  }

  claim every name: Text? {
    is_settled(links, at, name) and is_settled(links, at + 1, name)
  } by {
    first_link_counts(links, at, name)
  }
}

// If this link exposes a blank by a name that's taken, the whole list of links has that clash.
proof fn clash_is_kept(links: [Link], at: Size, blanks: [Blank], draft: Draft, was: Draft) {
  require at < links.size, was.is_valid(), draft.has_gained(was, linked_slots(blanks, links[..at]))
  claim if links[at] is :expose(inner, outer)
      and draft.names.has(outer)
      and outline.role_under(links[..at], inner) is :private
      and (any blank in blanks { blank.name == inner }) {
    is_clash(outer, linked_slots(blanks, links), was)
  }

  if links[at] is :expose(inner, outer)
      and blanks.find_where(blank => blank.name == inner) is some(index) {
    roles_so_far(links, at)
    name_has_slot(outer, draft, was, linked_slots(blanks, links[..at]))
    if outline.role_under(links[..at], inner) is :private {
      one_more_is_named(
        linked_slots(blanks, links[..at]),
        linked_slots(blanks, links),
        index,
        outer,
      )
    }
  }
}

proof fn one_more_is_named(before: [Slot], after: [Slot], index: Int, name: Text) {
  require before.size == after.size, 0 <= index < before.size
  require every at, slot in before { slot.role is :private or after[at].role == slot.role }
  require before[index].role is :private, after[index].role == :named(name)
  claim times_named(after, name) > times_named(before, name)
}

proof fn slots_only_grow(parts: [Part], fewer: Int, count: Int, first: Int) {
  require 0 <= fewer <= count <= parts.size
  claim outline.of_parts(parts, fewer, first).slots
    .is_prefix_of(outline.of_parts(parts, count, first).slots)
}

// What's wrong with one part, after those before it, is wrong with the whole list.
proof fn cause_is_kept(
  parts: [Part],
  at: Size,
  draft: Draft,
  run: Run,
  old_draft: Draft,
  old_run: Run,
) {
  spec first = old_draft.blanks.size

  require at < parts.size, old_draft.is_valid()
  require has_added(draft, run, old_draft, old_run, outline.of_parts(parts, at, first))

  claim every problem: Problem {
    if is_cause(
      problem,
      [parts[at]],
      outline.of_part(parts[at], draft.blanks.size).slots,
      draft,
      run,
    ) {
      is_cause(problem, parts, outline.of_parts(parts, parts.size, first).slots, old_draft, old_run)
    }
  }

  slots_only_grow(parts, at + 1, parts.size, first)
  own_cursor_is_written(parts, at, first)
  done = outline.of_parts(parts, at, first).slots
  next = outline.of_part(parts[at], draft.blanks.size).slots
  all = outline.of_parts(parts, parts.size, first).slots
  prove all == done + next + all[done.size + next.size..]

  prove every name: Text {
    draft.names.has(name) == (old_draft.names.has(name) or times_named(done, name) > 0)
  } by {
    name_has_slot(name, draft, old_draft, done)
  }
}

proof fn own_cursor_is_written(parts: [Part], count: Int, first: Int) {
  require 0 <= count <= parts.size
  claim (outline.of_parts(parts, count, first).row.cursor is :own(_))
    == (cursor_count(parts[..count]) > 0)
}

proof fn circle_is_real(cycle: List<Size>, made: Template, asked: Outline, origins: [Size]) {
  require outline.is_traced_by(asked, made, origins), cycles.is_cycle(cycle, made.blanks)
  claim every index in cycle {
    index < made.blanks.size
      and if made.blanks[index].name is some(name) {
        refusals.is_on_circle(asked.slots, name)
      } else {
        true
      }
  }

  prove every index in cycle { index < origins.size }
  prove every outer in cycle {
    every inner in cycle {
      if cycles.shows(made.blanks, outer, inner) {
        refusals.shows(asked.slots, origins[outer], origins[inner])
      }
    }
  } by {
    template.stops_are_listed(made.blanks[outer].pieces())
  }

  prove refusals.is_circle(cycle.map(index => origins[index]), asked.slots)
}

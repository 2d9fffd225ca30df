// The proof that parts are refused for the problems that they have, and for no others.

part of compose

spec fn is_clash(name: Text, slots: [Slot], draft: Draft) -> Bool {
  Int(draft.names.has(name)) + times_named(slots, name) > 1
}

// Says whether adding these parts, which have these slots, would bring the problem about.
spec fn is_cause(problem: Problem, parts: [Part], slots: [Slot], draft: Draft, run: Run) -> Bool {
  match problem {
    :duplicate_name(name) => is_clash(name, slots, draft)
    :second_cursor => not run.is_default and Int(run.cursor is :own(_)) + cursor_count(parts) > 1
    :unknown_name(_) | :contains_own_mirror(_) | :exposed_blank_dropped(_) => false
    else => any part in parts { refusals.has_flaw(part, problem, run.is_default) }
  }
}

spec fn is_link_cause(
  problem: Problem,
  links: [Link],
  blanks: [Blank],
  slots: [Slot],
  draft: Draft,
) -> Bool {
  if problem is :duplicate_name(name) {
    is_clash(name, slots, draft)
  } else {
    refusals.has_bad_link(links, blanks, problem)
  }
}

spec fn are_flawless(parts: [Part], run: Run) -> Bool {
  Int(run.cursor is :own(_)) + cursor_count(parts) <= 1 and every problem: Problem {
    every part in parts { not refusals.has_flaw(part, problem, run.is_default) }
  }
}

spec fn are_good(links: [Link], blanks: [Blank]) -> Bool {
  every problem: Problem { not refusals.has_bad_link(links, blanks, problem) }
}

proof fn names_are_single(draft: Draft, slots: [Slot]) {
  require draft.holds(slots)
  claim every name: Text { times_named(slots, name) == Int(draft.names.has(name)) }
}

proof fn name_has_slot(name: Text, draft: Draft, was: Draft, slots: [Slot]) {
  require was.is_valid(), draft.has_gained(was, slots)
  claim draft.names.has(name) == (was.names.has(name) or times_named(slots, name) > 0)
}

spec fn is_settled(links: [Link], count: Int, name: Text?) -> Bool {
  require 0 <= count <= links.size

  role = outline.role_under(links[..count], name)
  role is :private or role == outline.role_under(links, name)
}

// The links before this one have given a role to just the blanks that they name, and for good.
proof fn roles_so_far(links: [Link], at: Size) {
  require at < links.size
  claim every name: Text {
    (outline.role_under(links[..at], name) is :private)
      == (refusals.times_linked(links[..at], name) == 0)
  }

  claim every name: Text? {
    is_settled(links, at, name) and is_settled(links, at + 1, name)
  }
}

// If this link exposes a blank by a name that's taken, the whole list of links has that clash.
proof fn clash_is_kept(links: [Link], at: Size, blanks: [Blank], draft: Draft, was: Draft) {
  require at < links.size, was.is_valid(), draft.has_gained(was, linked_slots(blanks, links[..at]))
  claim if links[at] is :expose(inner, outer)
      and draft.names.has(outer)
      and outline.role_under(links[..at], inner) is :private
      and (any blank in blanks { blank.name == inner }) {
    is_clash(outer, linked_slots(blanks, links), was)
  }

  if links[at] is :expose(inner, outer)
      and blanks.find_where(blank => blank.name == inner) is some(index) {
    roles_so_far(links, at)
    name_has_slot(outer, draft, was, linked_slots(blanks, links[..at]))
    if outline.role_under(links[..at], inner) is :private {
      one_more_is_named(
        linked_slots(blanks, links[..at]),
        linked_slots(blanks, links),
        index,
        outer,
      )
    }
  }
}

proof fn one_more_is_named(before: [Slot], after: [Slot], index: Int, name: Text) {
  require before.size == after.size, 0 <= index < before.size
  require every at, slot in before { slot.role is :private or after[at].role == slot.role }
  require before[index].role is :private, after[index].role == :named(name)
  claim times_named(after, name) > times_named(before, name)
}

proof fn slots_only_grow(parts: [Part], fewer: Int, count: Int, first: Int) {
  require 0 <= fewer <= count <= parts.size
  claim outline.of_parts(parts, fewer, first).slots
    .is_prefix_of(outline.of_parts(parts, count, first).slots)
}

// What's wrong with one part, after those before it, is wrong with the whole list.
proof fn cause_is_kept(
  parts: [Part],
  at: Size,
  draft: Draft,
  run: Run,
  old_draft: Draft,
  old_run: Run,
) {
  spec first = old_draft.blanks.size

  require at < parts.size, old_draft.is_valid()
  require has_added(draft, run, old_draft, old_run, outline.of_parts(parts, at, first))

  claim every problem: Problem {
    if is_cause(
      problem,
      [parts[at]],
      outline.of_part(parts[at], draft.blanks.size).slots,
      draft,
      run,
    ) {
      is_cause(problem, parts, outline.of_parts(parts, parts.size, first).slots, old_draft, old_run)
    }
  }

  slots_only_grow(parts, at + 1, parts.size, first)
  own_cursor_is_written(parts, at, first)
  done = outline.of_parts(parts, at, first).slots
  next = outline.of_part(parts[at], draft.blanks.size).slots
  all = outline.of_parts(parts, parts.size, first).slots
  prove all == done + next + all[done.size + next.size..]

  prove every name: Text {
    draft.names.has(name) == (old_draft.names.has(name) or times_named(done, name) > 0)
  } by {
    name_has_slot(name, draft, old_draft, done)
  }
}

proof fn own_cursor_is_written(parts: [Part], count: Int, first: Int) {
  require 0 <= count <= parts.size
  claim (outline.of_parts(parts, count, first).row.cursor is :own(_))
    == (cursor_count(parts[..count]) > 0)
}

proof fn circle_is_real(cycle: List<Size>, made: Template, asked: Outline, origins: [Size]) {
  require outline.is_traced_by(asked, made, origins), cycles.is_cycle(cycle, made.blanks)
  claim every index in cycle {
    index < made.blanks.size
      and if made.blanks[index].name is some(name) {
        refusals.is_on_circle(asked.slots, name)
      } else {
        true
      }
  }

  prove every index in cycle { index < origins.size }
  prove every outer in cycle {
    every inner in cycle {
      if cycles.shows(made.blanks, outer, inner) {
        refusals.shows(asked.slots, origins[outer], origins[inner])
      }
    }
  } by {
    template.stops_are_listed(made.blanks[outer].pieces())
  }

  prove refusals.is_circle(cycle.map(index => origins[index]), asked.slots)
}

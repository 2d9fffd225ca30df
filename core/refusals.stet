// What each refusal means, in terms of the author's parts. Only claims use this.

import ../snippets { Link, Part, Problem }
import ./grammar
import ./outline { Outline, Slot }
import ./template { Blank }

pub spec fn has_problem(parts: [Part], problem: Problem) -> Bool {
  slots = outline.of(parts).slots
  match problem {
    :duplicate_name(name) => times_named(slots, name) > 1
    :unknown_name(name) => is_unknown(slots, name)
    :contains_own_mirror(name) => is_on_circle(slots, name)
    :exposed_blank_dropped(name) => is_dropped(outline.of(parts), name)
    :second_cursor => cursor_count(parts) > 1
    else => any part in parts { has_flaw(part, problem, in_default: false) }
  }
}

pub spec fn are_acceptable(parts: [Part]) -> Bool {
  every problem: Problem { not has_problem(parts, problem) }
}

pub spec fn times_named(slots: [Slot], name: Text) -> Int {
  slots.count(slot => slot.role == :named(name))
}

pub spec fn is_unknown(slots: [Slot], name: Text) -> Bool {
  times_named(slots, name) == 0 and any slot in slots { slot.role == :repeats(name) }
}

pub spec fn cursor_count(parts: [Part]) -> Int { parts.count(part => part is :cursor) }

pub spec fn is_on_circle(slots: [Slot], name: Text) -> Bool {
  any walk: List<Size> {
    is_circle(walk, slots)
      and any index in walk { slots.get(index) is some(slot) and slot.role == :named(name) }
  }
}

// Says whether the default of each of these slots shows the next, and the last shows the first.
pub spec fn is_circle(walk: [Size], slots: [Slot]) -> Bool {
  walk.size > 0 and shows(slots, walk[walk.size - 1], walk[0]) and is_chain(walk, slots)
}

pub spec fn is_chain(walk: [Size], slots: [Slot]) -> Bool {
  every at in 1..walk.size { shows(slots, walk[at - 1], walk[at]) }
}

pub spec fn shows(slots: [Slot], outer: Int, inner: Int) -> Bool {
  slots.get(outer) is some(slot)
    and any index in slot.inside { outline.source(index, slots) == inner }
}

// Says whether a blank of this name is nowhere in the text, even as a mirror.
pub spec fn is_dropped(asked: Outline, name: Text) -> Bool {
  any index, slot in asked.slots { slot.role == :named(name) and not is_in_text(asked, index) }
}

pub spec fn is_in_text(asked: Outline, index: Int) -> Bool {
  any walk: List<Size> { is_way_in(walk, asked) and walk[walk.size - 1] == index }
}

// Says whether the body shows the first of these slots, and the default of each shows the next.
pub spec fn is_way_in(walk: [Size], asked: Outline) -> Bool {
  (before, after) = outline.around_cursor(asked.row)
  walk.size > 0
    and is_chain(walk, asked.slots)
    and any index in before + after { outline.source(index, asked.slots) == walk[0] }
}

// These are the problems that one part can have by itself.
pub spec fn has_flaw(part: Part, problem: Problem, in_default: Bool) -> Bool {
  match part {
    :choice(name, []) => problem == :no_options(name)
    :choice(name, options) => problem == :empty_option(name)
      and any option in options { option.size == 0 }
    :cursor => problem == :cursor_in_default and in_default
    :nested(_, default) => any inner in default { has_flaw(inner, problem, in_default: true) }
    :insert_linked(snippet, links) => has_bad_link(links, snippet.template.blanks, problem)
    :variable(name, fallback) => has_bad_variable(name, fallback, problem)
    :text(_) | :blank(_, _) | :mirror(_) | :insert(_) => false
  }
}

pub spec fn has_bad_variable(name: Text, fallback: [Part], problem: Problem) -> Bool {
  claim if result { problem is (:unknown_variable(_) | :invalid_fallback(_)) }

  if problem == :unknown_variable(name) and not grammar.is_variable(name) { return true }
  any part in fallback {
    match part {
      :text(_) => false
      :variable(inner, parts) => has_bad_variable(inner, parts, problem)
      else => problem == :invalid_fallback(name)
    }
  }
}

pub spec fn has_bad_link(links: [Link], blanks: [Blank], problem: Problem) -> Bool {
  match problem {
    :unknown_inner_name(name) => times_linked(links, name) > 0
      and every blank in blanks { blank.name != name }
    :linked_twice(name) => times_linked(links, name) > 1
    else => false
  }
}

pub spec fn times_linked(links: [Link], name: Text) -> Int {
  links.count(link => match link {
    :mirror(inner, _) | :expose(inner, _) => inner == name
  })
}

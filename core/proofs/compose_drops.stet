// The proof that a template keeps just the slots that are in the text. So a name is lost only if
// its blank is dropped, and if none is lost, no circle was dropped either.

part of compose

// Whatever a kept slot shows is kept too, and the template shows it there.
proof fn step_is_kept(outer: Size, inner: Size, made: Template, asked: Outline, origins: [Size]) {
  require outline.is_traced_by(asked, made, origins), outer < origins.size
  require refusals.shows(asked.slots, origins[outer], inner)
  claim any at in 0..made.blanks.size {
    origins[at] == inner and cycles.shows(made.blanks, outer, at)
  }
}

proof fn chain_is_kept(walk: [Size], made: Template, asked: Outline, origins: [Size]) {
  require outline.is_traced_by(asked, made, origins)
  require walk.size > 0, refusals.is_chain(walk, asked.slots), origins.has(walk[0])
  claim every index in walk { origins.has(index) }

  if walk.size > 1 and origins.find(walk[0]) is some(outer) {
    // The second slot is kept, so the same goes for the chain that starts there.
    step_is_kept(outer, walk[1], made, asked, origins)
    chain_is_kept(walk[1..], made, asked, origins)
  }
}

proof fn drop_is_real(name: Text, draft: Draft, made: Template, asked: Outline, origins: [Size]) {
  require outline.is_traced_by(asked, made, origins)
  require draft.holds(asked.slots), numbering.is_lost_name(name, draft.blanks, origins)
  claim refusals.is_dropped(asked, name)

  prove every walk: List<Size> {
    if refusals.is_way_in(walk, asked) { origins.has(walk[walk.size - 1]) }
  } by {
    chain_is_kept(walk, made, asked, origins)
  }
}

proof fn way_in_is_real(walk: List<Size>, made: Template, asked: Outline, origins: [Size]) {
  require outline.is_traced_by(asked, made, origins), made.is_in_range()
  require template.is_way_in(walk, made.before, made.blanks)
    or template.is_way_in(walk, made.after, made.blanks)
  claim origins.get(walk[walk.size - 1]) is some(origin) and refusals.is_in_text(asked, origin)

  template.stops_are_listed(made.before)
  template.stops_are_listed(made.after)  // The walk may start on either side of the cursor.
  prove every index in walk { index < origins.size }
  prove every at in 1..walk.size {
    refusals.shows(asked.slots, origins[walk[at - 1]], origins[walk[at]])
  } by {
    template.stops_are_listed(made.blanks[walk[at - 1]].pieces())
  }

  prove refusals.is_way_in(walk.map(index => origins[index]), asked)
}

proof fn circle_is_kept(walk: List<Size>, made: Template, asked: Outline, origins: [Size]) {
  require outline.is_traced_by(asked, made, origins), numbering.is_rising(origins)
  require refusals.is_circle(walk, asked.slots), any index in walk { origins.has(index) }
  claim not cycles.has_no_cycle(made.blanks)

  if walk.find_where(index => origins.has(index)) is some(start) {
    chain_is_kept(walk[start..] + walk, made, asked, origins)
  }

  prove every index in walk { origins.has(index) }
  cycle = walk.map(index => position(index, origins))
  prove every outer in cycle {
    every inner in cycle {
      if refusals.shows(asked.slots, origins[outer], origins[inner]) {
        cycles.shows(made.blanks, outer, inner)
      }
    }
  } by {
    step_is_kept(outer, origins[inner], made, asked, origins)
  }

  prove cycles.is_cycle(cycle, made.blanks)
}

spec fn position(origin: Size, origins: [Size]) -> Size {
  Size.of(origins.find(origin) else 0) else 0
}

proof fn nothing_is_missed(draft: Draft, made: Template, asked: Outline, origins: [Size]) {
  require outline.is_traced_by(asked, made, origins), numbering.is_rising(origins)
  require draft.holds(asked.slots), numbering.is_lost_name(none, draft.blanks, origins)
  require cycles.has_no_cycle(made.blanks), made.is_in_range(), made.reaches_all()
  claim outline.has_every_name(asked, made)
  claim every name: Text { not refusals.is_dropped(asked, name) }
  claim every name: Text { not refusals.is_on_circle(asked.slots, name) }

  // No name was lost, so each slot that has one was kept.
  prove every index, slot in asked.slots {
    if slot.role is :named(_) { origins.has(index) }
  }

  prove every walk: List<Size> {
    if template.is_way_in(walk, made.before, made.blanks)
        or template.is_way_in(walk, made.after, made.blanks) {
      origins.get(walk[walk.size - 1]) is some(origin) and refusals.is_in_text(asked, origin)
    }
  } by {
    way_in_is_real(walk, made, asked, origins)
  }

  prove every walk: List<Size> {
    if refusals.is_circle(walk, asked.slots) and (any index in walk { origins.has(index) }) {
      false
    }
  } by {
    circle_is_kept(walk, made, asked, origins)
  }
}

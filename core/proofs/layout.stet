// The proof that a layout leaves every blank with a place in the text, and a term for its claim on
// variables.

part of layout

proof fn stops_are_shared(pieces: [Piece], others: [Piece]) {
  require have_same_stops(pieces, others)
  claim every index: Size { pieces.has(:blank(index)) == others.has(:blank(index)) }
}

proof fn way_in_is_kept(walk: [Size], new: Template, was: Template) {
  require new.has_same_stops(was) and walk.size > 0 and template.is_nesting(walk, was.blanks)
  require was.before.has(:blank(walk[0])) or was.after.has(:blank(walk[0]))
  claim new.reaches(walk[walk.size - 1])

  // The walk starts on one side of the cursor, and each later step is in the default before it.
  stops_are_shared(new.before, was.before)
  stops_are_shared(new.after, was.after)  // This is the other side.
  prove every at in 1..walk.size { new.blanks[walk[at - 1]].pieces().has(:blank(walk[at])) } by {
    stops_are_shared(new.blanks[walk[at - 1]].pieces(), was.blanks[walk[at - 1]].pieces())
  }
}

proof fn all_are_still_reached(new: Template, was: Template) {
  require new.has_same_stops(was)
  claim if was.reaches_all() { new.reaches_all() }

  prove every walk: List<Size> {
    if template.is_way_in(walk, was.before, was.blanks)
        or template.is_way_in(walk, was.after, was.blanks) {
      new.reaches(walk[walk.size - 1])
    }
  } by {
    way_in_is_kept(walk, new, was)
  }
}

// Says whether only the indenter can differ, once the expander has passed a variable.
spec fn Fitter.keeps_the_rest(self, was: Fitter) -> Bool {
  tabs.after_letter(@expander) == tabs.after_letter(was.expander)
    and identical(@values, was.values)
    and @fitted == was.fitted
}

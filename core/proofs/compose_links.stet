// The proof that each stop of the finished template stands for the slot that was asked for.

part of compose

spec fn Draft.holds(self, slots: [Slot]) -> Bool {
  @is_valid()
    and @blanks.size == slots.size
    and every index in 0..@blanks.size { @slot(index) == slots[index] }
}

spec fn are_resolved(
  new: [Piece],
  was: [Piece],
  stand_ins: Map<Size, Text>,
  names: Map<Text, Size>,
) -> Bool {
  new.size == was.size and every at, piece in was {
    if piece.index() is some(index) and stand_ins.get(index) is some(name) {
      names.has(name) and new[at].index() == names.get(name)
    } else {
      new[at] == piece
    }
  }
}

spec fn is_resolved(
  new: Template,
  was: Template,
  stand_ins: Map<Size, Text>,
  names: Map<Text, Size>,
) -> Bool {
  are_resolved(new.before, was.before, stand_ins, names)
    and are_resolved(new.after, was.after, stand_ins, names)
    and new.is_cursor_marked == was.is_cursor_marked
    and new.blanks.size == was.blanks.size
    and every at, blank in new.blanks {
      blank.name == was.blanks[at].name
        and are_resolved(blank.pieces(), was.blanks[at].pieces(), stand_ins, names)
    }
}

proof fn source_is_found(index: Size, draft: Draft, slots: [Slot]) {
  require draft.holds(slots)
  claim outline.source(index, slots)
    == if draft.stand_ins.get(index) is some(name) { draft.names.get(name) else -1 } else { index }
}

proof fn stops_are_traced(
  made: [Piece],
  resolved: [Piece],
  drafted: [Piece],
  draft: Draft,
  slots: [Slot],
  origins: [Size],
) {
  require draft.holds(slots), are_resolved(resolved, drafted, draft.stand_ins, draft.names)
  require numbering.are_renumbered(made, resolved, origins)
  claim outline.stand_for(stops_in(made), stops_in(drafted), slots, origins)

  if made.size > 0 {
    last = made.size - 1
    stops_are_traced(made[..last], resolved[..last], drafted[..last], draft, slots, origins)
    if drafted[last].index() is some(index) { source_is_found(index, draft, slots) }
  }
}

proof fn outline_is_traced(
  made: Template,
  resolved: Template,
  drafted: Template,
  draft: Draft,
  asked: Outline,
  origins: [Size],
) {
  require draft.holds(asked.slots), drafted.blanks == draft.blanks
  require (stops_in(drafted.before), stops_in(drafted.after)) == outline.around_cursor(asked.row)
  require drafted.is_cursor_marked == (asked.row.cursor is not :unmarked)
  require is_resolved(resolved, drafted, draft.stand_ins, draft.names)
  require numbering.is_kept_from(made, resolved, origins)
  claim outline.is_traced_by(asked, made, origins)

  stops_are_traced(made.before, resolved.before, drafted.before, draft, asked.slots, origins)
  stops_are_traced(made.after, resolved.after, drafted.after, draft, asked.slots, origins)
  prove every at, blank in made.blanks {
    outline.stand_for(
      stops_in(blank.pieces()),
      asked.slots[origins[at]].inside,
      asked.slots,
      origins,
    )
  } by {
    stops_are_traced(
      blank.pieces(),
      resolved.blanks[origins[at]].pieces(),
      drafted.blanks[origins[at]].pieces(),
      draft,
      asked.slots,
      origins,
    )
  }
}

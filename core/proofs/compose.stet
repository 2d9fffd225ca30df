// The proof that a draft holds just what the outline of its parts says.

part of compose

// Each name leads to the one blank that has it, and no stand-in has a name.
spec fn Draft.is_valid(self) -> Bool {
  (every index, _ in @stand_ins { index < @blanks.size and @blanks[index].name is none })
    and (every name, index in @names { index < @blanks.size and @blanks[index].name == name })
    and every index, blank in @blanks {
      if blank.name is some(name) { @names.get(name) == index }
    }
}

spec fn Draft.role(self, index: Size) -> Role {
  if @stand_ins.get(index) is some(name) { return :repeats(name) }
  if index < @blanks.size and @blanks[index].name is some(name) { :named(name) } else { :private }
}

spec fn Draft.slot(self, index: Size) -> Slot {
  Slot {
    role: @role(index),
    inside: if index < @blanks.size { stops_in(@blanks[index].pieces()) } else { [] },
  }
}

spec fn Draft.has_gained(self, was: Draft, slots: [Slot]) -> Bool {
  @is_valid() and @blanks.size == was.blanks.size + slots.size and every index in 0..@blanks.size {
    @slot(index)
      == if index < was.blanks.size { was.slot(index) } else { slots[index - was.blanks.size] }
  }
}

spec fn Run.is_valid(self) -> Bool {
  match @cursor {
    :unmarked => true
    :inserted(at) | :own(at) => at < @pieces.size and @pieces[at] is :blank(_)
  }
}

spec fn Run.row(self) -> Row {
  cursor: Mark = match @cursor {
    :unmarked => :unmarked
    :inserted(at) => :inserted(stops_in(@pieces[..min(at, @pieces.size)]).size)
    :own(at) => :own(stops_in(@pieces[..min(at, @pieces.size)]).size)
  }

  Row { stops: stops_in(@pieces), cursor }
}

spec fn Run.has_gained(self, was: Run, row: Row) -> Bool {
  @is_valid() and @is_default == was.is_default and @row() == outline.joined(was.row(), row)
}

spec fn has_added(draft: Draft, run: Run, old_draft: Draft, old_run: Run, added: Outline) -> Bool {
  draft.has_gained(old_draft, added.slots) and run.has_gained(old_run, added.row)
}

spec fn are_moved(new: [Piece], was: [Piece], first: Int) -> Bool {
  new.size == was.size and every at, piece in was {
    if piece.index() is some(index) {
      new[at].index() is some(now) and now == first + index
    } else {
      new[at].index() is none
    }
  }
}

spec fn is_moved(new: Template, was: Template, first: Int) -> Bool {
  stops_in(new.before) == outline.moved(stops_in(was.before), first)
    and stops_in(new.after) == outline.moved(stops_in(was.after), first)
    and new.is_cursor_marked == was.is_cursor_marked
    and new.blanks.size == was.blanks.size
    and every at, blank in new.blanks {
      blank.name == was.blanks[at].name
        and stops_in(blank.pieces()) == outline.moved(stops_in(was.blanks[at].pieces()), first)
    }
}

proof fn stops_move(new: [Piece], was: [Piece], first: Int) {
  require are_moved(new, was, first)
  claim stops_in(new) == outline.moved(stops_in(was), first)

  if new.size > 0 { stops_move(new[..new.size - 1], was[..was.size - 1], first) }
}

// Says whether the map has each of these blanks by its name, as if they stood at `first`.
spec fn lists_names(names: Map<Text, Size>, blanks: [Blank], first: Int) -> Bool {
  (every name, index in names {
    first <= index < first + blanks.size and blanks[index - first].name == name
  })
    and every at, blank in blanks {
      if blank.name is some(name) { names.get(name) is some(index) and index == first + at }
    }
}

spec fn linked_slots(blanks: [Blank], links: [Link]) -> [Slot] {
  blanks.map(blank => Slot {
    role: outline.role_under(links, blank.name),
    inside: stops_in(blank.pieces()),
  })
}

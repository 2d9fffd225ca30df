// What an author's parts ask for, with all the text left out. Only claims use this.
//
// Each blank, mirror and cursor gets a slot of its own, in the order that they're written. So does
// each blank of an inserted snippet, every time that it's inserted.

import ../snippets { Link, Part }
import ./numbering
import ./template { Template, stops_in }

pub spec type Role = named(Text) | repeats(Text) | private

// `inside` lists the slots that stand in this one's default.
pub spec data Slot { role: Role, inside: List<Int> }

// The slots that stand side by side, and the position among them of the one that's the cursor.
pub spec data Row { stops: List<Int>, cursor: Mark }
pub spec type Mark = unmarked | inserted(Int) | own(Int)

pub spec data Outline { slots: List<Slot>, row: Row }

pub spec fn of(parts: [Part]) -> Outline { of_parts(parts, parts.size, 0) }

// Says whether the template has the stops that the outline asks for, and no others. Each of its
// blanks comes from a different slot, in the slots' order, so two places share a stop just if their
// slots have the same source.
pub spec fn is_followed_by(asked: Outline, made: Template) -> Bool {
  any origins: List<Size> {
    numbering.is_rising(origins) and is_traced_by(asked, made, origins)
  }
}

pub spec fn has_every_name(asked: Outline, made: Template) -> Bool {
  every slot in asked.slots {
    if slot.role is :named(name) {
      any blank in made.blanks { blank.name == name }
    }
  }
}

// `origins` has the slot that each of the template's blanks came from.
pub spec fn is_traced_by(asked: Outline, made: Template, origins: [Size]) -> Bool {
  (before, after) = around_cursor(asked.row)
  origins.size == made.blanks.size
    and made.is_cursor_marked == (asked.row.cursor is not :unmarked)
    and stand_for(stops_in(made.before), before, asked.slots, origins)
    and stand_for(stops_in(made.after), after, asked.slots, origins)
    and every at, blank in made.blanks {
      asked.slots.get(origins[at]) is some(slot)
        and blank.name == name_of(slot.role)
        and stand_for(stops_in(blank.pieces()), slot.inside, asked.slots, origins)
    }
}

pub spec fn stand_for(stops: [Int], asked: [Int], slots: [Slot], origins: [Size]) -> Bool {
  stops.size == asked.size and every at, stop in stops {
    origins.get(stop) is some(origin) and origin == source(asked[at], slots)
  }
}

// Returns the slot whose text this one shows. That's itself, unless it was asked to repeat another.
pub spec fn source(index: Int, slots: [Slot]) -> Int {
  slot = slots.get(index) else return index
  :repeats(name) = slot.role else return index
  slots.find_where(other => other.role == :named(name)) else -1
}

pub spec fn name_of(role: Role) -> Text? {
  if role is :named(name) { name } else { none }
}

pub spec fn around_cursor(row: Row) -> (List<Int>, List<Int>) {
  match row.cursor {
    :inserted(at) | :own(at) if 0 <= at < row.stops.size => (row.stops[..at], row.stops[at + 1..])
    else => (row.stops, [])
  }
}

// Outlines the first `count` parts. Their slots are numbered from `first`.
pub spec fn of_parts(parts: [Part], count: Int, first: Int) -> Outline {
  if count <= 0 or count > parts.size { return Outline { slots: [], row: plain_row([]) } }

  before = of_parts(parts, count - 1, first)
  last = of_part(parts[count - 1], first + before.slots.size)
  Outline { slots: before.slots + last.slots, row: joined(before.row, last.row) }
}

pub spec fn of_part(part: Part, first: Int) -> Outline {
  match part {
    :text(_) | :variable(_, _) => Outline { slots: [], row: plain_row([]) }
    :blank(name, _) | :choice(name, _) => single(:named(name), first, :unmarked)
    :nested(name, default) => around(name, of_parts(default, default.size, first + 1), first)
    :mirror(name) => single(:repeats(name), first, :unmarked)
    :cursor => single(:private, first, :own(0))
    :insert(snippet) => of_inserted(snippet.template, [], first)
    :insert_linked(snippet, links) => of_inserted(snippet.template, links, first)
  }
}

pub spec fn single(role: Role, slot: Int, cursor: Mark) -> Outline {
  Outline { slots: [Slot { role, inside: [] }], row: Row { stops: [slot], cursor } }
}

pub spec fn around(name: Text, default: Outline, slot: Int) -> Outline {
  blank = Slot { role: :named(name), inside: default.row.stops }
  Outline { slots: [blank] + default.slots, row: plain_row([slot]) }
}

pub spec fn of_inserted(inner: Template, links: [Link], first: Int) -> Outline {
  slots = inner.blanks.map(blank => Slot {
    role: role_under(links, blank.name),
    inside: moved(stops_in(blank.pieces()), first),
  })

  before = moved(stops_in(inner.before), first)
  after = moved(stops_in(inner.after), first)
  if not inner.is_cursor_marked { return Outline { slots, row: plain_row(before + after) } }

  Outline {
    slots: slots + [Slot { role: :private, inside: [] }],
    row: Row { stops: before + [first + slots.size] + after, cursor: :inserted(before.size) },
  }
}

// An inserted blank is private, whatever it's called, unless a link names it.
pub spec fn role_under(links: [Link], name: Text?) -> Role {
  last = links.last() else return :private
  earlier = role_under(links[..links.size - 1], name)
  if earlier is not :private { return earlier }

  match last {
    :mirror(inner, outer) if name == inner => :repeats(outer)
    :expose(inner, outer) if name == inner => :named(outer)
    else => :private
  }
}

pub spec fn moved(stops: [Int], first: Int) -> [Int] { stops.map(stop => first + stop) }

pub spec fn plain_row(stops: [Int]) -> Row { Row { stops, cursor: :unmarked } }

// A snippet's own cursor wins, and otherwise the last one that's inserted.
pub spec fn joined(left: Row, right: Row) -> Row {
  cursor: Mark = match (left.cursor, right.cursor) {
    (:own(_), _) | (_, :unmarked) => left.cursor
    (_, :inserted(at)) => :inserted(left.stops.size + at)
    (_, :own(at)) => :own(left.stops.size + at)
  }

  Row { stops: left.stops + right.stops, cursor }
}

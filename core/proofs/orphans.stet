// The proof that a blank which has a place is written out, however deep in defaults that is.

part of orphans

spec fn have_places(pieces: [Piece], has_place: [Bool]) -> Bool {
  every piece in pieces {
    if piece is :mirror(index) { has_place.get(index) == true }
  }
}

pub proof fn all_are_reached(whole: Template) {
  require cycles.has_no_cycle(whole.blanks), whole.places_all()
  claim whole.reaches_all()

  prove every index in 0..whole.blanks.size { whole.reaches(index) } by {
    climbs_to_body([index], whole)
  }
}

// With no cycle, going from a blank to the one whose default holds it has to end at the body.
proof fn climbs_to_body(walk: [Size], whole: Template) {
  require cycles.has_no_cycle(whole.blanks), whole.places_all()
  require walk.size > 0 and template.is_nesting(walk, whole.blanks)
  require walk.all_distinct(index => Int(index))
    and every index in walk { index < whole.blanks.size }
  decreases max(whole.blanks.size + 1 - walk.size, 0)
  claim whole.reaches(walk[walk.size - 1])

  pigeonhole_in_range(walk, index => Int(index), 0, whole.blanks.size)
  if whole.blanks.find_where(blank => blank.pieces().has(:blank(walk[0]))) is some(outer) {
    if walk.find(outer) is some(at) {
      prove cycles.is_cycle(walk[..at + 1], whole.blanks)
    } else {
      climbs_to_body([outer] + walk, whole)
    }
  }
}

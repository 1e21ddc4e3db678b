// Pairs the two maps' reference marks by name.
import ./geometry { Point, Transform }
import ./map_file { MapFile }
import ./placing { as_drawn, place }
import ./refusals { LoanError }

pub data SharedMark {
  name: Text,
  on_canvas: Point,  // where the first map puts it
  drawn: Point,      // its coordinates in the second map
}

pub data Marks {
  shared: List<SharedMark>,  // those to align by
  unshared: List<Text>,      // the names that only one map has
  left_out: List<Text>,      // on request
}

// Whether the marks that are left out are just those that were asked for, and every other shared
// one is used.
pub spec fn follows(without: [Text], before: MapFile, after: MapFile, marks: Marks) -> Bool {
  every name in marks.left_out { without.has(name) }
    and every name in without { marks.left_out.has(name) }
    and every mark in marks.shared { not without.has(mark.name) }
    and every mark in before.marks {
      if after.marks.any(other => other.name == mark.name) and not without.has(mark.name) {
        marks.shared.any(each => each.name == mark.name)
      }
    }
}

// The frame is the first map's.
pub fn Marks.new(before: MapFile, after: MapFile, frame: Transform, without: [Text]) -> Marks {
  claim if succeeds { follows(without, before, after, result) }

  drawn_at = Map.of(after.marks, mark => (mark.name, as_drawn(mark.at)))
  var both = List<SharedMark>(), others = List<Text>(), left_out = List<Text>()
  for mark in before.marks {
    match drawn_at.get(mark.name) {
      none => others.push(mark.name)
      some(_) if without.has(mark.name) => left_out.push(mark.name)
      some(drawn) =>
        both.push(SharedMark { name: mark.name, on_canvas: place(mark.at, frame), drawn })
    }
  }

  for name in without {
    if not left_out.has(name) { fail LoanError.not_shared(name) }
  }

  on_first = Set.of(before.marks.map(mark => mark.name))
  for mark in after.marks {
    if not on_first.has(mark.name) { others.push(mark.name) }
  }

  Marks { shared: both, unshared: others.sorted(), left_out }
}

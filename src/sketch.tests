// Short ways to write the maps that the tests compare.
import ./geometry { Point, point }
import ./loan { Loan }
import ./map_file { Canvas, Crack, Loss, MapFile, Mark, Position }
import ./model { points }

pub fn as_point(at: Position) -> Point { point(at.0, at.1) }
pub fn as_position(at: Point) -> Position { (at.x, at.y) }

pub fn as_points(all: [Position]) -> List<Point> { all.map(as_point) }
pub fn as_positions(all: [Point]) -> List<Position> { all.map(as_position) }

// Reads positions that are written as in "0,0 10,5".
pub fn positions(text: Str) -> List<Position> { as_positions(points(text)) }

// Returns a map of a canvas that's 300 mm square, with a tolerance of 1 mm, and so a margin of
// 2.414 mm. A feature is written as "c1: 0,0 10,5", and it's a loss if its id starts with "l" or
// "m".
pub fn map(features: [Str]) -> MapFile {
  var file = MapFile {
    canvas: Canvas { top_left: (0.0, 0.0), bottom_right: (300.0, 300.0), width_mm: 300.0 },
    tolerance_mm: 1.0,
    marks: [
      Mark { name: "A", at: (0.0, 0.0) },
      Mark { name: "B", at: (300.0, 0.0) },
      Mark { name: "C", at: (300.0, 300.0) },
      Mark { name: "D", at: (0.0, 300.0) },
    ],
    cracks: [],
    losses: [],
  }

  for feature in features {
    (id, some(drawn)) = feature.cut(':') else panic("a feature has an id")
    if id.starts_with("l") or id.starts_with("m") {
      file.losses.push(Loss { id, outline: positions(drawn) })
    } else {
      file.cracks.push(Crack { id, points: positions(drawn) })
    }
  }

  file
}

pub fn loan_of(before: [Str], after: [Str]) -> Loan { Loan(map(before), map(after)) }

// The same, where the first survey didn't look at the right half of the canvas.
pub fn half_examined(before: [Str], after: [Str]) -> Loan {
  var first = map(before)
  first.examined = [positions("0,0 150,0 150,300 0,300")]
  Loan(first, map(after))
}

// The same as `map`, on a canvas of 600 x 800 mm with a tolerance of 0.5 mm. With these marks,
// the margin is 1.207 mm.
pub fn portrait(features: [Str], marks: Str = corner_marks) -> MapFile {
  MapFile {
    ..map(features),
    canvas: Canvas { top_left: (0.0, 0.0), bottom_right: (600.0, 800.0), width_mm: 600.0 },
    tolerance_mm: 0.5,
    marks: marks_at(positions(marks)),
  }
}

pub fn with_cracks(map: MapFile, chains: [List<Point>]) -> MapFile {
  cracks = List.filled_by(chains.size, n => Crack { id: "c{n}", points: as_positions(chains[n]) })
  MapFile { ..map, cracks }
}

pub fn marks_at(places: [Position]) -> List<Mark> {
  List.filled_by(places.size, at => Mark { name: "M{at + 1}", at: places[at] })
}

// A portrait's marks: one at each corner, and then those with one at the middle of each side.
pub const corner_marks = "0,0 600,0 600,800 0,800"
pub const eight_marks = "{corner_marks} 300,0 600,400 300,800 0,400"

// The corner marks, each drawn 0.4 mm to the left.
pub const marks_too_far_left = "-0.4,0 599.6,0 599.6,800 -0.4,800"

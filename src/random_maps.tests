// Draws random paintings for the tests, and redraws them. Their damage is crowded into one corner,
// so that features often cross and touch.
import random { Rng }
import ./geometry { Point, point }
import ./map_file { Canvas, Crack, Loss, MapFile, Position }
import ./model { points }
import ./photographs { direction }
import ./sketch { as_points, as_position, as_positions }

// These are for the square canvas of `sketch.map`.
pub const tolerance = 1.0
pub const margin = 2.414

pub fn step(edit rng: Rng, length: F64) -> Point { direction(edit rng) * length }

pub fn wander(edit rng: Rng, from: Point, count: Size, stride: F64) -> List<Position> {
  var at = from
  List.filled_by(count, _ => {
    at += step(edit rng, stride * rng.float())
    as_position(at)
  })
}

pub fn anywhere(edit rng: Rng) -> Point {
  point(40.0 + rng.float() * 40.0, 40.0 + rng.float() * 40.0)
}

fn add_damage(edit rng: Rng, edit map: MapFile, prefix: Str) {
  for n in 0..rng.below(8) {
    points = wander(edit rng, anywhere(edit rng), 2 + rng.below(5), 10.0)
    map.cracks.push(Crack { id: "{prefix}c{n}", points })
  }

  for n in 0..rng.below(4) {
    outline = wander(edit rng, anywhere(edit rng), 3 + rng.below(4), 8.0)
    map.losses.push(Loss { id: "{prefix}l{n}", outline })
  }
}

pub fn first_map(edit rng: Rng) -> MapFile {
  var map = sketch.map([])
  add_damage(edit rng, edit map, "old-")
  leave_some_unexamined(edit rng, edit map)
  map
}

// Features so small and close together that each is within the margin of several others.
pub fn cluster_of_small_damage(edit rng: Rng) -> MapFile {
  var map = sketch.map([])
  for n in 0..2 + rng.below(6) {
    from = point(50.0, 50.0) + step(edit rng, 4.0 * rng.float())
    map.cracks.push(Crack { id: "c{n}", points: wander(edit rng, from, 2 + rng.below(2), 3.0) })
    map.losses.push(Loss { id: "l{n}", outline: wander(edit rng, from, 3, 2.0) })
  }

  map
}

// The first map has marks at the corners of a square. This adds one near the middle of each side.
pub fn with_eight_marks(edit rng: Rng, map: MapFile) -> MapFile {
  sides = points("150,0 300,150 150,300 0,150")
  more = sketch.marks_at(as_positions(sides.map(at => at + direction(edit rng) * 30.0)))
  MapFile { ..map, marks: map.marks + more }
}

pub fn leave_some_unexamined(edit rng: Rng, edit map: MapFile) {
  if rng.chance(0.5) {
    map.examined = [wander(edit rng, point(60.0, 60.0), 5, 50.0)]
  }

  if rng.chance(0.5) {
    map.not_examined = [wander(edit rng, anywhere(edit rng), 4, 20.0)]
  }
}

// The same damage, with every point off by just under the tolerance.
pub fn redrawn(edit rng: Rng, before: MapFile) -> MapFile {
  var map = MapFile { ..before, examined: none, not_examined: [] }
  move_damage(edit map, at => at + step(edit rng, tolerance * 0.999))
  map
}

// A redrawing that has lost a few of the cracks, lengthened others and added new damage.
pub fn damaged(edit rng: Rng, before: MapFile) -> MapFile {
  var map = redrawn(edit rng, before)
  map.cracks.retain(_ => rng.chance(0.9))
  for edit crack in map.cracks {
    tip = as_points(crack.points)[crack.points.size - 1]
    crack.points = crack.points + wander(edit rng, tip, rng.below(3), 10.0)
  }

  add_damage(edit rng, edit map, "new-")
  map
}

// The same map, in other coordinates.
pub fn in_frame(map: MapFile, move: fn(Point) -> Point) -> MapFile {
  var moved = copy map
  move_damage(edit moved, move)
  for edit mark in moved.marks { mark.at = move_all([mark.at], move)[0] }
  for edit area in moved.not_examined { area = move_all(area, move) }
  for edit region in moved.regions { region.outline = move_all(region.outline, move) }
  if edit moved.examined is some(areas) {
    for edit area in areas { area = move_all(area, move) }
  }

  if map.canvas is some(canvas) {
    corners = move_all([canvas.top_left, canvas.bottom_right], move)
    moved.canvas = Canvas { ..canvas, top_left: corners[0], bottom_right: corners[1] }
  }

  moved
}

pub fn move_damage(edit map: MapFile, move: fn(Point) -> Point) {
  for edit crack in map.cracks { crack.points = move_all(crack.points, move) }
  for edit loss in map.losses { loss.outline = move_all(loss.outline, move) }
}

fn move_all(positions: [Position], move: fn(Point) -> Point) -> List<Position> {
  as_positions(as_points(positions).map(move))
}

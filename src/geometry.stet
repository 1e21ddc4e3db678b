// Points on the canvas, and the transforms that put a map's coordinates there.
import vectors { Vec2 }

// Once a map is placed, x is millimeters from the canvas's left edge, and y from its top edge.
pub type Point = Vec2<F64>

pub fn point(x: F64, y: F64) -> Point { vectors.vec2(x, y) }

pub fn distance(a: Point, b: Point) -> F64 { (a - b).length() }

pub fn centroid(points: [Point]) -> Point {
  require not points.is_empty()

  point(points.sum(each => each.x), points.sum(each => each.y)) / F64(points.size)
}

// A projective mapping. It keeps lines straight, and if it has no tilt, it keeps them parallel.
pub data Transform {
  from: Point,  // This point goes to `to`.
  to: Point,
  x_step: Point,  // where a step of 1 along x goes, at `from`
  y_step: Point,
  tilt: Point = point(0.0, 0.0),  // how much a step along each axis adds to the weight
}

// A change of origin, scale and rotation, and perhaps of the direction of y. It keeps shapes.
// `turn` is where a step of 1 along x goes, so its length is the scale.
pub fn Transform.similarity(from: Point, to: Point, turn: Point, is_mirrored: Bool) -> Transform {
  y_step = if is_mirrored { -turn.perpendicular() } else { turn.perpendicular() }
  Transform { from, to, x_step: turn, y_step }
}

pub fn Transform.apply(self, at: Point) -> Point {
  step = @foreshortened(at)
  @to + @x_step * step.x + @y_step * step.y
}

// Returns the step from `from` to a point, as the tilt shortens or lengthens it.
pub fn Transform.foreshortened(self, at: Point) -> Point { (at - @from) / @weight(at) }

// This is 1 at `from`, 0 on the horizon, which is the line that goes to infinity, and less past it.
pub fn Transform.weight(self, at: Point) -> F64 { 1.0 + @tilt.dot(at - @from) }

// Returns the least and the most that a short step is scaled by, if it lands at this place.
pub fn Transform.scales(self, place: Point) -> (F64, F64) {
  x = @x_step - (place - @to) * @tilt.x
  y = @y_step - (place - @to) * @tilt.y
  weight = (@x_step.cross(@y_step) / x.cross(y)).abs()

  // Any linear mapping is the sum of one that keeps shapes and one that mirrors them.
  kept = (x - y.perpendicular()).length() / 2.0
  mirrored = (x + y.perpendicular()).length() / 2.0
  ((kept - mirrored).abs() / weight, (kept + mirrored) / weight)
}

pub fn mirrored_if(is_mirrored: Bool, step: Point) -> Point {
  if is_mirrored { point(step.x, -step.y) } else { step }
}

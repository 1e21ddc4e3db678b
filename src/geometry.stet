// Points on the canvas, and the transforms that put a map's coordinates there.
import vectors { Vec2 }

// Once a map is placed, x is millimeters from the canvas's left edge, and y from its top edge.
pub type Point = Vec2<F64>

pub fn point(x: F64, y: F64) -> Point { vectors.vec2(x, y) }

pub fn distance(a: Point, b: Point) -> F64 { (a - b).length() }

pub fn centroid(points: [Point]) -> Point {
  require not points.is_empty()

  point(points.sum(each => each.x), points.sum(each => each.y)) / F64(points.size)
}

// A change of origin, scale and rotation, and perhaps of the direction of y. It keeps shapes.
pub data Transform {
  from: Point,  // This point goes to `to`.
  to: Point,
  turn: Point,  // This is where a step of 1 along x goes, so its length is the scale.
  is_mirrored: Bool,
}

pub fn Transform.apply(self, at: Point) -> Point {
  step = mirrored_if(@is_mirrored, at - @from)
  @to + @turn * step.x + @turn.perpendicular() * step.y
}

pub fn mirrored_if(is_mirrored: Bool, step: Point) -> Point {
  if is_mirrored { point(step.x, -step.y) } else { step }
}

// Slow, plain geometry for the tests to compare against. It shares no code with the program's.
import ./geometry { Point, point }

// Generated points lie on a small grid, so that lines often cross, touch, overlap or have no
// length.
pub type GridLine = Int where 0 <= it <= 12
pub data GridPoint { x: GridLine, y: GridLine }

pub fn GridPoint.point(self) -> Point { point(F64(@x), F64(@y)) }

pub fn distance_to_line(at: Point, from: Point, to: Point) -> F64 {
  (dx, dy) = (to.x - from.x, to.y - from.y)
  squared = dx * dx + dy * dy
  along = if squared == 0.0 { 0.0 } else { ((at.x - from.x) * dx + (at.y - from.y) * dy) / squared }
  t = along.clamp(0.0, 1.0)
  (at.x - from.x - t * dx).hypot(at.y - from.y - t * dy)
}

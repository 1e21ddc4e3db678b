// Straight lines between two points, and which part of one is near another.
import ./geometry { Point, distance }
import ./spans { Span }

// A line this short, in millimeters, is treated as a point, since it has no reliable direction.
const negligible = 1e-9

pub data Segment { from: Point, to: Point }

// A line of no length, for asking what's near a point.
pub fn Segment.at(place: Point) -> Segment { Segment { from: place, to: place } }

pub fn Segment.length(self) -> F64 { distance(@from, @to) }
pub fn Segment.middle(self) -> Point { @from.mix(@to, 0.5) }

pub fn Segment.part(self, span: Span) -> Segment {
  Segment { from: @from.mix(@to, span.low()), to: @from.mix(@to, span.high()) }
}

pub fn Segment.closest_to(self, at: Point) -> Point {
  if @length() < negligible { return @from }
  step = @to - @from
  @from.mix(@to, (step.dot(at - @from) / step.length_squared()).clamp(0.0, 1.0))
}

// Returns the part of this segment that's within `reach` of the other. The points within reach form
// a box with a disc at each end, which is convex, so a line only passes through it once.
pub fn Segment.near(self, other: Segment, reach: F64) -> Span? {
  ends = hull(@in_disc(other.from, reach), @in_disc(other.to, reach))
  hull(ends, @beside(other, reach))
}

fn hull(first: Span?, second: Span?) -> Span? {
  a = first else return second
  b = second else return first
  Span { start: min(a.start, b.start), end: max(a.end, b.end) }
}

fn Segment.in_disc(self, center: Point, radius: F64) -> Span? {
  length = @length()
  if length < negligible {
    return if distance(@from, center) <= radius { spans.whole } else { none }
  }

  direction = (@to - @from) / length
  along = direction.dot(center - @from)
  across = direction.cross(center - @from).abs()
  if across > radius { return none }
  half_chord = ((radius - across) * (radius + across)).sqrt()
  Span.between((along - half_chord) / length, (along + half_chord) / length)
}

fn Segment.beside(self, other: Segment, reach: F64) -> Span? {
  length = other.length()
  if length < negligible { return none }
  direction = (other.to - other.from) / length
  start = @from - other.from
  step = @to - @from
  along = try while_between(direction.dot(start), direction.dot(step), 0.0, length)
  across = try while_between(direction.cross(start), direction.cross(step), -reach, reach)
  Span.between(max(along.0, across.0), min(along.1, across.1))
}

// Returns the first and last t for which `start + rate * t` is from `low` to `high`.
fn while_between(start: F64, rate: F64, low: F64, high: F64) -> (F64, F64)? {
  if rate == 0.0 {
    return if low <= start <= high { (0.0, 1.0) } else { none }
  }

  at_low = (low - start) / rate
  at_high = (high - start) / rate
  (min(at_low, at_high), max(at_low, at_high))
}

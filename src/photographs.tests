// Random marks on a portrait, and ways that a second map may distort it. The distortions are
// written out here, so that they share no code with the program's transforms.
import random { Rng }
import ./fits { Fit }
import ./geometry { Point, point }
import ./marks { SharedMark }

pub const corners = [point(0.0, 0.0), point(600.0, 0.0), point(600.0, 800.0), point(0.0, 800.0)]

pub fn direction(edit rng: Rng) -> Point {
  angle = rng.float() * 6.283
  point(angle.cos(), angle.sin())
}

pub fn on_portrait(edit rng: Rng) -> Point { point(600.0 * rng.float(), 800.0 * rng.float()) }

pub type View { origin: Point, across: Point, down: Point, recession: Point }

// Returns any view that the fit can undo. It may mirror, and its axes' units may differ a
// hundredfold. In perspective, one corner may be nine times as far from the camera as another.
pub fn View.any(edit rng: Rng, fit: Fit) -> View {
  across = direction(edit rng) * F64(100).pow(rng.float() - 0.5)
  square = across.perpendicular() * if rng.chance(0.5) { 1.0 } else { -1.0 }
  skewed = square * F64(100).pow(rng.float() * 2.0 - 1.0) + across * (rng.float() - 0.5)
  tilt = if fit is :perspective { rng.float() * 0.8 / 500.0 } else { 0.0 }
  View {
    origin: direction(edit rng) * 5000.0,
    across,
    down: if fit is :plain { square } else { skewed },
    recession: direction(edit rng) * tilt,
  }
}

pub fn View.draw(self, at: Point) -> Point {
  (x, y) = (at.x - 300.0, at.y - 400.0)
  @origin + (@across * x + @down * y) / (1.0 + @recession.x * x + @recession.y * y)
}

// Returns a mark toward each corner, and some more anywhere.
pub fn spread_out(edit rng: Rng, more: Size) -> List<Point> {
  outer = corners[..].map(corner => corner.mix(on_portrait(edit rng), 0.3 * rng.float()))
  outer + List.filled_by(more, _ => on_portrait(edit rng))
}

pub fn marks_drawn(places: [Point], drawn: [Point]) -> List<SharedMark> {
  List.filled_by(places.size, at => {
    SharedMark { name: "M{at + 1}", on_canvas: places[at], drawn: drawn[at] }
  })
}

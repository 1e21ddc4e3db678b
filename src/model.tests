// Slow, plain geometry for the tests to compare against. It shares no code with the program's.
import ./geometry { Point, point }

// Generated points lie on a small grid, so that lines often cross, touch, overlap or have no
// length.
pub type GridLine = Int where 0 <= it <= 12
pub data GridPoint { x: GridLine, y: GridLine }

pub fn GridPoint.point(self) -> Point { point(F64(@x), F64(@y)) }

pub fn distance_to_line(at: Point, from: Point, to: Point) -> F64 {
  (dx, dy) = (to.x - from.x, to.y - from.y)
  squared = dx * dx + dy * dy
  along = if squared == 0.0 { 0.0 } else { ((at.x - from.x) * dx + (at.y - from.y) * dy) / squared }
  t = along.clamp(0.0, 1.0)
  (at.x - from.x - t * dx).hypot(at.y - from.y - t * dy)
}

pub fn distance_to_chain(at: Point, points: [Point]) -> F64 {
  var least = F64.infinity()
  for i in 1..points.size {
    least = min(least, distance_to_line(at, points[i - 1], points[i]))
  }

  least
}

// This is 0 inside, where the angles that the edges take up add up to a whole turn or more.
pub fn distance_to_area(at: Point, outline: [Point]) -> F64 {
  closed = outline + outline[..1]
  var turned = 0.0
  for i in 1..closed.size {
    (a, b) = (closed[i - 1] - at, closed[i] - at)
    turned += a.cross(b).atan2(a.dot(b))
  }

  if turned.abs() > 3.0 { 0.0 } else { distance_to_chain(at, closed) }
}

// Chains that cross are 0 apart. Otherwise they're nearest at a corner of one of them.
pub fn distance_between_chains(a: [Point], b: [Point]) -> F64 {
  for i in 1..a.size {
    for j in 1..b.size {
      (one, other) = (a[i - 1..i + 1], b[j - 1..j + 1])
      if straddles(one, other) and straddles(other, one) { return 0.0 }
    }
  }

  (a.map(at => distance_to_chain(at, b)) + b.map(at => distance_to_chain(at, a))).min() else 0.0
}

fn straddles(ends: [Point], line: [Point]) -> Bool {
  step = line[1] - line[0]
  step.cross(ends[0] - line[0]) * step.cross(ends[1] - line[0]) < 0.0
}

// Cuts a line wherever it may cross an edge of the outlines, so that the middle of a part says
// which of them hold it. Returns each part's middle, and its fraction of the line.
pub fn cut_at_edges(from: Point, to: Point, outlines: [List<Point>]) -> List<(Point, F64)> {
  var cuts: List<F64> = [0.0, 1.0]
  for (a, b) in outlines.flat_map(outline => edges_of(outline)) {
    t = (a - from).cross(b - a) / (to - from).cross(b - a)
    if 0.0 < t < 1.0 { cuts.push(t) }
  }

  cuts.sort_by(t => t)
  List.filled_by(cuts.size - 1, i => {
    (from.mix(to, (cuts[i] + cuts[i + 1]) / 2.0), cuts[i + 1] - cuts[i])
  })
}

// Reads points that are written as in "0,0 10,5".
pub fn points(text: Str) -> List<Point> {
  text.words().map(word => {
    (x, some(y)) = word.cut(',') else panic("a point has a comma")
    point(x.to_float() else panic("x is a number"), y.to_float() else panic("y is a number"))
  })
}

// Returns the area that convex outlines cover together. It's cut into upright strips at each corner
// and crossing, so that what's covered down the middle of a strip speaks for all of it.
pub fn area_covered(outlines: [List<Point>]) -> F64 {
  edges = outlines.flat_map(outline => edges_of(outline))
  var cuts = edges.map(edge => edge.0.x)
  for (a, b) in edges {
    for (c, d) in edges {
      t = (c - a).cross(d - c) / (b - a).cross(d - c)
      if 0.0 < t < 1.0 { cuts.push(a.mix(b, t).x) }
    }
  }

  cuts.sort_by(x => x)
  var area = 0.0
  for i in 1..cuts.size {
    stretches = outlines.filter_map(outline => stretch_at((cuts[i - 1] + cuts[i]) / 2.0, outline))
    var reached = -F64.infinity()
    for (top, bottom) in stretches.sorted_by(stretch => stretch.0) {
      area += max(bottom - max(top, reached), 0.0) * (cuts[i] - cuts[i - 1])
      reached = max(reached, bottom)
    }
  }

  area
}

fn edges_of(outline: [Point]) -> List<(Point, Point)> {
  List.filled_by(outline.size, i => (outline[i], outline[(i + 1) % outline.size]))
}

// Returns the least and the greatest y of a convex outline at this x.
fn stretch_at(x: F64, outline: [Point]) -> (F64, F64)? {
  crossed = edges_of(outline).filter(((a, b)) => (a.x < x) != (b.x < x))
  ys = crossed.map(((a, b)) => a.mix(b, (x - a.x) / (b.x - a.x)).y)
  (try ys.min(), try ys.max())
}

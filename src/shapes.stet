// Chains and filled outlines. Both are measured as strokes, so cracks and losses share their code.
import ./bounds { Bounds, BoundsTree }
import ./geometry { Point, distance, point }
import ./segments { Segment }
import ./spans { Span }

// A reach, in millimeters, that allows for the rounding of floats and nothing else.
pub const touching = 1e-6

// A piece of a chain or an outline, which has no width, or a row of an outline's inside.
pub data Stroke {
  line: Segment,
  width: F64 = 0.0,
  leans: (F64, F64) = (0.0, 0.0),  // how far each end of a row moves along x, for each mm of y
  feature: Size = 0,               // which of its map's features it's from, only for a row
  cut_from: Segment? = none,       // the whole edge or row, if this is only a part
}

pub fn Stroke.whole_line(self) -> Segment { @cut_from else @line }

pub fn Stroke.area(self) -> F64 { @line.length() * @width }

// A row is cut straight across.
pub fn Stroke.part(self, span: Span) -> Stroke {
  left = if span.start == 0 { @leans.0 } else { 0.0 }
  right = if span.end == spans.ticks_per_line { @leans.1 } else { 0.0 }
  Stroke { ..self, line: @line.part(span), leans: (left, right), cut_from: @whole_line() }
}

pub type Shape {
  pub readonly edges: List<Segment>,
  pub readonly bounds: Bounds,
  pub readonly is_filled: Bool,
  tree: BoundsTree,
}
  claim not @edges.is_empty()

pub fn Shape.chain(points: [Point]) -> Shape { Shape.through(points, false) }
pub fn Shape.outline(points: [Point]) -> Shape { Shape.through(points + points[..1], true) }

fn Shape.through(points: [Point], is_filled: Bool) -> Shape {
  require points.size >= 2

  edges = List.filled_by(points.size - 1, i => Segment { from: points[i], to: points[i + 1] })
  boxes = edges.map(Bounds.of)
  Shape { edges, bounds: Bounds.around(boxes), is_filled, tree: BoundsTree(boxes) }
}

// Returns the parts of a line that are within `reach` of an edge. They may overlap.
pub fn Shape.near_edges(self, line: Segment, reach: F64) -> List<Span> {
  var found = List<Span>()
  @tree.search(
    bounds => bounds.may_reach_segment(line, reach),
    index => {
      if line.near(@edges[index], reach) is some(span) { found.push(span) }
    },
  )
  found
}

// The same, with the parts that are inside a filled shape.
pub fn Shape.near(self, line: Segment, reach: F64) -> List<Span> {
  found = @near_edges(line, reach)
  if not @is_filled { return found }

  // The line crosses no edge in a gap, so one point speaks for all of it.
  found + spans.gaps(found).filter(gap => @encloses(line.part(gap).middle()))
}

fn Shape.encloses(self, at: Point) -> Bool {
  @row_at(at.y).any(row => row.line.from.x <= at.x <= row.line.to.x)
}

data Crossing { x: F64, lean: F64, direction: Int }

// Returns the stretches of a level line that the outline winds around, from left to right.
fn Shape.row_at(self, y: F64) -> List<Stroke> {
  var crossings = List<Crossing>()
  @tree.search(
    bounds => bounds.low.y <= y < bounds.high.y,
    index => {
      Segment { from, to } = @edges[index]
      x = from.x + (to.x - from.x) * ((y - from.y) / (to.y - from.y))
      lean = (to.x - from.x) / (to.y - from.y)
      crossings.push(Crossing { x, lean, direction: if from.y < to.y { 1 } else { -1 } })
    },
  )
  crossings.sort_by(crossing => crossing.x)

  var rows = List<Stroke>(), winding = 0, start = 0
  for at, crossing in crossings {
    if winding == 0 { start = at }
    winding += crossing.direction
    if winding == 0 {
      line = Segment { from: point(crossings[start].x, y), to: point(crossing.x, y) }
      rows.push(Stroke { line, leans: (crossings[start].lean, crossing.lean) })
    }
  }

  rows
}

// A shape that's taller than this many rows gets wider ones, so a fine tolerance stays quick.
const max_even_rows = 4096.0

// Returns the edges, and for a filled shape, rows about `spacing` wide that cover its inside. No
// row spans a corner, so their area is exact unless the outline crosses itself.
pub fn Shape.strokes(self, spacing: F64, feature: Size) -> List<Stroke> {
  claim not result.is_empty()

  var strokes = @edges.map(line => Stroke { line })
  if not @is_filled { return strokes }

  widest = max(spacing, @bounds.extent().y / max_even_rows)
  levels = @edges.map(edge => edge.from.y).sorted_by(y => y)
  for i in 1..levels.size {
    height = levels[i] - levels[i - 1]
    count = (height / widest).ceil().to_int() else panic("a placed shape is finite")
    for row in 0..count {
      width = height / F64(count)
      for stretch in @row_at(levels[i - 1] + width * (F64(row) + 0.5)) {
        strokes.push(Stroke { ..stretch, width, feature })
      }
    }
  }

  strokes
}

// A chain has two ends, and an outline none.
pub fn Shape.ends(self) -> List<Point> {
  if @is_filled { [] } else { [@edges[0].from, @edges[@edges.size - 1].to] }
}

fn Shape.corners(self) -> List<Point> { @edges.map(edge => edge.to) + [@edges[0].from] }

// Returns how far a corner of either shape strays from the other's edges, where they lie. Beyond
// `reach`, which keeps the search short, it only goes by their bounds.
pub fn Shape.mismatch(self, other: Shape, reach: F64) -> F64 {
  of_bounds = max(
    (@bounds.low - other.bounds.low).max_abs_component(),
    (@bounds.high - other.bounds.high).max_abs_component(),
  )
  if of_bounds > reach { return of_bounds }
  max(@furthest_corner(other, reach), other.furthest_corner(self, reach))
}

// Returns how far a corner of this shape strays from the other's edges, or `reach` if that's less.
pub fn Shape.furthest_corner(self, other: Shape, reach: F64) -> F64 {
  @corners().map(at => other.distance_to(at, reach)).max() else panic("a shape has corners")
}

// Returns the index of each edge that's within `reach` of a point.
pub fn Shape.edges_near(self, at: Point, reach: F64) -> List<Size> {
  var found = List<Size>()
  @tree.search(
    bounds => bounds.may_reach(Bounds.at(at), reach),
    index => {
      if distance(at, @edges[index].closest_to(at)) <= reach { found.push(index) }
    },
  )
  found
}

// Returns the distance to the nearest edge, or `reach` if that's less.
pub fn Shape.distance_to(self, at: Point, reach: F64) -> F64 {
  var least = reach
  @tree.search(
    bounds => bounds.may_reach(Bounds.at(at), reach),
    index => least = min(least, distance(at, @edges[index].closest_to(at))),
  )
  least
}

// Whether this shape, once it's moved onto the other, has the same edges to within the tolerance.
pub fn Shape.is_like(self, other: Shape, tolerance: F64) -> Bool {
  @fits_on(other, tolerance) and other.fits_on(self, tolerance)
}

fn Shape.fits_on(self, other: Shape, tolerance: F64) -> Bool {
  shift = other.bounds.center() - @bounds.center()
  @edges.all(edge => {
    moved = Segment { from: edge.from + shift, to: edge.to + shift }
    spans.gaps(other.near_edges(moved, tolerance)).is_empty()
  })
}

// Several shapes, which can be searched together.
pub type Layer { pub readonly shapes: List<Shape>, tree: BoundsTree }

pub fn Layer.new(take shapes: List<Shape>) -> Layer {
  tree = BoundsTree(shapes.map(shape => shape.bounds))
  Layer { shapes, tree }
}

pub fn Layer.of_lines(lines: [Segment]) -> Layer {
  Layer(lines.map(line => Shape.chain([line.from, line.to])))
}

// Whether every two points of these shapes are closer together than `size`.
pub fn Layer.is_smaller_than(self, indexes: [Size], size: F64) -> Bool {
  bounds = Bounds.around(indexes.map(index => @shapes[index].bounds))
  if bounds.extent().max_abs_component() >= size { return false }
  corners = indexes.flat_map(index => @shapes[index].corners())
  corners.all(a => corners.all(b => distance(a, b) < size))
}

// The parts of a line that are near one shape of a layer.
pub data Contact { index: Size, spans: List<Span> }

pub spec fn are_in_order(contacts: [Contact]) -> Bool {
  every j, contact in contacts {
    every i in 0..j { contacts[i].index <= contact.index }
  }
}

// Returns a contact for each shape within `reach` of the line, in the layer's order.
pub fn Layer.contacts(self, line: Segment, reach: F64) -> List<Contact> {
  claim are_in_order(result)

  var found = List<Contact>()
  @tree.search(
    bounds => bounds.may_reach_segment(line, reach),
    index => {
      near = @shapes[index].near(line, reach)
      if not near.is_empty() { found.push(Contact { index, spans: near }) }
    },
  )
  found.sort_by(contact => contact.index)
  found
}

// Returns the other shapes that one shape's edges come within `reach` of.
pub fn Layer.reached_by(self, index: Size, reach: F64) -> List<Size> {
  shape = @shapes[index]
  var found = List<Size>()
  @tree.search(
    bounds => bounds.may_reach(shape.bounds, reach),
    other => {
      if other != index and shape.reaches(@shapes[other], reach) { found.push(other) }
    },
  )
  found
}

// Whether this shape's edges come within `reach` of the other.
pub fn Shape.reaches(self, other: Shape, reach: F64) -> Bool {
  var is_near = false
  @tree.search(
    bounds => bounds.may_reach(other.bounds, reach),
    index => is_near = is_near or not other.near(@edges[index], reach).is_empty(),
  )
  is_near
}

pub fn Layer.near(self, line: Segment, reach: F64) -> List<Span> {
  @contacts(line, reach).flat_map(contact => contact.spans)
}

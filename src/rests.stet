// A looser fit bends to a wrong mark, which then looks right. So each mark is left out in turn and
// the rest are fitted, and those fits say how far off the whole fit may be.
import ./alignment { SharedMark }
import ./bounds { Bounds }
import ./fits { Fit }
import ./geometry { Point, Transform, distance, point }
import ./least_squares { System, dot }

// The fit of all the marks but one. It starts from where the whole fit aligns them, so it doesn't
// depend on the second map's coordinates.
pub type Rest { transform: Transform, system: System, mark_count: Size }

// Returns a fit for each mark that's left out, or none if any of them isn't settled.
pub fn fit_all(marks: [SharedMark], whole: Transform, fit: Fit) -> List<Rest>? {
  aligned = marks.map(mark => SharedMark { ..mark, drawn: whole.apply(mark.drawn) })
  var all = List<Rest>()
  for left_out in 0..marks.size {
    others = aligned[..left_out] + aligned[left_out + 1..]
    transform = fit.closest(others)
    system = fit.system(transform, others)
    if not system.is_settled() { return none }
    all.push(Rest { transform, system, mark_count: others.size })
  }

  all
}

fn Rest.shift(self, place: Point) -> F64 { distance(@transform.apply(place), place) }

// Returns how far the place could move, if the marks moved by 1 mm as a root mean square.
fn Rest.gain(self, place: Point) -> F64 {
  terms = fits.motion(@transform, place)
  (x, y) = (@system.response(terms.0), @system.response(terms.1))

  // The place can move within an ellipse, and this is the square of its longer radius.
  squared = (dot(x, x) + dot(y, y)) / 2.0 + ((dot(x, x) - dot(y, y)) / 2.0).hypot(dot(x, y))
  (F64(@mark_count) * squared).sqrt()
}

// An error of this many millimeters reaches from any place on a map to any other. Unlike the
// infinity that it stands for at a horizon, it's safe to use as a distance.
const boundless = 1e7

// Returns the largest shift + slip × gain, over every rest and every place between the points.
// That's along their line if there are two, and otherwise within their bounds.
pub fn largest_error(rests: [Rest], points: [Point], slip: F64) -> F64 {
  whole = Cell.between(points)
  var open = List.filled_by(rests.size, index => (index, whole)), largest = 0.0
  while not open.is_empty() {
    ranges = open.map(((index, cell)) => rests[index].largest_in(cell, slip))
    for range in ranges { largest = max(largest, range.at_least) }
    if largest >= boundless { return boundless }

    // Only a cell that may hide more than rounding does is worth a closer look.
    var halves = List<(Int, Cell)>()
    for at, (index, cell) in open {
      if ranges[at].at_most > largest * (1.0 + 1e-9) + 1e-7 {
        halves += cell.halves().map(half => (index, half))
      }
    }

    open = halves
  }

  largest
}

data Range { at_least: F64, at_most: F64 }

// A stretch's error is convex, so it's largest at a corner. A perspective's can bulge between them.
fn Rest.largest_in(self, cell: Cell, slip: F64) -> Range {
  corners = cell.corners()
  var at_least = 0.0
  for corner in corners {
    error = @shift(corner) + slip * @gain(corner)
    if @transform.weight(corner) <= 0.0 or not error.is_finite() {
      return Range { at_least: boundless, at_most: boundless }
    }

    at_least = max(at_least, error)
  }

  Range { at_least, at_most: at_least + @shift_bulge(corners) + slip * @gain_bulge(corners) }
}

// Where a place goes is an average of where the corners go. Its shift differs from the same average
// of theirs by the covariance of place and weight, over the weight. A covariance is at most a
// quarter of the product of two ranges, so a bulge shrinks with the square of the cell's size.
fn Rest.shift_bulge(self, corners: [Point]) -> F64 {
  weights = corners.map(corner => @transform.weight(corner)).sorted_by(weight => weight)
  diameter(corners) * (weights[weights.size - 1] - weights[0]) / weights[0] / 4.0
}

// Likewise, only the tilt's terms in a place's motion aren't that average of the corners'. They
// differ by the covariance of its aligned place and its foreshortened step.
fn Rest.gain_bulge(self, corners: [Point]) -> F64 {
  responses = corners.map(corner => {
    step = @transform.foreshortened(corner)
    response = @system.response([0.0, 0.0, 0.0, 0.0, 0.0, 0.0, step.x, step.y])
    point(response[6], response[7])
  })

  aligned = corners.map(corner => @transform.apply(corner))
  F64(@mark_count).sqrt() * diameter(aligned) * diameter(responses) / 4.0
}

fn diameter(points: [Point]) -> F64 {
  var most = 0.0
  for at, one in points {
    for other in points[..at] { most = max(most, distance(one, other)) }
  }

  most
}

// A rectangle, or a line if it has no side.
data Cell { start: Point, along: Point, side: Point? }

fn Cell.between(points: [Point]) -> Cell {
  if points is [from, to] { return Cell { start: from, along: to - from, side: none } }
  bounds = Bounds.around(points.map(at => Bounds { low: at, high: at }))
  size = bounds.extent()
  Cell { start: bounds.low, along: point(size.x, 0.0), side: point(0.0, size.y) }
}

fn Cell.corners(self) -> List<Point> {
  end = @start + @along
  if @side is some(side) { [@start, end, end + side, @start + side] } else { [@start, end] }
}

fn Cell.halves(self) -> List<Cell> {
  if @side is some(side) and side.length() > @along.length() {
    return Cell { ..self, along: side, side: @along }.halves()
  }

  along = @along / 2.0
  [Cell { ..self, along }, Cell { ..self, start: @start + along, along }]
}

// A looser fit bends to a wrong mark, which then looks right. So each mark is left out in turn and
// the rest are fitted, and those fits say how far off the whole fit may be.
import math { pi }
import ./bounds { Bounds }
import ./fits { Fit }
import ./geometry { Point, Transform, distance, point }
import ./least_squares { System, Terms, dot }
import ./marks { SharedMark }

// The fit of all the marks but one. It starts from where the whole fit aligns them, so it doesn't
// depend on the second map's coordinates.
pub type Rest {
  transform: Transform,
  system: System,
  marks: List<Point>,
  tilt_radius: F64 = 0.0,  // the longest tilt response of any of its marks
}

// Returns a fit for each mark that's left out, or none if any of them isn't settled.
pub fn fit_all(marks: [SharedMark], whole: Transform, fit: Fit) -> List<Rest>? {
  aligned = marks.map(mark => SharedMark { ..mark, drawn: whole.apply(mark.drawn) })
  var all = List<Rest>()
  for left_out in 0..marks.size {
    others = aligned[..left_out] + aligned[left_out + 1..]
    transform = fit.closest(others)
    system = fit.system(transform, others)
    if not system.is_settled() { return none }
    var rest = Rest { transform, system, marks: others.map(mark => mark.drawn) }
    rest.tilt_radius = rest.longest_tilt_response(rest.marks)
    all.push(rest)
  }

  all
}

fn Rest.shift(self, place: Point) -> F64 { distance(@transform.apply(place), place) }

// Returns how a place's x and y follow the marks.
fn Rest.responses(self, place: Point) -> (Terms, Terms) {
  terms = fits.motion(@transform, place)
  (@system.response(terms.0), @system.response(terms.1))
}

// Returns how far the place could move, if the marks moved by 1 mm as a root mean square.
fn Rest.gain(self, place: Point) -> F64 {
  (x, y) = @responses(place)

  // The place can move within an ellipse, and this is the square of its longer radius.
  squared = (dot(x, x) + dot(y, y)) / 2.0 + ((dot(x, x) - dot(y, y)) / 2.0).hypot(dot(x, y))
  (F64(@marks.size) * squared).sqrt()
}

const direction_count = 32
const direction_step = pi / F64(direction_count)

const directions: List<Point> = List.filled_by(direction_count, at => {
  point((F64(at) * direction_step).cos(), (F64(at) * direction_step).sin())
})

// The same if no mark moved by more than 1 mm. That's all that a drawing within the tolerance can
// do, and it's usually about a tenth less.
fn Rest.strict_gain(self, place: Point) -> F64 {
  (x, y) = @responses(place)
  var reaches = [0.0; direction_count]
  for mark in @marks {
    (across, down) = @responses(mark)
    pulls = (point(dot(x, across), dot(y, across)), point(dot(x, down), dot(y, down)))
    for at, way in directions {
      reaches[at] += point(way.dot(pulls.0), way.dot(pulls.1)).length()
    }
  }

  // The farthest direction is within half a step of one of those.
  (reaches.max() else panic("there are directions")) / (direction_step / 2.0).cos()
}

// A gain is to first order. In full, each mark's slip is scaled by its weight over the place's, and
// the slips change those weights by tilting the fit. Returns the most that this adds to a slip, as
// a fraction of it, for a place within the corners.
fn Rest.feedback(self, corners: [Point], slip: F64) -> F64 {
  first = slip * F64(@marks.size).sqrt() * (@tilt_radius + @longest_tilt_response(corners))

  // What's added tilts the fit in turn, and past a third, that can run away.
  if first <= 1.0 / 3.0 { first / (1.0 - 2.0 * first) } else { F64.infinity() }
}

fn Rest.longest_tilt_response(self, places: [Point]) -> F64 {
  places.map(place => @tilt_response(place).length()).max() else panic("there are places")
}

// Returns how a place's weight follows the marks, as a fraction of that weight.
fn Rest.tilt_response(self, place: Point) -> Point {
  step = @transform.foreshortened(place)
  response = @system.response([0.0, 0.0, 0.0, 0.0, 0.0, 0.0, step.x, step.y])
  point(response[6], response[7])
}

// An error of this many millimeters reaches from any place on a map to any other. Unlike the
// infinity that it stands for at a horizon, it's safe to use as a distance.
const boundless = 1e7

// To first order, a place's error is its shift + slip × gain. In full, it's how far off it can be
// if none of the rest's marks is off by more than the slip. That's usually less.
pub type Order = first | full

// Returns the largest error over every rest and every place between the points, or `floor` if
// that's more. The places are along the points' line if there are two, and else in their bounds.
pub fn largest_error(
  rests: [Rest],
  points: [Point],
  slip: F64,
  order: Order = :first,
  floor: F64 = 0.0,
) -> F64 {
  whole = Cell.between(points)
  var open = List.filled_by(rests.size, index => (index, whole)), largest = floor
  while not open.is_empty() {
    ranges = open.map(((index, cell)) => rests[index].largest_in(cell, slip, order, floor))
    for range in ranges { largest = max(largest, range.at_least) }
    if largest >= boundless { return boundless }

    // Only a cell that may hide more than rounding does is worth a closer look.
    var halves = List<(Int, Cell)>()
    for at, (index, cell) in open {
      if ranges[at].at_most > largest * (1.0 + 1e-9) + 1e-7 {
        halves += cell.halves().map(half => (index, half))
      }
    }

    open = halves
  }

  largest
}

data Range { at_least: F64, at_most: F64 }

// A stretch's error is convex, so it's largest at a corner. A perspective's can bulge between them.
// The range may be too high, so long as its `at_least` stays within the floor.
fn Rest.largest_in(self, cell: Cell, slip: F64, order: Order, floor: F64) -> Range {
  corners = cell.corners()
  added = if order is :full { slip * @feedback(corners, slip) } else { 0.0 }
  var at_least = 0.0
  for corner in corners {
    gain = @gain(corner)
    var error = @shift(corner) + (slip + added) * gain

    // The strict gain visits every mark, so it's only used where it can matter.
    if order is :full and error > floor { error -= slip * (gain - @strict_gain(corner)) }
    if @transform.weight(corner) <= 0.0 or not error.is_finite() {
      return Range { at_least: boundless, at_most: boundless }
    }

    at_least = max(at_least, error)
  }

  bulge = @shift_bulge(corners) + (slip + added) * @gain_bulge(corners)
  Range { at_least, at_most: at_least + bulge }
}

// Where a place goes is an average of where the corners go. Its shift differs from the same average
// of theirs by the covariance of place and weight, over the weight. A covariance is at most a
// quarter of the product of two ranges, so a bulge shrinks with the square of the cell's size.
fn Rest.shift_bulge(self, corners: [Point]) -> F64 {
  weights = corners.map(corner => @transform.weight(corner)).sorted_by(weight => weight)
  diameter(corners) * (weights[weights.size - 1] - weights[0]) / weights[0] / 4.0
}

// Likewise, only the tilt's terms in a place's motion aren't that average of the corners'. They
// differ by the covariance of its aligned place and its foreshortened step.
fn Rest.gain_bulge(self, corners: [Point]) -> F64 {
  responses = corners.map(corner => @tilt_response(corner))
  aligned = corners.map(corner => @transform.apply(corner))
  F64(@marks.size).sqrt() * diameter(aligned) * diameter(responses) / 4.0
}

fn diameter(points: [Point]) -> F64 {
  var most = 0.0
  for at, one in points {
    for other in points[..at] { most = max(most, distance(one, other)) }
  }

  most
}

// A rectangle, or a line if it has no side.
data Cell { start: Point, along: Point, side: Point? }

fn Cell.between(points: [Point]) -> Cell {
  if points is [from, to] { return Cell { start: from, along: to - from, side: none } }
  bounds = Bounds.around(points.map(Bounds.at))
  size = bounds.extent()
  Cell { start: bounds.low, along: point(size.x, 0.0), side: point(0.0, size.y) }
}

fn Cell.corners(self) -> List<Point> {
  end = @start + @along
  if @side is some(side) { [@start, end, end + side, @start + side] } else { [@start, end] }
}

fn Cell.halves(self) -> List<Cell> {
  if @side is some(side) and side.length() > @along.length() {
    return Cell { ..self, along: side, side: @along }.halves()
  }

  along = @along / 2.0
  [Cell { ..self, along }, Cell { ..self, start: @start + along, along }]
}

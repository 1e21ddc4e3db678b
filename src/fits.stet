// The ways that the second map may be fitted to the first, and the search for a looser fit.
import ./geometry { Point, Transform, centroid, point }
import ./least_squares { Equation, System, Terms }
import ./marks { SharedMark }

// Each is looser than the one before. It needs one more mark than it could match exactly.
pub table Fit | unknowns: Size | least_marks: Size {
  plain       | 4              | 3
  stretch     | 6              | 4
  perspective | 8              | 5
}

// Returns the mapping with the least sum of squared misfits, or one of them if there are many.
pub fn Fit.closest(self, marks: [SharedMark]) -> Transform {
  require self is not :plain

  stretched = Fit.stretch.estimate(marks)
  if self is :stretch { return stretched }

  // A tilt has no formula. The estimate is near it if the marks agree, but can be wild if not.
  tilted = [stretched, @estimate(marks)].map(start => refined(start, marks))
  tilted.min_by(each => squared_misfit(each, marks)) else panic("there are two")
}

// Solves the equations that are linear, once each misfit is multiplied by its mark's weight. With
// no tilt, every weight is 1, and so this is the closest fit.
fn Fit.estimate(self, marks: [SharedMark]) -> Transform {
  from = centroid(marks.map(mark => mark.drawn))
  center = centroid(marks.map(mark => mark.on_canvas))
  equations = marks.flat_map(mark => {
    offset = mark.on_canvas - center
    equations_for(terms_of(mark.drawn - from, offset), offset)
  })

  flat = Transform { from, to: center, x_step: point(0.0, 0.0), y_step: point(0.0, 0.0) }
  found = changed(flat, System(equations, @unknowns).solution(), 1.0)

  // The tilt's terms were measured from the center, and a transform's are from its `to`.
  slip = found.to - center
  Transform {
    ..found,
    x_step: found.x_step - slip * found.tilt.x,
    y_step: found.y_step - slip * found.tilt.y,
  }
}

// Marks that agree take a few steps. Those that are far apart can lead on without end.
const max_steps = 100
const max_halvings = 12
const settled_step = 1e-10  // A step that moves the marks by fewer millimeters isn't taken.

// Takes Gauss-Newton steps, for as long as they bring the marks closer.
fn refined(start: Transform, marks: [SharedMark]) -> Transform {
  var best = start
  for _ in 0..max_steps { best = improved(best, marks) else break }
  best
}

fn improved(transform: Transform, marks: [SharedMark]) -> Transform? {
  system = Fit.perspective.system(transform, marks)
  if system.improvement() <= settled_step * settled_step { return none }

  // Rounding hides what the last steps gain, but without them the start would show in the report.
  to_beat = squared_misfit(transform, marks) * (1.0 + 1e-9)
  for halvings in 0..max_halvings {
    tilted = changed(transform, system.solution(), F64(0.5).powi(halvings))

    // The closest stretch for the new tilt is exact, which keeps a long step on course.
    next = changed(tilted, Fit.stretch.system(tilted, marks).solution(), 1.0)
    if squared_misfit(next, marks) < to_beat { return next }
  }

  none
}

// This is infinite if a mark is on the horizon.
fn squared_misfit(transform: Transform, marks: [SharedMark]) -> F64 {
  sum = marks.sum(mark => (transform.apply(mark.drawn) - mark.on_canvas).length_squared())
  if sum.is_nan() { F64.infinity() } else { sum }
}

// Returns the equations for a change to the transform that would undo the misfits, to first order.
pub fn Fit.system(self, transform: Transform, marks: [SharedMark]) -> System {
  equations = marks.flat_map(mark => {
    equations_for(motion(transform, mark.drawn), mark.on_canvas - transform.apply(mark.drawn))
  })

  System(equations, @unknowns)
}

// Returns how a point's aligned x and y move with each of the transform's unknowns.
pub fn motion(transform: Transform, at: Point) -> (Terms, Terms) {
  terms_of(transform.foreshortened(at), transform.apply(at) - transform.to)
}

// The unknowns are the x and y of `to`, `x_step`, `y_step` and `tilt`. A stretch has the first six.
fn terms_of(step: Point, offset: Point) -> (Terms, Terms) {
  (
    [1.0, 0.0, step.x, 0.0, step.y, 0.0, -offset.x * step.x, -offset.x * step.y],
    [0.0, 1.0, 0.0, step.x, 0.0, step.y, -offset.y * step.x, -offset.y * step.y],
  )
}

fn equations_for(terms: (Terms, Terms), value: Point) -> List<Equation> {
  [Equation { terms: terms.0, value: value.x }, Equation { terms: terms.1, value: value.y }]
}

fn changed(transform: Transform, change: Terms, times: F64) -> Transform {
  Transform {
    ..transform,
    to: transform.to + point(change[0], change[1]) * times,
    x_step: transform.x_step + point(change[2], change[3]) * times,
    y_step: transform.y_step + point(change[4], change[5]) * times,
    tilt: transform.tilt + point(change[6], change[7]) * times,
  }
}

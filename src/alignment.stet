// Finds where the second map lies on the canvas, from the reference marks that both maps have.
import ./fits { Fit }
import ./geometry { Point, Transform, centroid, distance, mirrored_if, point }
import ./marks { SharedMark }
import ./rests { Rest }

pub data Alignment {
  fit: Fit,
  transform: Transform,
  worst_mark: Text,
  worst_misfit: F64,
  typical_misfit: F64,     // the root mean square
  rests: List<Rest> = [],  // for a looser fit
}

pub type AlignmentError =
  | too_few_marks(Fit)
  | marks_in_line
  | marks_disagree(Alignment)
  | poorly_spread

// Returns the least-squares fit, mirrored or not. If the two drawings of every mark are within the
// tolerance, so is the typical misfit of this fit, and so such marks never disagree.
pub fn align(marks: [SharedMark], tolerance: F64, fit: Fit = :plain) -> Alignment {
  claim if succeeds { result.typical_misfit <= tolerance and result.fit == fit }

  if marks.size < fit.least_marks { fail AlignmentError.too_few_marks(fit) }
  if fit is not :plain { return align_loosely(marks, tolerance, fit) }
  plain = fit_plainly(marks, false) else fail AlignmentError.marks_in_line
  mirrored = fit_plainly(marks, true) else fail AlignmentError.marks_in_line

  // Marks in a line fit both ways, and a wrong guess would make all of the damage look new.
  match (plain.typical_misfit <= tolerance, mirrored.typical_misfit <= tolerance) {
    (true, true) => fail AlignmentError.marks_in_line
    (true, false) => plain
    (false, true) => mirrored
    (false, false) => fail AlignmentError.marks_disagree(
      if mirrored.typical_misfit < plain.typical_misfit { mirrored } else { plain }
    )
  }
}

fn align_loosely(marks: [SharedMark], tolerance: F64, fit: Fit) -> Alignment {
  claim if succeeds { result.typical_misfit <= tolerance and result.fit == fit }

  var found = Alignment(marks, fit, fit.closest(marks))
  if not (found.typical_misfit <= tolerance) { fail AlignmentError.marks_disagree(found) }

  // If the marks can't settle a fit, then nor can any rest of them.
  found.rests = rests.fit_all(marks, found.transform, fit) else fail AlignmentError.poorly_spread
  found
}

// Returns none if the second map has all of the marks in one place.
fn fit_plainly(marks: [SharedMark], is_mirrored: Bool) -> Alignment? {
  claim if result is some(found) { found.fit is :plain }

  from = centroid(marks.map(mark => mark.drawn))
  to = centroid(marks.map(mark => mark.on_canvas))
  var sum = point(0.0, 0.0), spread = 0.0
  for mark in marks {
    source = mirrored_if(is_mirrored, mark.drawn - from)
    target = mark.on_canvas - to
    sum += point(source.dot(target), source.cross(target))
    spread += source.length_squared()
  }

  turn = sum / spread
  if not turn.is_finite() { return none }
  Alignment(marks, :plain, Transform.similarity(from, to, turn, is_mirrored))
}

fn Alignment.new(marks: [SharedMark], fit: Fit, transform: Transform) -> Alignment {
  claim result.fit == fit

  misfits = marks.map(mark => distance(transform.apply(mark.drawn), mark.on_canvas))
  worst = misfits.find_max_by(misfit => misfit) else panic("there are marks")
  Alignment {
    fit,
    transform,
    worst_mark: marks[worst].name,
    worst_misfit: misfits[worst],
    typical_misfit: root_mean_square(misfits),
  }
}

// Estimates how far the alignment may be off, anywhere within these corners. An error in the scale
// or the rotation grows with the distance from the marks, so marks that huddle together give more.
pub fn Alignment.allowance(self, marks: [SharedMark], corners: [Point]) -> F64 {
  if @fit is not :plain { return rests.largest_error(@rests, corners, 0.0) }
  @worst_misfit * max(1.0, @leverage(marks.map(mark => mark.on_canvas), corners))
}

// Returns how far apart the two maps may put one place within these corners, if it and every mark
// are drawn within the tolerance. Errors in the marks that agree leave no misfit, so this takes
// the worst that they could do to a least-squares fit. A looser fit's allows for one wrong mark.
pub fn Alignment.margin(self, marks: [SharedMark], corners: [Point], tolerance: F64) -> F64 {
  if @fit is not :plain {
    return tolerance + rests.largest_error(@rests, corners, tolerance)
  }

  aligned = marks.map(mark => @transform.apply(mark.drawn))
  tolerance + max(tolerance, @worst_misfit) * @leverage(aligned, corners).hypot(1.0)
}

// A perspective's margin is only to first order, so marks that conspire can sometimes beat it.
// Returns one that they can't within these corners, or the given one if that will do.
pub fn Alignment.widened(self, margin: F64, corners: [Point], tolerance: F64) -> F64 {
  if @fit is not :perspective { return margin }
  covered = margin - tolerance
  error = rests.largest_error(@rests, corners, tolerance, :full, floor: covered)
  if error > covered { tolerance + error } else { margin }
}

// Returns how many times further from the marks' center the farthest corner is than a typical mark.
fn Alignment.leverage(self, marks: [Point], corners: [Point]) -> F64 {
  center = @transform.to
  spread = root_mean_square(marks.map(mark => distance(mark, center)))
  farthest = corners.map(corner => distance(corner, center)).max() else panic("there are corners")
  farthest / spread
}

fn root_mean_square(values: [F64]) -> F64 {
  (values.sum(value => value * value) / F64(values.size)).sqrt()
}

import random { Rng }
import ./model
import ./photographs { View, corners, direction, marks_drawn, on_portrait, spread_out }
import ./sketch { corner_marks, eight_marks }

fn rests_of(marks: [SharedMark], fit: Fit) -> List<Rest>? {
  fit_all(marks, fit.closest(marks), fit)
}

fn exactly(places: Str) -> List<SharedMark> {
  marks_drawn(model.points(places), model.points(places))
}

test "three corners of a stretch give the fourth a gain of 3" {
  rests = rests_of(exactly(corner_marks), :stretch) else panic("they're spread")
  expect largest_error(rests, corners, 0.0) < 1e-9
  expect largest_error(rests, corners, 0.5).is_near(1.5, 1e-9)
}

test "a fit isn't settled if it rests on one mark" {
  expect rests_of(exactly("0,0 300,0 600,0 0,800"), :stretch) is none
  expect rests_of(exactly("0,0 600,0 600,800 0,800 300,400"), :perspective) is none
}

fn misdrawn_marks(edit rng: Rng, view: View) -> List<SharedMark> {
  places = spread_out(edit rng, 2 + rng.below(3))
  marks_drawn(places, places.map(at => view.draw(at + direction(edit rng) * 2.0 * rng.float())))
}

// Works out a shift and a gain as they're defined. It fits the rest in the second map's own
// coordinates, and then again with each aligned mark moved a little along each axis.
fn shift_and_gain(drawn: Point, whole: Transform, rest: [SharedMark], fit: Fit) -> (F64, F64) {
  fitted = fit.closest(rest)
  var moves = List<Point>()
  for moved in 0..rest.size {
    for nudge in [point(1e-3, 0.0), point(0.0, 1e-3)] {
      var marks = rest.map(mark => SharedMark { ..mark, on_canvas: fitted.apply(mark.drawn) })
      marks[moved].on_canvas += nudge
      moves.push((fit.closest(marks).apply(drawn) - fitted.apply(drawn)) / 1e-3)
    }
  }

  reaches = List.filled_by(360, halves => {
    angle = (F64(halves) / 2.0).to_radians()
    (F64(rest.size) * moves.sum(move => move.dot(point(angle.cos(), angle.sin())).powi(2))).sqrt()
  })

  (distance(fitted.apply(drawn), whole.apply(drawn)), reaches.max() else panic("there are 360"))
}

test "shifts and gains agree with fitting the marks again" (seed: u32) {
  var rng = random.new(seed)
  fit = each(Fit.stretch, Fit.perspective)
  view = View.any(edit rng, fit)
  marks = misdrawn_marks(edit rng, view)
  (whole, drawn) = (fit.closest(marks), view.draw(on_portrait(edit rng)))
  wrong = rng.below(marks.size)
  rest = (rests_of(marks, fit) else panic("they're spread"))[wrong]
  (shift, gain) = shift_and_gain(drawn, whole, marks[..wrong] + marks[wrong + 1..], fit)
  if gain > 20.0 { return }  // Such marks are refused, and a nudge isn't small for them.
  expect rest.shift(whole.apply(drawn)).is_near(shift, 1e-4)
  expect rest.gain(whole.apply(drawn)).is_near(gain, 1e-3 * gain)
}

fn sampled(rest: Rest, places: [Point], slip: F64) -> F64 {
  places.map(at => rest.shift(at) + slip * rest.gain(at)).max() else panic("there are places")
}

// Each rest is tried alone, since its largest error is then often between the corners.
test "the largest error is the largest anywhere in a rectangle, or along a line" (seed: u32) {
  var rng = random.new(seed)
  marks = misdrawn_marks(edit rng, View.any(edit rng, :perspective))
  rest = (rests_of(marks, :perspective) else panic("they're spread"))[rng.below(marks.size)]
  (a, b) = (on_portrait(edit rng), on_portrait(edit rng))
  slip = each(0.0, 0.5)
  grid = List.filled_by(21 * 21, n => a + (b - a) * point(F64(n % 21), F64(n / 21)) / 20.0)
  line = List.filled_by(21, n => a.mix(b, F64(n) / 20.0))
  cases: List<(List<Point>, List<Point>)> = [([a, b, a], grid), ([a, b], line)]
  for (points, places) in cases {
    found = largest_error([rest], points, slip)
    most = sampled(rest, places, slip)
    expect most - 1e-6 <= found or found == boundless
    if most <= 10.0 { expect found <= most * 1.01 + 1e-6 }
  }
}

test "the error has no bound past a rest's horizon" {
  var marks = exactly(eight_marks)
  marks[0].drawn.x += 1.0
  rests = rests_of(marks, :perspective) else panic("they're spread")
  horizon =
    rests[0].transform.from - rests[0].transform.tilt / rests[0].transform.tilt.length_squared()
  expect largest_error(rests[..1], [horizon * 2.0, horizon * 3.0], 0.0) == boundless
}

// The true view differs from the rest's fit, since each of its marks is drawn off by the slip.
test "a rest's error in full covers where a place really is" (seed: u32) {
  var rng = random.new(seed)
  places = spread_out(edit rng, 1 + rng.below(3))
  slip = 5.0 * rng.float()
  marks = marks_drawn(places, places.map(at => at + direction(edit rng) * slip))
  rests = rests_of(marks, :perspective) else panic("they're spread")
  truly = on_portrait(edit rng) * 2.0 - point(300.0, 400.0)
  aligned = Fit.perspective.closest(marks).apply(truly)
  for rest in rests {
    expect distance(aligned, truly) <= largest_error([rest], [aligned, aligned], slip, :full)
    expect rest.strict_gain(aligned) <= rest.gain(aligned) * 1.002
  }
}

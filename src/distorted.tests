// Tries the rules for looser fits on random paintings, whose second map is stretched or tilted.
import random { Rng }
import ./comparison { compare }
import ./fits { Fit }
import ./geometry { Point, point }
import ./loan { Loan, Request }
import ./map_file { Crack, Loss, MapFile, Mark }
import ./margins { Margins }
import ./outcomes { report_of, verdicts_of }
import ./photographs { View, corners, direction, marks_drawn, spread_out }
import ./random_maps { damaged, first_map, in_frame, leave_some_unexamined, with_eight_marks }
import ./segments { Segment }
import ./sketch { as_positions, eight_marks, portrait, positions }

const slip = 0.499  // The tolerance is 0.5.

// Draws every mark off by nearly the tolerance, in the direction that does the most to push a place
// one way. The wrong mark is then moved by up to a meter, though mostly by little enough to pass.
fn conspiring(edit rng: Rng, marks: [Point], fit: Fit, place: Point, way: Point) -> List<Point> {
  var drawn = List.filled_by(marks.size, moved => {
    pull = [point(1e-3, 0.0), point(0.0, 1e-3)].map(nudge => {
      var nudged = copy marks
      nudged[moved] += nudge
      (fit.closest(marks_drawn(marks, nudged)).apply(place) - place).dot(way)
    })

    marks[moved] + point(pull[0], pull[1]).normalize_or_zero() * slip
  })

  wrong = rng.below(marks.size)
  further = if rng.chance(0.5) { drawn[wrong] - marks[wrong] } else { direction(edit rng) }
  drawn[wrong] += further * F64(1000).pow(rng.float().powi(4))
  drawn
}

// Aligns two maps that have the same crack and loss at a corner, on the canvas or off it. If it's
// hidden, a label covers just that damage on the first map. Returns none if the marks are refused.
fn with_wrong_mark(edit rng: Rng, fit: Fit, is_hidden: Bool) -> Loan? {
  marks = if fit is :stretch and rng.chance(0.3) {
    copy corners[..]
  } else {
    spread_out(edit rng, 1 + rng.below(4))
  }

  place = corners[rng.below(4)] + direction(edit rng) * 60.0 * rng.float().powi(3)
  way = direction(edit rng)
  outline = [place, place - way * 9.0, place - way * 9.0 + way.perpendicular() * 5.0]
  var before = MapFile { ..portrait([]), marks: sketch.marks_at(as_positions(marks)) }
  var after = with_damage(before, outline.map(at => at + way * slip))
  after.marks = sketch.marks_at(as_positions(conspiring(edit rng, marks, fit, place, way)))
  before.examined = [positions("-99,-99 699,-99 699,899 -99,899")]
  if is_hidden {
    before.not_examined = [as_positions(outline)]
  } else {
    before = with_damage(before, outline)
  }

  view = View.any(edit rng, fit)
  Loan(before, in_frame(after, at => view.draw(at)), Request { fit }) catch e {
    expect e is :unaligned(:marks_disagree(_) | :poorly_spread)
    return none
  }
}

fn with_damage(map: MapFile, outline: [Point]) -> MapFile {
  MapFile {
    ..map,
    cracks: [Crack { id: "c1", points: as_positions(outline) }],
    losses: [Loss { id: "l1", outline: as_positions(outline) }],
  }
}

test "one wrong mark never makes an unchanged painting show growth" (seed: u32) {
  var rng = random.new(seed)
  loan = with_wrong_mark(edit rng, each(Fit.stretch, Fit.perspective), false) else return
  expect compare(loan).findings.all(finding => finding.changes.growth.is_empty())
}

test "one wrong mark never makes unexamined damage new" (seed: u32) {
  var rng = random.new(seed)
  loan = with_wrong_mark(edit rng, each(Fit.stretch, Fit.perspective), true) else return
  expect verdicts_of(loan) == "unknown, unknown"
}

fn lines_of(before: MapFile, after: MapFile, request: Request) -> List<Text> {
  report_of(Loan(before, after, request)).lines().map(line => Text(line))
}

fn expect_same_when_distorted(seed: u32, request: Request) {
  var rng = random.new(seed)
  before = with_eight_marks(edit rng, first_map(edit rng))
  var after = MapFile { ..damaged(edit rng, before), canvas: none }
  leave_some_unexamined(edit rng, edit after)
  for edit mark in after.marks { mark.at = (mark.at.0 + rng.float() - 0.5, mark.at.1) }
  expect_same_in(View.any(edit rng, request.fit), before, after, request)
}

fn expect_same_in(view: View, before: MapFile, after: MapFile, request: Request) {
  [square, distorted] = [after, in_frame(after, at => view.draw(at))].map(map => {
    lines_of(before, map, request).filter(line => not line.starts_with("Scale:"))
  }) else panic("there are two")

  expect square == distorted
}

test "stretching or tilting the second map changes nothing but the Scale line" (seed: u32) {
  expect_same_when_distorted(seed, Request { fit: each(Fit.stretch, Fit.perspective) })
}

test "stretching doesn't move a place, though several points are equally near its patch's middle" {
  expect_same_when_distorted(2351554772, Request { fit: :stretch })
}

test "stretching or tilting doesn't move the place of a loss that has grown evenly" (seed: u32) {
  var rng = random.new(seed)
  request = Request { fit: each(Fit.stretch, Fit.perspective) }
  before = portrait(["l1: 100,100 120,100 120,120 100,120"], eight_marks)
  after = portrait(["m1: 95,95 125,95 125,125 95,125"], eight_marks)
  expect_same_in(View.any(edit rng, request.fit), before, after, request)
}

test "tilting doesn't change a printed tolerance that's very nearly rounded the other way" {
  expect_same_when_distorted(3037134007, Request { fit: :perspective })
}

test "a mark that's left out might as well be on neither map, but the report names it" (seed: u32) {
  var rng = random.new(seed)
  fit = each(Fit.all)
  var before = with_eight_marks(edit rng, first_map(edit rng))
  var after = damaged(edit rng, before)
  wrong = 4 + rng.below(4)
  name = Text(before.marks[wrong].name)
  after.marks[wrong].at = (1e6 * rng.float(), 0.0)
  after.marks.push(Mark { name: "Z", at: (0.0, 0.0) })
  var asked = lines_of(before, after, Request { fit, without: [name] })
  expect asked.remove(4) == "Marks left out on request: {name}."
  expect asked[4].starts_with(if fit is :plain { "Scale:" } else { "Fit: {fit.name}," })
  _ = before.marks.remove(wrong)
  _ = after.marks.remove(wrong)
  expect asked == lines_of(before, after, Request { fit })
}

// A search found the marks below. The first of each set is wrong, and the rest are just within a
// coarse tolerance. They tilt the fit so that its error outgrows the gain, which is to first order.
fn expect_no_growth(before: MapFile, after: MapFile) {
  loan = Loan(MapFile { ..before, tolerance_mm: 5.01 }, after, Request { fit: :perspective })
  expect compare(loan).findings.all(finding => finding.changes.growth.is_empty())
}

test "a wrong mark shows no growth off the canvas, where a tilt outgrows the margin" {
  var before = portrait(
    ["c1: 780,1040 880,1040", "c2: 780,1040 780,1140"],
    "117.36,647.82 461.71,266.82 131.69,375.1 441.01,709.83 360.68,705.77 290.05,195.07 "
      + "509.92,573.48",
  )
  before.examined = [positions("-999,-999 1999,-999 1999,1999 -999,1999")]
  after = portrait(
    ["k1: 880,1040 782,1040 777,1036.1 780,1042 780,1140"],
    "114.41,633.44 459.87,262.19 134.73,371.15 442.19,714.68 355.73,705.21 287.81,199.53 "
      + "514.91,573.32",
  )
  expect_no_growth(before, after)
}

test "a wrong mark shows no growth at the canvas's corner, where a tilt outgrows the margin" {
  before = portrait(
    ["c1: 0,0 150,0", "c2: 150,0 300,0"],
    "192.34,75.42 559.9,783.83 600,654.75 313.43,0 467.11,241.42 70.25,800 137.6,800",
  )
  after = portrait(
    ["k1: 0,5 300,0"],
    "201.2,43.84 564.88,784.1 595.02,654.44 316.6,-3.86 463.15,244.44 65.31,799.3 142.58,799.49",
  )
  expect_no_growth(before, after)
}

test "marks that only the wider margin takes over 20 tolerances are refused" {
  (first, second) = each(
    (
      "418.35,0 600,239.74 0,276.7 0,425.75 430.27,472.52",
      "389.95,21.62 597.92,235.19 2.43,281.06 -2.62,421.49 432.95,476.74",
    ),
    (
      "195.97,0 600,800 600,588.09 318.23,0 478.23,259.75 132.63,800 188.44,800",
      "202.16,-31.99 604.99,799.69 595,587.89 321.59,-3.7 474.87,263.45 127.66,799.45 193.42,799.49",
    ),
  )
  request = Request { fit: :perspective, tolerance: 5.01 }
  expect Loan(portrait([], first), portrait([], second), request) fails :unaligned(:poorly_spread)
}

test "marks at the corners and sides need no more than the formula's margin" {
  map = portrait([], eight_marks)
  loan = Loan(map, map, Request { fit: each(Fit.all) })
  expect loan.widest_margin == loan.margin and loan.weak_places.is_empty()
  (from, to) = (point(-60.0, -60.0), point(660.0, -60.0))
  by_formula = loan.alignment.margin(loan.marks.shared, [from, to], 0.5)
  tacking_edge = Margins.of_line(Segment { from, to }, loan)
  expect tacking_edge.off_canvas is some(wider) and wider.margin.is_near(by_formula, 1e-5)
}

test "a tacking edge widens its own margin, and no other" {
  fit = each(Fit.stretch, Fit.perspective)
  var before = portrait(["c1: 100,100 140,100", "c2: -300,-300 -260,-300"], eight_marks)
  before.examined = [positions("-999,-999 999,-999 999,999 -999,999")]
  longer = if fit is :stretch { 1.8 } else { 3.0 }
  after = portrait(
    ["k1: 100,100 {140.0 + longer},100", "k2: -300,-300 {longer - 260.0},-300"],
    eight_marks,
  )
  expect verdicts_of(Loan(before, after, Request { fit })) == "grown, doubtful"
}

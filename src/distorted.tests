// Tries the rules for looser fits on random paintings, whose second map is stretched or tilted.
import random { Rng }
import ./comparison { compare }
import ./fits { Fit }
import ./geometry { Point, point }
import ./loan { Loan, Request }
import ./map_file { Crack, Loss, MapFile, Mark, Position }
import ./paintings { damaged, first_map, in_frame, leave_some_unexamined }
import ./photographs { View, corners, direction, marks_drawn, on_portrait, spread_out }
import ./report
import ./sketch { portrait }

const slip = 0.499  // The tolerance is 0.5.

fn positions(points: [Point]) -> List<Position> { points.map(at => (at.x, at.y)) }

// Draws every mark off by nearly the tolerance, in the direction that does the most to push a place
// one way. The wrong mark is then moved by up to a meter, though mostly by little enough to pass.
fn conspiring(edit rng: Rng, marks: [Point], fit: Fit, place: Point, way: Point) -> List<Point> {
  var drawn = List.filled_by(marks.size, moved => {
    pull = [point(1e-3, 0.0), point(0.0, 1e-3)].map(nudge => {
      var nudged = copy marks
      nudged[moved] += nudge
      (fit.closest(marks_drawn(marks, nudged)).apply(place) - place).dot(way)
    })

    marks[moved] + point(pull[0], pull[1]).normalize_or_zero() * slip
  })

  wrong = rng.below(marks.size)
  further = if rng.chance(0.5) { drawn[wrong] - marks[wrong] } else { direction(edit rng) }
  drawn[wrong] += further * F64(1000).pow(rng.float().powi(4))
  drawn
}

// Aligns two maps that have the same crack and loss at a corner, on the canvas or off it. If it's
// hidden, a label covers just that damage on the first map. Returns none if the marks are refused.
fn with_wrong_mark(edit rng: Rng, fit: Fit, is_hidden: Bool) -> Loan? {
  marks = if fit is :stretch and rng.chance(0.3) {
    copy corners[..]
  } else {
    spread_out(edit rng, 1 + rng.below(4))
  }

  place = corners[rng.below(4)] + direction(edit rng) * 60.0 * rng.float().powi(3)
  way = direction(edit rng)
  outline = [place, place - way * 9.0, place - way * 9.0 + way.perpendicular() * 5.0]
  var before = MapFile { ..portrait([]), marks: sketch.marks_at(positions(marks)) }
  var after = with_damage(before, outline.map(at => at + way * slip))
  after.marks = sketch.marks_at(positions(conspiring(edit rng, marks, fit, place, way)))
  before.examined = [sketch.positions("-99,-99 699,-99 699,899 -99,899")]
  if is_hidden {
    before.not_examined = [positions(outline)]
  } else {
    before = with_damage(before, outline)
  }

  view = View.any(edit rng, fit)
  Loan(before, in_frame(after, at => view.draw(at)), Request { fit }) catch e {
    expect e is :unaligned(:marks_disagree(_) | :poorly_spread)
    return none
  }
}

fn with_damage(map: MapFile, outline: [Point]) -> MapFile {
  MapFile {
    ..map,
    cracks: [Crack { id: "c1", points: positions(outline) }],
    losses: [Loss { id: "l1", outline: positions(outline) }],
  }
}

test "one wrong mark never makes an unchanged painting show growth" (seed: u32) {
  var rng = random.new(seed)
  loan = with_wrong_mark(edit rng, each(Fit.stretch, Fit.perspective), false) else return
  expect compare(loan).findings.all(finding => finding.changes.growth.is_empty())
}

test "nor does it make unexamined damage new" (seed: u32) {
  var rng = random.new(seed)
  loan = with_wrong_mark(edit rng, each(Fit.stretch, Fit.perspective), true) else return
  expect compare(loan).findings.map(finding => finding.verdict.label) == ["unknown", "unknown"]
}

// The first map has marks at the corners of a square. This adds one near the middle of each side.
fn with_eight_marks(edit rng: Rng, map: MapFile) -> MapFile {
  sides = paintings.as_points(sketch.positions("150,0 300,150 150,300 0,150"))
  more = sketch.marks_at(positions(sides.map(at => at + direction(edit rng) * 30.0)))
  MapFile { ..map, marks: map.marks + more }
}

fn lines_of(before: MapFile, after: MapFile, request: Request) -> List<Text> {
  loan = Loan(before, after, request)
  report.write(loan, compare(loan)).lines().map(line => Text(line))
}

test "stretching or tilting the second map changes nothing but the Scale line" (seed: u32) {
  var rng = random.new(seed)
  request = Request { fit: each(Fit.stretch, Fit.perspective) }
  before = with_eight_marks(edit rng, first_map(edit rng))
  var after = MapFile { ..damaged(edit rng, before), canvas: none }
  leave_some_unexamined(edit rng, edit after)
  for edit mark in after.marks { mark.at = (mark.at.0 + rng.float() - 0.5, mark.at.1) }
  view = View.any(edit rng, request.fit)
  [square, distorted] = [after, in_frame(after, at => view.draw(at))].map(map => {
    lines_of(before, map, request).filter(line => not line.starts_with("Scale:"))
  }) else panic("there are two")

  expect square == distorted
}

test "a mark that's left out might as well be on neither map, but the report names it" (seed: u32) {
  var rng = random.new(seed)
  fit = each(Fit.all)
  var before = with_eight_marks(edit rng, first_map(edit rng))
  var after = damaged(edit rng, before)
  wrong = 4 + rng.below(4)
  name = Text(before.marks[wrong].name)
  after.marks[wrong].at = (1e6 * rng.float(), 0.0)
  after.marks.push(Mark { name: "Z", at: (0.0, 0.0) })
  var asked = lines_of(before, after, Request { fit, without: [name] })
  expect asked.remove(4) == "Marks left out on request: {name}."
  expect asked[4].starts_with(if fit is :plain { "Scale:" } else { "Fit: {fit.name}," })
  _ = before.marks.remove(wrong)
  _ = after.marks.remove(wrong)
  expect asked == lines_of(before, after, Request { fit })
}

// Tries paintings whose second map has its marks misdrawn as well as its damage, wherever the marks
// are. Where nothing on them has changed, any growth would blame the borrower wrongly.
import random { Rng }
import ./comparison { compare }
import ./fits { Fit }
import ./geometry { Point, point }
import ./loan { Loan, Request }
import ./map_file { Crack, Loss, MapFile, Millimeters, Position }
import ./outcomes { verdicts_of }
import ./photographs { direction }
import ./report
import ./sketch { as_point, as_position, eight_marks }

const size = point(600.0, 800.0)
const slip = 0.499  // The tolerance is 0.5.

data Area { low: Point, high: Point }

const canvas = Area { low: point(0.0, 0.0), high: size }

fn Area.nearest(self, at: Point) -> Point { at.max(@low).min(@high) }

fn Area.outline(self) -> List<Position> {
  [(@low.x, @low.y), (@high.x, @low.y), (@high.x, @high.y), (@low.x, @high.y)]
}

// The point is often on an edge or at a corner, where a slip matters most.
fn Area.any_point(self, edit rng: Rng) -> Point {
  fraction = point(rng.float() * 1.5 - 0.25, rng.float() * 1.5 - 0.25)
  @nearest(@low + (@high - @low) * fraction)
}

fn Area.any_points(self, edit rng: Rng, count: Size) -> List<Position> {
  List.filled_by(count, _ => as_position(@any_point(edit rng)))
}

fn somewhere(edit rng: Rng, reach: F64) -> Area {
  center = canvas.any_point(edit rng)
  half = point(reach, reach)
  Area { low: canvas.nearest(center - half), high: canvas.nearest(center + half) }
}

// The marks may huddle within a few millimeters, or be spread over the whole canvas.
fn marked(edit rng: Rng) -> MapFile {
  huddle = somewhere(edit rng, 3.0 * F64(300).pow(rng.float()))
  marks = sketch.marks_at(huddle.any_points(edit rng, 3 + rng.below(4)))
  MapFile { ..sketch.portrait([]), marks }
}

fn add_damage(edit rng: Rng, edit map: MapFile, area: Area) {
  n = map.cracks.size
  map.cracks.push(Crack { id: "c{n}", points: area.any_points(edit rng, 2 + rng.below(3)) })
  map.losses.push(Loss { id: "l{n}", outline: area.any_points(edit rng, 3 + rng.below(2)) })
}

// Draws every point off by nearly the tolerance. The marks' errors may agree on a shift, or on a
// scale and a rotation, which no misfit shows.
fn misdrawn(edit rng: Rng, painting: MapFile) -> MapFile {
  var map = MapFile { ..painting, examined: none, not_examined: [] }
  center = geometry.centroid(map.marks.map(mark => as_point(mark.at)))
  turn = direction(edit rng)
  style = rng.below(3)
  for edit mark in map.marks {
    at = as_point(mark.at)
    way = match style {
      0 => turn
      1 => (at - center).normalize_or_zero().rotate(turn)
      else => direction(edit rng)
    }

    mark.at = as_position(at + way * slip)
  }

  for edit crack in map.cracks { crack.points = shaken(edit rng, crack.points) }
  for edit loss in map.losses { loss.outline = shaken(edit rng, loss.outline) }
  map
}

fn shaken(edit rng: Rng, points: [Position]) -> List<Position> {
  points.map(at => as_position(as_point(at) + direction(edit rng) * slip))
}

// Returns none if the marks happen to be in a line, since such maps are refused.
fn placed(before: MapFile, after: MapFile) -> Loan? {
  Loan(before, after) catch :unaligned(:marks_in_line) { return none }
}

test "an unchanged painting shows no growth, wherever it's aligned" (seed: u32) {
  var rng = random.new(seed)
  var before = marked(edit rng)
  for _ in 0..4 { add_damage(edit rng, edit before, somewhere(edit rng, 8.0)) }
  loan = placed(before, misdrawn(edit rng, before)) else return
  expect compare(loan).findings.all(finding => finding.changes.growth.is_empty())
}

// With marks at the corners of a box, their errors can use up nearly all of the margin.
test "an unchanged painting shows no growth on its tacking edges" (seed: u32) {
  var rng = random.new(seed)
  all_over = Area { low: point(-60.0, -60.0), high: size + point(60.0, 60.0) }
  var before = sketch.portrait([])
  before.marks = sketch.marks_at(somewhere(edit rng, 10.0 + 50.0 * rng.float()).outline())
  before.examined = [all_over.outline()]
  for n, corner in canvas.outline() {
    tip = as_point(corner) + direction(edit rng) * 60.0 * rng.float()
    before.cracks.push(Crack { id: "c{n}", points: [(300.0, 400.0), as_position(tip)] })
  }

  loan = placed(before, misdrawn(edit rng, before)) else return
  expect compare(loan).findings.all(finding => finding.changes.growth.is_empty())
}

test "damage where the first survey didn't look is unknown" (seed: u32) {
  var rng = random.new(seed)
  var before = marked(edit rng)
  hidden = somewhere(edit rng, 8.0)
  var painting = copy before
  add_damage(edit rng, edit painting, hidden)
  if rng.chance(0.5) {
    before.not_examined = [hidden.outline()]
  } else {
    around = [
      Area { ..canvas, high: point(hidden.low.x, size.y) },
      Area { ..canvas, high: point(size.x, hidden.low.y) },
      Area { ..canvas, low: point(hidden.high.x, 0.0) },
      Area { ..canvas, low: point(0.0, hidden.high.y) },
    ]
    before.examined = around.map(area => area.outline())
  }

  loan = placed(before, misdrawn(edit rng, painting)) else return
  expect verdicts_of(loan) == "unknown, unknown"
}

test "no option makes an unchanged painting show growth, or unexamined damage new" (seed: u32) {
  var rng = random.new(seed)
  var before = sketch.portrait([], eight_marks)
  for _ in 0..3 { add_damage(edit rng, edit before, somewhere(edit rng, 8.0)) }
  hidden = somewhere(edit rng, 8.0)
  var painting = copy before
  add_damage(edit rng, edit painting, hidden)
  var after = misdrawn(edit rng, painting)
  before.not_examined = [hidden.outline()]

  // The marks are often exact, or a fine tolerance would only have them disagree.
  if rng.chance(0.5) { after.marks = before.marks }
  if rng.chance(0.5) { before.tolerance_mm = 0.01 } else { after.tolerance_mm = none }
  tolerance: Millimeters = 0.5 * F64(30).pow(2.0 * rng.float() - 1.0)
  without: List<Text> = if rng.chance(0.3) { ["M{1 + rng.below(8)}"] } else { [] }
  loan = Loan(before, after, Request { fit: each(Fit.all), without, tolerance }) catch e {
    expect tolerance < 0.5 or e is :unaligned(:poorly_spread)
    return
  }

  expect compare(loan).findings.all(finding => finding.changes.growth.is_empty())
}

// Short cracks in rows, which are too far apart for any redrawing within the tolerance to make them
// meet. Where the marks huddle, one may well land nearer to its neighbor than to its own place.
test "an unchanged painting has no joins, even possible ones" (seed: u32) { expect_no_joins(seed) }

test "a crack that lands along its neighbor, or across the gap to it, hasn't joined it" {
  expect_no_joins(each(700772979, 4064270685, 1040354575))
}

fn expect_no_joins(seed: u32) {
  var rng = random.new(seed)
  var before = marked(edit rng)
  origin = point(150.0, 200.0) + point(300.0 * rng.float(), 400.0 * rng.float())
  for row in 0..4 {
    var from = origin + point(rng.float(), 1.3 * F64(row))
    for n in 0..rng.below(4) {
      to = from + point(1.0 + 4.0 * rng.float(), 0.0)
      before.cracks.push(Crack { id: "c{row}-{n}", points: [as_position(from), as_position(to)] })
      from = to + point(1.3 + 2.0 * rng.float(), 0.0)
    }
  }

  loan = placed(before, misdrawn(edit rng, before)) else return
  if not is_on_canvas(loan) { return }
  for finding in compare(loan).findings { expect finding.verdict is :unchanged | :doubtful }
}

fn is_on_canvas(loan: Loan) -> Bool {
  corners = loan.after.damage.shapes.flat_map(shape => [shape.bounds.low, shape.bounds.high])
  corners.all(at => canvas.nearest(at) == at)
}

test "there's a warning just if the margin is over 10 tolerances, and else growth shows" (
  seed: u32,
) {
  var rng = random.new(seed)
  var before = marked(edit rng)
  var painting = copy before
  before.cracks.push(Crack { id: "c1", points: [(300.0, 400.0), (340.0, 400.0)] })
  painting.cracks.push(Crack { id: "k1", points: [(300.0, 400.0), (350.1, 400.0)] })
  loan = placed(before, misdrawn(edit rng, painting)) else return
  compared = compare(loan)
  is_warned = report.write(loan, compared)
    .cut_text("\n\nSUMMARY").0
    .ends_with(
      "\nWarning: the margin is over 10 times the stated tolerance, so growth may be missed."
    )
  expect is_warned == (loan.margin > 5.0) or loan.margin.is_near(5.0, 1e-5)
  expect is_warned or not compared.growth.is_empty()
}

import random { Rng }
import ./geometry { Point }
import ./model { distance_to_area, points }

const canvas = "0,0 100,0 100,100 0,100"

fn layer(outlines: [Str]) -> Layer { Layer(outlines.map(text => Shape.outline(points(text)))) }

// The unexamined length of a line, with a margin of 1.
fn unexamined(examined: [Str], not_examined: [Str], ends: Str) -> Text {
  coverage = Coverage(layer(examined), layer(not_examined), Shape.outline(points(canvas)))
  line = Segment { from: points(ends)[0], to: points(ends)[1] }
  blind = spans.merged(coverage.unexamined(line, 1.0))
  blind.sum(span => line.part(span).length()).to_fixed(2)
}

test "the unexamined area reaches a margin into the examined one" {
  expect unexamined(["0,0 50,0 50,100 0,100"], [], "40,10 60,10") == "11.00"
  expect unexamined([canvas], ["45,5 55,5 55,15 45,15"], "40,10 60,10") == "12.00"
}

test "areas that meet or overlap leave no seam" {
  left = "0,0 50,0 50,100 0,100"
  expect unexamined([left, "50,0 100,0 100,100 50,100"], [], "40,0 60,10") == "0.00"
  expect unexamined([left, "45,0 100,0 100,100 45,100"], [], "40,10 60,10") == "0.00"
  expect unexamined(["0,0 100,0 100,100", "0,0 100,100 0,100"], [], "0,0 60,10") == "0.00"
  expect unexamined([left, "50.1,0 100,0 100,100 50.1,100"], [], "40,10 60,10") == "2.10"
}

test "the canvas's edge is examined, but not what's further off than the margin" {
  expect unexamined([canvas], [], "90,10 100.9,10") == "0.00"
  expect unexamined([canvas], [], "90,10 105,10") == "4.00"
}

test "an area that's empty, or has no size, examines nothing" {
  expect unexamined([], [], "40,10 60,10") == "20.00"
  expect unexamined([each("50,10 50,10 50,10", "0,10 50,10 90,10")], [], "40,10 60,10") == "20.00"
}

test "rounding leaves no examined sliver outside the area" {
  area = "52.32503796008807,56.26072875580683 43.96713091670836,20.822724498651738 "
    + "44.39153119659706,11.671458378952046 45.97094004818171,6.6397374181734445 "
    + "20.95636116385919,-14.448097158353503"
  coverage = Coverage(layer([area]), layer([]), Shape.outline(points(canvas)))
  passing = point(49.97763886124041, 53.43538895455211)
  for degrees in 0..360 {
    step = point(F64(degrees).to_radians().cos(), F64(degrees).to_radians().sin())
    line = Segment { from: passing - step * 0.01, to: passing + step * 0.02 }
    expect spans.gaps(coverage.unexamined(line, 1.000001)).is_empty()
  }
}

// The sides of a box are often on an edge of the canvas, or a little to either side of one.
const sides = [-4.0, -1.5, -0.3, 0.0, 0.3, 1.5, 50.0, 98.5, 99.7, 100.0, 100.3, 101.5, 104.0]

fn box(low: Point, high: Point) -> List<Point> {
  [low, point(high.x, low.y), high, point(low.x, high.y)]
}

fn any_box(edit rng: Rng) -> List<Point> {
  picked = List.filled_by(4, _ => rng.below(sides.size - 1))
  (left, top) = (min(picked[0], picked[1]), min(picked[2], picked[3]))
  (right, bottom) = (max(picked[0], picked[1]) + 1, max(picked[2], picked[3]) + 1)
  box(point(sides[left], sides[top]), point(sides[right], sides[bottom]))
}

// The sides divide the plane into cells, each of which is either examined or not.
fn unexamined_cells(examined: [List<Point>], lines: [F64]) -> List<List<Point>> {
  var cells = List<List<Point>>()
  for i in 1..lines.size {
    for j in 1..lines.size {
      (low, high) = (point(lines[i - 1], lines[j - 1]), point(lines[i], lines[j]))
      is_examined = examined.any(area => distance_to_area(low.mix(high, 0.5), area) == 0.0)
      if not is_examined { cells.push(box(low, high)) }
    }
  }

  cells
}

test "a point is unexamined just if it's within the margin of a place that wasn't looked at" (
  seed: u32,
) {
  var rng = random.new(seed)
  examined = List.filled_by(1 + rng.below(4), _ => any_box(edit rng))
  coverage = Coverage(Layer(examined.map(Shape.outline)), layer([]), Shape.outline(points(canvas)))
  on_canvas = unexamined_cells(examined, sides.filter(side => 0.0 <= side <= 100.0))
  anywhere = unexamined_cells(examined, [-99.0] + sides[..] + [199.0])
  for _ in 0..20 {
    corner = any_box(edit rng)[rng.below(4)]
    at = corner + point(rng.float() - 0.5, rng.float() - 0.5) * 4.0

    // Up to the margin over the edge, only places on the canvas count.
    off_canvas = distance_to_area(at, points(canvas))
    cells = if off_canvas <= 1.0 { on_canvas } else { anywhere }
    away = cells.map(cell => distance_to_area(at, cell)).min() else F64.infinity()
    if away.is_near(1.0, 0.001) or off_canvas.is_near(1.0, 0.001) { continue }
    expect coverage.unexamined(Segment.at(at), 1.0).is_empty() == (away > 1.0)
  }
}

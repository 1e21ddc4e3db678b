import ./model { points }

const canvas = "0,0 100,0 100,100 0,100"

fn layer(outlines: [Str]) -> Layer { Layer(outlines.map(text => Shape.outline(points(text)))) }

// The unexamined length of a line, with a margin of 1.
fn unexamined(examined: [Str], not_examined: [Str], ends: Str) -> Text {
  coverage = Coverage(layer(examined), layer(not_examined), Shape.outline(points(canvas)))
  line = Segment { from: points(ends)[0], to: points(ends)[1] }
  blind = spans.inside([spans.whole], coverage.unexamined(line, 1.0))
  blind.sum(span => line.part(span).length()).to_fixed(2)
}

test "the unexamined area reaches a margin into the examined one" {
  expect unexamined(["0,0 50,0 50,100 0,100"], [], "40,10 60,10") == "11.00"
  expect unexamined([canvas], ["45,5 55,5 55,15 45,15"], "40,10 60,10") == "12.00"
}

test "areas that meet or overlap leave no seam" {
  left = "0,0 50,0 50,100 0,100"
  expect unexamined([left, "50,0 100,0 100,100 50,100"], [], "40,0 60,10") == "0.00"
  expect unexamined([left, "45,0 100,0 100,100 45,100"], [], "40,10 60,10") == "0.00"
  expect unexamined(["0,0 100,0 100,100", "0,0 100,100 0,100"], [], "0,0 60,10") == "0.00"
  expect unexamined([left, "50.1,0 100,0 100,100 50.1,100"], [], "40,10 60,10") == "2.10"
}

test "the canvas's edge is examined, but not what's further off than the margin" {
  expect unexamined([canvas], [], "90,10 100.9,10") == "0.00"
  expect unexamined([canvas], [], "90,10 105,10") == "4.00"
}

test "an area that's empty, or has no size, examines nothing" {
  expect unexamined([], [], "40,10 60,10") == "20.00"
  expect unexamined([each("50,10 50,10 50,10", "0,10 50,10 90,10")], [], "40,10 60,10") == "20.00"
}

test "rounding leaves no examined sliver outside the area" {
  area = "52.32503796008807,56.26072875580683 43.96713091670836,20.822724498651738 "
    + "44.39153119659706,11.671458378952046 45.97094004818171,6.6397374181734445 "
    + "20.95636116385919,-14.448097158353503"
  coverage = Coverage(layer([area]), layer([]), Shape.outline(points(canvas)))
  passing = point(49.97763886124041, 53.43538895455211)
  for degrees in 0..360 {
    step = point(F64(degrees).to_radians().cos(), F64(degrees).to_radians().sin())
    line = Segment { from: passing - step * 0.01, to: passing + step * 0.02 }
    expect spans.gaps(coverage.unexamined(line, 1.000001)).is_empty()
  }
}

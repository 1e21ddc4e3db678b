import ./model { points }

const canvas = "0,0 100,0 100,100 0,100"

fn layer(outlines: [Str]) -> Layer { Layer(outlines.map(text => Shape.outline(points(text)))) }

// The unexamined length of a line, with a tolerance of 1.
fn unexamined(examined: [Str], not_examined: [Str], ends: Str) -> Text {
  coverage = Coverage(layer(examined), layer(not_examined), Shape.outline(points(canvas)))
  line = Segment { from: points(ends)[0], to: points(ends)[1] }
  blind = spans.inside([spans.whole], coverage.unexamined(line, 1.0))
  blind.sum(span => line.part(span).length()).to_fixed(2)
}

test "the unexamined area reaches a tolerance into the examined one" {
  expect unexamined(["0,0 50,0 50,100 0,100"], [], "40,10 60,10") == "11.00"
  expect unexamined([canvas], ["45,5 55,5 55,15 45,15"], "40,10 60,10") == "12.00"
}

test "areas that meet or overlap leave no seam" {
  left = "0,0 50,0 50,100 0,100"
  expect unexamined([left, "50,0 100,0 100,100 50,100"], [], "40,0 60,10") == "0.00"
  expect unexamined([left, "45,0 100,0 100,100 45,100"], [], "40,10 60,10") == "0.00"
  expect unexamined(["0,0 100,0 100,100", "0,0 100,100 0,100"], [], "0,0 60,10") == "0.00"
  expect unexamined([left, "50.1,0 100,0 100,100 50.1,100"], [], "40,10 60,10") == "2.10"
}

test "the canvas's edge is examined, but not what's further off than the tolerance" {
  expect unexamined([canvas], [], "90,10 100.9,10") == "0.00"
  expect unexamined([canvas], [], "90,10 105,10") == "4.00"
}

test "an area that's empty, or has no size, examines nothing" {
  expect unexamined([], [], "40,10 60,10") == "20.00"
  expect unexamined([each("50,10 50,10 50,10", "0,10 50,10 90,10")], [], "40,10 60,10") == "20.00"
}

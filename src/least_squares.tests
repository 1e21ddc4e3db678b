// The terms of a + b × x, and of a third unknown that can't be told from those two.
fn line_at(x: F64) -> Terms { [1.0, x, 0.1 + 0.3 * x, 0.0, 0.0, 0.0, 0.0, 0.0] }

fn through(points: [(F64, F64)], unknowns: Size) -> System {
  System(points.map(((x, y)) => Equation { terms: line_at(x), value: y }), unknowns)
}

test "the best line is found, even beside an unknown that's left open" {
  unknowns = each(2, 3)
  system = through([(0.0, 1.0), (1.0, 2.0), (2.0, 6.0), (3.0, 7.0)], unknowns)
  found = system.solution()
  expect found[0].is_near(0.7, 1e-12) and found[1].is_near(2.2, 1e-12) and found[2] == 0.0
  expect system.improvement().is_near(90.0 - 1.8, 1e-12)
  expect system.is_settled() == (unknowns == 2)
}

test "points at one x settle no slope" {
  x = each(0.0, 0.1)
  system = through([(x, 1.0), (x, 2.0), (x, 6.0)], 2)
  expect not system.is_settled() and dot(system.solution(), line_at(x)).is_near(3.0, 1e-12)
}

// At x = 3, the line through these is 3 times the second value less twice the first.
test "a line's response grows away from its points" {
  response = through([(0.0, 5.0), (1.0, 9.0)], 2).response(line_at(3.0))
  expect dot(response, response).is_near(13.0, 1e-12)
}

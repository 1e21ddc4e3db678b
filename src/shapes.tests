import ./model { GridPoint, distance_to_area, distance_to_chain, points }

fn area_of(shape: Shape, spacing: F64) -> F64 { shape.strokes(spacing, 0).sum(Stroke.area) }

test "a chain has a length, and an outline an area" {
  expect Shape.chain(points("0,0 3,4 3,10"))
    .strokes(1.0, 0)
    .sum(stroke => stroke.line.length())
    .is_near(11.0, 1e-9)
  notched = Shape.outline(points("0,0 10,0 10,10 5,2.2 0,10"))
  expect area_of(notched, each(0.1, 100.0)).is_near(61.0, 1e-9)
}

test "an outline that's traced twice still encloses its area" {
  twice = Shape.outline(points("0,0 4,0 4,4 0,4 0,0 4,0 4,4 0,4"))
  expect area_of(twice, 1.0).is_near(16.0, 1e-9)
}

test "a fine spacing doesn't make a large outline slow" {
  expect Shape.outline(points("0,0 9000,0 0,9000")).strokes(0.001, 0).size < 5000
}

test "the near parts hold just the points within reach" (
  corners: [GridPoint; 12],
  count: u8,
  ends: [GridPoint; 2],
  is_filled: Bool,
) {
  drawn = corners[..3 + count % 10].map(corner => corner.point())
  layer = Layer([if is_filled { Shape.outline(drawn) } else { Shape.chain(drawn) }])
  line = Segment { from: ends[0].point(), to: ends[1].point() }
  near = layer.near(line, 0.4)
  for step in 0..=50 {
    t = F64(step) / 50.0
    at = line.from.mix(line.to, t)
    away = if is_filled { distance_to_area(at, drawn) } else { distance_to_chain(at, drawn) }
    expect near.any(span => span.low() <= t <= span.high()) == (away < 0.4)
      or away.is_near(0.4, 1e-9)
  }
}

test "a mismatch is the distance that a corner strays, up to the reach" (corners: [GridPoint; 7]) {
  (a, b) = (corners[..3].map(at => at.point()), corners[3..].map(at => at.point()))
  strays = a.map(at => distance_to_chain(at, b)) + b.map(at => distance_to_chain(at, a))
  furthest = strays.max() else panic("there are corners")
  found = Shape.chain(a).mismatch(Shape.chain(b), 4.0)
  expect if furthest <= 4.0 { found.is_near(furthest, 1e-9) } else { 4.0 <= found <= furthest }
}

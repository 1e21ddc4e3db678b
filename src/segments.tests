import ./geometry { point }
import ./model { GridPoint, distance_to_line }

test "a crossing line is near for twice the reach" {
  line = Segment { from: point(0.0, 0.0), to: point(10.0, 0.0) }
  crossing = Segment { from: point(4.0, -5.0), to: point(4.0, 5.0) }
  expect line.near(crossing, 0.5) is some(span) and line.part(span).length().is_near(1.0, 1e-9)
}

test "the near part holds just the points within reach" (ends: [GridPoint; 4]) {
  reach = each(0.3, 1.0, 4.0)
  line = Segment { from: ends[0].point(), to: ends[1].point() }
  other = Segment { from: ends[2].point(), to: ends[3].point() }
  near = line.near(other, reach)
  for step in 0..=50 {
    t = F64(step) / 50.0
    away = distance_to_line(line.from.mix(line.to, t), other.from, other.to)
    is_held = near is some(span) and span.low() <= t <= span.high()
    expect is_held == (away < reach) or away.is_near(reach, 1e-9)
  }
}

import random
import ./geometry { point }
import ./model { distance_to_line }

test "a search finds each point near a segment, once" (seed: u32, count: u8) {
  var rng = random.new(seed)
  points = List.filled_by(count, _ => point(rng.float(), rng.float()) * 20.0)
  line = Segment { from: point(rng.float() * 20.0, 2.0), to: point(10.0, rng.float() * 20.0) }
  tree = BoundsTree(points.map(Bounds.at))
  var found = List<Size>()
  tree.search(bounds => bounds.may_reach_segment(line, 1.0), index => found.push(index))
  expect tree.has_any(bounds => bounds.may_reach_segment(line, 1.0)) == not found.is_empty()
  for index, at in points {
    away = distance_to_line(at, line.from, line.to)
    times = found.count(each => each == index)
    expect if away <= 1.0 { times == 1 } else { times <= Int(away < 3.0) }
  }
}

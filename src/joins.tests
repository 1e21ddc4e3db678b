// Tries rows of cracks with gaps between them, some of which close. Each map cuts its cracks into
// chains anywhere, and lists those in any order and direction.
import random { Rng }
import ./comparison
import ./geometry { Point, distance, point }
import ./map_file { Crack, Loss, MapFile, Position }
import ./microscope { Reason }
import ./sketch { as_position, as_positions }

const margin = 1.2071

// Places are given by their distance along the row.
data Row { origin: Point, direction: Point }
data Stretch { from: F64, to: F64 }

fn Row.at(self, along: F64) -> Point { @origin + @direction * along }

// A likely place for a cut is the end of a gap.
fn cuts(edit rng: Rng, crack: Stretch, gaps: [Stretch]) -> List<F64> {
  anywhere = List.filled_by(rng.below(8), _ => crack.from + (crack.to - crack.from) * rng.float())
  likely = gaps.flat_map(gap => [gap.from, (gap.from + gap.to) / 2.0, gap.to])
  var chosen: List<F64> = [crack.from]
  for cut in (anywhere + likely).sorted_by(cut => cut) {
    has_room = chosen[chosen.size - 1] < cut < crack.to
    if has_room and rng.chance(0.5) { chosen.push(cut) }
  }

  chosen + [crack.to]
}

// Draws the whole row, apart from the gaps that are open.
fn draw(edit rng: Rng, row: Row, length: F64, open: [Stretch], all: [Stretch]) -> MapFile {
  var map = sketch.portrait([])
  starts = [0.0] + open.map(gap => gap.to)
  for index, to in open.map(gap => gap.from) + [length] {
    ends = cuts(edit rng, Stretch { from: starts[index], to }, all).map(along => row.at(along))
    for i in 1..ends.size {
      (a, b) = if rng.chance(0.5) { (ends[i - 1], ends[i]) } else { (ends[i], ends[i - 1]) }
      map.cracks.push(Crack { id: "c{map.cracks.size}", points: as_positions([a, b]) })
    }
  }

  rng.shuffle(edit map.cracks)
  map
}

test "each gap that has closed is listed once, and no other, however the chains are cut" (
  seed: u32,
) {
  var rng = random.new(seed)
  angle = rng.float() * 6.283
  row = Row { origin: point(300.0, 400.0), direction: point(angle.cos(), angle.sin()) }
  var gaps = List<Stretch>(), length = 8.0
  for _ in 0..1 + rng.below(4) {
    width = if rng.chance(0.6) { 0.51 + 1.9 * rng.float() } else { 2.42 + 5.0 * rng.float() }
    gaps.push(Stretch { from: length, to: length + width })
    length += width + 8.0 + 12.0 * rng.float()
  }

  closed = gaps.filter(_ => rng.chance(0.6))
  open = gaps.filter(gap => not closed.has(gap))
  loan = Loan(draw(edit rng, row, length, gaps, gaps), draw(edit rng, row, length, open, gaps))
  spots = microscope.spots(loan, comparison.compare(loan))
  expect spots.count(spot => spot.reason is not :doubtful) == closed.size
  for gap in closed {
    reason: Reason = if gap.to - gap.from > 2.0 * margin { :join } else { :narrow_gap }
    middle = row.at((gap.from + gap.to) / 2.0)
    expect spots.any(spot => spot.reason == reason and distance(spot.at, middle) < 2.0 * margin)
  }

  // The stub of a bridge may be in a finding that has no growth, and that's then doubtful.
  for spot in spots.filter(spot => spot.reason is :doubtful) {
    expect closed.any(gap => gap.from < distance(spot.at, row.origin) < gap.to)
  }
}

test "cracks side by side are listed at each bridge between them, and nowhere else" (seed: u32) {
  var rng = random.new(seed)
  angle = rng.float() * 6.283
  one = Row { origin: point(300.0, 400.0), direction: point(angle.cos(), angle.sin()) }
  width = 0.51 + 1.9 * rng.float()
  other = Row { ..one, origin: one.origin + one.direction.perpendicular() * width }
  bridges = [5.0, 30.0, 55.0, 80.0].filter(_ => rng.chance(0.4)).map(at => at + 15.0 * rng.float())
  before = side_by_side(edit rng, one, other)
  var after = side_by_side(edit rng, one, other)
  for along in bridges {
    points = as_positions([one.at(along), other.at(along)])
    after.cracks.push(Crack { id: "at {along}", points })
  }

  loan = Loan(before, after)
  spots = microscope.spots(loan, comparison.compare(loan))
  gaps = spots.filter(spot => spot.reason is :narrow_gap)
  expect gaps.size == bridges.size
  for along in bridges {
    expect gaps.any(gap => distance(gap.at, one.at(along)) < 2.0 * margin)
  }
}

fn side_by_side(edit rng: Rng, one: Row, other: Row) -> MapFile {
  var map = draw(edit rng, one, 100.0, [], [])
  more = draw(edit rng, other, 100.0, [], []).cracks
  map.cracks += more.map(crack => Crack { ..crack, id: "other {crack.id}" })
  map
}

// A loss grows from the bottom of a cup toward a lid that's just above its rim. It's measured in
// level rows, so the cup is often upright, upside down or on its side.
test "a loss joins another just if it grows to within the margin of it, whichever way up" (
  seed: u32,
) {
  var rng = random.new(seed)
  quarter_turns = if rng.chance(0.8) { F64(rng.below(4)) } else { 4.0 * rng.float() }
  angle = (90.0 * quarter_turns).to_radians()
  up = Row { origin: point(300.0, 400.0), direction: point(angle.cos(), angle.sin()) }
  rim = 19.4 - 0.5 * rng.float()
  cup = outline(up, [(0.0, -9.0), (rim, -9.0), (rim, -4.0), (5.0, -4.0)])
  lid = outline(up, [(20.0, -9.0), (30.0, -9.0)])
  top = if rng.chance(0.5) { 19.0 + 5.0 * rng.float() } else { 18.5 + 0.5 * rng.float() }
  if top.is_near(20.0 - margin, 0.002) { return }

  var before = sketch.portrait([])
  before.losses = [Loss { id: "cup", outline: cup }, Loss { id: "lid", outline: lid }]
  var after = copy before
  after.losses.push(Loss { id: "filling", outline: outline(up, [(0.0, -9.0), (top, -9.0)]) })
  compared = comparison.compare(Loan(before, after))
  expect compared.growth.map(growth => growth.joins.size)
    == [if top > 20.0 - margin { 2 } else { 0 }]
}

// Returns a shape that's the same on both sides of a row, given one side's corners as distances
// along the row and across it.
fn outline(row: Row, half: [(F64, F64)]) -> List<Position> {
  corners = half + half.reversed().map(((along, across)) => (along, -across))
  corners.map(((along, across)) => {
    as_position(row.at(along) + row.direction.perpendicular() * across)
  })
}

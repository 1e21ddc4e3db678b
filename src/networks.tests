// Tries networks of cracks. Each map cuts them into chains in its own way, and may run a chain
// through a junction, or around a corner there.
import random { Rng }
import ./bridges
import ./comparison { compare }
import ./geometry { Point, distance, point }
import ./loan { Loan }
import ./map_file { Crack, MapFile }
import ./microscope
import ./neighbors { Neighbors }
import ./photographs { View, direction }
import ./random_maps { in_frame }
import ./segments { Segment }
import ./sketch { as_positions }

const margin = 1.207

// Returns most of the sides of some cells, which are square or only roughly so.
fn network(edit rng: Rng, cell: F64) -> List<Segment> {
  (turn, unevenness) = (direction(edit rng), if rng.chance(0.5) { 0.0 } else { 0.2 })
  nodes = List.filled_by(25, at => {
    place = point(F64(at % 5), F64(at / 5)) + direction(edit rng) * unevenness
    point(300.0, 400.0) + place.rotate(turn) * cell
  })

  var lines = List<Segment>()
  for at, from in nodes {
    if at % 5 < 4 and rng.chance(0.8) { lines.push(Segment { from, to: nodes[at + 1] }) }
    if at / 5 < 4 and rng.chance(0.8) { lines.push(Segment { from, to: nodes[at + 5] }) }
  }

  lines
}

fn in_chains(edit rng: Rng, lines: [Segment]) -> MapFile {
  var left = List<Segment>()
  for line in lines {
    cut = line.from.mix(line.to, rng.float())
    left += if rng.chance(0.7) {
      [line]
    } else {
      [Segment { ..line, to: cut }, Segment { ..line, from: cut }]
    }
  }

  rng.shuffle(edit left)
  var map = sketch.portrait([])
  carrying_on = rng.float().sqrt()
  while left.pop() is some(first) {
    var points: List<Point> = [first.from, first.to]
    if rng.chance(0.5) { points.reverse() }
    while rng.chance(carrying_on) {
      end = points[points.size - 1]
      next = left.remove(left.find_where(line => line.from == end or line.to == end) else break)
      points.push(if next.from == end { next.to } else { next.from })
    }

    map.cracks.push(Crack { id: "c{map.cracks.size}", points: as_positions(points) })
  }

  map
}

// The second map has its own coordinates.
fn placed(edit rng: Rng, before: MapFile, after: MapFile) -> Loan {
  view = View.any(edit rng, :plain)
  Loan(before, in_frame(after, at => view.draw(at)))
}

test "an exact redrawing is unchanged, however it's cut into chains" (seed: u32) {
  var rng = random.new(seed)
  lines = network(edit rng, 0.6 + 4.0 * rng.float())
  loan = placed(edit rng, in_chains(edit rng, lines), in_chains(edit rng, lines))
  compared = compare(loan)
  expect compared.findings.all(finding => finding.verdict is :unchanged)
  expect microscope.spots(loan, compared).is_empty()
}

// Damage in which a crack's tip, where the gap ends, stops short of a line.
data Broken { lines: List<Segment>, gap: Segment }

// The gap is in the middle of one of the lines, or where that would meet others.
fn broken_network(edit rng: Rng) -> Broken {
  var lines = network(edit rng, 8.0 + 12.0 * rng.float())
  line = lines.remove(rng.below(lines.size))
  is_at_junction = rng.chance(0.5) and lines.any(it => it.from == line.from or it.to == line.from)
  from = if is_at_junction { line.from } else { line.from.mix(line.to, 0.3) }
  if not is_at_junction { lines.push(Segment { ..line, to: from }) }

  // A line that slants toward the tip is nearer to it than this width.
  width = if is_at_junction { 0.75 + 1.65 * rng.float() } else { 0.51 + 1.89 * rng.float() }
  tip = from.mix(line.to, width / distance(from, line.to))
  Broken { lines: lines + [Segment { ..line, from: tip }], gap: Segment { from, to: tip } }
}

// One crack runs all around a shape, for over ten margins, and nearly comes back to its start.
fn broken_ring(edit rng: Rng) -> Broken {
  (turn, sides) = (direction(edit rng), 4 + rng.below(30))
  width = 0.51 + 1.89 * rng.float()
  side = (10.01 * margin + width + 20.0 * rng.float().powi(3)) / F64(sides)
  var corners: List<Point> = [point(300.0, 400.0)]
  for at in 0..sides {
    angle = (360.0 * F64(at) / F64(sides)).to_radians()
    corners.push(corners[at] + point(angle.cos(), angle.sin()).rotate(turn) * side)
  }

  // The gap takes the place of the first sides, or of part of one.
  along = width / side
  whole = along.floor().to_int() else panic("it's finite")
  tip = corners[whole].mix(corners[whole + 1], along - F64(whole))
  points = [tip] + corners[whole + 1..sides] + [corners[0]]
  Broken {
    lines: List.filled_by(points.size - 1, at => Segment { from: points[at], to: points[at + 1] }),
    gap: Segment { from: corners[0], to: tip },
  }
}

fn broken(edit rng: Rng) -> Broken {
  if rng.chance(0.7) { broken_network(edit rng) } else { broken_ring(edit rng) }
}

// Returns where the narrow gaps are listed.
fn gaps_listed(edit rng: Rng, before: [Segment], after: [Segment], slip: F64) -> List<Point> {
  first = in_chains(edit rng, before)
  var second = in_chains(edit rng, after)
  shift = direction(edit rng) * slip
  for edit crack in second.cracks {
    crack.points = crack.points.map(at => (at.0 + shift.x, at.1 + shift.y))
  }

  loan = placed(edit rng, first, second)
  spots = microscope.spots(loan, compare(loan))
  spots.filter(spot => spot.reason is :narrow_gap).map(spot => spot.at)
}

test "a gap that closes at a tip is listed, however it's cut and whatever is drawn beside it" (
  seed: u32,
) {
  var rng = random.new(seed)
  Broken { lines, gap } = broken(edit rng)
  hairlines = List.filled_by(rng.below(3), _ => {
    from = gap.middle() + direction(edit rng) * 2.0 * rng.float()
    Segment { from, to: from + direction(edit rng) * 2.0 * rng.float() }
  })

  listed = gaps_listed(edit rng, lines, lines + [gap] + hairlines, each(0.0, 0.45))
  expect not listed.is_empty()
  expect listed.all(at => distance(at, gap.middle()) < 3.0 * margin)
  if hairlines.is_empty() { expect listed.size == 1 }
}

test "a gap that's still open has no bridge, even if the tip has come nearer" (seed: u32) {
  var rng = random.new(seed)
  Broken { lines, gap } = broken(edit rng)
  tip = if rng.chance(0.5) { gap.to } else { gap.from.mix(gap.to, 0.4 / gap.length()) }
  after = lines.map(line => if line.from == gap.to { Segment { ..line, from: tip } } else { line })
  loan = placed(edit rng, in_chains(edit rng, lines), in_chains(edit rng, after))
  expect bridges.find(loan, Neighbors(loan.before, loan.tolerance)).is_empty()
  expect gaps_listed(edit rng, lines, lines, 0.0).is_empty()
}

// Tries networks of cracks. Each map cuts them into chains in its own way, and may run a chain
// through a junction, or around a corner there.
import random { Rng }
import ./comparison { compare }
import ./geometry { Point, point }
import ./loan { Loan }
import ./map_file { Crack, MapFile }
import ./microscope
import ./paintings { in_frame }
import ./photographs { View, direction }
import ./segments { Segment }
import ./sketch

// Returns most of the sides of some cells, which are square or only roughly so.
fn network(edit rng: Rng, cell: F64) -> List<Segment> {
  (turn, unevenness) = (direction(edit rng), if rng.chance(0.5) { 0.0 } else { 0.2 })
  nodes = List.filled_by(25, at => {
    place = point(F64(at % 5), F64(at / 5)) + direction(edit rng) * unevenness
    point(300.0, 400.0) + place.rotate(turn) * cell
  })

  var lines = List<Segment>()
  for at, from in nodes {
    if at % 5 < 4 and rng.chance(0.8) { lines.push(Segment { from, to: nodes[at + 1] }) }
    if at / 5 < 4 and rng.chance(0.8) { lines.push(Segment { from, to: nodes[at + 5] }) }
  }

  lines
}

fn in_chains(edit rng: Rng, lines: [Segment]) -> MapFile {
  var left = List<Segment>()
  for line in lines {
    cut = line.from.mix(line.to, rng.float())
    left += if rng.chance(0.7) {
      [line]
    } else {
      [Segment { ..line, to: cut }, Segment { ..line, from: cut }]
    }
  }

  rng.shuffle(edit left)
  var map = sketch.portrait([])
  carrying_on = rng.float().sqrt()
  while left.pop() is some(first) {
    var points: List<Point> = [first.from, first.to]
    if rng.chance(0.5) { points.reverse() }
    while rng.chance(carrying_on) {
      end = points[points.size - 1]
      next = left.remove(left.find_where(line => line.from == end or line.to == end) else break)
      points.push(if next.from == end { next.to } else { next.from })
    }

    map.cracks.push(Crack { id: "c{map.cracks.size}", points: points.map(at => (at.x, at.y)) })
  }

  map
}

// The second map has its own coordinates.
fn placed(edit rng: Rng, before: MapFile, after: MapFile) -> Loan {
  view = View.any(edit rng, :plain)
  Loan(before, in_frame(after, at => view.draw(at)))
}

test "an exact redrawing is unchanged, however it's cut into chains" (seed: u32) {
  var rng = random.new(seed)
  lines = network(edit rng, 0.6 + 4.0 * rng.float())
  loan = placed(edit rng, in_chains(edit rng, lines), in_chains(edit rng, lines))
  compared = compare(loan)
  expect compared.findings.all(finding => finding.verdict is :unchanged)
  expect microscope.spots(loan, compared).is_empty()
}

// The margin that's really used can be wider than the printed one: off the canvas, and under a
// perspective at a coarse tolerance. These try how far it lets damage reach.
import random { Rng }
import ./comparison { compare }
import ./fits { Fit }
import ./geometry { Point, point }
import ./loan { Loan, Request }
import ./map_file { Loss, MapFile, Millimeters }
import ./margins
import ./model { distance_between_chains }
import ./photographs { corners, direction, on_portrait, spread_out }
import ./sketch { as_positions, eight_marks, positions, with_cracks }
import ./tracing

// Both surveys looked far beyond the canvas.
fn marked(edit rng: Rng) -> MapFile {
  var map = sketch.portrait([], eight_marks)
  if rng.chance(0.5) {
    map.marks = sketch.marks_at(as_positions(spread_out(edit rng, 4)))
  }

  map.examined = [positions("-1e5,-1e5 1e5,-1e5 1e5,1e5 -1e5,1e5")]
  map
}

fn placed(before: MapFile, after: MapFile, request: Request) -> Loan? {
  Loan(before, after, request) catch :unaligned(:poorly_spread) { return none }
}

test "a looser fit never takes one crack for another that's over 20 tolerances away" (seed: u32) {
  var rng = random.new(seed)
  map = marked(edit rng)
  first = rng.below(4)
  [gone, fresh] = [corners[first], corners[(first + 2) % 4]].map(corner => {
    List.filled_by(2, _ => corner.mix(on_portrait(edit rng), 0.15 * rng.float()))
  }) else panic("there are two")

  tolerance: Millimeters = distance_between_chains(gone, fresh) / (20.01 + 60.0 * rng.float())
  request = Request { fit: each(Fit.stretch, Fit.perspective), tolerance }
  loan = placed(with_cracks(map, [gone]), with_cracks(map, [fresh]), request) else return
  for finding in compare(loan).findings {
    expect finding.verdict is :not_found | :new | :below_tolerance
  }
}

// A chain may run far off the canvas, which widens the margin of that edge, and of no other.
fn new_chain(edit rng: Rng) -> List<Point> {
  start = on_portrait(edit rng) * 1.5 - point(150.0, 200.0)
  bend = start + direction(edit rng) * 60.0
  [start, bend, bend + direction(edit rng) * 900.0 * rng.float().powi(2)]
}

// Draws a speck of old damage on each side of the chain's first edge, and the chain as new damage
// of the same kind. A loss has a third edge, to close it.
fn beside(map: MapFile, chain: [Point], away: F64, is_loss: Bool, request: Request) -> Loan? {
  across = (chain[1] - chain[0]).normalize_or_zero().perpendicular() * away
  specks = [chain[0] + across, chain[0] - across].map(at => List.filled(3, at))
  maps = [with_cracks(map, specks), with_cracks(map, [chain])].map(drawn => {
    losses = drawn.cracks.map(crack => Loss { id: crack.id, outline: crack.points })
    if is_loss { MapFile { ..drawn, cracks: [], losses } } else { drawn }
  })

  placed(maps[0], maps[1], request)
}

test "growth only joins what's within the margin that it was measured by" (
  seed: u32,
  is_loss: Bool,
) {
  var rng = random.new(seed)
  (map, chain) = (marked(edit rng), new_chain(edit rng))
  request = Request { fit: each(Fit.all), tolerance: 5.0 + 17.0 * rng.float() }
  usual = (placed(map, map, request) else return).margin
  away = usual * (1.0 + rng.float().powi(2))
  loan = beside(map, chain, away, is_loss, request) else panic("the marks are the same")
  if compare(loan).growth.all(growth => growth.joins.is_empty()) { return }

  // Then if both were a little nearer, each would keep some of it from being growth.
  nearer = beside(map, chain, away * 0.99, is_loss, request) else panic("the marks are the same")
  lines = tracing.strokes_of(nearer, nearer.after, 0).map(stroke => stroke.line)
  contacts = lines.flat_map(line => margins.contacts(nearer, nearer.before, line))
  expect Set.of(contacts.map(contact => contact.index)).size == 2
}

test "growth joins two cracks that it runs between, however wide its margin is" (seed: u32) {
  var rng = random.new(seed)
  map = marked(edit rng)
  request = Request { fit: each(Fit.all), tolerance: 5.0 + 17.0 * rng.float() }
  shift = point(if rng.chance(0.5) { 0.0 } else { -601.0 }, 0.0)
  ends = [on_portrait(edit rng), on_portrait(edit rng)].map(at => at + shift)
  before = with_cracks(map, ends.map(at => List.filled(2, at)))
  loan = placed(before, with_cracks(map, [ends]), request) else return
  expect compare(loan).growth.all(growth => growth.joins.size == 2)
}

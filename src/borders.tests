// Draws regions and damage through the points of a coarse grid, so that damage often starts on a
// border, runs along one or passes through a corner.
import random { Rng }
import ./geometry { Point, point }
import ./loan { Loan }
import ./map_file { Crack, Loss, Region }
import ./model { area_covered, cut_at_edges, distance_to_area }
import ./outcomes { report_of, rows_of }
import ./photographs { View }
import ./random_maps { in_frame }
import ./sketch { as_positions, portrait, positions }

// The grid may be so flat that lines meet at a very small angle.
fn grid_point(edit rng: Rng, step: Point) -> Point {
  point(100.0, 100.0) + point(F64(rng.below(5)), F64(rng.below(5))) * step
}

// Returns a box or a triangle, which has some area.
fn convex(edit rng: Rng, step: Point) -> List<Point> {
  loop {
    (a, b, c) = (grid_point(edit rng, step), grid_point(edit rng, step), grid_point(edit rng, step))
    corners: List<Point> = if rng.chance(0.5) {
      [a, b, c]
    } else {
      [a, point(b.x, a.y), b, point(a.x, b.y)]
    }

    if area_covered([corners]) > 1.0 { return corners }
  }
}

// Returns whether each region shows an amount, and then whether "(elsewhere)" does.
fn shown(edit rng: Rng, regions: [List<Point>], damage: [Point], is_loss: Bool) -> List<Bool> {
  var before = portrait([]), after = portrait([])
  before.regions =
    List.filled_by(regions.size, n => Region { name: "r{n}", outline: as_positions(regions[n]) })
  is_unknown = rng.chance(0.5)
  if is_unknown { before.not_examined = [positions("0,0 600,0 600,800 0,800")] }
  if is_loss {
    after.losses = [Loss { id: "l1", outline: as_positions(damage) }]
  } else {
    after.cracks = [Crack { id: "c1", points: as_positions(damage) }]
  }

  view = View.any(edit rng, :plain)
  loan = Loan(before, in_frame(after, at => view.draw(at)))
  rows = rows_of(report_of(loan), "GROWTH BY REGION")
  column = 1 + Int(is_loss) + 2 * Int(is_unknown)
  List.filled_by(regions.size + 1, n => rows[n][0] != "Total" and rows[n][column] != "-")
}

// Returns how much of a chain is first held by each region, and then how much is in none.
fn lengths(chain: [Point], regions: [List<Point>]) -> List<F64> {
  var found = List.filled(regions.size + 1, 0.0)
  for i in 1..chain.size {
    for (middle, fraction) in cut_at_edges(chain[i - 1], chain[i], regions) {
      first = regions.find_where(outline => distance_to_area(middle, outline) < 1e-9)
      found[first else regions.size] += (chain[i] - chain[i - 1]).length() * fraction
    }
  }

  found
}

test "a region shows cracks just if it's the first to hold some length of them" (seed: u32) {
  var rng = random.new(seed)
  step = each(point(10.0, 10.0), point(100.0, 0.25))
  regions = List.filled_by(1 + rng.below(4), _ => convex(edit rng, step))
  chain = List.filled_by(2 + rng.below(3), _ => grid_point(edit rng, step))
  held = lengths(chain, regions)
  if chain.all(at => (at - chain[0]).length() < 1.0) { return }  // A speck is never growth.
  expect shown(edit rng, regions, chain, is_loss: false) == held.map(length => length > 1e-6)
}

test "a region shows a loss just if it's the first to hold some of its area" (seed: u32) {
  var rng = random.new(seed)
  regions = List.filled_by(1 + rng.below(4), _ => convex(edit rng, point(10.0, 10.0)))
  outline = convex(edit rng, point(10.0, 10.0))
  outside = List.filled_by(regions.size + 1, n => {
    area_covered(regions[..n] + [outline]) - area_covered(regions[..n])
  })

  for n, is_shown in shown(edit rng, regions, outline, is_loss: true) {
    area = outside[n] - (outside.get(n + 1) else 0.0)

    // A part that's thinner than a row can be missed.
    if area < 1e-6 or area > 5.0 { expect is_shown == (area > 5.0) }
  }
}

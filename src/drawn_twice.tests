// Draws damage over and over in a small area, and checks each printed amount against the places
// that are covered, which it works out without the program's strokes.
import random { Rng }
import ./geometry { Point, point }
import ./kinds { Kind }
import ./loan { Loan }
import ./map_file { Crack, Loss, Position }
import ./model { area_covered }
import ./outcomes { report_of, rows_of, shows }
import ./sketch { as_positions, portrait }

// Whether the places that are listed for a reason add up to this amount, as they're rounded.
fn places_show(output: Str, reason: Str, amount: F64) -> Bool {
  rows = rows_of(output, "UNDER THE MICROSCOPE").filter(row => row[5].starts_with(reason))
  sizes = rows.map(row => row[4].trim_prefix("<").cut(' ').0.to_float() else panic("it's a size"))
  (sizes.sum() - amount).abs() <= 0.1 * F64(rows.size)
}

// Features are drawn through whole millimeters, with their corners on odd ones. So each covers
// whole steps of a line, or whole squares, and these are known by their middles.
data Place { twice_x: Int, twice_y: Int, is_rising: Bool = false }
data Drawn { corners: List<Position>, places: Map<Place, F64> }

fn corner(edit rng: Rng) -> (Int, Int) { (195 + 2 * rng.below(7), 101 + 2 * rng.below(3)) }

fn chain(edit rng: Rng) -> Drawn {
  var at = corner(edit rng)
  var drawn = Drawn { corners: [(F64(at.0), F64(at.1))], places: Map() }
  while drawn.places.is_empty() or rng.chance(0.8) {
    (dx, dy) = (rng.below(3) - 1, rng.below(3) - 1)
    for _ in 0..if dx == 0 and dy == 0 { 0 } else { 2 + 2 * rng.below(3) } {
      place = Place { twice_x: 2 * at.0 + dx, twice_y: 2 * at.1 + dy, is_rising: dx * dy < 0 }
      drawn.places[place] = F64(dx).hypot(F64(dy))
      at = (at.0 + dx, at.1 + dy)
    }

    drawn.corners.push((F64(at.0), F64(at.1)))
  }

  drawn
}

fn box(edit rng: Rng) -> Drawn {
  (left, top) = corner(edit rng)
  (right, bottom) = (left + 2 + 2 * rng.below(4), top + 2 + 2 * rng.below(3))
  var places = Map<Place, F64>()
  for x in left..right {
    for y in top..bottom {
      places[Place { twice_x: 2 * x + 1, twice_y: 2 * y + 1 }] = 1.0
    }
  }

  corners = [(left, top), (right, top), (right, bottom), (left, bottom)]
  Drawn { corners: corners.map(((x, y)) => (F64(x), F64(y))), places }
}

// Returns the size of all the places that the features cover, from one x to another.
fn covered(features: [Drawn], from: Int, to: Int) -> F64 {
  var sizes = Map<Place, F64>()
  for feature in features {
    for place, size in feature.places {
      if 2 * from < place.twice_x < 2 * to { sizes[place] = size }
    }
  }

  sizes.values().sum()
}

// The top left region ends at x = 200, and what's unknown starts at x = 204.
test "every amount counts a place once, however often it's drawn" (seed: u32, kind: Kind) {
  var rng = random.new(seed)
  features = List.filled_by(1 + rng.below(6), _ => {
    if kind is :crack { chain(edit rng) } else { box(edit rng) }
  })

  var bare = portrait([]), damaged = portrait([])
  label = 204.0 + Loan(bare, bare).margin
  bare.not_examined = [[(label, 0.0), (600.0, 0.0), (600.0, 800.0), (label, 800.0)]]
  for n, Drawn { corners, .. } in features {
    match kind {
      :crack => damaged.cracks.push(Crack { id: "c{n}", points: corners })
      :loss => damaged.losses.push(Loss { id: "l{n}", outline: corners })
    }
  }

  output = report_of(Loan(bare, damaged))
  (growth, unknown) = (covered(features, 0, 204), covered(features, 204, 600))
  regions = rows_of(output, "GROWTH BY REGION")
  column = if kind is :crack { 1 } else { 2 }
  expect shows(regions[0][column], covered(features, 0, 200), kind)
  expect shows(regions[1][column], covered(features, 200, 204), kind)
  expect shows(regions[1][column + 2], unknown, kind)
  expect shows(regions[9][column], growth, kind) and shows(regions[9][column + 2], unknown, kind)
  expect places_show(output, "not examined", unknown)
  for n, row in rows_of(output, "FINDINGS") {
    expect shows(row[3], covered(features[n..n + 1], 0, 204), kind)
    expect shows(row[4], covered(features[n..n + 1], 204, 600), kind)
  }

  expect places_show(report_of(Loan(portrait([]), damaged)), "new", growth + unknown)
  expect places_show(report_of(Loan(damaged, portrait([]))), "not found", growth + unknown)
}

// The triangles are often flat, and often share corners and edges.
test "slanting outlines total the area that they cover together" (seed: u32, is_flat: Bool) {
  var rng = random.new(seed)
  height = if is_flat { 1.0 } else { 30.0 }
  pool = List.filled_by(4 + rng.below(8), _ => {
    point(100.0 + 60.0 * rng.float(), 100.0 + height * rng.float())
  })

  triangles = List.filled_by(2 + rng.below(4), _ => three_of(edit rng, pool))
  var damaged = portrait([])
  for n, triangle in triangles {
    damaged.losses.push(Loss { id: "l{n}", outline: as_positions(triangle) })
  }

  output = report_of(Loan(portrait([]), damaged))
  expect shows(rows_of(output, "GROWTH BY REGION")[9][2], area_covered(triangles), :loss)
  expect places_show(output, "new", area_covered(triangles))
}

fn three_of(edit rng: Rng, take points: List<Point>) -> List<Point> {
  rng.shuffle(edit points)
  points[..3]
}

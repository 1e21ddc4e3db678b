// Checks the printed amounts of random paintings against plain geometry: each stroke is cut where
// it crosses a region's edge, and each piece goes to the first region that holds its middle.
// What overlaps is taken out as the program does it, which drawn_twice.tests checks.
import random
import ./comparison { compare }
import ./geometry { Point }
import ./kinds { Kind }
import ./loan { Loan }
import ./map_file { Canvas, Region }
import ./microscope
import ./model { cut_at_edges, distance_to_area, points }
import ./outcomes { rows_of, shows }
import ./random_maps { anywhere, damaged, first_map, wander }
import ./report
import ./shapes { Stroke }
import ./sketch { as_points }

data Area { name: Text, outline: List<Point> }

// On a canvas of 180 x 105 mm, these lines run through the damage.
const thirds: List<(Text, Str)> = [
  ("top left", "-99,-99 60,-99 60,35 -99,35"),
  ("top center", "60,-99 120,-99 120,35 60,35"),
  ("top right", "120,-99 299,-99 299,35 120,35"),
  ("middle left", "-99,35 60,35 60,70 -99,70"),
  ("center", "60,35 120,35 120,70 60,70"),
  ("middle right", "120,35 299,35 299,70 120,70"),
  ("bottom left", "-99,70 60,70 60,199 -99,199"),
  ("bottom center", "60,70 120,70 120,199 60,199"),
  ("bottom right", "120,70 299,70 299,199 120,199"),
]

// Half of the paintings name regions of their own, which overlap and leave gaps.
fn painting(seed: u32) -> (Loan, List<Area>) {
  var rng = random.new(seed)
  var before = first_map(edit rng)
  before.canvas = Canvas { top_left: (0.0, 0.0), bottom_right: (180.0, 105.0), width_mm: 180.0 }
  var areas = thirds.map(((name, outline)) => Area { name, outline: points(outline) })
  if rng.chance(0.5) {
    before.regions = List.filled_by(1 + rng.below(4), n => {
      Region { name: "region {n}", outline: wander(edit rng, anywhere(edit rng), 4, 40.0) }
    })

    areas = before.regions.map(each => Area { name: each.name, outline: as_points(each.outline) })
  }

  (Loan(before, damaged(edit rng, before)), areas)
}

fn name_at(at: Point, areas: [Area]) -> Text {
  areas.first_where(area => distance_to_area(at, area.outline) == 0.0)?.name else "(elsewhere)"
}

fn size_of(stroke: Stroke, kind: Kind) -> F64 {
  step = stroke.line.to - stroke.line.from
  step.x.hypot(step.y) * if kind is :loss { stroke.width } else { 1.0 }
}

fn amounts_by_region(strokes: [Stroke], kind: Kind, areas: [Area]) -> Map<Text, F64> {
  outlines = areas.map(area => area.outline)
  var amounts = Map<Text, F64>()
  for stroke in strokes {
    for (middle, fraction) in cut_at_edges(stroke.line.from, stroke.line.to, outlines) {
      size = size_of(stroke, kind) * fraction
      amounts.get_or_insert(name_at(middle, areas), 0.0) += size
      amounts.get_or_insert("Total", 0.0) += size
    }
  }

  amounts
}

test "each region's printed amounts are what lies in it, and the totals are all of it" (seed: u32) {
  (loan, areas) = painting(seed)
  compared = compare(loan)
  rows = rows_of(report.write(loan, compared), "GROWTH BY REGION")
  names = rows.map(row => row[0])
  expect names.filter(name => name != "(elsewhere)") == areas.map(area => area.name) + ["Total"]
  for column in 0..4 {
    kind: Kind = if column % 2 == 0 { :crack } else { :loss }
    all = compared.findings.map(finding => finding.changes).filter(changes => changes.kind == kind)
    strokes = all.flat_map(changes => if column < 2 { changes.growth } else { changes.unknown })
    amounts = amounts_by_region(kind.without_overlaps(strokes), kind, areas)
    expect amounts.all((name, _) => names.has(name))
    for row in rows {
      expect shows(row[column + 1], amounts.get(row[0]) else 0.0, kind)
    }
  }
}

test "each finding's printed row has its own verdict and amounts" (seed: u32) {
  (loan, _) = painting(seed)
  compared = compare(loan)
  rows = rows_of(report.write(loan, compared), "FINDINGS")
  expect rows.size == compared.findings.size
  for index, finding in compared.findings {
    (row, changes) = (rows[index], finding.changes)
    expect row[..3] == ["{index + 1}", changes.kind.name, finding.verdict.label]
    for column, strokes in [changes.growth, changes.unknown] {
      once = changes.kind.without_overlaps(strokes)
      expect shows(row[3 + column], once.sum(stroke => size_of(stroke, changes.kind)), changes.kind)
    }
  }
}

test "each place for the microscope is printed, with its region and its findings" (seed: u32) {
  (loan, areas) = painting(seed)
  compared = compare(loan)
  rows = rows_of(report.write(loan, compared), "UNDER THE MICROSCOPE")
  spots = microscope.spots(loan, compared)
  expect rows.size == spots.size
  for index, spot in spots {
    row = rows[index]
    expect distance_to_printed(spot.at, row[0], row[1]) < 0.071
    expect row[2] == name_at(spot.at, areas) and row[5] == spot.reason.question
    expect row[6].split_text(", ").map(number => (number.to_int() else 0) - 1) == spot.findings
  }
}

fn distance_to_printed(at: Point, x: Str, y: Str) -> F64 { (points("{x},{y}")[0] - at).length() }

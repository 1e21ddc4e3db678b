// Tries the rules in NOTES.md on random paintings.
import random { Rng }
import ./changes { Changes }
import ./comparison { Finding, compare }
import ./geometry { Point, Transform, point }
import ./kinds { Kind }
import ./loan { Loan }
import ./map_file { Crack, Loss, MapFile, Region }
import ./microscope
import ./model { distance_between_chains, distance_to_area, distance_to_chain }
import ./random_maps {
  anywhere, cluster_of_small_damage, damaged, first_map, in_frame, leave_some_unexamined, margin,
  move_damage, redrawn, step, tolerance, wander,
}
import ./report
import ./shapes { Stroke }
import ./sketch { as_points, as_position }
import ./surveys { Survey }

fn distance_to_old(at: Point, before: MapFile, kind: Kind) -> F64 {
  distances = match kind {
    :crack => before.cracks.map(crack => distance_to_chain(at, as_points(crack.points)))
    :loss => before.losses.map(loss => distance_to_area(at, as_points(loss.outline)))
  }

  distances.min() else F64.infinity()
}

fn lies_on(at: Point, strokes: [Stroke]) -> Bool {
  strokes.any(stroke => distance_to_chain(at, [stroke.line.from, stroke.line.to]) < 1e-6)
}

fn was_examined(at: Point, before: MapFile) -> Bool {
  is_inside = (before.examined else []).all(area => distance_to_area(at, as_points(area)) == 0.0)
  is_inside and before.not_examined.all(area => distance_to_area(at, as_points(area)) > 0.0)
}

fn is_clear_of_survey_edges(at: Point, before: MapFile) -> Bool {
  outlines = (before.examined else []) + before.not_examined
  outlines.all(area => distance_to_chain(at, as_points(area + area[..1])) > margin * 1.01)
}

test "a redrawing within the tolerance shows no growth, and nothing missing" (seed: u32) {
  var rng = random.new(seed)
  before = first_map(edit rng)
  for finding in compare(Loan(before, redrawn(edit rng, before))).findings {
    expect finding.verdict is :unchanged | :possibly_joined
  }
}

// Returns how far apart each two features of one kind are.
fn separations(map: MapFile, kind: Kind) -> List<F64> {
  if kind is :crack {
    chains = map.cracks.map(crack => as_points(crack.points))
    return chains.flat_map(a => chains.map(b => distance_between_chains(a, b)))
  }

  areas = map.losses.map(loss => as_points(loss.outline + loss.outline[..1]))
  areas.flat_map(a => areas.map(b => {
    min(distance_between_chains(a, b), min(distance_to_area(a[0], b), distance_to_area(b[0], a)))
  }))
}

test "a redrawing is only possibly joined if it has features meet that were apart" (seed: u32) {
  var rng = random.new(seed)
  before = if rng.chance(0.5) { cluster_of_small_damage(edit rng) } else { first_map(edit rng) }
  after = redrawn(edit rng, before)
  for finding in compare(Loan(before, after)).findings {
    if finding.verdict is not :possibly_joined { continue }
    was = separations(before, finding.changes.kind)
    now = separations(after, finding.changes.kind)
    newly_met = List.filled_by(was.size, at => was[at] > tolerance and now[at] <= tolerance / 2.0)
    expect newly_met.has(true)
  }
}

test "each feature is paired with its own redrawing" (seed: u32, is_small: Bool) {
  var rng = random.new(seed)
  before = if is_small { cluster_of_small_damage(edit rng) } else { first_map(edit rng) }
  for finding in compare(Loan(before, redrawn(edit rng, before))).findings {
    expect finding.group.before == finding.group.after
  }
}

test "a crack that has grown is paired with what it has grown into" (seed: u32) {
  var rng = random.new(seed)
  before = cluster_of_small_damage(edit rng)
  var after = copy before
  for edit crack in after.cracks {
    if rng.chance(0.5) { continue }
    tip = as_points(crack.points)[crack.points.size - 1]
    crack.points = crack.points + wander(edit rng, tip, 1 + rng.below(3), 10.0)
  }

  groups = compare(Loan(before, after)).findings.map(finding => finding.group)
  for feature, crack in before.cracks {
    // The tolerance can't tell a crack from another that looks just like it.
    if after.cracks.any(other => other.id != crack.id and are_alike(crack, other)) { continue }
    expect groups.any(group => group.before.has(feature) and group.after.has(feature))
  }
}

fn are_alike(one: Crack, other: Crack) -> Bool {
  (a, b) = (as_points(one.points), as_points(other.points))
  strays = a.map(at => distance_to_chain(at, b)) + b.map(at => distance_to_chain(at, a))
  strays.all(stray => stray <= tolerance * 1.01)
}

test "growth is a margin from old damage, and where the first survey looked" (seed: u32) {
  var rng = random.new(seed)
  before = first_map(edit rng)
  for finding in compare(Loan(before, damaged(edit rng, before))).findings {
    for stroke in finding.changes.growth {
      for at in [stroke.line.from, stroke.line.middle(), stroke.line.to] {
        expect distance_to_old(at, before, finding.changes.kind) >= margin
        expect was_examined(at, before)
      }
    }
  }
}

test "damage away from the old is growth where it was examined, and otherwise unknown" (seed: u32) {
  var rng = random.new(seed)
  before = first_map(edit rng)
  loan = Loan(before, damaged(edit rng, before))
  compared = compare(loan)
  spots = microscope.spots(loan, compared)
  for index, finding in compared.findings {
    changes = finding.changes
    for edge in finding.group.after.flat_map(feature => loan.after.shape(feature).edges) {
      at = edge.from.mix(edge.to, rng.float())
      if distance_to_old(at, before, changes.kind) < margin * 1.01 { continue }
      expect spots.any(spot => spot.findings.has(index))
      if not is_clear_of_survey_edges(at, before) { continue }
      strokes = if was_examined(at, before) {
        changes.growth + changes.displaced + changes.specks
      } else {
        changes.unknown
      }

      expect lies_on(at, strokes)
    }
  }
}

test "nothing is new, or inside a loss, unless the other survey looked at all of it" (seed: u32) {
  var rng = random.new(seed)
  var before = first_map(edit rng)
  var after = MapFile { ..first_map(edit rng), examined: none }

  // Damage is often drawn right up to the edge of a label.
  for label in before.not_examined {
    before.cracks.push(Crack { id: "along", points: label + label[..1] })
  }

  for label in after.not_examined { after.losses.push(Loss { id: "around", outline: label }) }

  loan = Loan(before, after)
  for Finding { group, verdict, .. } in compare(loan).findings {
    if verdict is :new | :joining { expect were_examined(group.after, loan.after, before) }
    if verdict is :inside_loss { expect were_examined(group.before, loan.before, after) }
  }
}

fn were_examined(features: [Size], drawn_on: Survey, other: MapFile) -> Bool {
  edges = features.flat_map(feature => drawn_on.shape(feature).edges)
  edges.all(edge => [edge.from, edge.middle(), edge.to].all(at => was_examined(at, other)))
}

test "what's beyond the tolerance is never unchanged, and is listed for the microscope" (
  seed: u32,
) {
  var rng = random.new(seed)
  before = first_map(edit rng)
  var after = if rng.chance(0.5) { damaged(edit rng, before) } else { copy before }
  slip = margin * rng.float()
  move_damage(edit after, at => at + step(edit rng, slip))
  loan = Loan(before, after)
  compared = compare(loan)
  spots = microscope.spots(loan, compared)
  for index, finding in compared.findings {
    Changes { kind, doubtful, .. } = finding.changes
    expect (finding.verdict is :doubtful) == not doubtful.is_empty()
    for stroke in doubtful {
      expect tolerance <= distance_to_old(stroke.line.middle(), before, kind) < margin * 1.01
    }

    for edge in finding.group.after.flat_map(feature => loan.after.shape(feature).edges) {
      for at in [edge.from, edge.from.mix(edge.to, rng.float()), edge.to] {
        if distance_to_old(at, before, kind) < tolerance * 1.01 { continue }
        expect finding.verdict is not :unchanged and spots.any(spot => spot.findings.has(index))
        if finding.verdict is :doubtful { expect lies_on(at, doubtful) }
      }
    }
  }
}

test "the printed findings name every feature once" (seed: u32) {
  var rng = random.new(seed)
  before = first_map(edit rng)
  loan = Loan(before, damaged(edit rng, before))
  var first = List<Text>(), second = List<Text>()
  for line in report.write(loan, compare(loan)).lines() {
    (left, some(right)) = line.replace(",", "").cut_text(" -> ") else continue
    first += left.words().filter(word => word.starts_with("old-")).map(word => Text(word))
    second += right.words().filter(word => word.contains("-")).map(word => Text(word))
  }

  expect first.sorted() == loan.before.ids.sorted() and second.sorted() == loan.after.ids.sorted()
}

// Each finding with its amounts, and then the table of regions.
fn outcome(loan: Loan) -> List<Text> {
  compared = compare(loan)
  findings = compared.findings.map(finding => {
    Changes { kind, growth, unknown, unchecked, .. } = finding.changes
    amounts = [growth, unknown, unchecked].map(strokes => kind.measure(strokes).to_fixed(3))
    "{finding.group} {finding.verdict.label} {amounts}"
  })

  findings + [Text(report.write(loan, compared).split_text("\n\n").list()[2])]
}

test "the second map's origin, scale and orientation make no difference" (seed: u32) {
  var rng = random.new(seed)
  before = first_map(edit rng)
  var after = MapFile { ..damaged(edit rng, before), canvas: none }
  leave_some_unexamined(edit rng, edit after)
  frame = Transform.similarity(
    from: anywhere(edit rng),
    to: step(edit rng, 5000.0),
    turn: step(edit rng, 0.01 + rng.float() * 20.0),
    is_mirrored: rng.chance(0.5),
  )

  moved = in_frame(after, at => frame.apply(at))
  expect outcome(Loan(before, moved)) == outcome(Loan(before, after))
}

test "the first map's origin, scale and the directions of its axes make no difference" (seed: u32) {
  var rng = random.new(seed)
  var before = first_map(edit rng)
  before.regions = [Region { name: "face", outline: wander(edit rng, anywhere(edit rng), 4, 40.0) }]
  after = damaged(edit rng, before)
  signs = point(if rng.chance(0.5) { 1.0 } else { -1.0 }, if rng.chance(0.5) { 1.0 } else { -1.0 })
  (origin, scale) = (step(edit rng, 5000.0), 0.01 + rng.float() * 20.0)
  moved = in_frame(before, at => origin + at * signs * scale)
  loan = Loan(moved, after)
  expect geometry.distance(loan.canvas_size, point(300.0, 300.0)) < 1e-6
  expect outcome(loan) == outcome(Loan(before, after))
}

// The same cracks, with each edge cut into chains. Most of those are shorter than the tolerance.
fn cut_up(edit rng: Rng, map: MapFile) -> MapFile {
  var cracks = List<Crack>()
  for crack in map.cracks {
    corners = as_points(crack.points)
    for i in 1..corners.size {
      cuts = List.filled_by(rng.below(12), _ => rng.float()).sorted_by(cut => cut)
      between = cuts.map(cut => as_position(corners[i - 1].mix(corners[i], cut)))
      ends = [crack.points[i - 1]] + between + [crack.points[i]]
      for n in 1..ends.size {
        cracks.push(Crack { id: "{crack.id}-{i}-{n}", points: [ends[n - 1], ends[n]] })
      }
    }
  }

  rng.shuffle(edit cracks)
  MapFile { ..map, cracks }
}

test "there's as much growth, however the second map cuts its cracks into chains" (seed: u32) {
  var rng = random.new(seed)
  before = first_map(edit rng)
  after = damaged(edit rng, before)
  whole = compare(Loan(before, after)).findings
  cut = compare(Loan(before, cut_up(edit rng, after))).findings

  // Displacement is judged chain by chain, as NOTES.md says.
  if (whole + cut).any(finding => not finding.changes.displaced.is_empty()) { return }
  expect total_growth(cut, :crack).is_near(total_growth(whole, :crack), 1e-6)
}

fn total_growth(findings: [Finding], kind: Kind) -> F64 {
  of_kind = findings.filter(finding => finding.changes.kind == kind)
  kind.measure(of_kind.flat_map(finding => finding.changes.growth))
}

test "there's as much growth if the second map draws everything again, backward" (seed: u32) {
  var rng = random.new(seed)
  before = first_map(edit rng)
  after = damaged(edit rng, before)
  var twice = copy after
  twice.cracks += after.cracks.map(it => Crack { id: "{it.id}'", points: it.points.reversed() })
  twice.losses += after.losses.map(it => Loss { id: "{it.id}'", outline: it.outline.reversed() })
  (single, double) = (compare(Loan(before, after)).findings, compare(Loan(before, twice)).findings)
  if (single + double).any(finding => not finding.changes.displaced.is_empty()) { return }
  for kind in Kind.all {
    expect total_growth(double, kind).is_near(total_growth(single, kind), 1e-3)
  }
}

test "a crack that isn't redrawn is inside a loss just if it's within the tolerance of losses" (
  seed: u32,
) {
  var rng = random.new(seed)
  var before = cluster_of_small_damage(edit rng)
  after = MapFile { ..before, cracks: before.cracks.filter(_ => rng.chance(0.2)) }
  loan = Loan(before, after)
  compared = compare(loan)
  spots = microscope.spots(loan, compared)
  for index, Finding { group, changes, verdict } in compared.findings {
    if not group.after.is_empty() { continue }
    edges = loan.before.shape(group.before[0]).edges
    samples = edges.flat_map(it => List.filled_by(101, n => it.from.mix(it.to, F64(n) / 100.0)))
    furthest = samples.map(at => distance_to_old(at, after, :loss)).max() else panic("it has edges")
    if furthest < tolerance * 0.98 { expect verdict is :inside_loss | :possibly_joined }
    if furthest < tolerance * 1.001 { continue }
    expect verdict is :not_found | :possibly_joined and spots.any(spot => spot.findings.has(index))
    if verdict is :not_found and furthest < margin * 0.99 {
      expect samples.all(at => lies_on(at, changes.missing))
    }
  }
}

// Writes the comparison as plain text.
import unicode { Align }
import ./alignment { Alignment }
import ./changes { Changes }
import ./comparison { Comparison, Finding }
import ./kinds { Kind }
import ./loan { Loan }
import ./margins { is_over }
import ./microscope
import ./shapes { Stroke }
import ./touches
import ./verdicts { Verdict }

const nothing = "-"

pub fn write(loan: Loan, compared: Comparison) -> Text {
  sections = [
    "ALIGNMENT\n{how_aligned(loan)}",
    "SUMMARY\n{summary(loan, compared.findings)}",
    "GROWTH BY REGION\n{by_region(loan, compared.findings)}",
    "UNDER THE MICROSCOPE\n{places(loan, compared)}",
    "FINDINGS\n{findings(loan, compared.findings)}",
  ]
  sections.join("\n")
}

fn how_aligned(loan: Loan) -> Text {
  var text = "Canvas: {loan.canvas_size.x.to_fixed(1)} x {loan.canvas_size.y.to_fixed(1)} mm. "
  text.add("X is mm from its left edge, and Y from its top edge.\n")
  text.add("Marks: {loan.marks.shared.size} shared, ")
  text.add("and at most {loan.alignment.worst_misfit.to_fixed(2)} mm off.\n")
  if not loan.marks.unshared.is_empty() {
    text.add("Marks on only one map, not used: {loan.marks.unshared.join(", ")}.\n")
  }

  if not loan.marks.left_out.is_empty() {
    text.add("Marks left out on request: {loan.marks.left_out.join(", ")}.\n")
  }

  text.add(fit_and_scale(loan))
  source = if loan.is_tolerance_requested { "on request" } else { "as stated" }
  text.add("Tolerance: {loan.stated_tolerance.without_exponent()} mm {source}, ")
  text.add("and {loan.tolerance.to_fixed(3)} mm allowing for the alignment.\n")
  text.add("Margin: {loan.margin.to_fixed(3)} mm, since the marks may be off too.\n")
  text.add("Growth counts only what lies beyond that margin.\n")
  if is_over(loan.margin, wide_margin, loan.stated_tolerance) {
    text.add("Warning: the margin is over {wide_margin} times the stated tolerance, ")
    text.add("so growth may be missed.\n")
  }

  text
}

const wide_margin = 10.0  // in stated tolerances

fn fit_and_scale(loan: Loan) -> Text {
  Alignment { fit, transform, .. } = loan.alignment
  scale = "Scale: one unit of the second map is"
  if fit is :plain {
    return "{scale} {transform.x_step.length().to_fixed(4)} mm.\n"
  }

  (least, most) = transform.scales(loan.canvas_size / 2.0)
  "Fit: {fit.name}, with a margin that allows for one wrong mark.\n"
    + "{scale} {least.to_fixed(4)} to {most.to_fixed(4)} mm, at the canvas's center.\n"
}

fn summary(loan: Loan, all: [Finding]) -> Text {
  counts = Verdict.all.filter_map(verdict => {
    count = all.count(finding => finding.verdict == verdict)
    if count > 0 { "{count} {verdict.label}" } else { none }
  })

  features =
    "Features: {loan.before.ids.size} on the first map, {loan.after.ids.size} on the second"
  "{features}.\nFindings: {joined_or("none", counts)}.\n"
}

data Column { heading: Text, kind: Kind, strokes: List<Stroke> }

fn by_region(loan: Loan, all: [Finding]) -> Text {
  columns = [
    column("Crack growth", :crack, all, changes => changes.growth),
    column("Loss growth", :loss, all, changes => changes.growth),
    column("Unknown cracks", :crack, all, changes => changes.unknown),
    column("Unknown losses", :loss, all, changes => changes.unknown),
  ]
  var headings: List<Text> = ["Region"], totals: List<Text> = ["Total"]
  var rows = loan.regions.names.map(name => List.filled(1, name))
  for each in columns {
    headings.push(each.heading)
    totals.push(amount(each.kind, each.strokes))
    for index, strokes in touches.shown_by_region(loan.regions, each.kind, each.strokes) {
      rows[index].push(amount(each.kind, strokes))
    }
  }

  is_elsewhere_empty = rows[rows.size - 1][1..].all(cell => cell == nothing)
  if is_elsewhere_empty { _ = rows.pop() }
  rows.push(totals)
  tabulate(headings, [:left, :right, :right, :right, :right], rows)
}

fn column(heading: Str, kind: Kind, all: [Finding], part: fn(Changes) -> List<Stroke>) -> Column {
  strokes = all.flat_map(each => if each.changes.kind == kind { part(each.changes) } else { [] })
  Column { heading, kind, strokes: kind.without_overlaps(strokes) }
}

fn places(loan: Loan, compared: Comparison) -> Text {
  var rows = List<List<Text>>()
  for spot in microscope.spots(loan, compared) {
    rows.push([
      coordinate(spot.at.x),
      coordinate(spot.at.y),
      loan.regions.name_at(spot.at),
      spot.kind.name,
      if spot.reason is :narrow_gap { nothing } else { quantity(spot.kind, spot.size) },
      spot.reason.question,
      spot.findings.map(index => "{index + 1}").join(", "),
    ])
  }

  tabulate(
    ["X", "Y", "Region", "Kind", "Size", "Why", "Findings"],
    [:right, :right, :left, :left, :right, :left, :left],
    rows,
  )
}

fn coordinate(millimeters: F64) -> Text {
  text = millimeters.to_fixed(1)
  if text == "-0.0" { "0.0" } else { text }
}

fn findings(loan: Loan, all: [Finding]) -> Text {
  rows = List.filled_by(all.size, index => {
    Finding { group, changes, verdict } = all[index]
    before = joined_or("(none)", group.before.map(feature => loan.before.ids[feature]))
    after = joined_or("(none)", group.after.map(feature => loan.after.ids[feature]))
    row: List<Text> = [
      "{index + 1}",
      changes.kind.name,
      verdict.label,
      amount(changes.kind, changes.kind.without_overlaps(changes.growth)),
      amount(changes.kind, changes.kind.without_overlaps(changes.unknown)),
      "{before} -> {after}",
    ]
    row
  })

  tabulate(
    ["No.", "Kind", "Verdict", "Growth", "Unknown", "First map -> second map"],
    [:right, :left, :left, :right, :right, :left],
    rows,
  )
}

fn tabulate(take headings: List<Text>, alignments: [Align], rows: [List<Text>]) -> Text {
  if rows.is_empty() { "None.\n" } else { unicode.format_table([headings] + rows, alignments) }
}

fn joined_or(if_empty: Str, names: [Text]) -> Text {
  if names.is_empty() { if_empty } else { names.join(", ") }
}

// The strokes mustn't overlap.
fn amount(kind: Kind, strokes: [Stroke]) -> Text {
  if strokes.is_empty() { nothing } else { quantity(kind, kind.add_up(strokes)) }
}

// A size that's too small to print doesn't show as 0, which would read as no change.
fn quantity(kind: Kind, size: F64) -> Text {
  if size < 0.1 { "<0.1 {kind.unit}" } else { "{size.to_fixed(1)} {kind.unit}" }
}

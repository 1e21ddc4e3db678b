// The margin at each place. That's nearly always the loan's usual one, but it's wider off the
// canvas, and wherever marks that conspire could beat a perspective's formula.
import ./alignment { Alignment }
import ./bounds { Bounds }
import ./coverage { Coverage }
import ./geometry { Point, point }
import ./loan { Loan }
import ./segments { Segment }
import ./shapes { Contact, Stroke, touching }
import ./spans { Span }
import ./surveys { Survey }

// A margin has `touching` added for rounding, which mustn't tip it over.
pub fn is_over(margin: F64, times: F64, stated_tolerance: F64) -> Bool {
  margin > times * stated_tolerance + 2.0 * touching
}

// Returns the parts of the canvas where the usual margin has to be widened.
pub fn weak_places(
  aligned: Alignment,
  usual: F64,
  canvas_size: Point,
  stated_tolerance: F64,
) -> List<Bounds> {
  tiles(canvas_size)
    .filter(tile => aligned.widened(usual, tile.corners(), stated_tolerance) > usual)
}

const tiles_per_side = 16

fn tiles(canvas_size: Point) -> List<Bounds> {
  size = canvas_size / F64(tiles_per_side)
  List.filled_by(tiles_per_side * tiles_per_side, at => {
    low = size * point(F64(at % tiles_per_side), F64(at / tiles_per_side))
    Bounds { low, high: low + size }
  })
}

// All of a line is compared by one margin, and its parts off the canvas may also have a wider one.
pub data Margins { on_canvas: F64, off_canvas: OffCanvas? }

pub type OffCanvas {
  pub readonly margin: F64,
  excluded: List<Span>,  // the line's parts on the canvas
}

// Returns the parts of some spans of the line that this margin applies to.
pub fn OffCanvas.parts_of(self, found: [Span]) -> List<Span> { spans.without(found, @excluded) }

// For a whole edge or row of a feature.
pub fn Margins.of_line(line: Segment, loan: Loan) -> Margins {
  Margins.of_part(line, whole: line, rounding: touching, loan)
}

// Growth differs from a line in two ways. It keeps the margins that it was measured by, which are
// those of the whole line that it was cut from. And if it stops at the canvas's edge, it was cut
// just `touching` beyond that, so it needs twice the allowance to count as on the canvas.
pub fn Margins.of_growth(growth: Stroke, loan: Loan) -> Margins {
  Margins.of_part(growth.line, whole: growth.whole_line(), rounding: 2.0 * touching, loan)
}

fn Margins.of_part(part: Segment, whole: Segment, rounding: F64, loan: Loan) -> Margins {
  Margins {
    on_canvas: margin_on_canvas(whole, loan),
    off_canvas: margin_off_canvas(whole, loan).map(margin => {
      OffCanvas { margin, excluded: loan.canvas.near(part, rounding) }
    }),
  }
}

fn margin_on_canvas(line: Segment, loan: Loan) -> F64 {
  if not loan.weak_places.any(tile => tile.may_reach_segment(line, touching)) { return loan.margin }
  widened = loan.alignment.widened(loan.margin, [line.from, line.to], loan.stated_tolerance)
  min(loan.widest_margin, widened)
}

// Damage off the canvas can be further from the marks than any corner is, and so further from its
// place. Returns none if the usual margin will do.
fn margin_off_canvas(line: Segment, loan: Loan) -> F64? {
  ends = [line.from, line.to]
  if ends.all(at => is_on_canvas(at, loan)) { return none }
  by_formula = loan.alignment.margin(loan.marks.shared, ends, loan.stated_tolerance) + touching
  wider = loan.alignment.widened(max(by_formula, loan.margin), ends, loan.stated_tolerance)
  if wider > loan.margin { wider } else { none }
}

fn is_on_canvas(at: Point, loan: Loan) -> Bool {
  0.0 <= at.x <= loan.canvas_size.x and 0.0 <= at.y <= loan.canvas_size.y
}

// Returns a contact for each of a survey's features that's within the margin of a line.
pub fn contacts(loan: Loan, survey: Survey, line: Segment) -> List<Contact> {
  Margins { on_canvas, off_canvas } = Margins.of_line(line, loan)
  wider = off_canvas else return survey.damage.contacts(line, on_canvas)
  survey.damage.contacts(line, wider.margin).filter_map(contact => {
    near = survey.shape(contact.index).near(line, on_canvas) + wider.parts_of(contact.spans)
    if near.is_empty() { none } else { Contact { index: contact.index, spans: near } }
  })
}

// Returns the parts of a line that may lie where a survey didn't look. They may overlap.
pub fn unexamined(loan: Loan, coverage: Coverage, line: Segment) -> List<Span> {
  Margins { on_canvas, off_canvas } = Margins.of_line(line, loan)
  found = coverage.unexamined(line, on_canvas)
  wider = off_canvas else return found
  found + wider.parts_of(coverage.unexamined(line, wider.margin))
}

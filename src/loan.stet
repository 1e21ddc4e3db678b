// Puts both maps on the canvas, in millimeters, so that they can be compared.
import ./alignment { Alignment, AlignmentError }
import ./bounds { Bounds }
import ./coverage { Coverage }
import ./fits { Fit }
import ./geometry { Point, Transform, point }
import ./map_file { MapFile, Millimeters }
import ./marks { Marks, follows }
import ./placing
import ./refusals { LoanError }
import ./regions { Regions }
import ./segments { Segment }
import ./shapes { Contact, Layer, Shape, Stroke, touching }
import ./spans { Span }
import ./surveys { Survey }

pub data Loan {
  canvas: Shape,
  canvas_size: Point,
  regions: Regions,
  before: Survey,
  after: Survey,
  alignment: Alignment,
  marks: Marks,
  stated_tolerance: F64,  // by the user, or else by the maps
  is_tolerance_requested: Bool,
  tolerance: F64,  // the stated one, with an allowance for the alignment
  margin: F64,  // Places are compared across the two maps by this, since the marks may be off.
  widest_margin: F64,  // on the canvas, which is only more if a perspective can beat that one
  weak_places: List<Bounds>,  // the parts of the canvas where it can
}

// How the user asks for the maps to be aligned and compared.
pub data Request { fit: Fit = :plain, without: List<Text> = [], tolerance: Millimeters? = none }

const max_loose_margin = 20.0  // in stated tolerances

pub fn Loan.new(before: MapFile, after: MapFile, request: Request = Request {}) -> Loan {
  // No fit is loosened, and no mark left out, unless the user asks.
  claim if succeeds { result.alignment.fit == request.fit }
  claim if succeeds { follows(request.without, before, after, result.marks) }

  // The maps' tolerance is set aside just when the user asks, and that's recorded.
  claim if succeeds {
    result.is_tolerance_requested == (request.tolerance is not none)
  }

  claim if succeeds and request.tolerance is some(asked) { result.stated_tolerance == asked }
  claim if succeeds and request.tolerance is none {
    is_largest_stated(result.stated_tolerance, before, after)
  }

  // No option can make a drawing finer than its map says it is.
  claim if succeeds and before.tolerance_mm is some(first) { result.stated_tolerance >= first }
  claim if succeeds and after.tolerance_mm is some(second) { result.stated_tolerance >= second }

  // A looser fit's limit is on the widest margin that it uses on the canvas, not the printed one.
  claim if succeeds and request.fit is not :plain {
    not is_over(result.widest_margin, max_loose_margin, result.stated_tolerance)
  }

  canvas = before.canvas else fail LoanError.no_canvas
  on_maps = [before.tolerance_mm, after.tolerance_mm].filter_map(each => each).max()
  stated_tolerance = request.tolerance else on_maps else fail LoanError.no_tolerance
  if on_maps is some(finest) and stated_tolerance < finest { fail LoanError.too_fine(finest) }

  frame = placing.canvas_frame(canvas)
  canvas_size = placing.place(canvas.bottom_right, frame)
  corners = [point(0.0, 0.0), point(canvas_size.x, 0.0), canvas_size, point(0.0, canvas_size.y)]
  marks = Marks(before, after, frame, request.without)
  aligned = alignment.align(marks.shared, stated_tolerance, request.fit) catch e {
    fail LoanError.unaligned(e)
  }

  margin = aligned.margin(marks.shared, corners, stated_tolerance) + touching
  widest_margin = aligned.widened(margin, corners, stated_tolerance)
  if request.fit is not :plain and is_over(widest_margin, max_loose_margin, stated_tolerance) {
    fail LoanError.unaligned(:poorly_spread)
  }

  if placing.reaches_horizon(after, aligned.transform) { fail LoanError.past_horizon }
  outline = Shape.outline(corners)
  tolerance = stated_tolerance + aligned.allowance(marks.shared, corners) + touching
  weak_places = tiles(canvas_size).filter(tile => {
    widest_margin > margin and aligned.widened(margin, tile.corners(), stated_tolerance) > margin
  })

  Loan {
    canvas: outline,
    canvas_size,
    regions: placing.regions_of(before, frame, canvas_size),
    before: placing.survey(before, frame, outline),
    after: placing.survey(after, aligned.transform, outline),
    alignment: aligned,
    marks,
    stated_tolerance,
    is_tolerance_requested: request.tolerance is not none,
    tolerance,
    margin,
    widest_margin,
    weak_places,
  }
}

// Features of the second map meet if they're within this fraction of the stated tolerance. With all
// of it, the least slip of the hand would close a gap that was only just open on the first map.
pub const meeting_fraction = 0.5

// The same, in millimeters.
pub fn Loan.meeting_reach(self) -> F64 { @stated_tolerance * meeting_fraction }

const tiles_per_side = 16

fn tiles(canvas_size: Point) -> List<Bounds> {
  size = canvas_size / F64(tiles_per_side)
  List.filled_by(tiles_per_side * tiles_per_side, at => {
    low = size * point(F64(at % tiles_per_side), F64(at / tiles_per_side))
    Bounds { low, high: low + size }
  })
}

// A margin has `touching` added for rounding, which mustn't tip it over.
pub fn is_over(margin: F64, times: F64, stated_tolerance: F64) -> Bool {
  margin > times * stated_tolerance + 2.0 * touching
}

// Returns a contact for each of a survey's features that's within the margin of a line.
pub fn Loan.contacts(self, survey: Survey, line: Segment) -> List<Contact> {
  margin = @margin_on_canvas(line)
  wider = @margin_off_canvas([line.from, line.to]) else return survey.damage.contacts(line, margin)
  on_canvas = @canvas.near(line, touching)
  survey.damage.contacts(line, wider).filter_map(contact => {
    near = survey.shape(contact.index).near(line, margin) + spans.without(contact.spans, on_canvas)
    if near.is_empty() { none } else { Contact { index: contact.index, spans: near } }
  })
}

// Returns the parts of a line that may lie where a survey didn't look. They may overlap.
pub fn Loan.unexamined(self, coverage: Coverage, line: Segment) -> List<Span> {
  found = coverage.unexamined(line, @margin_on_canvas(line))
  wider = @margin_off_canvas([line.from, line.to]) else return found
  found + spans.without(coverage.unexamined(line, wider), @canvas.near(line, touching))
}

// Returns the margin for a line's parts on the canvas. It's nearly always the usual one.
pub fn Loan.margin_on_canvas(self, line: Segment) -> F64 {
  if not @weak_places.any(tile => tile.may_reach_segment(line, touching)) { return @margin }
  min(@widest_margin, @alignment.widened(@margin, [line.from, line.to], @stated_tolerance))
}

// Damage off the canvas can be further from the marks than any corner is, and so further from its
// place. This returns the margin for what's between these points, or none if the usual one will do.
pub fn Loan.margin_off_canvas(self, points: [Point]) -> F64? {
  if points.all(at => @is_on_canvas(at)) { return none }
  by_formula = @alignment.margin(@marks.shared, points, @stated_tolerance) + touching
  wider = @alignment.widened(max(by_formula, @margin), points, @stated_tolerance)
  if wider > @margin { wider } else { none }
}

fn Loan.is_on_canvas(self, at: Point) -> Bool {
  0.0 <= at.x <= @canvas_size.x and 0.0 <= at.y <= @canvas_size.y
}

// Whether one of the maps states this tolerance, and neither states a larger one.
spec fn is_largest_stated(tolerance: F64, before: MapFile, after: MapFile) -> Bool {
  match (before.tolerance_mm, after.tolerance_mm) {
    (some(first), some(second)) => tolerance == if first < second { second } else { first }
    (some(only), none) | (none, some(only)) => tolerance == only
    (none, none) => false
  }
}

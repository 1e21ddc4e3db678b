// Puts both maps on the canvas, in millimeters, so that they can be compared.
import ./alignment { Alignment }
import ./bounds { Bounds }
import ./fits { Fit }
import ./geometry { Point, point }
import ./map_file { MapFile, Millimeters }
import ./margins { is_over }
import ./marks { Marks, follows }
import ./placing
import ./refusals { LoanError }
import ./regions { Regions }
import ./shapes { Shape, touching }
import ./surveys { Survey }

pub data Loan {
  canvas: Shape,
  canvas_size: Point,
  regions: Regions,
  before: Survey,
  after: Survey,
  alignment: Alignment,
  marks: Marks,
  stated_tolerance: F64,  // by the user, or else by the maps
  is_tolerance_requested: Bool,
  tolerance: F64,  // the stated one, with an allowance for the alignment
  margin: F64,  // Places are compared across the two maps by this, since the marks may be off.
  widest_margin: F64,  // on the canvas, which is only more if a perspective can beat that one
  weak_places: List<Bounds>,  // the parts of the canvas where it can
}

// How the user asks for the maps to be aligned and compared.
pub data Request { fit: Fit = :plain, without: List<Text> = [], tolerance: Millimeters? = none }

const max_loose_margin = 20.0  // in stated tolerances

// The order of these steps decides which refusal the user sees, if several apply.
pub fn Loan.new(before: MapFile, after: MapFile, request: Request = Request {}) -> Loan {
  // No fit is loosened, and no mark left out, unless the user asks.
  claim if succeeds { result.alignment.fit == request.fit }
  claim if succeeds { follows(request.without, before, after, result.marks) }

  // The maps' tolerance is set aside just when the user asks, and that's recorded.
  claim if succeeds {
    result.is_tolerance_requested == (request.tolerance is not none)
  }

  claim if succeeds and request.tolerance is some(asked) { result.stated_tolerance == asked }
  claim if succeeds and request.tolerance is none {
    is_largest_stated(result.stated_tolerance, before, after)
  }

  // No option can make a drawing finer than its map says it is.
  claim if succeeds and before.tolerance_mm is some(first) { result.stated_tolerance >= first }
  claim if succeeds and after.tolerance_mm is some(second) { result.stated_tolerance >= second }

  // A looser fit's limit is on the widest margin that it uses on the canvas, not the printed one.
  claim if succeeds and request.fit is not :plain {
    not is_over(result.widest_margin, max_loose_margin, result.stated_tolerance)
  }

  canvas = before.canvas else fail LoanError.no_canvas
  stated_tolerance = choose_tolerance(before, after, request)
  frame = placing.canvas_frame(canvas)
  canvas_size = placing.place(canvas.bottom_right, frame)
  corners = Bounds { low: point(0.0, 0.0), high: canvas_size }.corners()
  marks = Marks(before, after, frame, request.without)
  aligned = alignment.align(marks.shared, stated_tolerance, request.fit) catch e {
    fail LoanError.unaligned(e)
  }

  margin = aligned.margin(marks.shared, corners, stated_tolerance) + touching
  widest_margin = aligned.widened(margin, corners, stated_tolerance)
  if request.fit is not :plain and is_over(widest_margin, max_loose_margin, stated_tolerance) {
    fail LoanError.unaligned(:poorly_spread)
  }

  if placing.reaches_horizon(after, aligned.transform) { fail LoanError.past_horizon }
  outline = Shape.outline(corners)
  tolerance = stated_tolerance + aligned.allowance(marks.shared, corners) + touching
  weak_places = if widest_margin > margin {
    margins.weak_places(aligned, margin, canvas_size, stated_tolerance)
  } else {
    []
  }

  Loan {
    canvas: outline,
    canvas_size,
    regions: placing.regions_of(before, frame, canvas_size),
    before: placing.survey(before, frame, outline),
    after: placing.survey(after, aligned.transform, outline),
    alignment: aligned,
    marks,
    stated_tolerance,
    is_tolerance_requested: request.tolerance is not none,
    tolerance,
    margin,
    widest_margin,
    weak_places,
  }
}

// Returns the tolerance that's requested, or else the larger of the maps'.
fn choose_tolerance(before: MapFile, after: MapFile, request: Request) -> Millimeters {
  on_maps = [before.tolerance_mm, after.tolerance_mm].filter_map(each => each).max()
  chosen = request.tolerance else on_maps else fail LoanError.no_tolerance
  if on_maps is some(finest) and chosen < finest { fail LoanError.too_fine(finest) }
  chosen
}

// Whether one of the maps states this tolerance, and neither states a larger one.
spec fn is_largest_stated(tolerance: F64, before: MapFile, after: MapFile) -> Bool {
  match (before.tolerance_mm, after.tolerance_mm) {
    (some(first), some(second)) => tolerance == if first < second { second } else { first }
    (some(only), none) | (none, some(only)) => tolerance == only
    (none, none) => false
  }
}

// Features of the second map meet if they're within this fraction of the stated tolerance. With all
// of it, the least slip of the hand would close a gap that was only just open on the first map.
pub const meeting_fraction = 0.5

// The same, in millimeters.
pub fn Loan.meeting_reach(self) -> F64 { @stated_tolerance * meeting_fraction }

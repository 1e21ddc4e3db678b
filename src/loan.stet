// Puts both maps on the canvas, in millimeters, so that they can be compared.
import ./alignment { Alignment, AlignmentError, SharedMark }
import ./bounds { Bounds }
import ./coverage { Coverage }
import ./fits { Fit }
import ./geometry { Point, Transform, point }
import ./map_file { Canvas, MapFile, Millimeters, Outline, Position }
import ./refusals { LoanError }
import ./regions { Regions }
import ./segments { Segment }
import ./shapes { Contact, Layer, Shape, Stroke, touching }
import ./spans { Span }
import ./surveys { Survey }

pub data Loan {
  canvas: Shape,
  canvas_size: Point,
  regions: Regions,
  before: Survey,
  after: Survey,
  alignment: Alignment,
  marks: List<SharedMark>,
  unshared_marks: List<Text>,
  left_out_marks: List<Text>,
  stated_tolerance: F64,  // by the user, or else by the maps
  is_tolerance_requested: Bool,
  tolerance: F64,  // the stated one, with an allowance for the alignment
  margin: F64,  // Places are compared across the two maps by this, since the marks may be off.
  widest_margin: F64,  // on the canvas, which is only more if a perspective can beat that one
  weak_places: List<Bounds>,  // the parts of the canvas where it can
}

// How the user asks for the maps to be aligned and compared.
pub data Request { fit: Fit = :plain, without: List<Text> = [], tolerance: Millimeters? = none }

// Floats are only fine enough for `touching` within this many millimeters of the canvas.
const max_distance = 2e6

const max_loose_margin = 20.0  // in stated tolerances

// A point with no more weight than this is on the horizon, as nearly as marks can tell.
const horizon_weight = 1e-6

pub fn Loan.new(before: MapFile, after: MapFile, request: Request = Request {}) -> Loan {
  // No fit is loosened, and no mark left out, unless the user asks.
  claim if succeeds { result.alignment.fit == request.fit }
  claim if succeeds {
    follows(request.without, before, after, result.marks, result.left_out_marks)
  }

  // The maps' tolerance is set aside just when the user asks, and that's recorded.
  claim if succeeds {
    result.is_tolerance_requested == (request.tolerance is not none)
  }

  claim if succeeds and request.tolerance is some(asked) { result.stated_tolerance == asked }
  claim if succeeds and request.tolerance is none {
    is_largest_stated(result.stated_tolerance, before, after)
  }

  // No option can make a drawing finer than its map says it is.
  claim if succeeds and before.tolerance_mm is some(first) { result.stated_tolerance >= first }
  claim if succeeds and after.tolerance_mm is some(second) { result.stated_tolerance >= second }

  // A looser fit's limit is on the widest margin that it uses on the canvas, not the printed one.
  claim if succeeds and request.fit is not :plain {
    not is_over(result.widest_margin, max_loose_margin, result.stated_tolerance)
  }

  canvas = before.canvas else fail LoanError.no_canvas
  on_maps = [before.tolerance_mm, after.tolerance_mm].filter_map(each => each).max()
  stated_tolerance = request.tolerance else on_maps else fail LoanError.no_tolerance
  if on_maps is some(finest) and stated_tolerance < finest { fail LoanError.too_fine(finest) }

  frame = canvas_frame(canvas)
  canvas_size = place(canvas.bottom_right, frame)
  corners = [point(0.0, 0.0), point(canvas_size.x, 0.0), canvas_size, point(0.0, canvas_size.y)]
  (marks, unshared_marks, left_out_marks) = pair_marks(before, after, frame, request.without)
  aligned = alignment.align(marks, stated_tolerance, request.fit) catch e {
    fail LoanError.unaligned(e)
  }

  margin = aligned.margin(marks, corners, stated_tolerance) + touching
  widest_margin = aligned.widened(margin, corners, stated_tolerance)
  if request.fit is not :plain and is_over(widest_margin, max_loose_margin, stated_tolerance) {
    fail LoanError.unaligned(:poorly_spread)
  }

  if reaches_horizon(after, aligned.transform) { fail LoanError.past_horizon }
  outline = Shape.outline(corners)
  tolerance = stated_tolerance + aligned.allowance(marks, corners) + touching
  weak_places = tiles(canvas_size).filter(tile => {
    widest_margin > margin and aligned.widened(margin, tile.corners(), stated_tolerance) > margin
  })

  Loan {
    canvas: outline,
    canvas_size,
    regions: regions_of(before, frame, canvas_size),
    before: survey(before, frame, outline),
    after: survey(after, aligned.transform, outline),
    alignment: aligned,
    marks,
    unshared_marks,
    left_out_marks,
    stated_tolerance,
    is_tolerance_requested: request.tolerance is not none,
    tolerance,
    margin,
    widest_margin,
    weak_places,
  }
}

// Features of the second map meet if they're within this fraction of the stated tolerance. With all
// of it, the least slip of the hand would close a gap that was only just open on the first map.
pub const meeting_fraction = 0.5

// The same, in millimeters.
pub fn Loan.meeting_reach(self) -> F64 { @stated_tolerance * meeting_fraction }

const tiles_per_side = 16

fn tiles(canvas_size: Point) -> List<Bounds> {
  size = canvas_size / F64(tiles_per_side)
  List.filled_by(tiles_per_side * tiles_per_side, at => {
    low = size * point(F64(at % tiles_per_side), F64(at / tiles_per_side))
    Bounds { low, high: low + size }
  })
}

// A margin has `touching` added for rounding, which mustn't tip it over.
pub fn is_over(margin: F64, times: F64, stated_tolerance: F64) -> Bool {
  margin > times * stated_tolerance + 2.0 * touching
}

// What's past the horizon would be aligned on the opposite side of the canvas.
fn reaches_horizon(map: MapFile, frame: Transform) -> Bool {
  outlines = map.losses.map(loss => loss.outline) + (map.examined else []) + map.not_examined
  map.cracks.any(crack => crack.points.any(at => is_past_horizon(at, frame)))
    or outlines.any(outline => outline.any(at => is_past_horizon(at, frame)))
}

fn is_past_horizon(at: Position, frame: Transform) -> Bool {
  frame.weight(as_drawn(at)) <= horizon_weight
}

// Returns a contact for each of a survey's features that's within the margin of a line.
pub fn Loan.contacts(self, survey: Survey, line: Segment) -> List<Contact> {
  margin = @margin_on_canvas(line)
  wider = @margin_off_canvas([line.from, line.to]) else return survey.damage.contacts(line, margin)
  on_canvas = @canvas.near(line, touching)
  survey.damage.contacts(line, wider).filter_map(contact => {
    near = survey.shape(contact.index).near(line, margin) + spans.without(contact.spans, on_canvas)
    if near.is_empty() { none } else { Contact { index: contact.index, spans: near } }
  })
}

// Returns the parts of a line that may lie where a survey didn't look. They may overlap.
pub fn Loan.unexamined(self, coverage: Coverage, line: Segment) -> List<Span> {
  found = coverage.unexamined(line, @margin_on_canvas(line))
  wider = @margin_off_canvas([line.from, line.to]) else return found
  found + spans.without(coverage.unexamined(line, wider), @canvas.near(line, touching))
}

// Returns the margin for a line's parts on the canvas. It's nearly always the usual one.
pub fn Loan.margin_on_canvas(self, line: Segment) -> F64 {
  if not @weak_places.any(tile => tile.may_reach_segment(line, touching)) { return @margin }
  min(@widest_margin, @alignment.widened(@margin, [line.from, line.to], @stated_tolerance))
}

// Damage off the canvas can be further from the marks than any corner is, and so further from its
// place. This returns the margin for what's between these points, or none if the usual one will do.
pub fn Loan.margin_off_canvas(self, points: [Point]) -> F64? {
  if points.all(at => @is_on_canvas(at)) { return none }
  by_formula = @alignment.margin(@marks, points, @stated_tolerance) + touching
  wider = @alignment.widened(max(by_formula, @margin), points, @stated_tolerance)
  if wider > @margin { wider } else { none }
}

fn Loan.is_on_canvas(self, at: Point) -> Bool {
  0.0 <= at.x <= @canvas_size.x and 0.0 <= at.y <= @canvas_size.y
}

// Returns the transform from the first map's coordinates to the canvas.
fn canvas_frame(canvas: Canvas) -> Transform {
  top_left = as_drawn(canvas.top_left)
  diagonal = as_drawn(canvas.bottom_right) - top_left
  Transform.similarity(
    from: top_left,
    to: point(0.0, 0.0),
    turn: point(canvas.width_mm / diagonal.x, 0.0),
    is_mirrored: (diagonal.x < 0.0) != (diagonal.y < 0.0),
  )
}

// Whether one of the maps states this tolerance, and neither states a larger one.
spec fn is_largest_stated(tolerance: F64, before: MapFile, after: MapFile) -> Bool {
  match (before.tolerance_mm, after.tolerance_mm) {
    (some(first), some(second)) => tolerance == if first < second { second } else { first }
    (some(only), none) | (none, some(only)) => tolerance == only
    (none, none) => false
  }
}

// Whether the marks that are left out are just those that were asked for, and every other shared
// one is used.
spec fn follows(
  without: [Text],
  before: MapFile,
  after: MapFile,
  used: [SharedMark],
  left_out: [Text],
) -> Bool {
  every name in left_out { without.has(name) }
    and every name in without { left_out.has(name) }
    and every mark in used { not without.has(mark.name) }
    and every mark in before.marks {
      if after.marks.any(other => other.name == mark.name) and not without.has(mark.name) {
        used.any(each => each.name == mark.name)
      }
    }
}

// Returns the marks to align by, the names that only one map has, and those that are left out.
fn pair_marks(
  before: MapFile,
  after: MapFile,
  frame: Transform,
  without: [Text],
) -> (List<SharedMark>, List<Text>, List<Text>) {
  claim if succeeds { follows(without, before, after, result.0, result.2) }

  drawn_at = Map.of(after.marks, mark => (mark.name, as_drawn(mark.at)))
  var both = List<SharedMark>(), others = List<Text>(), left_out = List<Text>()
  for mark in before.marks {
    match drawn_at.get(mark.name) {
      none => others.push(mark.name)
      some(_) if without.has(mark.name) => left_out.push(mark.name)
      some(drawn) =>
        both.push(SharedMark { name: mark.name, on_canvas: place(mark.at, frame), drawn })
    }
  }

  for name in without {
    if not left_out.has(name) { fail LoanError.not_shared(name) }
  }

  on_first = Set.of(before.marks.map(mark => mark.name))
  for mark in after.marks {
    if not on_first.has(mark.name) { others.push(mark.name) }
  }

  (both, others.sorted(), left_out)
}

fn regions_of(map: MapFile, frame: Transform, canvas_size: Point) -> Regions {
  if map.regions.is_empty() { return Regions.grid(canvas_size) }
  outlines = areas(map.regions.map(region => region.outline), frame)
  Regions(map.regions.map(region => Text(region.name)), outlines)
}

fn survey(map: MapFile, frame: Transform, canvas: Shape) -> Survey {
  cracks = map.cracks.map(crack => Shape.chain(crack.points.map(at => place(at, frame))))
  losses = map.losses.map(loss => area(loss.outline, frame))
  examined = if map.examined is some(outlines) { areas(outlines, frame) } else { Layer([canvas]) }
  Survey {
    ids: map.cracks.map(crack => Text(crack.id)) + map.losses.map(loss => Text(loss.id)),
    damage: Layer(cracks + losses),
    coverage: Coverage(examined, areas(map.not_examined, frame), canvas),
  }
}

fn areas(outlines: [Outline], frame: Transform) -> Layer {
  Layer(outlines.map(outline => area(outline, frame)))
}

fn area(outline: Outline, frame: Transform) -> Shape {
  Shape.outline(outline.map(at => place(at, frame)))
}

fn as_drawn(at: Position) -> Point { point(at.0, at.1) }

fn place(at: Position, frame: Transform) -> Point {
  placed = frame.apply(as_drawn(at))
  if placed.length() <= max_distance { placed } else { fail LoanError.too_far }
}

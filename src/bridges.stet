// Finds the tips that the second map connects to a line that they stopped short of. It only looks
// at the cracks around each tip, so neither the chains nor the pairing make any difference.
// narrow_gaps.stet says what a bank and a piece are.
import ./geometry { Point, distance }
import ./loan { Loan }
import ./neighbors { Neighbors }
import ./segments { Segment }
import ./shapes { touching }
import ./sides { Gap, Side, Stretch }
import ./spans
import ./tips { Tip }
import ./trails { Trails }

pub data Bridge {
  line: Segment,  // from the tip to its foot
  gap: Gap,
  drawn_by: List<Size>,  // the second map's features
}

// How many margins each map is followed from a gap, along its cracks. Banks that are connected
// within twice this far have no gap, so the first is well under half the limit of ten margins: a
// walk cuts corners. The second is for a tip that carries on at a slant.
const bank_lengths = [3.0, 5.0]

// These are in margins too.
const stride = 0.5
const length_allowance = 1.5  // how much longer a bank may be than its redrawing
const surroundings = 11.0     // No walk gets further than this from its tip.

pub fn find(loan: Loan, neighbors: Neighbors) -> List<Bridge> {
  changed = tips.find(loan).filter(tip => has_changed(tip, loan))
  if changed.is_empty() { return [] }
  maps = Maps(changed.map(tip => tip.at), loan)
  changed.flat_map(tip => maps.bridges_at(tip, neighbors))
}

// Whether the second map has anything by a tip that's as clear of old cracks as a bridge must be.
fn has_changed(tip: Tip, loan: Loan) -> Bool {
  width = tip.feet.map(foot => distance(foot, tip.at)).min() else panic("a tip has feet")
  clearance = min((width - loan.meeting_reach()) / 2.0 - touching, loan.tolerance)
  (place, radius) = (Segment.at(tip.at), loan.margin + loan.tolerance)
  loan.after.contacts(place, radius, :crack).any(contact => {
    crack = loan.after.shape(contact.index)
    crack.edges_near(tip.at, radius).any(index => {
      line = crack.edges[index].part(crack.edges[index].near(place, radius) else return false)
      near = loan.before.contacts(line, clearance, :crack)
      not spans.gaps(near.flat_map(each => each.spans)).is_empty()
    })
  })
}

data Maps {
  first: Trails,
  second: Trails,
  // For each step of the first, the second's nearest step, and then any within the tolerance.
  redrawings: List<List<Size>>,
  slips: List<F64>,  // how far each strays from the second map's cracks, up to the margin
  tolerance: F64,
  margin: F64,
}

fn Maps.new(places: [Point], loan: Loan) -> Maps {
  (radius, longest) = (surroundings * loan.margin, stride * loan.margin)
  first = Trails(loan.before, places, radius, longest, loan.tolerance)
  second = Trails(loan.after, places, radius, longest, loan.meeting_reach())
  redrawings = first.steps.map(step => {
    (nearest, _) = redrawing_of(step.middle, second, loan) else return List<Size>()
    [nearest] + second.near(step.middle, loan.tolerance)
  })

  slips = List.filled_by(first.steps.size, step => {
    each = first.samples(step).map(at => redrawing_of(at, second, loan)?.1 else loan.margin)
    each.max() else panic("a step has samples")
  })

  Maps { first, second, redrawings, slips, tolerance: loan.tolerance, margin: loan.margin }
}

// The first search is much quicker where the margin is wide, and nearly always enough.
fn redrawing_of(at: Point, second: Trails, loan: Loan) -> (Size, F64)? {
  second.nearest(at, loan.tolerance) else second.nearest(at, loan.margin)
}

fn Maps.bridges_at(self, tip: Tip, neighbors: Neighbors) -> List<Bridge> {
  var lines = tip.feet.map(foot => Segment { from: tip.at, to: foot })
  for margins in bank_lengths {
    length = margins * @margin
    connected = @first.walk(tip.at, 2.0 * length)
    lines.retain(line => not @is_on(line.to, connected))
    if lines.is_empty() { break }
    found = @bridges_along(lines, length, neighbors)
    if not found.is_empty() { return found }
  }

  []
}

// The lines run from one tip to its feet. Feet that are connected nearby share a bank, and a gap.
fn Maps.bridges_along(self, lines: [Segment], length: F64, neighbors: Neighbors) -> List<Bridge> {
  tip = lines[0].from
  own = @first.walk(tip, length)
  pieces = @pieces_near(tip, length).filter(piece => @redraws(piece, own))

  // A piece may get this far by the old cracks alone, so that's no part of the other bank.
  behind = @first.walk(tip, length + length_allowance * @margin)
  var tried = Set<Size>(), found = List<Bridge>()
  for line in lines.sorted_by(line => @rank(line)) {
    if @is_on(line.to, tried) { continue }
    other = @first.walk(line.to, length).difference(behind)
    tried.add_all(other)
    across = pieces.first_where(piece => {
      @redraws(piece, other) and not @may_be_one_crack(piece, own.keys() + other.keys())
    }) else continue

    found.push(Bridge {
      line,
      gap: @gap_between(line, own, other, neighbors),
      drawn_by: across.steps.map(step => @second.steps[step].feature),
    })
  }

  found
}

fn Maps.is_on(self, at: Point, steps: Set<Size>) -> Bool {
  @first.near(at, touching).any(step => steps.has(step))
}

// A gap may be this many millimeters wider for each one that the second map runs nearer its middle.
// So the drawing mostly decides which gap has closed, and the widths only settle a near tie.
const width_per_stray = 10.0

// The lowest rank is tried first: the narrowest gap, unless another is drawn over more closely.
fn Maps.rank(self, line: Segment) -> F64 {
  [at_tip, at_middle] = [line.from, line.middle()].map(at => {
    @second.nearest(at, @tolerance)?.1 else @tolerance
  }) else panic("there are two")

  // As much as the second map misses the tip by is only a slip of the drawing.
  stray = max(at_middle - at_tip, 0.0)
  stray + line.length() / width_per_stray
}

// All that the second map connects to one point, within this length along its cracks.
data Piece { middle: Point, length: F64, steps: Set<Size> }

fn Maps.pieces_near(self, tip: Point, length: F64) -> List<Piece> {
  var pieces = List<Piece>(), tried = Set<Size>()
  for step in @second.near(tip, @margin) {
    if tried.has(step) { continue }
    middle = @second.steps[step].middle
    tried.add_all(@second.walk(middle, stride * @margin))
    pieces.push(Piece { middle, length, steps: @second.walk(middle, length) })
  }

  pieces
}

// Whether a piece runs along more of a bank than it could by only coming near it. A bank may be too
// short for that, so it's also enough to be the nearest thing to half of it.
fn Maps.redraws(self, piece: Piece, bank: Set<Size>) -> Bool {
  along = bank.keys().filter(step => @redrawings[step].any(it => piece.steps.has(it)))
  nearest = along.filter(step => piece.steps.has(@redrawings[step][0]))
  @length_of(along) >= @tolerance + @margin
    or (not nearest.is_empty() and @length_of(nearest) >= @length_of(bank.keys()) / 2.0)
}

fn Maps.length_of(self, steps: [Size]) -> F64 { steps.sum(step => @first.steps[step].length) }

// Whether all that a piece draws of the banks could be old damage that was already connected, and
// has only been drawn out of place. That may be by up to twice as much as the old damage around it
// seems to be, since a crack's neighbor may have landed nearer to it than its own redrawing has.
fn Maps.may_be_one_crack(self, piece: Piece, banks: [Size]) -> Bool {
  around = @first.near(piece.middle, piece.length + @margin)
  seen = around.map(step => @slips[step]).max() else panic("a piece is near its tip")
  slip = min(max(2.0 * seen, @tolerance), @margin)
  drawn = Set.of(banks.flat_map(step => @redrawings[step])).intersection(piece.steps)
  sources = drawn.keys().flat_map(step => @second.samples(step)).map(at => @first.near(at, slip))
  @first.near(piece.middle, slip).any(start => {
    crack = @first.walk(@first.steps[start].middle, piece.length + length_allowance * @margin)
    sources.all(steps => steps.any(step => crack.has(step)))
  })
}

// Returns the gap that a line crosses, from a tip's own bank to the other.
fn Maps.gap_between(
  self,
  line: Segment,
  own: Set<Size>,
  other: Set<Size>,
  neighbors: Neighbors,
) -> Gap {
  (earlier, later) = if @order(line.to, neighbors) < @order(line.from, neighbors) {
    (@side(:earlier, line.to, other, neighbors), @side(:later, line.from, own, neighbors))
  } else {
    (@side(:earlier, line.from, own, neighbors), @side(:later, line.to, other, neighbors))
  }

  Gap { stretches: @facing(earlier, later, line) + @facing(later, earlier, line) }
}

// Leaves out the other cracks that branch off near the end of a gap, since they aren't its side.
fn Maps.side(self, side: Side, end: Point, bank: Set<Size>, neighbors: Neighbors) -> List<Stretch> {
  strands = @first.near(end, touching).map(step => neighbors.strand_of[@first.steps[step].feature])
  bank.keys().sorted().flat_map(step => {
    feature = @first.steps[step].feature
    if not strands.has(neighbors.strand_of[feature]) { return [] }
    @first.lines.shapes[step].edges.map(line => Stretch { feature, line, side })
  })
}

// Returns the part of one side that's within two margins of the other. A side may curl back toward
// the other, so this only keeps the part that leads up to the line across the gap.
fn Maps.facing(self, side: [Stretch], other: [Stretch], line: Segment) -> List<Stretch> {
  across = sides.as_layer(other)
  near = side.flat_map(stretch => stretch.parts(across.near(stretch.line, 2.0 * @margin)))
  sides.connected(near, @tolerance)
    .filter(part => part.any(stretch => stretch.line.near(line, touching) is not none))
    .flat_map(part => part)
}

// This only goes by the end of a gap, so that two tips that face each other agree.
fn Maps.order(self, end: Point, neighbors: Neighbors) -> (Size, Size) {
  step = @first.near(end, touching).first() else panic("a gap ends on a crack")
  earliest = @first.walk(end, bank_lengths[0] * @margin).keys().min() else panic("it has that step")
  (neighbors.strand_of[@first.steps[step].feature], earliest)
}

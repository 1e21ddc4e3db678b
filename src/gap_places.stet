// Confirms the narrow gaps that a search takes to have closed, and chooses where each is listed.
import ./bridges { Bridge }
import ./kinds { Kind }
import ./loan { Loan, meeting_fraction }
import ./segments { Segment }
import ./shapes { Layer, Stroke }
import ./sides { Gap, Side, Stretch }
import ./spans { Span }
import ./tracing

// For each feature of the first map, the strokes that stand for the closed gaps beside it.
pub type GapPlaces { pub readonly by_feature: List<List<Stroke>> }

pub fn GapPlaces.new(loan: Loan) -> GapPlaces {
  GapPlaces { by_feature: List.filled(loan.before.ids.size, List<Stroke>()) }
}

// Adds the gaps that these features of the second map seem to have closed. Whatever closes a gap
// stands clear of old damage somewhere, so a map that only has the first one's lines closes none.
pub fn GapPlaces.add_gaps(edit self, gaps: [Gap], drawn_by: [Size], loan: Loan) {
  if gaps.is_empty() { return }
  either_side = sides.as_layer(gaps.flat_map(gap => gap.stretches))
  beside = drawn_near([either_side], loan.margin, drawn_by, loan)
  fresh = clear_of_old(beside, least_clearance, loan)
  closed = gaps.filter(gap => {
    gap.stretches.any(stretch => not fresh.contacts(stretch.line, loan.margin).is_empty())
  })

  crossings = find_crossings(closed, drawn_by, loan)
  for gap in closed { @record(gap, place_of(gap, crossings, loan)) }
}

// The same for gaps that have closed at a tip. One that's already listed keeps its place.
pub fn GapPlaces.add_bridges(edit self, all: [Bridge], loan: Loan) {
  var gaps = List<Gap>(), drawn_by = Set<Size>()
  for bridge in all {
    features = bridge.gap.features().keys()
    recorded = features.flat_map(feature => @by_feature[feature])
    if recorded.first_where(it => it.line.near(bridge.line, loan.margin) is not none)
        is some(place) {
      for feature in features { @by_feature[feature].push(place) }
    } else {
      gaps.push(bridge.gap)
      drawn_by.extend(bridge.drawn_by)
    }
  }

  @add_gaps(gaps, drawn_by.keys(), loan)
}

// A feature that has no part of the place gets a stroke from across the gap, to be listed with it.
fn GapPlaces.record(edit self, gap: Gap, place: [Stretch]) {
  for stretch in place { @by_feature[stretch.feature].push(stretch.stroke()) }

  across = place.first() else gap.stretches[0]
  others = gap.features().difference(Set.of(place.map(stretch => stretch.feature)))
  for feature in others { @by_feature[feature].push(across.stroke()) }
}

// Only the earlier side is listed, so that a gap is one place for the microscope. Cracks can run
// side by side for a long way, so this returns just the parts of it that are beside its clearest
// crossings, or all of it if none can be made out.
fn place_of(gap: Gap, crossings: [Layer], loan: Loan) -> List<Stretch> {
  earlier = gap.side(:earlier)
  for layer in crossings {
    beside = earlier.flat_map(stretch => stretch.parts(layer.near(stretch.line, 2.0 * loan.margin)))
    if not beside.is_empty() { return beside }
  }

  earlier
}

// A crossing stands clear of old damage by one of these fractions of the tolerance. The narrowest
// gaps leave no room for the first, and the others may pick up a slip of the hand as well.
const clearances: List<F64> = [1.0, 0.5, least_clearance]

// A gap is wider than the tolerance, and features that meet leave at most half of that undrawn.
const least_clearance = (1.0 - meeting_fraction) / 2.0

// Returns, for each clearance, the parts of the second map's features that lie between the sides.
fn find_crossings(gaps: [Gap], features: [Size], loan: Loan) -> List<Layer> {
  both_sides = Side.all.map(side => sides.as_layer(gaps.flat_map(gap => gap.side(side))))
  between = drawn_near(both_sides, loan.margin + loan.meeting_reach(), features, loan)
  clearances.map(clearance => clear_of_old(between, clearance, loan))
}

// Some parts of a line that the second map draws.
data Drawn { kind: Kind, line: Segment, parts: List<Span> }

// Returns what these features of the second map draw within `reach` of every one of the layers.
fn drawn_near(layers: [Layer], reach: F64, features: [Size], loan: Loan) -> List<Drawn> {
  var found = List<Drawn>()
  for feature in features {
    for Stroke { line, .. } in tracing.strokes_of(loan, loan.after, feature) {
      var parts: List<Span> = [spans.whole]
      for layer in layers {
        parts = spans.inside(parts, layer.near(line, reach))
        if parts.is_empty() { break }
      }

      if not parts.is_empty() {
        found.push(Drawn { kind: loan.after.kind(feature), line, parts })
      }
    }
  }

  found
}

// Returns the parts that are over this fraction of the tolerance from all old damage of their kind.
fn clear_of_old(drawn: [Drawn], clearance: F64, loan: Loan) -> Layer {
  var found = List<Segment>()
  for Drawn { kind, line, parts } in drawn {
    near = loan.before.contacts(line, loan.tolerance * clearance, kind).flat_map(each => each.spans)
    found += spans.without(parts, near).map(span => line.part(span))
  }

  Layer.of_lines(found)
}

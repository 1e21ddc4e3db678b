// A gap of up to twice the margin can close without any growth to show for it, since all of it is
// near old damage. It shows only in that the damage around it is now drawn in fewer pieces.
import ./bridges { Bridge }
import ./loan { Kind, Loan }
import ./neighbors { Neighbors }
import ./pairing { Group, Traces }
import ./segments { Segment }
import ./shapes { Layer, Stroke, touching }
import ./sides { Gap, Stretch }
import ./site_gaps
import ./sites
import ./spans { Span }
import ./tracing

// Features of the second map meet if they're within this fraction of the stated tolerance. With all
// of it, the least slip of the hand would close a gap that was only just open on the first map.
const meeting_reach = 0.5

// Returns, for each feature of the first map, the narrow gaps beside it that seem to have closed.
pub fn find_closed(
  groups: [Group],
  loan: Loan,
  traces: Traces,
  first: Neighbors,
) -> List<List<Stroke>> {
  reach = loan.stated_tolerance * meeting_reach
  second = Neighbors(loan.after, reach)
  var found = List.filled(loan.before.ids.size, List<Stroke>())
  for site in sites.to_examine(groups, traces, first, second) {
    list_gaps(site_gaps.find_closed(site, loan, first, second), site.after, loan, edit found)
  }

  // In a network, or beside other damage, a gap can close and leave a site in as many pieces.
  list_bridges(bridges.find(loan, first, reach), loan, edit found)
  found
}

// Records the gaps that these features of the second map seem to have closed. Whatever closes a gap
// stands clear of old damage somewhere, so a map that only has the first one's lines closes none.
fn list_gaps(gaps: [Gap], features: [Size], loan: Loan, edit by_feature: [List<Stroke>]) {
  if gaps.is_empty() { return }
  fresh = find_fresh(gaps, features, loan)
  closed = gaps.filter(gap => {
    gap.stretches.any(stretch => not fresh.contacts(stretch.line, loan.margin).is_empty())
  })

  crossings = find_crossings(closed, features, loan)
  for gap in closed { record(gap, to_list(gap, crossings, loan), edit by_feature) }
}

// A feature with no listed stretch gets one from across the gap, to be listed with that.
fn record(gap: Gap, listed: [Stretch], edit by_feature: [List<Stroke>]) {
  for stretch in listed { by_feature[stretch.feature].push(stretch.stroke()) }

  across = listed.first() else gap.stretches[0]
  others = gap.features().difference(Set.of(listed.map(stretch => stretch.feature)))
  for feature in others { by_feature[feature].push(across.stroke()) }
}

// Records the gaps that have closed at a tip. One that's already listed keeps its place.
fn list_bridges(all: [Bridge], loan: Loan, edit by_feature: [List<Stroke>]) {
  var gaps = List<Gap>(), drawn_by = Set<Size>()
  for bridge in all {
    features = bridge.gap.features().keys()
    recorded = features.flat_map(feature => by_feature[feature])
    if recorded.first_where(it => it.line.near(bridge.line, loan.margin) is not none)
        is some(place) {
      for feature in features { by_feature[feature].push(place) }
    } else {
      gaps.push(bridge.gap)
      drawn_by.extend(bridge.drawn_by)
    }
  }

  list_gaps(gaps, drawn_by.keys(), loan, edit by_feature)
}

// A crossing stands clear of old damage by one of these fractions of the tolerance. The narrowest
// gaps leave no room for the first, and the others may pick up a slip of the hand as well.
const clearances = [1.0, 0.5, least_clearance]

// A gap is wider than the tolerance, and pieces that meet leave at most half of that undrawn.
const least_clearance = (1.0 - meeting_reach) / 2.0

// Returns the parts of the second map's features that are beside the sides, and clear of old
// damage.
fn find_fresh(gaps: [Gap], features: [Size], loan: Loan) -> Layer {
  all_sides = sides.as_layer(gaps.flat_map(gap => gap.stretches))
  var found = List<Segment>()
  for feature in features {
    for Stroke { line, .. } in tracing.strokes_of(loan, loan.after, feature) {
      beside = spans.inside([spans.whole], all_sides.near(line, loan.margin))
      if beside.is_empty() { continue }
      found += clear_parts(line, beside, least_clearance, loan.after.kind(feature), loan)
    }
  }

  Layer.of_lines(found)
}

// Returns, for each clearance, the parts of the second map's features that lie between the sides.
fn find_crossings(gaps: [Gap], features: [Size], loan: Loan) -> List<Layer> {
  near_side = sides.as_layer(gaps.flat_map(gap => gap.side(:earlier)))
  far_side = sides.as_layer(gaps.flat_map(gap => gap.side(:later)))
  reach = loan.margin + loan.stated_tolerance * meeting_reach
  var found = List.filled(clearances.size, List<Segment>())
  for feature in features {
    for Stroke { line, .. } in tracing.strokes_of(loan, loan.after, feature) {
      beside_one = spans.inside([spans.whole], near_side.near(line, reach))
      if beside_one.is_empty() { continue }
      between = spans.inside(beside_one, far_side.near(line, reach))
      for at, clearance in clearances {
        found[at] += clear_parts(line, between, clearance, loan.after.kind(feature), loan)
      }
    }
  }

  found.map(lines => Layer.of_lines(lines))
}

fn clear_parts(
  line: Segment,
  parts: [Span],
  clearance: F64,
  kind: Kind,
  loan: Loan,
) -> List<Segment> {
  contacts = loan.before.contacts(line, loan.tolerance * clearance, kind)
  spans.without(parts, contacts.flat_map(contact => contact.spans)).map(span => line.part(span))
}

// Only the earlier side is listed, so that a gap is one place for the microscope. Cracks can run
// side by side for a long way, so this returns just the parts of it that are beside its clearest
// crossings, or all of it if none can be made out.
fn to_list(gap: Gap, crossings: [Layer], loan: Loan) -> List<Stretch> {
  earlier = gap.side(:earlier)
  for layer in crossings {
    beside = earlier.flat_map(stretch => stretch.parts(layer.near(stretch.line, 2.0 * loan.margin)))
    if not beside.is_empty() { return beside }
  }

  earlier
}

// Finds the narrow gaps that have closed in one site, by counting the bodies that each map draws
// along a gap's sides.
import ./loan { Loan }
import ./neighbors { Neighbors }
import ./pairing { Group }
import ./segments { Segment }
import ./shapes { touching }
import ./sides { Gap, Stretch }
import ./spans { Span }

data Site {
  body_of: Map<Size, Size>,  // for each of its features on the first map
  after: Set<Size>,          // its features on the second
}

pub fn find_closed(features: Group, loan: Loan, first: Neighbors, second: Neighbors) -> List<Gap> {
  site = Site { body_of: first.bodies(features.before), after: Set.of(features.after) }
  site.gaps(loan).filter(gap => site.has_closed(gap, loan, second))
}

// Returns the narrow gaps between the site's old bodies. Those that are close together count as
// one.
fn Site.gaps(self, loan: Loan) -> List<Gap> {
  widest = 2.0 * loan.margin
  var stretches = List<Stretch>()
  for feature, body in @body_of {
    for edge in loan.before.shape(feature).edges {
      var facing_earlier = List<Span>(), facing_later = List<Span>()
      for contact in loan.before.damage.contacts(edge, widest) {
        other = @body_of.get(contact.index) else continue
        if other < body { facing_earlier.extend(contact.spans) }
        if other > body { facing_later.extend(contact.spans) }
      }

      stretches += Stretch { feature, line: edge, side: :later }.parts(facing_earlier)
      stretches += Stretch { feature, line: edge, side: :earlier }.parts(facing_later)
    }
  }

  sides.connected(stretches, widest + touching).map(together => Gap { stretches: together })
}

// Whether the second map draws a gap's sides as fewer bodies than the first did. Each way of
// counting them can come out too low for a gap that's still open, so both have to agree:
// - The site's own features miss a side whose redrawing was paired somewhere else.
// - With those redrawings added, one of them may connect the sides far from the gap.
fn Site.has_closed(self, gap: Gap, loan: Loan, second: Neighbors) -> Bool {
  (old_bodies, own) = @own_redrawings(gap, loan)
  second.count_bodies(own) < old_bodies
    and second.count_bodies(own + @outside_redrawings(gap, loan)) < old_bodies
}

// Returns how many of a gap's old bodies the site redraws, and the features that redraw them. A
// side that's no longer drawn isn't counted, since it has gone missing, and not joined.
fn Site.own_redrawings(self, gap: Gap, loan: Loan) -> (Size, List<Size>) {
  var bodies = Set<Size>(), features = Set<Size>()
  for stretch in gap.stretches {
    for contact in loan.after.damage.contacts(stretch.line, loan.margin) {
      if not @after.has(contact.index) { continue }
      bodies.add(@body_of[stretch.feature])
      features.add(contact.index)
    }
  }

  (bodies.size, features.keys())
}

// Returns a chain for each old body of cracks that only chains outside the site redraw at the gap.
fn Site.outside_redrawings(self, gap: Gap, loan: Loan) -> List<Size> {
  var by_body = Map<Size, List<Size>>()
  for stretch in gap.stretches {
    if loan.before.kind(stretch.feature) is :loss { continue }
    at = stretch.line.middle()
    for contact in loan.after.contacts(Segment.at(at), loan.tolerance, :crack) {
      by_body.get_or_insert(@body_of[stretch.feature], []).push(contact.index)
    }
  }

  by_body.filter_map((_, chains) => if chains.any(it => @after.has(it)) { none } else { chains[0] })
}

// A gap of up to twice the margin can close without any growth to show for it, since all of it is
// near old damage. It shows only in that the damage around it is now drawn in fewer pieces.
import ./loan { Loan }
import ./neighbors { Neighbors }
import ./pairing { Group, Traces }
import ./patches
import ./shapes { Stroke, touching }
import ./sites

// Features of the second map meet if they're within this fraction of the stated tolerance. With all
// of it, the least slip of the hand would close a gap that was only just open on the first map.
const meeting_reach = 0.5

// The part of an old feature that's within two margins of another, which it wasn't connected to.
data Side { feature: Size, across: Size, stroke: Stroke }

// Returns, for each feature of the first map, the narrow gaps beside it that seem to have closed.
pub fn find_closed(
  groups: [Group],
  loan: Loan,
  traces: Traces,
  first: Neighbors,
) -> List<List<Stroke>> {
  second = Neighbors(loan.after, loan.stated_tolerance * meeting_reach)
  var found = List.filled(loan.before.ids.size, List<Stroke>())
  for site in sites.to_examine(groups, traces, first, second) {
    bodies = first.bodies(site.before)
    drawn = Set.of(site.after)
    for gap in gaps_between(bodies, loan) {
      if not has_closed(gap, bodies, drawn, loan, second) { continue }

      // Both features get the same side, so that the gap is one place for the microscope.
      for side in gap.filter(side => bodies[side.feature] < bodies[side.across]) {
        found[side.feature].push(side.stroke)
        found[side.across].push(side.stroke)
      }
    }
  }

  found
}

// Returns the sides of each narrow gap. Gaps that are close together count as one.
fn gaps_between(bodies: Map<Size, Size>, loan: Loan) -> List<List<Side>> {
  widest = 2.0 * loan.margin
  var sides = List<Side>()
  for feature, body in bodies {
    for edge in loan.before.shape(feature).edges {
      for contact in loan.before.damage.contacts(edge, widest) {
        if (bodies.get(contact.index) else body) == body { continue }
        for span in contact.spans {
          sides.push(Side {
            feature,
            across: contact.index,
            stroke: Stroke { line: edge.part(span) },
          })
        }
      }
    }
  }

  var by_label = Map<Size, List<Side>>()
  for index, label in patches.connect(sides.map(side => side.stroke), widest + touching) {
    by_label.get_or_insert(label, []).push(sides[index])
  }

  by_label.values()
}

// Whether what's drawn along a gap's sides is in fewer pieces than they are. A side that's no
// longer drawn has gone missing, and not joined.
fn has_closed(
  gap: [Side],
  bodies: Map<Size, Size>,
  drawn: Set<Size>,
  loan: Loan,
  second: Neighbors,
) -> Bool {
  var earlier = Set<Size>(), later = Set<Size>()
  for side in gap {
    for contact in loan.after.damage.contacts(side.stroke.line, loan.margin) {
      if not drawn.has(contact.index) { continue }
      earlier.add(bodies[side.feature])
      later.add(contact.index)
    }
  }

  second.count_bodies(later.keys()) < earlier.size
}

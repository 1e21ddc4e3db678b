// Finds growth that connects old damage which was apart.
import ./loan { Loan }
import ./neighbors { Neighbors }
import ./pairing { Group }
import ./patches { Patch }
import ./shapes { Stroke }

// Growth starts just beyond the margin, so this many margins reach back to the old damage.
const reach_back = 1.001

// Returns the old features that a patch of growth joins, or nothing if it doesn't join any.
pub fn joined_by(patch: Patch, loan: Loan, neighbors: Neighbors) -> List<Size> {
  var touched = Set<Size>()
  for stroke in patch.strokes {
    reach = loan.margin * reach_back + stroke.width / 2.0
    for contact in loan.before.contacts(stroke.line, reach, patch.kind) {
      touched.add(contact.index)
    }
  }

  features = touched.keys()
  if neighbors.count_bodies(features) > 1 { features } else { [] }
}

// A gap of up to twice the margin can close without any growth to show for it, since all of it
// is near old damage. If a group is now drawn in fewer pieces, this returns one side of such gaps.
pub fn narrow_gaps(group: Group, loan: Loan, neighbors: Neighbors) -> List<Stroke> {
  bodies = neighbors.bodies(group.before)
  if group.after.size >= Set.of(bodies.values()).size { return [] }

  var sides = List<Stroke>()
  for feature, body in bodies {
    for edge in loan.before.shape(feature).edges {
      for contact in loan.before.damage.contacts(edge, 2.0 * loan.margin) {
        if bodies.get(contact.index) is some(other) and body < other {
          for span in contact.spans { sides.push(Stroke { line: edge.part(span) }) }
        }
      }
    }
  }

  sides
}

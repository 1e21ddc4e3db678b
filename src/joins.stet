// Finds growth that connects old damage which was apart.
import ./loan { Loan }
import ./neighbors { Neighbors }
import ./patches { Patch }

// Growth starts just beyond the margin, so this many margins reach back to the old damage.
const reach_back = 1.001

// Returns the old features that a patch of growth joins, or nothing if it doesn't join any.
pub fn joined_by(patch: Patch, loan: Loan, neighbors: Neighbors) -> List<Size> {
  var touched = Set<Size>()
  for stroke in patch.strokes {
    reach = loan.margin * reach_back + stroke.width / 2.0
    for contact in loan.before.contacts(stroke.line, reach, patch.kind) {
      touched.add(contact.index)
    }
  }

  features = touched.keys()
  if neighbors.count_bodies(features) > 1 { features } else { [] }
}

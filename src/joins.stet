// Finds growth that connects old damage which was apart.
import graph { UnionFind }
import ./loan { Loan }
import ./pairing { Group }
import ./patches { Patch }
import ./shapes { Stroke }

// For each feature of the first map, the others of its kind that its edges already touched.
pub type Neighbors { by_feature: List<List<Size>> }

pub fn Neighbors.new(loan: Loan) -> Neighbors {
  by_feature = List.filled_by(loan.before.ids.size, feature => {
    var found = Set<Size>()
    for edge in loan.before.shape(feature).edges {
      for contact in loan.before.contacts(edge, loan.tolerance, loan.before.kind(feature)) {
        found.add(contact.index)
      }
    }

    found.keys()
  })

  Neighbors { by_feature }
}

// Returns a label for each of the features, which it shares with those that it was connected to,
// directly or by others among them.
fn Neighbors.bodies(self, features: [Size]) -> Map<Size, Size> {
  positions = Map.of_pairs(List.filled_by(features.size, at => (features[at], at)))
  var sets = UnionFind.new()
  for at, feature in features {
    for neighbor in @by_feature[feature] {
      if positions.get(neighbor) is some(other) { _ = sets.union(at, other) }
    }
  }

  labels = sets.labels(features.size)
  Map.of_pairs(List.filled_by(features.size, at => (features[at], labels[at])))
}

// Growth starts just beyond the margin, so this many margins reach back to the old damage.
const reach_back = 1.001

// Returns the old features that a patch of growth joins, or nothing if it doesn't join any.
pub fn joined_by(patch: Patch, loan: Loan, neighbors: Neighbors) -> List<Size> {
  var touched = Set<Size>()
  for stroke in patch.strokes {
    reach = loan.margin * reach_back + stroke.width / 2.0
    for contact in loan.before.contacts(stroke.line, reach, patch.kind) {
      touched.add(contact.index)
    }
  }

  features = touched.keys()
  if Set.of(neighbors.bodies(features).values()).size > 1 { features } else { [] }
}

// A gap of up to twice the margin can close without any growth to show for it, since all of it
// is near old damage. If a group is now drawn in fewer pieces, this returns one side of such gaps.
pub fn narrow_gaps(group: Group, loan: Loan, neighbors: Neighbors) -> List<Stroke> {
  bodies = neighbors.bodies(group.before)
  if group.after.size >= Set.of(bodies.values()).size { return [] }

  var sides = List<Stroke>()
  for feature, body in bodies {
    for edge in loan.before.shape(feature).edges {
      for contact in loan.before.damage.contacts(edge, 2.0 * loan.margin) {
        if bodies.get(contact.index) is some(other) and body < other {
          for span in contact.spans { sides.push(Stroke { line: edge.part(span) }) }
        }
      }
    }
  }

  sides
}

// Finds growth that connects old damage which was apart.
import ./loan { Loan }
import ./neighbors { Neighbors }
import ./patches { Patch }
import ./shapes { Stroke, touching }

// Growth starts just beyond the margin, so this many margins reach back to the old damage.
const reach_back = 1.001

// Returns the old features that a patch of growth joins, or nothing if it doesn't join any.
pub fn joined_by(patch: Patch, loan: Loan, neighbors: Neighbors) -> List<Size> {
  var touched = Set<Size>()
  for stroke in patch.strokes {
    reach = margin_at(stroke, loan) * reach_back + stroke.width / 2.0
    for contact in loan.before.contacts(stroke.line, reach, patch.kind) {
      touched.add(contact.index)
    }
  }

  features = touched.keys()
  if neighbors.count_bodies(features) > 1 { features } else { [] }
}

// Returns the widest margin that this growth may have been measured by. Off the canvas, that
// depends on the whole line that it was cut from, which lies within the bounds of its feature.
fn margin_at(growth: Stroke, loan: Loan) -> F64 {
  if loan.margin_off_canvas([growth.line.from, growth.line.to]) is none { return loan.margin }
  holders = loan.after.damage.contacts(growth.line, touching)
  corners = holders.flat_map(contact => loan.after.shape(contact.index).bounds.corners())
  loan.margin_off_canvas(corners) else loan.margin
}

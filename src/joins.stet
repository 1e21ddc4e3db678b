// Finds growth that connects old damage which was apart.
import ./extensions { Joint }
import ./loan { Loan }
import ./neighbors { Neighbors }
import ./pairing { Link }
import ./patches { Patch }
import ./shapes { Layer, Shape, Stroke, touching }
import ./tracing

// Growth starts just beyond the margin, so this many margins reach back to the old damage.
const reach_back = 1.001

// Returns the gaps that are left undrawn between chains that count as one.
pub fn open_joints(joints: [Joint]) -> Layer {
  open = joints.filter(joint => joint.gap.length() > touching)
  Layer(open.map(joint => Shape.chain([joint.gap.from, joint.gap.to])))
}

// Returns the old features that a patch of growth joins, or nothing if it doesn't join any.
pub fn joined_by(patch: Patch, open: Layer, loan: Loan, neighbors: Neighbors) -> List<Size> {
  var touched = Set<Size>(), nearly = Set<Link>()
  for stroke in patch.strokes + gaps_at(patch, open) {
    reach = margin_at(stroke, loan) * reach_back
    for contact in loan.before.contacts(stroke.line, reach, patch.kind) {
      touched.add(contact.index)
    }

    if stroke.width == 0.0 { continue }
    one_more_row = max(stroke.width, tracing.row_spacing(loan))
    for contact in loan.before.contacts(stroke.line, reach + one_more_row, :loss) {
      if touched.has(contact.index) { continue }
      for holder in loan.after.contacts(stroke.line, touching, :loss) {
        nearly.add(Link { before: contact.index, after: holder.index })
      }
    }
  }

  // A loss's last row of growth can be a whole row short of the margin, so its outline decides.
  for Link { before, after } in nearly {
    if loan.before.shape(before).reaches(loan.after.shape(after), loan.margin) {
      touched.add(before)
    }
  }

  features = touched.keys()
  if neighbors.count_bodies(features) > 1 { features } else { [] }
}

// A crack's growth may only reach back to the margin across an open joint.
fn gaps_at(patch: Patch, open: Layer) -> List<Stroke> {
  if patch.kind is :loss { return [] }
  contacts = patch.strokes.flat_map(stroke => open.contacts(stroke.line, touching))
  contacts.map(contact => Stroke { line: open.shapes[contact.index].edges[0] })
}

// Returns the widest margin that this growth may have been measured by. Off the canvas, that
// depends on the whole line that it was cut from, which lies within the bounds of its feature.
fn margin_at(growth: Stroke, loan: Loan) -> F64 {
  if loan.margin_off_canvas([growth.line.from, growth.line.to]) is none {
    return loan.widest_margin
  }

  holders = loan.after.damage.contacts(growth.line, touching)
  corners = holders.flat_map(contact => loan.after.shape(contact.index).bounds.corners())
  max(loan.margin_off_canvas(corners) else loan.margin, loan.widest_margin)
}

// Finds growth that connects old damage which was apart.
import ./extensions { Joint }
import ./kinds { Kind }
import ./loan { Loan }
import ./margins { Margins }
import ./neighbors { Neighbors }
import ./pairing { Link }
import ./patches { Patch }
import ./shapes { Layer, Stroke, touching }
import ./spans
import ./tracing

// Growth starts just beyond the margin, so this many margins reach back to the old damage.
const reach_back = 1.001

// Returns the gaps that are left undrawn between chains that count as one.
pub fn open_joints(joints: [Joint]) -> Layer {
  Layer.of_lines(joints.map(joint => joint.gap).filter(gap => gap.length() > touching))
}

// Returns the old features that a patch of growth joins, or nothing if it doesn't join any.
pub fn joined_by(patch: Patch, open: Layer, loan: Loan, neighbors: Neighbors) -> List<Size> {
  var touched = Set<Size>(), nearly = Set<Link>()
  for stroke in patch.strokes + gaps_at(patch, open) {
    touched.extend(reached_by(stroke, patch.kind, 0.0, loan))
    if stroke.width == 0.0 { continue }
    one_more_row = max(stroke.width, tracing.row_spacing(loan))
    for before in reached_by(stroke, :loss, one_more_row, loan) {
      if touched.has(before) { continue }
      for holder in loan.after.contacts(stroke.line, touching, :loss) {
        nearly.add(Link { before, after: holder.index })
      }
    }
  }

  // A loss's last row of growth can be a whole row short of the margin, so its outline decides.
  for Link { before, after } in nearly {
    if loan.before.shape(before).reaches(loan.after.shape(after), loan.margin) {
      touched.add(before)
    }
  }

  features = touched.keys()
  if neighbors.count_bodies(features) > 1 { features } else { [] }
}

// A crack's growth may only reach back to the margin across an open joint.
fn gaps_at(patch: Patch, open: Layer) -> List<Stroke> {
  if patch.kind is :loss { return [] }
  contacts = patch.strokes.flat_map(stroke => open.contacts(stroke.line, touching))
  contacts.map(contact => Stroke { line: open.shapes[contact.index].edges[0] })
}

// Returns the old features that are within the margin that this growth was measured by, or `beyond`
// millimeters more.
fn reached_by(growth: Stroke, kind: Kind, beyond: F64, loan: Loan) -> List<Size> {
  Margins { on_canvas, off_canvas } = Margins.of_growth(growth, loan)
  var contacts = loan.before.contacts(growth.line, on_canvas * reach_back + beyond, kind)
  if off_canvas is some(wider) {
    reach = wider.margin * reach_back + beyond
    for span in wider.parts_of([spans.whole]) {
      contacts += loan.before.contacts(growth.line.part(span), reach, kind)
    }
  }

  contacts.map(contact => contact.index)
}

// Where a survey looked. The edge of that area is drawn no better than the damage is, so whatever
// is within the margin of a place that wasn't examined counts as unexamined too.
import ./geometry { point }
import ./segments { Segment }
import ./shapes { Layer, Shape, touching }
import ./spans { Span }

// How far to step off an edge, in millimeters, to see what's beside it.
const probe = 1e-4

pub type Coverage {
  examined: Layer,
  frontier: Layer,  // the edges of `examined`, apart from seams and the canvas's own edge
  not_examined: Layer,
}

pub fn Coverage.new(take examined: Layer, take not_examined: Layer, canvas: Shape) -> Coverage {
  var frontier = List<Shape>()
  for area in examined.shapes {
    for edge in area.edges {
      for span in exposed(edge, probe, examined, canvas) + exposed(edge, -probe, examined, canvas) {
        part = edge.part(span)
        frontier.push(Shape.chain([part.from, part.to]))
      }
    }
  }

  Coverage { examined, frontier: Layer(frontier), not_examined }
}

// Returns the parts of an edge that have something unexamined on one side.
fn exposed(edge: Segment, offset: F64, examined: Layer, canvas: Shape) -> List<Span> {
  direction = (edge.to - edge.from).normalize() else point(1.0, 0.0)
  step = direction.perpendicular() * offset
  beside = Segment { from: edge.from + step, to: edge.to + step }
  just_off_canvas = spans.without(canvas.near(beside, 2.0 * probe), canvas.near(beside, touching))
  spans.gaps(examined.near(beside, touching) + just_off_canvas)
}

// Returns the parts of a line that may lie where the survey didn't look. They may overlap.
pub fn Coverage.unexamined(self, line: Segment, margin: F64) -> List<Span> {
  // The frontier reaches a little further, or rounding could leave a sliver between these two.
  spans.gaps(@examined.near(line, margin))
    + @frontier.near(line, margin + probe)
    + @not_examined.near(line, margin)
}

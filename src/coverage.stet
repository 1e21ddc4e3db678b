// Where a survey looked. The edge of that area is drawn no better than the damage is, so whatever
// is within the margin of a place that wasn't examined counts as unexamined too.
import ./geometry { point }
import ./segments { Segment }
import ./shapes { Layer, Shape, touching }
import ./spans { Span }

// How far to step off an edge, in millimeters, to see what's beside it.
const probe = 1e-4

pub type Coverage {
  canvas: Shape,
  examined: Layer,
  frontier: Layer,        // the edges of what `examined` leaves out of the canvas
  outer_frontier: Layer,  // the edges of what it leaves out of everywhere else
  not_examined: Layer,
}

pub fn Coverage.new(take examined: Layer, take not_examined: Layer, canvas: Shape) -> Coverage {
  var frontier = List<Shape>(), outer_frontier = List<Shape>()
  for edge in examined.shapes.flat_map(area => area.edges) + canvas.edges {
    for side in [beside(edge, probe), beside(edge, -probe)] {
      exposed = spans.gaps(examined.near(side, touching))

      // This reach is shorter, or rounding could expose a sliver where the two share an edge.
      on_canvas = canvas.near(side, touching / 2.0)
      frontier += chains(edge, spans.inside(exposed, on_canvas))
      outer_frontier += chains(edge, spans.without(exposed, on_canvas))
    }
  }

  Coverage {
    canvas,
    examined,
    frontier: Layer(frontier),
    outer_frontier: Layer(outer_frontier),
    not_examined,
  }
}

fn beside(edge: Segment, offset: F64) -> Segment {
  direction = (edge.to - edge.from).normalize() else point(1.0, 0.0)
  step = direction.perpendicular() * offset
  Segment { from: edge.from + step, to: edge.to + step }
}

fn chains(edge: Segment, parts: [Span]) -> List<Shape> {
  parts.map(span => Shape.chain([edge.part(span).from, edge.part(span).to]))
}

// Returns the parts of a line that may lie where the survey didn't look. They may overlap.
pub fn Coverage.unexamined(self, line: Segment, margin: F64) -> List<Span> {
  // The frontiers reach a little further, or rounding could leave a sliver between these.
  found = spans.gaps(@examined.near(line, margin))
    + @frontier.near(line, margin + probe)
    + @not_examined.near(line, margin)

  // Whatever is within the margin of the canvas may be on it, so only the canvas counts there.
  outer = @outer_frontier.near(line, margin + probe)
  if outer.is_empty() { found } else { found + spans.without(outer, @canvas.near(line, margin)) }
}

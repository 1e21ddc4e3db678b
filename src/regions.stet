// Divides the canvas into named regions, and shares damage out among them.
import ./geometry { Point, point }
import ./segments { Segment }
import ./shapes { Contact, Layer, Shape, Stroke, touching }
import ./spans { Span, depth }

// There's one more name than there are outlines. The last is for whatever lies in none of them.
pub type Regions { pub readonly names: List<Text>, outlines: Layer }

pub fn Regions.new(take names: List<Text>, take outlines: Layer) -> Regions {
  require names.size == outlines.shapes.size

  Regions { names: names + ["(elsewhere)"], outlines }
}

const ninths: List<Text> = [
  "top left", "top center", "top right",
  "middle left", "center", "middle right",
  "bottom left", "bottom center", "bottom right",
]

// Returns a grid of three by three. Its outer cells run on past the canvas, to take in damage
// that's drawn over the edge.
pub fn Regions.grid(canvas_size: Point) -> Regions {
  lines = [-1.0, 1.0 / 3.0, 2.0 / 3.0, 2.0]
  cells = List.filled_by(ninths.size, cell => {
    low = point(lines[cell % 3], lines[cell / 3]) * canvas_size
    high = point(lines[cell % 3 + 1], lines[cell / 3 + 1]) * canvas_size
    Shape.outline([low, point(high.x, low.y), high, point(low.x, high.y)])
  })

  Regions(ninths, Layer(cells))
}

pub fn Regions.name_at(self, at: Point) -> Str {
  contacts = @outlines.contacts(Segment { from: at, to: at }, touching)
  @names[contacts.first()?.index else @outlines.shapes.size]
}

// Returns the parts of the strokes that lie in each region, in the order of `names`.
pub fn Regions.sort_out(self, strokes: [Stroke]) -> List<List<Stroke>> {
  var by_region = List.filled(@names.size, List<Stroke>())
  for stroke in strokes {
    for share in share_out(@outlines.contacts(stroke.line, touching), @outlines.shapes.size) {
      for span in share.spans { by_region[share.index].push(stroke.part(span)) }
    }
  }

  by_region
}

// Gives each part of a line to the first region that holds it, and what's left to `elsewhere`.
fn share_out(contacts: [Contact], elsewhere: Size) -> List<Contact> {
  // Even where regions overlap or leave gaps, everything is counted exactly once.
  claim every tick in 0..spans.ticks_per_line { result.sum(share => depth(share.spans, tick)) == 1 }

  var shares = List<Contact>(), left: List<Span> = [spans.whole]
  for contact in contacts {
    // Each tick has either been given out once, or is still left.
    invariant every tick in 0..spans.ticks_per_line {
      shares.sum(share => depth(share.spans, tick)) + depth(left, tick) == 1
    }

    shares.push(Contact { index: contact.index, spans: spans.inside(left, contact.spans) })
    left = spans.without(left, contact.spans)
  }

  shares.push(Contact { index: elsewhere, spans: left })
  shares
}

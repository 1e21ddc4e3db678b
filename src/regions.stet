// Divides the canvas into named regions, and shares damage out among them.
import ./fates { holds }
import ./geometry { Point, point }
import ./segments { Segment }
import ./shapes { Contact, Layer, Shape, Stroke, are_in_order, touching }
import ./spans { Span, depth }

// There's one more name than there are outlines. The last is for whatever lies in none of them.
pub type Regions { pub readonly names: List<Text>, pub readonly outlines: Layer }

pub fn Regions.new(take names: List<Text>, take outlines: Layer) -> Regions {
  require names.size == outlines.shapes.size

  Regions { names: names + ["(elsewhere)"], outlines }
}

const ninths: List<Text> = [
  "top left", "top center", "top right",
  "middle left", "center", "middle right",
  "bottom left", "bottom center", "bottom right",
]

// Returns a grid of three by three. Its outer cells run on past the canvas, to take in damage
// that's drawn over the edge.
pub fn Regions.grid(canvas_size: Point) -> Regions {
  lines = [-1.0, 1.0 / 3.0, 2.0 / 3.0, 2.0]
  cells = List.filled_by(ninths.size, cell => {
    low = point(lines[cell % 3], lines[cell / 3]) * canvas_size
    high = point(lines[cell % 3 + 1], lines[cell / 3 + 1]) * canvas_size
    Shape.outline([low, point(high.x, low.y), high, point(low.x, high.y)])
  })

  Regions(ninths, Layer(cells))
}

pub fn Regions.name_at(self, at: Point) -> Str {
  contacts = @outlines.contacts(Segment.at(at), touching)
  @names[contacts.first()?.index else @outlines.shapes.size]
}

// Whether this is the first region that holds a tick of a line, or `elsewhere` if none does.
spec fn is_first(region: Int, tick: Int, contacts: [Contact], elsewhere: Int) -> Bool {
  if every contact in contacts { depth(contact.spans, tick) == 0 } { return region == elsewhere }
  any contact in contacts { contact.index == region and depth(contact.spans, tick) > 0 }
    and every contact in contacts { depth(contact.spans, tick) == 0 or region <= contact.index }
}

// The same for a stroke. Finding which outlines hold it is only tested.
spec fn Regions.has(self, region: Int, stroke: Stroke, tick: Int) -> Bool {
  @outlines.contacts(stroke.line, touching) returns _
    and is_first(region, tick, @outlines.contacts(stroke.line, touching), @outlines.shapes.size)
}

// Whether a piece is cut from the stroke, and all of it belongs to this region.
spec fn Regions.has_piece(self, region: Int, piece: Stroke, stroke: Stroke) -> Bool {
  opaque
  any span: Span {
    identical(piece, stroke.part(span))
      and every tick in span.start..span.end { @has(region, stroke, tick) }
  }
}

// Returns the parts of the strokes that lie in each region, in the order of `names`.
pub fn Regions.sort_out(self, strokes: [Stroke]) -> List<List<Stroke>> {
  // A region gets nothing that isn't in it, and nothing is left out.
  claim @has_only_its_own(result, strokes)
  claim every stroke in strokes {
    every tick in 0..spans.ticks_per_line { is_placed(stroke, tick, result) }
  }

  var by_region = List.filled(@names.size, List<Stroke>())
  for at, stroke in strokes {
    invariant @has_only_its_own(by_region, strokes)
    invariant every done in strokes[..at] {
      every tick in 0..spans.ticks_per_line { is_placed(done, tick, by_region) }
    }

    shares = share_out(@outlines.contacts(stroke.line, touching), @outlines.shapes.size)
    for given, share in shares {
      invariant @has_only_its_own(by_region, strokes)
      invariant every done in strokes[..at] {
        every tick in 0..spans.ticks_per_line { is_placed(done, tick, by_region) }
      }

      invariant every tick in 0..spans.ticks_per_line {
        is_placed(stroke, tick, by_region)
          or shares[..given].sum(each => depth(each.spans, tick)) == 0
      }

      prove every span in share.spans { @has_piece(share.index, stroke.part(span), stroke) }
      add_pieces(edit by_region, share, stroke)
    }
  }

  by_region
}

spec fn Regions.has_only_its_own(self, by_region: [List<Stroke>], strokes: [Stroke]) -> Bool {
  every region, pieces in by_region {
    every piece in pieces {
      any stroke in strokes { @has_piece(region, piece, stroke) }
    }
  }
}

spec fn is_placed(stroke: Stroke, tick: Int, by_region: [List<Stroke>]) -> Bool {
  any pieces in by_region { holds(pieces, stroke, tick) }
}

fn add_pieces(edit by_region: List<List<Stroke>>, share: Contact, stroke: Stroke) {
  claim every tick: Int {
    if depth(share.spans, tick) > 0 { is_placed(stroke, tick, by_region) }
  }

  claim every other: Stroke {
    every tick: Int {
      if is_placed(other, tick, old by_region) { is_placed(other, tick, by_region) }
    }
  }

  by_region[share.index] += share.spans.map(span => stroke.part(span))

  // The share's own region now holds it. Without this step, the proof takes a long search.
  prove every tick: Int {
    if depth(share.spans, tick) > 0 { holds(by_region[share.index], stroke, tick) }
  }
}

// Gives each part of a line to the first region that holds it, and what's left to `elsewhere`.
fn share_out(contacts: [Contact], elsewhere: Size) -> List<Contact> {
  // Even where regions overlap or leave gaps, everything is counted exactly once.
  claim every tick in 0..spans.ticks_per_line { result.sum(share => depth(share.spans, tick)) == 1 }
  claim if are_in_order(contacts) {
    every share in result {
      every tick in 0..spans.ticks_per_line {
        if depth(share.spans, tick) > 0 { is_first(share.index, tick, contacts, elsewhere) }
      }
    }
  }

  var shares = List<Contact>(), left: List<Span> = [spans.whole]
  for at, contact in contacts {
    // Each tick has either been given out once, or is still left.
    invariant every tick in 0..spans.ticks_per_line {
      shares.sum(share => depth(share.spans, tick)) + depth(left, tick) == 1
    }

    invariant every tick in 0..spans.ticks_per_line {
      depth(left, tick) == 0 or every done in contacts[..at] { depth(done.spans, tick) == 0 }
    }

    invariant if are_in_order(contacts) {
      every share in shares {
        every tick in 0..spans.ticks_per_line {
          if depth(share.spans, tick) > 0 { is_first(share.index, tick, contacts, elsewhere) }
        }
      }
    }

    shares.push(Contact { index: contact.index, spans: spans.inside(left, contact.spans) })
    left = spans.without(left, contact.spans)
  }

  shares.push(Contact { index: elsewhere, spans: left })
  shares
}

// The two kinds of damage, and how each is measured.
import ./overlaps
import ./shapes { Stroke }

pub table Kind | unit: Str {
  crack        | "mm"
  loss         | "mm²"
}

// Returns a length for a crack, and an area for a loss. A place counts once, however it's drawn.
pub fn Kind.measure(self, strokes: [Stroke]) -> F64 { @add_up(@without_overlaps(strokes)) }

pub fn Kind.without_overlaps(self, strokes: [Stroke]) -> List<Stroke> {
  match self {
    :crack => overlaps.lines_once(strokes)
    :loss => overlaps.rows_once(strokes)
  }
}

// This counts a place once for each stroke that covers it.
pub fn Kind.add_up(self, strokes: [Stroke]) -> F64 {
  match self {
    :crack => strokes.sum(stroke => stroke.line.length())
    :loss => strokes.sum(stroke => stroke.area())
  }
}

// The kinds of damage on the other map that can account for a feature.
pub data Kinds { own: Kind, with_losses: Bool = false }

pub fn Kinds.has(self, kind: Kind) -> Bool {
  // The claims about growth rely on this: a crack never accounts for a loss, or a loss for a crack.
  claim if not @with_losses { result == (kind == @own) }

  kind == @own or (@with_losses and kind is :loss)
}

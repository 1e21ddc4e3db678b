// A narrow gap is known by its two sides, which are the old damage that faces across it.
import ./patches
import ./segments { Segment }
import ./shapes { Layer, Stroke }
import ./spans { Span }

// Which of a gap's sides comes first on the first map.
pub type Side = earlier | later

// A length of an old feature's edge, on one side of a gap.
pub data Stretch { feature: Size, line: Segment, side: Side }

pub fn Stretch.stroke(self) -> Stroke { Stroke { line: @line } }

// The spans are merged, since a wide margin gives one for each of hundreds of edges.
pub fn Stretch.parts(self, near: [Span]) -> List<Stretch> {
  spans.merged(near).map(span => Stretch { ..self, line: @line.part(span) })
}

pub fn as_layer(stretches: [Stretch]) -> Layer {
  Layer.of_lines(stretches.map(stretch => stretch.line))
}

// Groups the stretches that are within `reach` of each other, directly or through others.
pub fn connected(stretches: [Stretch], reach: F64) -> List<List<Stretch>> {
  var by_label = Map<Size, List<Stretch>>()
  for index, label in patches.connect(stretches.map(Stretch.stroke), reach) {
    by_label.get_or_insert(label, []).push(stretches[index])
  }

  by_label.values()
}

// Each stretch is within two margins of old damage on the other side.
pub data Gap { stretches: List<Stretch> }

pub fn Gap.side(self, side: Side) -> List<Stretch> {
  @stretches.filter(stretch => stretch.side == side)
}

pub fn Gap.features(self) -> Set<Size> { Set.of(@stretches.map(stretch => stretch.feature)) }

// Which features of one map are connected, wherever that map happens to cut its cracks into chains.
import graph { UnionFind }
import ./loan
import ./surveys { Survey }

// A strand is a loss, or a run of chains that carry on from one another's ends. It's known by one
// of its features.
pub type Neighbors {
  pub readonly strand_of: List<Size>,     // for each feature
  pub readonly touched: List<Set<Size>>,  // for each strand, those of its kind that its edges reach
}

pub fn Neighbors.new(survey: Survey, reach: F64) -> Neighbors {
  strand_of = strands(survey)
  var touched = List.filled(strand_of.size, Set<Size>())
  for feature, strand in strand_of {
    for other in survey.damage.reached_by(feature, reach) {
      if survey.kind(other) == survey.kind(feature) { touched[strand].add(strand_of[other]) }
    }
  }

  Neighbors { strand_of, touched }
}

// Returns each feature's strand. Where more than two chains end at a point, a crack has branched.
fn strands(survey: Survey) -> List<Size> {
  var ending_at = Map<(u64, u64), List<Size>>()
  for feature, shape in survey.damage.shapes {
    for end in shape.ends() {
      ending_at.get_or_insert((end.x.bits(), end.y.bits()), []).push(feature)
    }
  }

  var sets = UnionFind.new()
  for _, features in ending_at {
    if features is [one, other] { _ = sets.union(one, other) }
  }

  sets.labels(survey.ids.size)
}

// Returns a label for each of the features, which it shares with those that it's connected to,
// directly or by others among them.
pub fn Neighbors.bodies(self, features: [Size]) -> Map<Size, Size> {
  var positions = Map<Size, Size>()
  for feature in features {
    _ = positions.get_or_insert(@strand_of[feature], positions.size)
  }

  var sets = UnionFind.new()
  for strand, at in positions {
    for neighbor in @touched[strand] {
      if positions.get(neighbor) is some(other) { _ = sets.union(at, other) }
    }
  }

  labels = sets.labels(positions.size)
  Map.of(features, feature => (feature, labels[positions[@strand_of[feature]]]))
}

pub fn Neighbors.count_bodies(self, features: [Size]) -> Size {
  Set.of(@bodies(features).values()).size
}

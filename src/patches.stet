// Gathers changes that adjoin into patches, whichever features they were drawn as.
import graph { UnionFind }
import ./bounds { Bounds, BoundsTree }
import ./changes { Changes }
import ./geometry { Point, distance }
import ./loan { Kind }
import ./shapes { Stroke }

// `findings` has the index of each finding that some of the strokes belong to, in order.
pub data Patch { kind: Kind, strokes: List<Stroke>, findings: List<Size> }

// Returns the patches that one part of every finding's changes makes, such as their growth.
pub fn gather(all: [Changes], tolerance: F64, part: fn(Changes) -> List<Stroke>) -> List<Patch> {
  var patches = List<Patch>()
  for kind in Kind.all {
    var strokes = List<Stroke>(), owners = List<Size>()
    for finding, each in all {
      if each.kind != kind { continue }
      strokes.append(part(each))
      owners.grow_to(strokes.size, finding)
    }

    var by_label = Map<Size, Patch>()
    for index, label in connect(strokes, tolerance) {
      edit patch = by_label.get_or_insert(label, Patch { kind, strokes: [], findings: [] })
      patch.strokes.push(strokes[index])
      if patch.findings.last() != owners[index] { patch.findings.push(owners[index]) }
    }

    patches.append(by_label.values())
  }

  patches
}

// Returns a label for each stroke, which it shares with those that are within the tolerance of it.
pub fn connect(strokes: [Stroke], tolerance: F64) -> List<Size> {
  tree = BoundsTree(strokes.map(stroke => Bounds.of(stroke.line)))
  var sets = UnionFind.new()
  for index, stroke in strokes {
    reach = tolerance + stroke.width
    tree.search(
      bounds => bounds.may_reach_segment(stroke.line, reach),
      other => {
        is_apart = sets.find(index) != sets.find(other)
        if is_apart and stroke.line.near(strokes[other].line, reach) is not none {
          _ = sets.union(index, other)
        }
      },
    )
  }

  sets.labels(strokes.size)
}

// Returns a point near the patch's middle that's on the damage, as the middle of a curve isn't.
pub fn Patch.place(self) -> Point {
  middle = Bounds.around(@strokes.map(stroke => Bounds.of(stroke.line))).center()
  candidates = @strokes.map(stroke => stroke.line.closest_to(middle))
  candidates.min_by(at => distance(at, middle)) else panic("a patch has strokes")
}

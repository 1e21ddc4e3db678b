// Gathers changes that adjoin into patches, whichever features they were drawn as.
import graph { UnionFind }
import ./bounds { Bounds, BoundsTree }
import ./changes { Changes }
import ./geometry { Point, distance }
import ./kinds { Kind }
import ./loan
import ./shapes { Stroke }

// `findings` has the index of each finding that some of the strokes belong to, in order.
pub data Patch { kind: Kind, strokes: List<Stroke>, findings: List<Size> }

spec fn is_gathered(stroke: Stroke, finding: Int, patches: [Patch]) -> Bool {
  any patch in patches { holds(patch, stroke, finding) }
}

// Whether the patch has the stroke, and names the finding.
pub spec fn holds(patch: Patch, stroke: Stroke, finding: Int) -> Bool {
  any each in patch.strokes { identical(each, stroke) }
    and any named in patch.findings { named == finding }
}

// Returns the patches that one part of every finding's changes makes, such as their growth.
pub fn gather(all: [Changes], tolerance: F64, part: fn(Changes) -> List<Stroke>) -> List<Patch> {
  claim every finding, each in all {
    every stroke in part(each) { is_gathered(stroke, finding, result) }
  }

  gather_kind(:crack, all, tolerance, part) + gather_kind(:loss, all, tolerance, part)
}

fn gather_kind(
  kind: Kind,
  all: [Changes],
  tolerance: F64,
  part: fn(Changes) -> List<Stroke>,
) -> List<Patch> {
  claim every finding, each in all {
    if each.kind == kind {
      every stroke in part(each) { is_gathered(stroke, finding, result) }
    }
  }

  var strokes = List<Stroke>(), owners = List<Size>()
  for finding, each in all {
    invariant owners.size == strokes.size
    invariant every done in 0..finding {
      if all[done].kind == kind {
        every stroke in part(all[done]) {
          any at in 0..strokes.size { identical(strokes[at], stroke) and owners[at] == done }
        }
      }
    }

    if each.kind != kind { continue }
    strokes.append(part(each))
    owners.grow_to(strokes.size, finding)
  }

  into_patches(kind, strokes, owners, connect(strokes, tolerance))
}

// Each stroke has the finding that owns it, and the label of its patch.
fn into_patches(kind: Kind, strokes: [Stroke], owners: [Size], labels: [Size]) -> List<Patch> {
  require owners.size == strokes.size and labels.size == strokes.size
  claim every at, stroke in strokes { is_gathered(stroke, owners[at], result) }

  var by_label = Map<Size, Patch>()
  for at, label in labels {
    invariant every done in 0..at {
      by_label.get(labels[done]) is some(its) and holds(its, strokes[done], owners[done])
    }

    edit patch = by_label.get_or_insert(label, Patch { kind, strokes: [], findings: [] })
    patch.strokes.push(strokes[at])
    if patch.findings.last() != owners[at] { patch.findings.push(owners[at]) }
  }

  by_label.values()
}

// Returns a label for each stroke, which it shares with those that are within the tolerance of it.
pub fn connect(strokes: [Stroke], tolerance: F64) -> List<Size> {
  tree = BoundsTree(strokes.map(stroke => Bounds.of(stroke.line)))
  var sets = UnionFind.new()
  for index, stroke in strokes {
    reach = tolerance + stroke.width
    tree.search(
      bounds => bounds.may_reach_segment(stroke.line, reach),
      other => {
        is_apart = sets.find(index) != sets.find(other)
        if is_apart and stroke.line.near(strokes[other].line, reach) is not none {
          _ = sets.union(index, other)
        }
      },
    )
  }

  sets.labels(strokes.size)
}

// Returns a point near the patch's middle that's on the damage, as the middle of a curve isn't.
// It's the first that's within `slack` of being the nearest.
pub fn Patch.place(self, slack: F64) -> Point {
  middle = Bounds.around(@strokes.map(stroke => Bounds.of(stroke.line))).center()
  candidates = @strokes.map(stroke => stroke.line.closest_to(middle))
  least = candidates.map(at => distance(at, middle)).min() else panic("a patch has strokes")
  candidates.first_where(at => distance(at, middle) <= least + slack) else panic("one is nearest")
}

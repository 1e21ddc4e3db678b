// Finds the second map's unpaired chains that carry on from an old crack's redrawing.
import ./bounds { Bounds, BoundsTree }
import ./geometry { Point, distance }
import ./loan { Loan }
import ./pairing { Group, Traces }
import ./segments { Segment }
import ./shapes { touching }
import ./surveys { Survey }

// Two chains of the second map that count as one. The gap runs from the one's end to the other's.
pub data Joint { one: Size, other: Size, gap: Segment }

// Returns the joints that tie unpaired chains to the groups that pairing has made.
pub fn find(groups: [Group], loan: Loan, traces: Traces) -> List<Joint> {
  var paired = Set<Size>(), displaced = Set<Size>()
  for group in groups {
    if not group.before.is_empty() { paired.extend(group.after) }
    if group.is_displaced(loan, traces) { displaced.extend(group.after) }
  }

  // Ends that are exactly the reach apart meet, whatever the rounding. Narrow gaps don't add this.
  ends = Ends(loan.after, loan.meeting_reach() + touching)
  var joints = List<Joint>()
  for end in ends.all {
    if paired.has(end.chain) { continue }

    // Where two paired chains end, the second map has only cut an old crack, so that's its side.
    found = ends.joints_at(end).filter(joint => paired.has(joint.other))
    if Set.of(found.map(joint => joint.other)).size == 1 and not displaced.has(found[0].other) {
      joints += found
    }
  }

  var reached = Set.of(joints.map(joint => joint.one)), followed = Set<Size>()
  var to_follow = reached.keys()
  while to_follow.pop() is some(chain) {
    followed.add(chain)
    for joint in ends_of(loan.after, chain).flat_map(end => ends.joints_at(end)) {
      if paired.has(joint.other) or followed.has(joint.other) { continue }
      joints.push(joint)
      if not reached.has(joint.other) { to_follow.push(joint.other) }
      reached.add(joint.other)
    }
  }

  joints
}

data End { chain: Size, at: Point }

fn ends_of(survey: Survey, feature: Size) -> List<End> {
  survey.shape(feature).ends().map(at => End { chain: feature, at })
}

data Ends { all: List<End>, tree: BoundsTree, reach: F64 }

fn Ends.new(survey: Survey, reach: F64) -> Ends {
  var all = List<End>()
  for feature in 0..survey.ids.size { all += ends_of(survey, feature) }
  tree = BoundsTree(all.map(end => Bounds.at(end.at)))
  Ends { all, tree, reach }
}

// Returns a joint from this end to each end that it meets, which includes itself.
fn Ends.joints_at(self, end: End) -> List<Joint> {
  var found = List<Joint>()
  @tree.search(
    bounds => bounds.may_reach(Bounds.at(end.at), @reach),
    index => {
      other = @all[index]
      if distance(end.at, other.at) <= @reach {
        found.push(Joint {
          one: end.chain,
          other: other.chain,
          gap: Segment { from: end.at, to: other.at },
        })
      }
    },
  )
  found
}

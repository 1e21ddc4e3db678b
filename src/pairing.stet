// Decides which features of the two maps are the same damage, and groups them.
import graph { UnionFind }
import ./extensions { Joint }
import ./geometry { distance }
import ./kinds { Kind }
import ./loan { Loan }
import ./shapes { Shape, touching }
import ./surveys { Survey }
import ./tracing { Trace, is_trace_of }

// A trace for each feature of each map.
pub data Traces { before: List<Trace>, after: List<Trace> }

pub spec fn are_traces_of(traces: Traces, loan: Loan) -> Bool {
  every feature, traced in traces.after { is_trace_of(traced, feature, loan) }
}

pub fn Traces.new(loan: Loan) -> Traces {
  claim are_traces_of(result, loan)

  Traces {
    before: List.filled_by(loan.before.ids.size, feature => tracing.trace_before(loan, feature)),
    after: List.filled_by(loan.after.ids.size, feature => tracing.trace_after(loan, feature)),
  }
}

pub data Link { before: Size, after: Size }

pub fn links(loan: Loan, traces: Traces) -> List<Link> {
  var found = List<Link>()
  for before, traced in traces.before {
    partners = larger_partners(loan.before.kind(before), traced, traces.after, loan.margin)
      + best_matches(loan.before.shape(before), traced, loan.after, loan)
    for after in partners { found.push(Link { before, after }) }
  }

  for after, traced in traces.after {
    partners = larger_partners(loan.after.kind(after), traced, traces.before, loan.margin)
      + best_matches(loan.after.shape(after), traced, loan.before, loan)
    for before in partners { found.push(Link { before, after }) }
  }

  found + displaced_links(loan, traces, found)
}

// How far, in margins, a feature may have been drawn from its place and still be recognized.
const max_displacement = 3.0

// Whether two features look like one that was drawn in the wrong place: each has a part that the
// other map lacks, but they have the same shape and are close together.
pub fn is_displaced(link: Link, loan: Loan, traces: Traces) -> Bool {
  not traces.before[link.before].changed.is_empty()
    and not traces.after[link.after].changed.is_empty()
    and displacement(link, loan) <= max_displacement * loan.margin
    and loan.before.shape(link.before).is_like(loan.after.shape(link.after), loan.margin)
}

fn displacement(link: Link, loan: Loan) -> F64 {
  from = loan.before.shape(link.before).bounds.center()
  distance(from, loan.after.shape(link.after).bounds.center())
}

// Pairs by shape, one to one and the closest first, the features that position left unpaired.
fn displaced_links(loan: Loan, traces: Traces, by_position: [Link]) -> List<Link> {
  var paired_before = Set.of(by_position.map(link => link.before))
  var paired_after = Set.of(by_position.map(link => link.after))
  reach = (max_displacement + 1.0) * loan.margin
  var candidates = List<Link>()
  for after, shape in loan.after.damage.shapes {
    if paired_after.has(after) { continue }
    for contact in loan.before.contacts(shape.edges[0], reach, loan.after.kind(after)) {
      link = Link { before: contact.index, after }
      if is_displaced(link, loan, traces) { candidates.push(link) }
    }
  }

  var chosen = List<Link>()
  for link in candidates.sorted_by(link => displacement(link, loan)) {
    if paired_before.has(link.before) or paired_after.has(link.after) { continue }
    paired_before.add(link.before)
    paired_after.add(link.after)
    chosen.push(link)
  }

  chosen
}

fn larger_partners(kind: Kind, traced: Trace, others: [Trace], margin: F64) -> List<Size> {
  traced.overlaps.filter_map((other, overlap) => {
    is_smaller = traced.size <= others[other].size
    if is_smaller and overlap >= least_overlap(kind, traced.size, margin) { other } else { none }
  })
}

// How much the smaller of two features has to share with the larger. A crack that crosses another
// at 30 degrees or more shares at most 4 margins with it, and at 12 degrees, 10.
fn least_overlap(kind: Kind, size: F64, margin: F64) -> F64 {
  match kind {
    :crack => (size / 2.0).clamp(4.0 * margin, 10.0 * margin)
    :loss => size / 4.0
  }
}

// A feature with this fraction near the other map's damage is paired, however small it is.
const nearly_all = 0.9

// Of the features that share about the most with this one, returns all that match it to within the
// tolerance, since any of those may be its redrawing, or else the one that fits it best. So a
// short crack isn't paired with a long one that passes over it, or with its neighbor's redrawing.
fn best_matches(shape: Shape, traced: Trace, other: Survey, loan: Loan) -> List<Size> {
  if traced.shared < nearly_all * traced.size { return [] }
  most = traced.overlaps.values().max() else return []
  close = traced.overlaps.filter_map((feature, overlap) => {
    if overlap >= nearly_all * most { feature } else { none }
  })

  if close.size <= 1 { return close }
  mismatches = close.map(feature => (feature, shape.mismatch(other.shape(feature), loan.margin)))
  redrawings = mismatches.filter(each => each.1 <= loan.tolerance)
  if not redrawings.is_empty() { return redrawings.map(each => each.0) }

  // A crack that has grown no longer matches its old self, but that still lies along it.
  strays = close.map(feature => (feature, shape.furthest_corner(other.shape(feature), loan.margin)))
  lies_along_one = strays.any(each => each.1 <= loan.tolerance)
  has_look_alike = mismatches.any(each => each.1 < loan.margin)
  [closest(if has_look_alike and not lies_along_one { mismatches } else { strays })]
}

// Returns the feature with the least distance. Rounding doesn't settle a tie, since it depends on
// the second map's coordinates.
fn closest(distances: [(Size, F64)]) -> Size {
  least = distances.map(each => each.1).min() else panic("there are several")
  distances.filter(each => each.1 <= least + touching)[0].0
}

// Returns the features that lie almost wholly within the margin of each other. If the marks are
// misdrawn, any of these may be a feature and its redrawing, even where another matches better.
pub fn possible_redrawings(traces: Traces) -> List<Link> {
  var found = List<Link>()
  for before, traced in traces.before {
    for after, _ in traced.overlaps {
      if lies_on(traced, after) and lies_on(traces.after[after], before) {
        found.push(Link { before, after })
      }
    }
  }

  found
}

fn lies_on(traced: Trace, other: Size) -> Bool {
  traced.overlaps.get(other) is some(overlap) and overlap >= nearly_all * traced.size
}

// Features that are the same damage. One of the two lists may be empty.
pub data Group { before: List<Size>, after: List<Size> }

pub fn Group.is_displaced(self, loan: Loan, traces: Traces) -> Bool {
  @before is [before] and @after is [after] and is_displaced(Link { before, after }, loan, traces)
}

// Whether every feature of both maps is in the groups exactly once, and nothing else is.
pub spec fn accounts_for(groups: [Group], before_count: Int, after_count: Int) -> Bool {
  every feature: Size {
    groups.sum(group => group.before.count_of(feature)) == Int(feature < before_count)
      and groups.sum(group => group.after.count_of(feature)) == Int(feature < after_count)
  }
}

// Returns the groups in the first map's order, and then those that only the second map has.
pub fn groups(
  before_count: Size,
  after_count: Size,
  links: [Link],
  joints: [Joint] = [],
) -> List<Group> {
  claim accounts_for(result, before_count, after_count)

  var sets = UnionFind.new()
  for link in links { _ = sets.union(link.before, before_count + link.after) }
  for joint in joints {
    _ = sets.union(before_count + joint.one, before_count + joint.other)
  }

  labels = sets.labels(before_count + after_count)

  var by_label = List.filled(labels.size, Group { before: [], after: [] })
  for feature in 0..before_count {
    invariant accounts_for(by_label, feature, 0)

    by_label[labels[feature]].before.push(feature)
  }

  for feature in 0..after_count {
    invariant accounts_for(by_label, before_count, feature)

    by_label[labels[before_count + feature]].after.push(feature)
  }

  by_label.filter(group => not group.before.is_empty() or not group.after.is_empty())
}

// A gap of up to two margins can close without any growth to show for it, since all of it is near
// old damage. Two searches look for such gaps:
// - site_gaps.stet finds where the second map draws the damage around a gap as fewer bodies. That
//   works for losses too, and for cracks that run side by side.
// - bridges.stet follows both maps' cracks from each tip. In a network, or beside other damage, a
//   gap can close there and leave as many bodies as before.
// Each gives a `Gap` (sides.stet), and gap_places.stet confirms it and chooses the place to list.
//
// The first search goes by whole features:
// - A strand is a loss, or a run of one map's chains that carry on from one another's ends without
//   branching. So it's one crack, wherever that map cuts it (neighbors.stet).
// - A body is all the strands that touch, directly or through others, among just the features that
//   are being counted. So two cracks can be two bodies, though a network connects them further on.
// - A site has features of both maps: those that are paired, with the rest of their strands, and
//   whatever the second map newly connects to them (sites.stet).
//
// The second goes by short walks along the cracks, whatever features they belong to:
// - A bank is the first map's cracks within a walk of one end of a gap.
// - A piece is the second map's cracks within a walk of a point near a tip. One that redraws both
//   banks bridges the gap.
import ./bridges
import ./gap_places { GapPlaces }
import ./loan { Loan }
import ./neighbors { Neighbors }
import ./pairing { Group, Traces }
import ./shapes { Stroke }
import ./site_gaps
import ./sites

// Returns, for each feature of the first map, the narrow gaps beside it that seem to have closed.
pub fn find_closed(
  groups: [Group],
  loan: Loan,
  traces: Traces,
  first: Neighbors,
) -> List<List<Stroke>> {
  second = Neighbors(loan.after, loan.meeting_reach())
  var places = GapPlaces(loan)
  for site in sites.to_examine(groups, traces, first, second) {
    places.add_gaps(site_gaps.find_closed(site, loan, first, second), site.after, loan)
  }

  places.add_bridges(bridges.find(loan, first), loan)
  places.by_feature
}

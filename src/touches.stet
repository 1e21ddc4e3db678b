// A region is given whatever is within rounding of its border, so that nothing falls between two.
// That leaves it a trace of any damage that only touches it, which the report mustn't show.
import ./kinds { Kind }
import ./loan
import ./overlaps { retraced }
import ./patches
import ./regions { Regions }
import ./shapes { Stroke, touching }
import ./spans

// What's no further than this inside a region, in millimeters, is on its border.
const border = 2.0 * touching

// How much of some damage a region has, from least to most.
type Share = a_point | a_loss_edge | a_part

// Returns the parts of the strokes that lie in each region, but none for one that they only touch.
// `Regions.sort_out` is proved to leave nothing out. What this then hides is only tested.
pub fn shown_by_region(regions: Regions, kind: Kind, strokes: [Stroke]) -> List<List<Stroke>> {
  var by_region = regions.sort_out(strokes)
  var in_doubt = List<Size>()
  for region, pieces in by_region {
    has_part = pieces.any(piece => share(regions, region, kind, piece) is :a_part)
    if not has_part and not pieces.is_empty() { in_doubt.push(region) }
  }

  if in_doubt.is_empty() { return by_region }
  best = best_placed(regions, kind, by_region)
  for region in in_doubt {
    if not best.has(region) { by_region[region].clear() }
  }

  by_region
}

// Returns the regions that have the largest share of some patch of damage. So one that lies wholly
// on a border, such as a loss with no area, still shows somewhere.
fn best_placed(regions: Regions, kind: Kind, by_region: [List<Stroke>]) -> Set<Size> {
  var shares = List<(Size, Int)>()
  for region, pieces in by_region {
    shares += pieces.map(piece => (region, Int(share(regions, region, kind, piece))))
  }

  labels = patches.connect(by_region.flat_map(pieces => pieces), border)
  var largest = List.filled(labels.size, 0), best = Set<Size>()
  for at, label in labels { largest[label] = max(largest[label], shares[at].1) }
  for at, label in labels {
    if shares[at].1 == largest[label] { best.add(shares[at].0) }
  }

  best
}

fn share(regions: Regions, region: Size, kind: Kind, piece: Stroke) -> Share {
  outline = regions.outlines.shapes.get(region) else return :a_part  // "(elsewhere)" has no border.
  if not spans.gaps(outline.near_edges(piece.line, border)).is_empty() { return :a_part }

  // A line that leaves a border at a small angle stays near it for a while, but not all the way.
  runs_along = outline.edges.any(edge => {
    [piece.line, piece.whole_line()].all(line => retraced(line, edge) is not none)
  })

  if not runs_along { return :a_point }
  if kind is :crack or piece.width > border { :a_part } else { :a_loss_edge }
}

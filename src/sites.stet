// Finds where to look for narrow gaps that have closed. A group isn't enough, since it depends on
// where each map cuts its chains. So a site is a group, with all else that's on the same strands,
// and with whatever the second map connects it to that the first didn't.
import graph { UnionFind }
import ./neighbors { Neighbors }
import ./pairing { Group, Traces }

// Returns the sites that hold old damage in several bodies.
pub fn to_examine(
  groups: [Group],
  traces: Traces,
  first: Neighbors,
  second: Neighbors,
) -> List<Group> {
  var sites = Sites(groups, first, second)
  sites.add_new_contacts(first, second)
  found = sites.list().filter(site => first.count_bodies(site.before) > 1)

  // Where the margin is wide, a site may only lack a body because that was paired with a
  // look-alike nearby. So if it has look-alikes, they have to make fewer bodies all together.
  for link in pairing.possible_redrawings(traces) {
    _ = sites.sets.union(link.before, sites.offset + link.after)
  }

  sizes = Map.of(found, site => (site.before[0], size_of(site)))
  var explained = Set<Size>()
  for wider in sites.list() {
    if wider.before.size < 2 or sizes.get(wider.before[0]) == size_of(wider) { continue }
    if second.count_bodies(wider.after) >= first.count_bodies(wider.before) {
      explained.extend(wider.before)
    }
  }

  found.filter(site => not explained.has(site.before[0]))
}

fn size_of(site: Group) -> Int { site.before.size + site.after.size }

// The features of both maps are numbered together, with the second map's from `offset` on.
data Sites { sets: UnionFind, offset: Size, count: Size }

fn Sites.new(groups: [Group], first: Neighbors, second: Neighbors) -> Sites {
  offset = first.strand_of.size
  var sets = UnionFind.new()
  for feature, strand in first.strand_of { _ = sets.union(feature, strand) }
  for feature, strand in second.strand_of { _ = sets.union(offset + feature, offset + strand) }
  for group in groups {
    members = group.before + group.after.map(feature => Size(offset + feature))
    for member in members { _ = sets.union(members[0], member) }
  }

  Sites { sets, offset, count: offset + second.strand_of.size }
}

// Old contacts are left out, or a network of cracks would be one site, and all one body.
fn Sites.add_new_contacts(edit self, first: Neighbors, second: Neighbors) {
  labels = @sets.labels(@count)
  var known = Set<(Size, Size)>()
  for strand, others in first.touched {
    for other in others {
      known.extend([(labels[strand], labels[other]), (labels[other], labels[strand])])
    }
  }

  for strand, others in second.touched {
    for other in others {
      (a, b) = (@offset + strand, @offset + other)
      if not known.has((labels[a], labels[b])) { _ = @sets.union(a, b) }
    }
  }
}

fn Sites.list(self) -> List<Group> {
  var by_label = Map<Size, Group>()
  for member, label in @sets.labels(@count) {
    edit site = by_label.get_or_insert(label, Group { before: [], after: [] })
    if member < @offset { site.before.push(member) } else { site.after.push(member - @offset) }
  }

  by_label.values()
}

// Finds damage that's too small to judge. Features that touch are measured together, since a map
// may draw a long crack as many short chains.
import graph { UnionFind }
import ./extensions { Joint }
import ./shapes { Layer, touching }

// Returns the features that are smaller than the tolerance, with all that they're connected to.
pub fn find(damage: Layer, joints: [Joint], tolerance: F64) -> Set<Size> {
  var sets = UnionFind.new()
  for joint in joints { _ = sets.union(joint.one, joint.other) }
  for feature, shape in damage.shapes {
    if not damage.is_smaller_than([feature], tolerance) { continue }
    for other in damage.reached_by(feature, touching) {
      if damage.shapes[other].is_filled == shape.is_filled { _ = sets.union(feature, other) }
    }
  }

  var bodies = Map<Size, List<Size>>()
  for feature, label in sets.labels(damage.shapes.size) {
    bodies.get_or_insert(label, []).push(feature)
  }

  var found = Set<Size>()
  for _, body in bodies {
    if damage.is_smaller_than(body, tolerance) { found.extend(body) }
  }

  found
}

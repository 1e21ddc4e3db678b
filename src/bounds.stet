// Upright rectangles, and a tree of them that finds what's near a place without trying everything.
import ./geometry { Point, point }
import ./segments { Segment }

pub data Bounds { low: Point, high: Point }

pub fn Bounds.at(place: Point) -> Bounds { Bounds { low: place, high: place } }

pub fn Bounds.of(segment: Segment) -> Bounds {
  Bounds { low: segment.from.min(segment.to), high: segment.from.max(segment.to) }
}

pub fn Bounds.around(all: [Bounds]) -> Bounds {
  require not all.is_empty()

  var total = all[0]
  for each in all {
    total = Bounds { low: total.low.min(each.low), high: total.high.max(each.high) }
  }

  total
}

pub fn Bounds.center(self) -> Point { @low.mix(@high, 0.5) }
pub fn Bounds.extent(self) -> Point { @high - @low }

pub fn Bounds.corners(self) -> List<Point> {
  [@low, point(@high.x, @low.y), @high, point(@low.x, @high.y)]
}

// Is true if any point of the other is within `reach`, and for some that are a little further.
pub fn Bounds.may_reach(self, other: Bounds, reach: F64) -> Bool {
  @low.x <= other.high.x + reach
    and other.low.x <= @high.x + reach
    and @low.y <= other.high.y + reach
    and other.low.y <= @high.y + reach
}

// The same for a segment. A long, slanting one misses most of what's within its own bounds.
pub fn Bounds.may_reach_segment(self, segment: Segment, reach: F64) -> Bool {
  if not @may_reach(Bounds.of(segment), reach) { return false }
  step = segment.to - segment.from
  half = @extent() / 2.0
  step.cross(@center() - segment.from).abs()
    <= step.x.abs() * (half.y + reach) + step.y.abs() * (half.x + reach)
}

const leaf_size = 8

data Item { bounds: Bounds, index: Size }
data Node { bounds: Bounds, start: Size, end: Size, children: (Size, Size)? }

// The root is the last node. Each node holds the items from its `start` to its `end`.
pub type BoundsTree { items: List<Item>, nodes: List<Node> }

pub fn BoundsTree.new(all: [Bounds]) -> BoundsTree {
  items = List.filled_by(all.size, index => Item { bounds: all[index], index })
  var tree = BoundsTree { items, nodes: [] }
  if not all.is_empty() { _ = tree.add_node(0, all.size) }
  tree
}

fn BoundsTree.add_node(edit self, start: Size, end: Size) -> Size {
  bounds = Bounds.around(@items[start..end].map(item => item.bounds))
  var children: (Size, Size)? = none
  if end - start > leaf_size {
    // The centers choose the axis, or the long rows of a loss would never be split by height.
    centers = @items[start..end].map(item => item.bounds.center())
    spread = Bounds.around(centers.map(Bounds.at))
    axis = spread.extent().dominant_axis()
    @items[start..end].sort_by(item => item.bounds.center().component(axis))
    middle = (start + end) / 2
    children = (@add_node(start, middle), @add_node(middle, end))
  }

  @nodes.push(Node { bounds, start, end, children })
  @nodes.size - 1
}

// Visits the index of each rectangle that's wanted. Whatever encloses one has to be wanted too.
pub fn BoundsTree.search(self, is_wanted: fn(Bounds) -> Bool, visit: fn(Size)) {
  if @nodes.last() is some(root) { @search_below(root, is_wanted, visit) }
}

// Whether that search would visit any. This stops at the first.
pub fn BoundsTree.has_any(self, is_wanted: fn(Bounds) -> Bool) -> Bool {
  @nodes.last() is some(root) and @has_any_below(root, is_wanted)
}

fn BoundsTree.has_any_below(self, node: Node, is_wanted: fn(Bounds) -> Bool) -> Bool {
  if not is_wanted(node.bounds) { return false }
  some((left, right)) =
    node.children else return @items[node.start..node.end].any(item => is_wanted(item.bounds))

  @has_any_below(@nodes[left], is_wanted) or @has_any_below(@nodes[right], is_wanted)
}

fn BoundsTree.search_below(self, node: Node, is_wanted: fn(Bounds) -> Bool, visit: fn(Size)) {
  if not is_wanted(node.bounds) { return }
  if node.children is some((left, right)) {
    @search_below(@nodes[left], is_wanted, visit)
    @search_below(@nodes[right], is_wanted, visit)
    return
  }

  for item in @items[node.start..node.end] {
    if is_wanted(item.bounds) { visit(item.index) }
  }
}

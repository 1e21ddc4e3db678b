// One map's cracks around some places, cut into short steps. A walk goes from step to step wherever
// they meet, so it follows the cracks themselves, and not the chains that they're drawn as.
import ./bounds { Bounds, BoundsTree }
import ./geometry { Point, distance }
import ./loan
import ./segments { Segment }
import ./shapes { Layer, Shape, touching }
import ./surveys { Survey }

pub data Step { feature: Size, middle: Point, length: F64 }

// A step is known by its index in each of these. They're in the order of the map's features.
pub type Trails {
  pub readonly steps: List<Step>,
  pub readonly lines: Layer,
  meeting: List<List<Size>>,
}

// Takes in at least what's within `radius` of the places. Steps meet if they're within `reach`.
pub fn Trails.new(survey: Survey, places: [Point], radius: F64, stride: F64, reach: F64) -> Trails {
  tree = BoundsTree(places.map(Bounds.at))
  var steps = List<Step>(), chains = List<Shape>()
  for feature, shape in survey.damage.shapes {
    if shape.is_filled { continue }
    parts = shape.edges.flat_map(edge => parts_near(edge, tree, radius, stride))
    for run in into_runs(parts, stride) {
      steps.push(Step { feature, middle: run[run.size / 2].middle(), length: length_of(run) })
      chains.push(Shape.chain([run[0].from] + run.map(part => part.to)))
    }
  }

  lines = Layer(chains)
  Trails { steps, lines, meeting: List.filled_by(steps.size, at => lines.reached_by(at, reach)) }
}

// Halves a line until its parts are no longer than a stride, and drops those that are far away.
fn parts_near(line: Segment, places: BoundsTree, radius: F64, stride: F64) -> List<Segment> {
  if not places.has_any(bounds => bounds.may_reach_segment(line, radius)) { return [] }
  if line.length() <= stride { return [line] }
  halves = [Segment { ..line, to: line.middle() }, Segment { ..line, from: line.middle() }]
  halves.flat_map(half => parts_near(half, places, radius, stride))
}

// Puts short parts back together, so that a finely traced crack takes no more steps.
fn into_runs(parts: [Segment], stride: F64) -> List<List<Segment>> {
  var runs = List<List<Segment>>(), length = 0.0
  for at, part in parts {
    length += part.length()
    if at == 0 or parts[at - 1].to != part.from or length > stride {
      runs.push([])
      length = part.length()
    }

    runs[runs.size - 1].push(part)
  }

  runs
}

fn length_of(run: [Segment]) -> F64 { run.sum(part => part.length()) }

// Returns the steps that come within `reach` of a point.
pub fn Trails.near(self, at: Point, reach: F64) -> List<Size> {
  @lines.contacts(Segment.at(at), reach).map(contact => contact.index)
}

// Returns the step that's nearest to a point and how far away it is, if any is within `reach`.
pub fn Trails.nearest(self, at: Point, reach: F64) -> (Size, F64)? {
  found = @near(at, reach).map(step => (step, @lines.shapes[step].distance_to(at, reach)))
  found.min_by(each => each.1)
}

// Returns a step's ends and its middle, which speak for all of it, since it's short.
pub fn Trails.samples(self, step: Size) -> List<Point> {
  @lines.shapes[step].ends() + [@steps[step].middle]
}

// Returns the steps that are at a point on a crack, or up to `length` from it along the cracks.
// That's measured between their middles, so it cuts corners a little.
pub fn Trails.walk(self, from: Point, length: F64) -> Set<Size> {
  starts = @near(from, touching).map(step => (distance(from, @steps[step].middle), step))
  var open = Heap.of(starts, is_shorter), reached = Set<Size>()
  while open.pop(is_shorter) is some((so_far, step)) {
    if reached.has(step) { continue }
    reached.add(step)
    for next in @meeting[step] {
      further = so_far + distance(@steps[step].middle, @steps[next].middle)
      if further <= length and not reached.has(next) { open.push((further, next), is_shorter) }
    }
  }

  reached
}

fn is_shorter(one: (F64, Size), other: (F64, Size)) -> Bool { one.0 < other.0 }

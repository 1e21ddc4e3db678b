// Cuts from each stroke whatever an earlier one covers, so that a sum counts every place once.
import ./bounds { Bounds, BoundsTree }
import ./geometry { Point, point }
import ./segments { Segment }
import ./shapes { Stroke, touching }
import ./spans { Span }

// Returns the strokes of cracks, less what's drawn again along the very same line.
pub fn lines_once(strokes: [Stroke]) -> List<Stroke> {
  tree = BoundsTree(strokes.map(stroke => Bounds.of(stroke.line)))
  var kept = List<Stroke>()
  for index, stroke in strokes {
    var cuts = List<Span>()
    tree.search(
      bounds => bounds.may_reach_segment(stroke.line, touching),
      other => {
        if other < index and retraced(stroke.line, strokes[other].line) is some(span) {
          cuts.push(span)
        }
      },
    )
    if cuts.is_empty() {
      kept.push(stroke)
    } else {
      kept += spans.gaps(cuts).map(span => stroke.part(span))
    }
  }

  kept
}

// Returns the part of a line that the other runs along. Lines that cross or only meet have none.
pub fn retraced(line: Segment, other: Segment) -> Span? {
  // The longer one has the more reliable direction.
  (shorter, longer) = if line.length() < other.length() { (line, other) } else { (other, line) }
  if shorter.length() <= touching { return none }
  direction = (longer.to - longer.from) / longer.length()
  strays = [shorter.from, shorter.to].any(at => direction.cross(at - longer.from).abs() > touching)
  if strays { return none }

  step = line.to - line.from
  from = step.dot(other.from - line.from) / step.length_squared()
  to = step.dot(other.to - line.from) / step.length_squared()
  span = try Span.between(min(from, to), max(from, to))
  if line.part(span).length() > touching { span } else { none }
}

// Returns the strokes of losses, less the area that another outline's rows have covered.
pub fn rows_once(strokes: [Stroke]) -> List<Stroke> {
  crowded = crowded_features(strokes)
  var kept = List<Stroke>(), rows = List<Stroke>()
  for stroke in strokes {
    is_crowded = stroke.width > touching and crowded.has(stroke.feature)
    if is_crowded { rows.push(stroke) } else { kept.push(stroke) }
  }

  areas = rows.map(Trapezoid.of)
  extents = areas.map(Trapezoid.bounds)
  tree = BoundsTree(extents)
  for index, row in rows {
    var left: List<Trapezoid> = [areas[index]]
    tree.search(
      bounds => bounds.may_reach(extents[index], 0.0),
      other => {
        if other < index and rows[other].feature != row.feature {
          left = left.flat_map(piece => piece.without(areas[other]))
        }
      },
    )
    kept += left.map(piece => piece.as_row(row.feature))
  }

  kept
}

// Returns the features whose rows come near another's. Most don't, and needn't be searched.
fn crowded_features(strokes: [Stroke]) -> Set<Size> {
  var extents = Map<Size, Bounds>()
  for row in strokes {
    if row.width <= touching { continue }
    bounds = Trapezoid.of(row).bounds()
    edit extent = extents.get_or_insert(row.feature, bounds)
    extent = Bounds.around([extent, bounds])
  }

  features = extents.keys()
  tree = BoundsTree(extents.values())
  var crowded = Set<Size>()
  for feature, extent in extents {
    tree.search(
      bounds => bounds.may_reach(extent, 0.0),
      other => {
        if features[other] != feature { crowded.add(feature) }
      },
    )
  }

  crowded
}

// An endless line that isn't level. It moves `lean` along x for each millimeter of y.
data Side { through: Point, lean: F64 }

fn Side.x_at(self, y: F64) -> F64 { @through.x + @lean * (y - @through.y) }

// The area that a row stands for. Each outline has its rows at its own heights, so as rectangles
// they would stick out from behind one another all along a slanting edge.
data Trapezoid { top: F64, bottom: F64, left: Side, right: Side }

// Where a row's sides would cross, they're set more upright, so it has just the row's area.
fn Trapezoid.of(row: Stroke) -> Trapezoid {
  Segment { from, to } = row.line
  taper = (row.leans.1 - row.leans.0).abs() * row.width / 2.0
  scale = if taper > row.line.length() { row.line.length() / taper } else { 1.0 }
  Trapezoid {
    top: from.y - row.width / 2.0,
    bottom: from.y + row.width / 2.0,
    left: Side { through: from, lean: row.leans.0 * scale },
    right: Side { through: to, lean: row.leans.1 * scale },
  }
}

fn Trapezoid.middle(self) -> F64 { (@top + @bottom) / 2.0 }

fn Trapezoid.as_row(self, feature: Size) -> Stroke {
  y = @middle()
  line = Segment { from: point(@left.x_at(y), y), to: point(@right.x_at(y), y) }
  Stroke { line, width: @bottom - @top, leans: (@left.lean, @right.lean), feature }
}

fn Trapezoid.bounds(self) -> Bounds {
  Bounds {
    low: point(min(@left.x_at(@top), @left.x_at(@bottom)), @top),
    high: point(max(@right.x_at(@top), @right.x_at(@bottom)), @bottom),
  }
}

fn Trapezoid.has_area(self) -> Bool {
  @bottom - @top > touching and @right.x_at(@middle()) - @left.x_at(@middle()) > touching
}

// Returns what's above the other, below it and to each side of it.
fn Trapezoid.without(self, other: Trapezoid) -> List<Trapezoid> {
  (top, bottom) = (max(@top, other.top), min(@bottom, other.bottom))
  is_apart = bottom - top <= touching
    or [top, bottom].all(y => @right.x_at(y) <= other.left.x_at(y))
    or [top, bottom].all(y => other.right.x_at(y) <= @left.x_at(y))
  if is_apart { return [self] }

  // No sides cross between these levels, so their order halfway holds all the way.
  var levels: List<F64> = [top, bottom]
  for own in [@left, @right] {
    for its in [other.left, other.right] {
      crossing = top + (its.x_at(top) - own.x_at(top)) / (own.lean - its.lean)
      if top < crossing < bottom { levels.push(crossing) }
    }
  }

  levels.sort_by(y => y)
  var pieces: List<Trapezoid> = [
    Trapezoid { ..self, bottom: top },
    Trapezoid { ..self, top: bottom },
  ]
  for i in 1..levels.size {
    band = Trapezoid { ..self, top: levels[i - 1], bottom: levels[i] }
    y = band.middle()
    right = if other.left.x_at(y) < @right.x_at(y) { other.left } else { @right }
    left = if other.right.x_at(y) > @left.x_at(y) { other.right } else { @left }
    pieces.extend([Trapezoid { ..band, right }, Trapezoid { ..band, left }])
  }

  pieces.filter(piece => piece.has_area())
}

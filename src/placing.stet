// Takes what a map draws from its own coordinates to the canvas. A frame is the transform for that.
import ./coverage { Coverage }
import ./geometry { Point, Transform, point }
import ./map_file { Canvas, MapFile, Outline, Position }
import ./refusals { LoanError }
import ./regions { Regions }
import ./shapes { Layer, Shape }
import ./surveys { Survey }

// Returns the transform from the first map's coordinates to the canvas.
pub fn canvas_frame(canvas: Canvas) -> Transform {
  top_left = as_drawn(canvas.top_left)
  diagonal = as_drawn(canvas.bottom_right) - top_left
  Transform.similarity(
    from: top_left,
    to: point(0.0, 0.0),
    turn: point(canvas.width_mm / diagonal.x, 0.0),
    is_mirrored: (diagonal.x < 0.0) != (diagonal.y < 0.0),
  )
}

pub fn as_drawn(at: Position) -> Point { point(at.0, at.1) }

// Floats are only fine enough for `touching` within this many millimeters of the canvas.
const max_distance = 2e6

pub fn place(at: Position, frame: Transform) -> Point {
  placed = frame.apply(as_drawn(at))
  if placed.length() <= max_distance { placed } else { fail LoanError.too_far }
}

pub fn survey(map: MapFile, frame: Transform, canvas: Shape) -> Survey {
  cracks = map.cracks.map(crack => Shape.chain(crack.points.map(at => place(at, frame))))
  losses = map.losses.map(loss => area(loss.outline, frame))
  examined = if map.examined is some(outlines) { areas(outlines, frame) } else { Layer([canvas]) }
  Survey {
    ids: map.cracks.map(crack => Text(crack.id)) + map.losses.map(loss => Text(loss.id)),
    damage: Layer(cracks + losses),
    coverage: Coverage(examined, areas(map.not_examined, frame), canvas),
  }
}

pub fn regions_of(map: MapFile, frame: Transform, canvas_size: Point) -> Regions {
  if map.regions.is_empty() { return Regions.grid(canvas_size) }
  outlines = areas(map.regions.map(region => region.outline), frame)
  Regions(map.regions.map(region => Text(region.name)), outlines)
}

fn areas(outlines: [Outline], frame: Transform) -> Layer {
  Layer(outlines.map(outline => area(outline, frame)))
}

fn area(outline: Outline, frame: Transform) -> Shape {
  Shape.outline(outline.map(at => place(at, frame)))
}

// A point with no more weight than this is on the horizon, as nearly as marks can tell.
const horizon_weight = 1e-6

// What's past the horizon would be aligned on the opposite side of the canvas.
pub fn reaches_horizon(map: MapFile, frame: Transform) -> Bool {
  outlines = map.losses.map(loss => loss.outline) + (map.examined else []) + map.not_examined
  map.cracks.any(crack => crack.points.any(at => is_past_horizon(at, frame)))
    or outlines.any(outline => outline.any(at => is_past_horizon(at, frame)))
}

fn is_past_horizon(at: Position, frame: Transform) -> Bool {
  frame.weight(as_drawn(at)) <= horizon_weight
}

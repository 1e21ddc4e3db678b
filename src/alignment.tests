const corners = [point(0.0, 0.0), point(600.0, 0.0), point(600.0, 900.0), point(0.0, 900.0)]

fn marks_at(places: [Point], draw: fn(Point) -> Point) -> List<SharedMark> {
  List.filled_by(places.size, i => SharedMark {
    name: "M{i}",
    on_canvas: places[i],
    drawn: draw(places[i]),
  })
}

test "any origin, scale, rotation and mirroring is undone" (
  x: i16,
  y: i16,
  zoom: u8,
  degrees: u16,
  is_mirrored: Bool,
) {
  angle = F64(degrees).to_radians()
  drawing = Transform.similarity(
    from: point(0.0, 0.0),
    to: point(F64(x), F64(y)),
    turn: point(angle.cos(), angle.sin()) * (F64(zoom) + 1.0) / 25.4,
    is_mirrored,
  )

  alignment = align(marks_at(corners[..3], at => drawing.apply(at)), 0.5)
  inside = point(123.0, 456.0)
  expect distance(alignment.transform.apply(drawing.apply(inside)), inside) < 1e-8
  Transform { x_step, y_step, .. } = alignment.transform
  expect (x_step.cross(y_step) < 0.0) == is_mirrored and alignment.worst_misfit < 1e-8
}

test "marks that are each off by less than the tolerance are accepted" (degrees: [u16; 4]) {
  var marks = marks_at(corners, at => at)
  for i in 0..4 {
    angle = F64(degrees[i]).to_radians()
    marks[i].drawn += point(angle.cos(), angle.sin()) * 0.499
  }

  expect align(marks, 0.5) succeeds
}

test "a misplaced mark is named" {
  var marks = marks_at(corners[..] + [point(300.0, 400.0)], at => at)
  marks[2].drawn.x += 10.0
  expect align(marks, 0.5) fails :marks_disagree(Alignment { worst_mark: "M2", .. })
}

test "marks that can't tell a map from its mirror image are refused" {
  expect align(marks_at(corners[..2], at => at), 0.5) fails :too_few_marks(:plain)
  expect align(marks_at(corners, _ => point(1.0, 1.0)), 0.5) fails :marks_in_line
  nearly_in_line = [point(0.0, 0.0), point(300.0, 0.2), point(600.0, 0.0)]
  expect align(marks_at(nearly_in_line, at => at), 0.5) fails :marks_in_line
}

test "marks that huddle in a corner get a larger allowance" {
  shrink = each(1.0, 10.0)
  var marks = marks_at(corners.map(corner => corner / shrink), at => at)
  marks[0].drawn.x += 0.3
  alignment = align(marks, 0.5)
  expect alignment.worst_misfit.is_near(0.15, 0.001)
  expect alignment.allowance(marks, corners).is_near(if shrink == 1.0 { 0.15 } else { 2.85 }, 0.01)
}

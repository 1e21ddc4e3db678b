import ./model { points }

// The length of a line in each region that it passes through.
fn lengths(regions: Regions, ends: Str) -> Text {
  sorted =
    regions.sort_out([Stroke { line: Segment { from: points(ends)[0], to: points(ends)[1] } }])
  var found = List<Text>()
  for index, strokes in sorted {
    if strokes.is_empty() { continue }
    found.push("{regions.names[index]} {strokes.sum(stroke => stroke.line.length()).to_fixed(1)}")
  }

  found.join(", ")
}

test "the grid divides the canvas in thirds, and takes in its edges" {
  grid = Regions.grid(point(300.0, 600.0))
  expect lengths(grid, "-1,450 250,450")
    == "bottom left 101.0, bottom center 100.0, bottom right 50.0"
  expect grid.name_at(point(250.0, 10.0)) == "top right"
  expect grid.name_at(point(9000.0, 10.0)) == "(elsewhere)"
}

test "a line along a boundary is counted once" {
  expect lengths(Regions.grid(point(300.0, 600.0)), "100,10 100,50") == "top left 40.0"
}

test "where regions overlap, the first one counts" {
  outlines = ["10,0 20,0 20,9 10,9", "0,0 50,0 50,9 0,9"].map(text => Shape.outline(points(text)))
  expect lengths(Regions(["face", "figure"], Layer(outlines)), "0,5 70,5")
    == "face 10.0, figure 40.0, (elsewhere) 20.0"
}

const sample = `
  {
    "canvas": {"top_left": [0, 0], "bottom_right": [60, 80], "width_mm": 600},
    "tolerance_mm": 0.5,
    "marks": [{"name": "A", "at": [1, 2]}, {"name": "B", "at": [59, 2]}],
    "examined": [[[0, 0], [60, 0], [60, 40]]],
    "not_examined": [[[5, 1], [6, 1], [6, 2]]],
    "regions": [{"name": "sky", "outline": [[0, 0], [60, 0], [60, 20]]}],
    "cracks": [{"id": "c1", "points": [[10, 10], [12.5, 11]]}],
    "losses": [{"id": "l1", "outline": [[20, 20], [21, 20], [21, 21]]}]
  }
  `

fn refusal(from: Str, to: Str) -> Text {
  _ = parse(sample.replace(from, to)) catch e { return e.reason }
  "accepted"
}

test "a map with every field is read" {
  map = parse(sample)
  expect map.tolerance_mm == 0.5 and map.marks.size == 2
  expect map.cracks[0].points[1] == (12.5, 11.0) and map.losses[0].id == "l1"
}

test "a byte-order mark is allowed" { expect parse("\u{feff}{sample}") == parse(sample) }

test refusal {
  `"l1"`, `"c1"`                      => `the id "c1" is used twice`
  `"B"`, `"A"`                        => `the mark "A" is used twice`
  `"c1"`, `"c\n1"`                    => `"cracks[0].id": can't be blank or hold control characters`
  `"examined"`, `"examind"`           => `line 5: examind isn't allowed here. Did you mean examined?`
  `0.5`, `0`                          => `"tolerance_mm": must be from 0.001 to 1,000,000 mm`
  `12.5`, `1e300`                     => `"cracks[0].points[1][0]": must be within a billion of 0`
  `, [12.5, 11]`, ""                  => `"cracks[0].points": needs at least 2 points`
  `, [21, 21]`, ""                    => `"losses[0].outline": needs at least 3 points`
  `[60, 80]`, `[60, 0]`               => `"canvas": must have a width and a height`
  `"tolerance_mm":`, `"tolerance_mm"` => `must be JSON, but has a syntax error at line 3, column 18`
}

test "a map has to be UTF-8" {
  expect parse([0xff, 0xfe]) fails InvalidMap { reason: "isn't UTF-8 text" }
}

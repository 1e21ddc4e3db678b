import ./loan { Loan }
import ./map_file { Canvas }
import ./outcomes { report_of, rows_of }
import ./sketch { portrait }

// The regions that show any amount for new damage. The grid's lines are at x = 200 and x = 400,
// and at y = 200 and y = 400.
fn shown(feature: Str) -> Text {
  var before = portrait([])
  before.canvas = Canvas { top_left: (0.0, 0.0), bottom_right: (600.0, 600.0), width_mm: 600.0 }
  loan = Loan(before, portrait([feature]))
  rows = rows_of(report_of(loan), "GROWTH BY REGION")
  rows[..9].filter(row => row[1..].any(cell => cell != "-")).map(row => row[0]).join(", ")
}

test "a crack along a border goes to the first region, and not to one that it starts at" {
  expect shown("k1: 200,200 250,200") == "top center"
  expect shown("k1: 200,100 200,100 200.001,190") == "top center"
  expect shown("k1: 150,250 250,150") == "top center, middle left"
}

test "a real sliver still shows, even one that's thinner than a loss's rows" {
  expect shown("k1: 199.9999,100 230,100") == "top left, top center"
  expect shown("m1: 100,199.99 150,220 90,220") == "top left, middle left"
}

test "a loss that lies wholly on a border still shows in one region" {
  expect shown("m1: 200,200 250,200 220,200") == "top center"
}

import ./map_file
import ./sketch { half_examined, loan_of }

fn listed(loan: Loan) -> List<Text> {
  spots(loan, comparison.compare(loan)).map(spot => {
    "{spot.reason.name} {spot.at.x.to_fixed(0)},{spot.at.y.to_fixed(0)} {spot.findings}"
  })
}

test "each place where a crack has grown is listed, the largest first" {
  expect listed(loan_of(["c1: 20,10 50,10"], ["k1: 15,10 61,10"]))
    == ["growth 57,10 [0]", "growth 16,10 [0]"]
}

test "a join is listed first, with all that it joins" {
  before = ["c1: 10,10 30,10", "c2: 40,0 40,20"]
  expect listed(loan_of(before, ["k1: 10,10 40,10", "k2: 40,0 40,90"]))
    == ["join 35,10 [0, 1]", "growth 40,56 [1]"]
}

test "what's unchanged isn't listed" {
  expect listed(loan_of(["c1: 20,10 50,10"], ["k1: 20,10.9 50,9.1"])).is_empty()
}

test "new cracks that touch are one place, which is on a crack" {
  expect listed(loan_of([], ["k1: 10,10 10,50", "k2: 10,50 40,50"])) == ["new 10,30 [0, 1]"]
}

test "a place that's part growth and part new is listed as growth" {
  expect listed(loan_of(["c1: 10,10 30,10"], ["k1: 10,10 40,10", "k2: 40,0 40,20"]))
    == ["growth 36,10 [0, 1]"]
}

test "changes are one place if they're within the tolerance, and not just the margin" {
  first = "k1: 200,10 210,10"
  expect listed(half_examined([], [first, "k2: 210.9,10 220,10"])) == ["unknown 210,10 [0, 1]"]
  expect listed(half_examined([], [first, "k2: 211.1,10 219,10"]))
    == ["unknown 205,10 [0]", "unknown 215,10 [1]"]
}

test "growth comes before open questions, and losses before cracks" {
  loan = half_examined(
    ["c1: 20,10 50,10"],
    ["k1: 200,10 210,10", "k2: 20,90 80,90", "m1: 20,50 22,50 22,52 20,52"],
  )
  expect listed(loan)
    == ["new 21,51 [3]", "new 50,90 [2]", "unknown 205,10 [1]", "missing 35,10 [0]"]
}

test "a loss is one place, even if it's so large that its rows are wide" {
  var before = sketch.map([])
  before.tolerance_mm = 0.001
  after = map_file.MapFile { ..sketch.map(["m1: 0,0 200,0 200,200 0,200"]), tolerance_mm: none }
  expect listed(Loan(before, after)) == ["new 100,100 [0]"]
}

test "what's displaced or too small to judge is listed once" {
  loan = loan_of(["c1: 10,10 30,10"], ["k1: 10,15 30,15", "k2: 50,50 50.4,50"])
  expect listed(loan) == ["displaced 20,15 [0]", "speck 50,50 [1]"]
}

test "a narrow gap that has closed is listed" {
  expect listed(loan_of(["c1: 10,10 30,10", "c2: 31.5,10 60,10"], ["k1: 10,10 60,10"]))
    == ["narrow_gap 28,10 [0]"]
}

test "doubts come after new damage and before narrow gaps" {
  loan = loan_of(
    ["c1: 10,10 30,10", "c2: 31.5,10 60,10", "c3: 10,50 30,50", "l1: 10,70 20,70 20,80 10,80"],
    ["k1: 10,10 60,10", "k2: 8.6,50 32.4,50", "k3: 10,90 12,90", "m1: 10,70 21.4,70 21.4,80 10,80"],
  )
  expect listed(loan) == [
    "new 11,90 [3]",
    "doubtful 21,75 [2]",
    "doubtful 32,50 [1]",
    "doubtful 9,50 [1]",
    "narrow_gap 28,10 [0]",
  ]
}

test "a finding that has a doubtful part and another verdict is listed for that verdict alone" {
  expect listed(loan_of(["c1: 10,10 50,10"], ["k1: 8,10 30,10"])) == ["missing 41,10 [0]"]
  expect listed(loan_of(["c1: 10,10 50,10"], ["k1: 8,10 60,10"])) == ["growth 56,10 [0]"]
}

import ./sketch { half_examined, loan_of }

// The size of the second map's first feature, and how much of it is growth and unknown.
fn amounts(loan: Loan) -> Text {
  traced = trace_after(loan, 0)
  changed = loan.after.kind(0).measure(traced.changed)
  unknown = loan.after.kind(0).measure(traced.unknown)
  "{traced.size.to_fixed(1)} {changed.to_fixed(1)} {unknown.to_fixed(1)}"
}

test "only what lies beyond the margin is growth" {
  before = ["c1: 10,10 50,10"]
  expect amounts(loan_of(before, ["k1: 10,10 55,10"])) == "45.0 2.6 0.0"
  expect trace_after(loan_of(before, ["k1: 7.586,10 30,12.414 40,7.586 52.414,10"]), 0).changed
    .is_empty()
  expect not trace_after(loan_of(before, ["k1: 10,10 52.415,10"]), 0).changed.is_empty()
}

test "a loss grows by its area beyond the margin, and even a thin spike is seen" {
  before = ["l1: 10,10 20,10 20,20 10,20"]
  expect amounts(loan_of(before, ["m1: 10,10 25,10 25,20 10,20"])) == "150.0 25.9 0.0"
  spiked = loan_of(before, ["m1: 10,10 20,10 20,20 15,20 15,22.42 15,20 10,20"])
  expect not trace_after(spiked, 0).changed.is_empty()
}

test "an island of paint that falls out of a ring of losses is growth" {
  ring = ["l1: 0,0 30,0 30,10 10,10 10,30 0,30", "l2: 30,0 30,30 0,30 0,20 20,20 20,0"]
  expect amounts(loan_of(ring, ["m1: 0,0 30,0 30,30 0,30"])) == "900.0 25.9 0.0"
}

test "what crosses into an unexamined area is unknown from a margin before it" {
  expect amounts(half_examined([], ["k1: 140,10 160,10"])) == "20.0 7.6 12.4"
  expect amounts(half_examined([], ["m1: 140,10 160,10 160,20 140,20"])) == "200.0 75.9 124.1"
}

test "paint that's lost around a crack is growth, and the crack isn't missed" {
  loan = loan_of(["c1: 10,10 20,10"], ["m1: 9,9.5 21,9.5 21,10.5 9,10.5"])
  expect amounts(loan) == "12.0 12.0 0.0"
  expect trace_before(loan, 0).changed.is_empty() and trace_before(loan, 0).overlaps.is_empty()
}

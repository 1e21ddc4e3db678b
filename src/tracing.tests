import ./sketch { half_examined, loan_of }

// The size of the second map's first feature, and how much of it is growth and unknown.
fn amounts(loan: Loan) -> Text {
  traced = trace_after(loan, 0)
  changed = loan.after.kind(0).measure(traced.changed)
  unknown = loan.after.kind(0).measure(traced.unknown)
  "{traced.size.to_fixed(1)} {changed.to_fixed(1)} {unknown.to_fixed(1)}"
}

test "only what lies beyond the tolerance is growth" {
  before = ["c1: 10,10 50,10"]
  expect amounts(loan_of(before, ["k1: 10,10 55,10"])) == "45.0 4.0 0.0"
  expect trace_after(loan_of(before, ["k1: 9,10 30,11 40,9 51,10"]), 0).changed.is_empty()
  expect not trace_after(loan_of(before, ["k1: 10,10 51.001,10"]), 0).changed.is_empty()
}

test "a loss grows by its area beyond the tolerance, and even a thin spike is seen" {
  before = ["l1: 10,10 20,10 20,20 10,20"]
  expect amounts(loan_of(before, ["m1: 10,10 25,10 25,20 10,20"])) == "150.0 40.0 0.0"
  spiked = loan_of(before, ["m1: 10,10 20,10 20,20 15,20 15,21.01 15,20 10,20"])
  expect not trace_after(spiked, 0).changed.is_empty()
}

test "an island of paint that falls out of a ring of losses is growth" {
  ring = ["l1: 0,0 30,0 30,10 10,10 10,30 0,30", "l2: 30,0 30,30 0,30 0,20 20,20 20,0"]
  expect amounts(loan_of(ring, ["m1: 0,0 30,0 30,30 0,30"])) == "900.0 64.0 0.0"
}

test "what crosses into an unexamined area is unknown from a tolerance before it" {
  expect amounts(half_examined([], ["k1: 140,10 160,10"])) == "20.0 9.0 11.0"
  expect amounts(half_examined([], ["m1: 140,10 160,10 160,20 140,20"])) == "200.0 90.0 110.0"
}

test "paint that's lost around a crack is growth, and the crack isn't missed" {
  loan = loan_of(["c1: 10,10 20,10"], ["m1: 9,9.5 21,9.5 21,10.5 9,10.5"])
  expect amounts(loan) == "12.0 12.0 0.0"
  expect trace_before(loan, 0).changed.is_empty() and trace_before(loan, 0).overlaps.is_empty()
}

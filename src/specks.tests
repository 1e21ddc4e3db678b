import ./comparison
import ./sketch { loan_of }

fn specks_in(features: [Str]) -> List<Size> {
  comparison.compare(loan_of([], features)).specks.keys().sorted()
}

test "pieces that touch are specks only if they're small all together" {
  expect specks_in(["k1: 10,10 10.4,10", "k2: 10.4,10 10.9,10"]) == [0, 1]
  expect specks_in(["k1: 10,10 10.4,10", "k2: 10.4,10 11.1,10"]).is_empty()
  expect specks_in(["k1: 10,10 10.8,10", "k2: 10.8,10 10.8,10.8"]).is_empty()
  expect specks_in(["k1: 10,10 30,10", "k2: 20,10 20,10.5"]).is_empty()
  expect specks_in(["m1: 10,10 10.6,10 10.6,10.6", "m2: 10.6,10 11.2,10 10.6,10.6"]).is_empty()
}

test "a speck is still one if it's only near other damage, or touches the other kind" {
  expect specks_in(["k1: 10,10 30,10", "k2: 30.01,10 30.5,10"]) == [1]
  expect specks_in(["k1: 10,10 30,10", "m1: 20,10 20.5,10 20.5,10.5"]) == [1]
}

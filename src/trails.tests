import ./geometry { point }
import ./sketch { loan_of }

fn trails_of(features: [Str], radius: F64 = 99.0) -> Trails {
  Trails(loan_of(features, []).before, [point(10.0, 10.0)], radius, stride: 0.25, reach: 0.1)
}

// How much of the cracks is walked, to the nearest millimeter.
fn walked(features: [Str], length: F64) -> F64 {
  trails = trails_of(features)
  trails.walk(point(10.0, 10.0), length).keys().sum(step => trails.steps[step].length).round()
}

test "a walk takes every branch, wherever the chains are cut" {
  expect walked(["c1: 10,10 20,10", "c2: 14,0 14,20"], 6.0) == 10.0
  expect walked(["c1: 14,0 14,10 10,10", "c2: 14,20 14,10 15,10", "c3: 20,10 15,10"], 6.0) == 10.0
}

test "a walk crosses a gap just if that's within reach" {
  expect walked(["c1: 10,10 14,10", "c2: 14.09,10 20,10"], 6.0) == 6.0
  expect walked(["c1: 10,10 14,10", "c2: 14.11,10 20,10"], 6.0) == 4.0
}

test "a walk goes along the cracks, however near they come back, and not along a loss" {
  expect walked(["c1: 10,10 20,10 20,11 10,11", "l1: 11,9 12,9 12,12 11,12"], 6.0) == 6.0
}

test "only what's around the places is cut into steps, and fine tracing adds none" {
  expect trails_of(["c1: -1e6,10 1e6,10", "c2: 50,50 60,60"], radius: 2.0).steps.size <= 34
  finely = List.filled_by(1001, at => "{10.0 + F64(at) / 1000.0},10").join(" ")
  expect trails_of(["c1: {finely}"]).steps.size <= 5
}

import random

const tilted = Transform {
  from: point(10.0, 20.0),
  to: point(300.0, 400.0),
  x_step: point(2.0, 0.0),
  y_step: point(1.0, -3.0),
  tilt: point(0.0, 0.01),
}

test "a tilt shortens steps on one side, and lengthens them toward the horizon" {
  expect tilted.apply(point(20.0, 20.0)) == point(320.0, 400.0)
  expect tilted.apply(point(20.0, 120.0)) == point(360.0, 250.0)
  expect tilted.apply(point(20.0, -30.0)) == point(240.0, 700.0)
  expect tilted.weight(point(55.0, -80.0)) == 0.0
}

test "the scales are the least and the most of short steps in every direction" (seed: u32) {
  var rng = random.new(seed)
  transform = Transform { ..tilted, x_step: point(rng.float() * 4.0 - 2.0, rng.float() - 6.0) }
  at = point(rng.float(), rng.float()) * 100.0
  place = transform.apply(at)
  scaled = List.filled_by(1800, tenths => {
    angle = (F64(tenths) / 10.0).to_radians()
    distance(transform.apply(at + point(angle.cos(), angle.sin()) * 1e-4), place) / 1e-4
  })

  (least, most) = transform.scales(place)
  expect scaled.all(scale => least - 1e-4 < scale < most + 1e-4)
  expect scaled.any(scale => scale < least + 0.01) and scaled.any(scale => scale > most - 1e-4)
}

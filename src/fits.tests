import random
import ./geometry { distance }
import ./photographs { View, corners, direction, marks_drawn, on_portrait, spread_out }

test "a looser fit undoes any view of its kind" (seed: u32) {
  var rng = random.new(seed)
  fit = each(Fit.stretch, Fit.perspective)
  view = View.any(edit rng, fit)
  places = spread_out(edit rng, 1 + rng.below(4))
  found = fit.closest(marks_drawn(places, places.map(at => view.draw(at))))
  for at in corners[..] + [on_portrait(edit rng)] {
    expect distance(found.apply(view.draw(at)), at) < 1e-7
  }
}

// The canvas's own small stretches and tilts, which lead to every fit that's near another.
fn nudges(at: Point, fit: Fit) -> List<Point> {
  (x, y) = (at.x / 800.0, at.y / 800.0)
  stretches = [1.0, x, y][..].flat_map(size => [point(size, 0.0), point(0.0, size)])
  if fit is :stretch { stretches } else { stretches + [point(x, y) * x, point(x, y) * y] }
}

test "a looser fit has the least sum of squared misfits on the canvas" (seed: u32) {
  var rng = random.new(seed)
  fit = each(Fit.stretch, Fit.perspective)
  view = View.any(edit rng, fit)
  places = spread_out(edit rng, 1 + rng.below(4))
  slip = F64(20).pow(rng.float()) / 4.0
  marks = marks_drawn(places, places.map(at => view.draw(at + direction(edit rng) * slip)))
  found = fit.closest(marks)
  expect squared_misfit(found, marks) <= F64(marks.size) * slip * slip
  for way in 0..fit.unknowns {
    slope = marks.sum(mark => {
      aligned = found.apply(mark.drawn)
      nudges(aligned, fit)[way].dot(aligned - mark.on_canvas)
    })

    expect slope.abs() < 1e-5 * slip
  }
}

test "marks that settle nothing still get their least misfit" {
  fit = each(Fit.stretch, Fit.perspective)
  marks = marks_drawn(corners, List.filled(4, point(7.0, 7.0)))
  expect squared_misfit(fit.closest(marks), marks).is_near(4.0 * 500.0 * 500.0, 1e-6)
}

// On so small a grid, marks are often in a line or in the same place.
fn expect_agreement(seed: u32, fit: Fit) {
  var rng = random.new(seed)
  view = View.any(edit rng, fit)
  places = List.filled_by(5 + rng.below(3), _ => {
    point(200.0 * F64(rng.below(4)), 400.0 * F64(rng.below(3)))
  })

  slip = if rng.chance(0.3) { 0.0 } else { 0.499 }
  marks = marks_drawn(places, places.map(at => view.draw(at + direction(edit rng) * slip)))
  expect squared_misfit(fit.closest(marks), marks) <= F64(marks.size) * 0.25
}

test "marks within the tolerance don't disagree, however badly they're spread" (seed: u32) {
  expect_agreement(seed, each(Fit.stretch, Fit.perspective))
}

test "marks within the tolerance don't disagree where their tilt is barely settled" {
  expect_agreement(1872646827, :perspective)
}

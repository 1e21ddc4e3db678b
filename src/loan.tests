import ./geometry { distance }
import ./map_file { Canvas, Crack, Loss, Position }
import ./refusals { LoanError }
import ./sketch { corner_marks, map, portrait }

test "places are in millimeters from the top left, wherever the first map's origin is" {
  var before = map(["c1: 30,290 60,290"])
  before.canvas = Canvas { top_left: (0.0, 300.0), bottom_right: (300.0, 100.0), width_mm: 600.0 }
  loan = Loan(before, before)
  expect loan.canvas_size == point(600.0, 400.0)
  expect loan.before.shape(0).edges[0].from == point(60.0, 20.0)
  expect distance(loan.after.shape(0).edges[0].from, point(60.0, 20.0)) < 1e-9
}

test "the larger tolerance applies, and a poor alignment adds to it" {
  var before = map([]), after = map([])
  (before.tolerance_mm, after.tolerance_mm) = each((2.0, 1.0), (1.0, 2.0), (none, 2.0), (2.0, none))
  after.marks[0].at = (0.4, 0.0)
  loan = Loan(before, after)
  expect loan.stated_tolerance == 2.0 and loan.tolerance.is_near(2.2, 0.001)
}

test "a requested tolerance applies, unless either map states a coarser one" {
  var before = map([]), after = map([])
  before.tolerance_mm = each(none, 1.0, 2.0, 3.0)
  after.tolerance_mm = each(none, 1.0, 2.0, 3.0)
  request = Request { tolerance: 2.0 }
  if before.tolerance_mm == 3.0 or after.tolerance_mm == 3.0 {
    expect Loan(before, after, request) fails :too_fine(_)
  } else {
    loan = Loan(before, after, request)
    expect loan.stated_tolerance == 2.0 and loan.is_tolerance_requested
  }
}

test "too fine a tolerance is refused after a missing canvas, and before marks that won't align" {
  request = Request { tolerance: 0.5 }
  expect Loan(MapFile { ..map([]), canvas: none }, map([]), request) fails :no_canvas
  expect Loan(map([]), MapFile { ..map([]), marks: [] }, request) fails :too_fine(_)
}

test "marks are paired by name, and the others are listed" {
  var after = map([])
  after.marks[1].name = "Z"
  after.marks.reverse()
  loan = Loan(map([]), after)
  expect loan.marks.shared.size == 3 and loan.marks.unshared == ["B", "Z"]
  expect loan.alignment.worst_misfit < 1e-9
}

test "a mark that's left out is ignored, however far off either map has it" {
  var before = map([]), after = map([])
  if each(true, false) { before.marks[1].at = (1e9, 0.0) } else { after.marks[1].at = (1e9, 0.0) }
  loan = Loan(before, after, Request { without: ["B"] })
  expect loan.marks.shared.map(mark => mark.name) == ["A", "C", "D"]
  expect loan.marks.left_out == ["B"] and loan.marks.unshared.is_empty()
}

test "only a shared mark can be left out" {
  var after = map([])
  after.marks[1].name = "Z"
  name: Text = each("B", "Z", "a", "")
  expect Loan(map([]), after, Request { without: ["A", name] }) fails LoanError.not_shared(name)
}

test "maps that can't be placed are refused" {
  expect Loan(MapFile { ..map([]), canvas: none }, map([])) fails :no_canvas
  vague = MapFile { ..map([]), tolerance_mm: none }
  expect Loan(vague, vague) fails :no_tolerance
  expect Loan(map([]), map(["k1: 0,0 1e8,0"])) fails :too_far
  sliver = Canvas { top_left: (0.0, 0.0), bottom_right: (1e-320, 1.0), width_mm: 300.0 }
  expect Loan(MapFile { ..map([]), canvas: sliver }, map([])) fails :too_far
  expect Loan(map([]), MapFile { ..map([]), marks: [] }) fails :unaligned(:too_few_marks(:plain))
}

// The tolerance and the margin, for two maps of a portrait with these marks.
fn allowed_for(first: Str, second: Str) -> Text {
  loan = Loan(portrait([], first), portrait([], second))
  "{loan.tolerance.to_fixed(3)} {loan.margin.to_fixed(3)}"
}

test "the margin is wider for marks that huddle, or that misfit by more than the tolerance" {
  expect allowed_for(corner_marks, corner_marks) == "0.500 1.207"
  expect allowed_for("{corner_marks} 300,400", "{corner_marks} 301,400") == "1.394 1.700"
  central = "250,350 350,350 350,450 250,450"
  expect allowed_for(central, central) == "0.500 4.071"
  cornered = "0,0 60,0 60,80 0,80"
  expect allowed_for(cornered, cornered) == "0.500 10.013"
}

// The first map's marks are 2 mm from their center. The second's, once aligned, are 1.961 mm as a
// root mean square, and the worst is 0.462 mm off.
test "the margin goes by the spread of the second map's marks" {
  expect allowed_for("298,400 302,400 300,398 300,402", "-3,0 3,0 0,-2 0,2") == "115.885 127.976"
}

fn loosely(fit: Fit, first: Str, second: Str) -> Loan {
  Loan(portrait([], first), portrait([], second), Request { fit })
}

test "marks that disagree are refused for that, even if they can't settle a looser fit either" {
  fit = each(Fit.stretch, Fit.perspective)
  in_line = "0,0 100,100 200,200 400,400 600,600"
  expect loosely(fit, in_line, in_line) fails :unaligned(:poorly_spread)
  expect loosely(fit, in_line, "0,0 100,100 230,230 400,400 600,600") fails :unaligned(
    :marks_disagree(_)
  )
  huddled = "0,0 20,0 20,20 0,20 9,3 2,11"
  expect loosely(fit, huddled, huddled) fails :unaligned(:poorly_spread)
  expect loosely(fit, huddled, "0,0 20,0 20,20 0,20 9,3 9,11") fails :unaligned(:marks_disagree(_))
}

test "a looser fit doesn't flatten the second map onto marks that are in a line on the first" {
  fit = each(Fit.stretch, Fit.perspective)
  expect loosely(
    fit,
    "0,9 100,9 200,9 400,9 600,9",
    "0,0 100,700 200,50 400,300 600,0",
  ) fails :unaligned(:poorly_spread)
}

// With marks at the corners of the canvas, shrunk k times about its center, the largest gain is
// √(1 + 4.5 (k + 1/3)²).
test "a looser fit's margin may be up to 20 times the stated tolerance" {
  gain = each(18.999, 19.0, 19.001)
  shrink = ((gain * gain - 1.0) / 4.5).sqrt() - 1.0 / 3.0
  var before = portrait([])
  for edit mark in before.marks {
    mark.at = (300.0 + (mark.at.0 - 300.0) / shrink, 400.0 + (mark.at.1 - 400.0) / shrink)
  }

  if gain > 19.0 {
    expect Loan(before, before, Request { fit: :stretch }) fails :unaligned(:poorly_spread)
  } else {
    expect Loan(before, before, Request { fit: :stretch }).margin.is_near(0.5 + 0.5 * gain, 1e-5)
  }
}

// The second map draws (x, y) at (x, y) / (1 + y / 800), so its horizon is at y = 800.
test "no damage or area of the second map may reach the horizon" {
  before = portrait([], "0,0 600,0 600,800 0,800 300,0 600,200 300,800 0,200")
  var after = portrait([], "0,0 600,0 300,400 0,400 300,0 480,160 150,400 0,160")
  y = each(790.0, 800.0, 5000.0)
  drawn: List<Position> = [(0.0, 0.0), (100.0, 0.0), (50.0, y)]
  match each(0..4) {
    0 => after.cracks = [Crack { id: "k1", points: drawn }]
    1 => after.losses = [Loss { id: "m1", outline: drawn }]
    2 => after.examined = [drawn]
    else => after.not_examined = [drawn]
  }

  if y < 800.0 {
    expect Loan(before, after, Request { fit: :perspective }) succeeds
  } else {
    expect Loan(before, after, Request { fit: :perspective }) fails :past_horizon
  }
}

import ./geometry { distance }
import ./sketch { map, portrait }

test "places are in millimeters from the top left, wherever the first map's origin is" {
  var before = map(["c1: 30,290 60,290"])
  before.canvas = Canvas { top_left: (0.0, 300.0), bottom_right: (300.0, 100.0), width_mm: 600.0 }
  loan = Loan(before, before)
  expect loan.canvas_size == point(600.0, 400.0)
  expect loan.before.shape(0).edges[0].from == point(60.0, 20.0)
  expect distance(loan.after.shape(0).edges[0].from, point(60.0, 20.0)) < 1e-9
}

test "the larger tolerance applies, and a poor alignment adds to it" {
  var before = map([]), after = map([])
  (before.tolerance_mm, after.tolerance_mm) = each((2.0, 1.0), (1.0, 2.0), (none, 2.0), (2.0, none))
  after.marks[0].at = (0.4, 0.0)
  loan = Loan(before, after)
  expect loan.stated_tolerance == 2.0 and loan.tolerance.is_near(2.2, 0.001)
}

test "marks are paired by name, and the others are listed" {
  var after = map([])
  after.marks[1].name = "Z"
  after.marks.reverse()
  loan = Loan(map([]), after)
  expect loan.marks.size == 3 and loan.unshared_marks == ["B", "Z"]
  expect loan.alignment.worst_misfit < 1e-9
}

test "a mark that's left out is ignored, however far off either map has it" {
  var before = map([]), after = map([])
  if each(true, false) { before.marks[1].at = (1e9, 0.0) } else { after.marks[1].at = (1e9, 0.0) }
  loan = Loan(before, after, Request { without: ["B"] })
  expect loan.marks.map(mark => mark.name) == ["A", "C", "D"]
  expect loan.left_out_marks == ["B"] and loan.unshared_marks.is_empty()
}

test "only a shared mark can be left out" {
  var after = map([])
  after.marks[1].name = "Z"
  name: Text = each("B", "Z", "a", "")
  expect Loan(map([]), after, Request { without: ["A", name] }) fails LoanError.not_shared(name)
}

test "maps that can't be placed are refused" {
  expect Loan(MapFile { ..map([]), canvas: none }, map([])) fails :no_canvas
  vague = MapFile { ..map([]), tolerance_mm: none }
  expect Loan(vague, vague) fails :no_tolerance
  expect Loan(map([]), map(["k1: 0,0 1e8,0"])) fails :too_far
  sliver = Canvas { top_left: (0.0, 0.0), bottom_right: (1e-320, 1.0), width_mm: 300.0 }
  expect Loan(MapFile { ..map([]), canvas: sliver }, map([])) fails :too_far
  expect Loan(map([]), MapFile { ..map([]), marks: [] }) fails :unaligned(:too_few_marks)
}

// The tolerance and the margin, for two maps of a portrait with these marks.
fn allowed_for(first: Str, second: Str) -> Text {
  loan = Loan(portrait([], first), portrait([], second))
  "{loan.tolerance.to_fixed(3)} {loan.margin.to_fixed(3)}"
}

test "the margin is wider for marks that huddle, or that misfit by more than the tolerance" {
  corners = "0,0 600,0 600,800 0,800"
  expect allowed_for(corners, corners) == "0.500 1.207"
  expect allowed_for("{corners} 300,400", "{corners} 301,400") == "1.394 1.700"
  central = "250,350 350,350 350,450 250,450"
  expect allowed_for(central, central) == "0.500 4.071"
  cornered = "0,0 60,0 60,80 0,80"
  expect allowed_for(cornered, cornered) == "0.500 10.013"
}

// The first map's marks are 2 mm from their center. The second's, once aligned, are 1.961 mm as a
// root mean square, and the worst is 0.462 mm off.
test "the margin goes by the spread of the second map's marks" {
  expect allowed_for("298,400 302,400 300,398 300,402", "-3,0 3,0 0,-2 0,2") == "115.885 127.976"
}

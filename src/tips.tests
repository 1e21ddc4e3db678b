import ./sketch { loan_of }

// The tolerance is 1 mm, and two margins are 4.83 mm.
fn gaps_in(features: [Str]) -> Text {
  tips = find(loan_of(features, []))
  tips
    .flat_map(tip => tip.feet.map(foot => "{tip.at.x},{tip.at.y} to {foot.x},{foot.y}"))
    .join("; ")
}

const line = "c1: 0,10 40,10"

test "a tip stops short of a line by more than the tolerance, and at most two margins" {
  y = each(11.01, 14.8)
  expect gaps_in([line, "c2: 20,{y} 20,30"]) == "20,{y} to 20,10"
  expect gaps_in([line, "c2: 20,{each(9.5, 10.0, 11.0, 14.9)} 20,30"]) == ""
}

test "a tip may stop short of its own chain, but not of the part that leads up to it" {
  expect gaps_in(["c1: 0,10 40,10 40,30 20,30 20,15 20,14 20,13 20,12"]) == "20,12 to 20,10"
}

test "a cut or a corner is no tip, but a chain may turn back at one" {
  expect gaps_in([line, "c2: 10,30 20,12", "c3: 20,12 30,30"]) == ""
  expect gaps_in([line, "c2: 10,30 20,12 30,30"]) == ""
  expect gaps_in([line, "c2: 0,30 20,30 20,12 20,30 40,30"]) == "20,12 to 20,10"
}

test "a loss has no tips, and is no line" {
  expect gaps_in([line, "l1: 20,12 21,30 19,30", "l2: 42,0 50,0 50,20 42,20"]) == ""
}

import ./sketch { corner_marks, eight_marks, portrait }

// Each case's marks have to disagree, since there's no advice otherwise.
fn advice_for(
  first: Str,
  second: Str,
  request: Request = Request {},
  crack: Str = "0,0 9,9",
) -> Text {
  var before = portrait([], first), after = portrait(["k1: {crack}"], second)
  if request.tolerance is some(asked) and asked < 0.5 {
    (before.tolerance_mm, after.tolerance_mm) = (none, none)
  }

  expect Loan(before, after, request) fails :unaligned(:marks_disagree(_))
  option_to_try(before, after, request) else "none"
}

const taller = "0,0 600,0 600,808 0,808 300,0 600,404 300,808 0,404"
const tilted = "0,0 600,0 300,400 0,400 300,0 400,266.667 150,400 0,266.667"

test "the simplest looser fit that would be accepted is advised" {
  expect advice_for(eight_marks, taller) == "--fit stretch"
  expect advice_for(eight_marks, tilted) == "--fit perspective"
  expect advice_for(eight_marks, tilted, Request { fit: :stretch }) == "--fit perspective"
}

test "a looser fit comes before leaving out a mark" {
  slipped = "0,0 600,0 601.8,800 0,800"
  expect is_accepted(portrait([], corner_marks), portrait([], slipped), Request { without: ["M3"] })
  expect advice_for(corner_marks, slipped) == "--fit stretch"
}

test "a fit that would be refused for anything else isn't advised" {
  expect advice_for("0,0 600,0 0,800", "0,0 600,0 0,808") == "none"
  expect advice_for("0,0 20,0 20,20 0,20", "0,0 20,0 20,25 0,25") == "none"
  expect advice_for(eight_marks, tilted, crack: "0,0 0,900") == "none"
  expect advice_for(eight_marks, taller, crack: "0,0 0,1e8") == "none"
}

test "a mistyped mark is found under any fit, on either map" {
  request = Request { fit: each(Fit.all) }
  mistyped = eight_marks.replace("600,400", each("630,400", "400,600", "6000,400", "-600,400"))
  expect advice_for(eight_marks, mistyped, request) == "--without M6"
  expect advice_for(mistyped, eight_marks, request) == "--without M6"
}

test "no mark is advised unless it's the only one that would do" {
  expect advice_for(
    eight_marks,
    eight_marks.replace("600,400", "630,400").replace("300,0", "330,0"),
  ) == "none"

  // The second map has the last mark mirrored in the line of the first two, so either side fits.
  expect advice_for("0,400 600,400 300,0 200,700", "0,400 600,400 300,0 200,100") == "none"
}

test "advice keeps the marks that are already left out" {
  request = Request { without: ["M5"] }
  expect advice_for(eight_marks, taller.replace("300,0", "330,0"), request) == "--fit stretch"
  twice = eight_marks.replace("600,400", "630,400").replace("300,0", "330,0")
  expect advice_for(eight_marks, twice, request) == "--without M6"
}

test "a looser fit is advised by the requested tolerance" {
  shaky = taller.replace("300,0", "303,0").replace(" 0,404", " 0,401")
  expect advice_for(eight_marks, shaky) == "none"
  expect advice_for(eight_marks, shaky, Request { tolerance: 1.5 }) == "--fit stretch"

  barely_tilted = "0,0 600,0 599,800 1,800 300,0 599.5,400 300,800 0.5,400"
  expect advice_for(eight_marks, barely_tilted, Request { tolerance: 0.35 }) == "--fit perspective"
}

test "a mark to leave out is advised by the requested tolerance" {
  twice = eight_marks.replace("600,400", "630,400").replace("300,0", "303,0")
  expect advice_for(eight_marks, twice) == "none"
  expect advice_for(eight_marks, twice, Request { tolerance: 1.5 }) == "--without M6"

  slightly = twice.replace("303,0", "301,0")
  expect advice_for(eight_marks, slightly) == "--without M6"
  expect advice_for(eight_marks, slightly, Request { tolerance: 0.1 }) == "none"
}

test "a perspective isn't advised if it would really use too wide a margin" {
  expect advice_for(eight_marks, tilted, Request { tolerance: 20.0 }) == "--fit perspective"
  expect advice_for(eight_marks, tilted, Request { tolerance: 30.0 }) == "none"
}

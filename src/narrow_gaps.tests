import ./comparison
import ./microscope
import ./sketch { corner_marks, portrait }

// Each finding's verdict, and then the narrow gaps that are listed for the microscope.
fn outcome(before: [Str], after: [Str], marks: Str = corner_marks) -> Text {
  loan = Loan(portrait(before, marks), portrait(after, marks))
  compared = comparison.compare(loan)
  gaps = microscope.spots(loan, compared).filter(spot => spot.reason is :narrow_gap)
  verdicts = compared.findings.map(finding => Text(finding.verdict.label))
  (verdicts + gaps.map(gap => "gap at {gap.at.x.to_fixed(1)} in {gap.findings}")).join(", ")
}

const apart: List<Str> = ["c1: 100,100 140,100", "c2: 140.8,100 180,100"]
const both_joined = "possibly joined, possibly joined, gap at 139.2 in [0, 1]"

test "a closed gap is listed, however the second map cuts its chains" {
  expect outcome(apart, ["k1: 100,100 180,100"]) == "possibly joined, gap at 139.2 in [0]"
  expect outcome(apart, apart + ["k3: 140,100 140.8,100"]) == both_joined
  expect outcome(apart, ["k1: 100,100 140.4,100", "k2: 140.4,100 180,100"]) == both_joined
  expect outcome(apart, ["k1: 100,100 120,100", "k2: 120,100 180,100"])
    == "possibly joined, gap at 139.2 in [0]"
}

test "a bridge may be drawn a little short, or overshoot" {
  bridge = each("k3: 140.2,100 140.6,100", "k3: 139.7,100.1 141,100.2")
  expect outcome(apart, apart + [bridge]) == both_joined
}

test "a gap that's narrower but still drawn hasn't closed" {
  expect outcome(apart, ["k1: 100,100 140.27,100", "k2: 140.53,100 180,100"])
    == "unchanged, unchanged"
  expect outcome(apart, ["k1: 100,100 140.28,100", "k2: 140.52,100 180,100"]) == both_joined
}

test "a break elsewhere doesn't hide a closed gap" {
  expect outcome(apart, ["k1: 100,100 120,100", "k2: 120.6,100 180,100"])
    == "possibly joined, gap at 139.2 in [0]"
}

test "a crack that now reaches the side of another has possibly joined it" {
  before: List<Str> = ["c1: 100,100 140,100", "c2: 140.8,80 140.8,120"]
  expect outcome(before, ["k1: 100,100 140.8,100", before[1]]) == both_joined
}

test "a long gap is listed where it has closed" {
  side_by_side: List<Str> = ["c1: 100,100 200,100", "c2: 100,102 200,102"]
  expect outcome(side_by_side, side_by_side + ["k3: 110,100 110,102"])
    == "possibly joined, possibly joined, gap at 110.0 in [0, 1]"
}

test "a gap in a network of cracks is listed, though its sides were connected elsewhere" {
  frame: List<Str> = ["c3: 110,90 110,130", "c4: 170,90 170,130", "c5: 100,120 180,120"]
  expect outcome(apart + frame, apart + frame + ["k6: 140,100 140.8,100"])
    == "possibly joined, possibly joined, unchanged, unchanged, unchanged, gap at 139.2 in [0, 1]"
}

test "a gap is still open if a new crack crosses both cracks elsewhere" {
  expect outcome(apart, apart + ["k3: 120,90 140,140 160,90"]) == "unchanged, unchanged, new join"
}

test "only the gap that has closed is listed" {
  third = "c3: 180.8,100 220,100"
  expect outcome(apart + [third], ["k1: 100,100 180,100", third])
    == "possibly joined, unchanged, gap at 139.2 in [0]"
}

test "a crack that's missing on one side of a gap hasn't joined" {
  expect outcome(apart, [apart[1]]) == "not found, unchanged"
}

test "losses that now meet have possibly joined, as one outline or as two" {
  before: List<Str> = ["l1: 10,10 20,10 20,20 10,20", "l2: 20.8,10 30,10 30,20 20.8,20"]
  expect outcome(before, ["m1: 10,10 30,10 30,20 10,20"]) == "possibly joined, gap at 20.0 in [0]"
  expect outcome(before, ["m1: 10,10 20.8,10 20.8,20 10,20", before[1]])
    == "possibly joined, possibly joined, gap at 20.0 in [0, 1]"
}

const huddled = "250,350 350,350 350,450 250,450"

test "a crack alongside doesn't hide a closed gap, where the margin is wide" {
  beside = "c3: 100,103 140,103"
  expect outcome(apart + [beside], ["k1: 100,100 180,100", beside], huddled)
    .starts_with("possibly joined, gap at")
}

test "a short crack that could be taken for either side doesn't hide a closed gap" {
  before: List<Str> = ["c1: 100,100 102,100", "c2: 102.8,100 104.8,100", "c3: 101,103 103,103"]
  expect outcome(before, ["k1: 100,100 104.8,100", before[2]], huddled)
    .starts_with("possibly joined, unchanged, gap at")
}

test "a loss beside a gap doesn't hide it, and a crack that reaches a loss hasn't joined it" {
  loss = "l1: 140,100.9 141,100.9 141,103 140,103"
  expect outcome(apart + [loss], ["k1: 100,100 180,100", loss])
    == "possibly joined, unchanged, gap at 139.2 in [0]"
  expect outcome([apart[0], loss], ["k1: 100,100 140,100 140,100.9", loss]) == "doubtful, unchanged"
}

test "a network that's only cut into other chains is unchanged" {
  before: List<Str> = [
    "c1: 110,90 110,100 112,100",
    "c2: 112,110 112,100 122,100",
    "c3: 100,100 110,100",
  ]
  after: List<Str> = ["k1: 100,100 122,100", "k2: 110,90 110,100", "k3: 112,100 112,110"]
  expect outcome(before, after) == "unchanged, unchanged"
}

const open_by_1_mm: List<Str> = ["c1: 100,100 120,100", "c2: 121,100 140,100"]

test "a closed gap is listed where the second map runs its chains through junctions" {
  before = open_by_1_mm + ["c3: 100,80 100,130 140,130 140,80"]
  after: List<Str> = ["k1: 100,80 100,100 140,100 140,80", "k2: 100,100 100,130 140,130 140,100"]
  expect outcome(before, after) == "possibly joined, gap at 119.3 in [0]"
}

test "a closed gap is listed where the second map draws a hairline beside it" {
  expect outcome(open_by_1_mm, ["k1: 100,100 140,100", "k2: 119,100.4 120,100.4"])
    == "possibly joined, gap at 119.3 in [0]"
}

test "a closed gap is listed where its two sides touch elsewhere" {
  line = "c1: 100,100 160,100"
  before: List<Str> = [line, "c2: 110,100 110,130 150,130 150,101"]
  expect outcome(before, [line, "k2: 110,100 110,130 150,130 150,100"])
    == "possibly joined, possibly joined, gap at 150.0 in [0, 1]"
}

test "a closed gap is listed where its two sides are one chain" {
  ring = "110,100 110,110 130,110 130,100"
  expect outcome(["c1: 120,100 {ring} 121,100"], ["k1: 120,100 {ring} 120,100"])
    == "possibly joined, gap at 119.3 in [0]"
}

// This crack runs around to touch the line, so only its tip can tell.
fn around_to(tip: Str) -> List<Text> {
  ["c1: 100,100 160,100", "c2: 110,100 110,130 130,130 {tip}"]
}

fn outcome_at(tip: Str, grown: Str) -> Text {
  (before, after) = (around_to(tip), around_to("{tip} {grown}"))
  outcome(before.map(crack => crack[..]), after.map(crack => crack[..]))
}

test "a tip may carry on at a slant, or stop just near enough to meet the line" {
  expect outcome_at("130,103 140,101", "145,100").starts_with("possibly joined, possibly joined,")
  expect outcome_at("130,101", "130,100.24")
    == "possibly joined, possibly joined, gap at 130.0 in [0, 1]"
  expect outcome_at("130,101", "130,100.26") == "unchanged, unchanged"
}

test "a gap is listed up to two margins wide, and a wider one shows growth" {
  expect outcome_at("130,102.41", "130,100")
    == "possibly joined, possibly joined, gap at 130.0 in [0, 1]"
  expect outcome_at("130,102.42", "130,100") == "unchanged, grown"
}

test "only the line that a tip has reached has possibly joined it" {
  lines: List<Str> = ["c1: 100,100 160,100", "c2: 131,100 134,109"]
  crack = "c3: 110,100 110,130 130,130 130,102"
  expect outcome(lines + [crack], lines + ["{crack} 130,100"])
    == "possibly joined, unchanged, possibly joined, gap at 130.0 in [0, 2]"
}

test "two tips that close side by side are each listed" {
  comb = "c1: 110,100 110,104 130,104 130,101 130,104 132,104 132,101"
  line = "c2: 100,100 160,100"
  expect outcome([comb, line], [comb.replace(",101", ",100"), line])
    == "possibly joined, possibly joined, gap at 130.0 in [0, 1], gap at 132.0 in [0, 1]"
}

test "a twig that leans over its own crack has no gap to close, however shakily it's drawn" {
  x = each(132, 134, 136)
  twig = "c2: 130,100 {x},102"
  shaky = "k2: 130,100.3 {x},101.6"
  expect outcome(["c1: 100,100 160,100", twig], ["k1: 100,100.3 160,100.3", shaky])
    == "unchanged, unchanged"
}

// k2 draws c2's tip, but is mostly c3. So of the two chains beside the gap, only k1 is paired with
// either of its sides.
test "a gap that's still open isn't listed, wherever the chain on one side of it runs on to" {
  before: List<Str> = [
    "c1: 100,100 120,100",
    "c2: 121,100 150,100 150,80 100,80 100,97",
    "c3: 124,100 124,130",
    "c4: 90,97 100,97 100,100 90,100",
  ]
  after: List<Str> = [
    "k1: 120,100.2 100,100.2 100,80 150,80 150,100.2 124.4,100.2",
    "k2: 121,100.2 124,100.2 124,130",
    "k3: 90,97 100,97",
    "k4: 100,100.2 90,100.2",
  ]
  expect outcome(before, after) == "unchanged, unchanged, unchanged"
}

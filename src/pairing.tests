import ./sketch { loan_of, portrait }

fn paired(before: [Str], after: [Str]) -> Text { pairs(loan_of(before, after)) }

fn pairs(loan: Loan) -> Text {
  found = groups(loan.before.ids.size, loan.after.ids.size, links(loan, Traces(loan)))
  found
    .map(group => {
      earlier = group.before.map(feature => loan.before.ids[feature])
      later = group.after.map(feature => loan.after.ids[feature])
      (earlier + later).join("+")
    })
    .join(" ")
}

test "features are paired by where they are, and not by their ids or their direction" {
  expect paired(["a: 10,10 50,10", "b: 10,30 50,30"], ["a: 50,30.5 10,29.5", "b: 10,10 90,10"])
    == "a+b b+a"
}

test "cracks that cross or branch aren't the same crack" {
  other = each("k2: 30,0 30,20", "k2: 30,10 30,13", "k2: 30,6.4 30,13.6", "k2: 20,4 40,16")
  expect paired(["c1: 10,10 50,10"], ["k1: 10,10 50,10", other]) == "c1+k1 k2"
}

test "a crack may be drawn in other pieces" {
  expect paired(["c1: 10,10 30,10", "c2: 40,10 60,10"], ["k1: 10,10 60,10"]) == "c1+c2+k1"
  expect paired(["c1: 10,10 60,10"], ["k1: 10,10 58,10", "k2: 58,10 60,10"]) == "c1+k1+k2"
  expect paired(["c1: 0,9 99,9", "c2: 99,9 200,9"], ["k1: 0,9 136,9", "k2: 136,9 200,9"])
    == "c1+c2+k1+k2"
}

test "a short crack is paired with its redrawing, and not with one that passes over it" {
  expect paired(["c1: 30,9.2 30,10.8"], ["k1: 10,10 50,10", "k2: 30.3,9 30.3,11"]) == "c1+k2 k1"
}

test "short cracks side by side are paired by place, though each is now the other's length" {
  before = portrait(["c1: 100,100 102,100", "c2: 100,101 102.2,101"])
  after = portrait(["k1: 100,100 102.2,100", "k2: 100,101 102,101"])
  expect pairs(Loan(before, after)) == "c1+k1 c2+k2"
}

test "a short crack is paired with what it has grown into, and not with a neighbor" {
  beside = ["c1: 10,10 16,10", "c2: 10,12 16,12"]
  expect paired(beside, ["k1: 10,10 40,10", "k2: 10,12 16,12"]) == "c1+k1 c2+k2"
}

test "a twig is paired with what it has grown into, though the crack it leaves is nearer its size" {
  branched = ["c1: 10,10 30,10", "c2: 20,10 20,12"]
  expect paired(branched, ["k1: 10,10 30,10", "k2: 20,10 20,40"]) == "c1+k1 c2+k2"
}

test "short cracks that cross are told apart, though they have the same length and bounds" {
  before = ["c1: 10,10 12,12", "c2: 10,12 12,10"]
  expect paired(before, ["k1: 10,12 12,10", "k2: 10,10 12,12"]) == "c1+k2 c2+k1"
}

test "cracks that the tolerance can't tell apart are paired together" {
  before = ["c1: 10,10 12,10", "c2: 10,10.5 12,10.5"]
  expect paired(before, ["k1: 10,10.5 12,10.5", "k2: 10,10 12,10"]) == "c1+c2+k1+k2"
}

test "a piece that's equally near two cracks goes with the first, whatever the rounding" {
  before: List<Str> = ["c1: 10,10 12,10", "c2: 10,13 12,13"]
  between = each("k3: 10,11.5 12,11.5", "k3: 10,11.50000001 12,11.50000001")
  expect paired(before, ["k1: 10,10 12,10", "k2: 10,13 12,13", between]) == "c1+k1+k3 c2+k2"
}

test "half of the shorter crack is enough to pair it, and so are 10 margins" {
  expect paired(["c1: 10,10 50,10"], ["k1: 37,10 67,10"]) == "c1+k1"
  expect paired(["c1: 10,10 50,10"], ["k1: 38,10 68,10"]) == "c1 k1"
  expect paired(["c1: 0,10 100,10"], ["k1: 78,10 200,10"]) == "c1+k1"
  expect paired(["c1: 0,10 100,10"], ["k1: 79,10 200,10"]) == "c1 k1"
}

test "a quarter of the smaller loss is enough to pair it" {
  square = "l1: 10,10 30,10 30,30 10,30"
  expect paired([square], ["m1: 27,10 60,10 60,30 27,30"]) == "l1+m1"
  expect paired([square], ["m1: 28,10 60,10 60,30 28,30"]) == "l1 m1"
}

test "losses are paired if they overlap, and never with cracks" {
  square = "l1: 10,10 20,10 20,20 10,20"
  expect paired([square], ["m1: 16,10 26,10 26,20 16,20"]) == "l1+m1"
  expect paired([square], ["m1: 20,10 30,10 30,20 20,20"]) == "l1 m1"
  expect paired([square], ["k1: 10,10 20,10 20,20 10,20 10,10"]) == "l1 k1"
}

test "features with no size are paired too" {
  expect paired(["c1: 5,5 5,5", "l1: 9,9 9,9 9,9"], ["k1: 5,5 5,5", "m1: 9,9 9,9 9,9"])
    == "c1+k1 l1+m1"
  expect paired([], []) == ""
}

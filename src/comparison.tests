import ./outcomes { verdicts_of, verdicts_on_square }
import ./sketch { half_examined, map, marks_too_far_left, portrait, positions }

test "a crack is unchanged, grown, new or not found" {
  before = ["c1: 10,10 50,10"]
  expect verdicts_on_square(before, ["k1: 10.5,10.5 30,9.2 50.9,10"]) == "unchanged"
  expect verdicts_on_square(before, ["k1: 10,10 53,10"]) == "grown"
  expect verdicts_on_square(before, ["k1: 10,10 50,10", "k2: 30,0 30,20"]) == "unchanged, new"
  expect verdicts_on_square(before, ["k1: 10,10 30,10"]) == "partly found"
  expect verdicts_on_square(before, []) == "not found"
}

test "a loss is unchanged, grown, partly found, new or not found" {
  before = ["l1: 10,10 20,10 20,20 10,20"]
  expect verdicts_on_square(before, ["m1: 9.3,9.3 20.7,9.3 20.7,20.7 9.3,20.7"]) == "unchanged"
  expect verdicts_on_square(before, ["m1: 10,10 20,10 22,22 10,20"]) == "grown"
  expect verdicts_on_square(before, ["m1: 10,10 15,10 15,20 10,20"]) == "partly found"
  expect verdicts_on_square(before, ["m1: 50,50 60,50 60,60"]) == "not found, new"
}

test "a crack can go with the paint around it" {
  expect verdicts_on_square(["c1: 12,15 18,15"], ["m1: 10,10 20,10 20,20 10,20"])
    == "inside a loss, new"
}

test "damage where the first survey didn't look is never new" {
  expect verdicts_of(half_examined([], ["k1: 200,10 220,10", "m1: 200,50 220,50 220,70"]))
    == "unknown, unknown"
  expect verdicts_of(half_examined([], ["k1: 149.2,10 149.2,50"])) == "unknown"
  expect verdicts_of(half_examined([], ["k1: 147.6,10 147.6,50", "k2: 147.5,60 147.5,90"]))
    == "unknown, new"
  expect verdicts_of(half_examined([], ["k1: 140,10 160,10"])) == "partly unknown"
  expect verdicts_of(half_examined(["c1: 100,10 150,10"], ["k1: 100,10 190,10"])) == "unknown"
  expect verdicts_of(half_examined(["c1: 100,10 120,10"], ["k1: 100,10 190,10"])) == "grown"
}

test "a crack that comes out of an unexamined area across an old one isn't new" {
  old_crack = "c1: 150,5 150,45"
  var before = map([old_crack])
  before.not_examined = [positions("150,0 200,0 200,50 150,50")]
  expect verdicts_of(Loan(before, map([old_crack, "k2: 152,25 130,25"])))
    == "unchanged, partly unknown"
}

test "a crack where the second survey didn't look isn't inside a loss that's beside it" {
  loss = "l1: 140,0 150,0 150,50 140,50"
  var after = map([loss])
  after.not_examined = [positions("150,0 300,0 300,300 150,300")]
  expect verdicts_of(Loan(map(["c1: 152,10 152,40", loss]), after)) == "not rechecked, unchanged"
}

test "damage up to the margin over the canvas's edge counts as examined" {
  expect verdicts_on_square([], ["k1: 20,10 -2.4,10", "k2: 20,50 -2.5,50"]) == "new, partly unknown"
}

test "damage near the canvas's edge is new, though the examined outline runs a little wide" {
  var before = map([])
  before.examined = [positions("-0.3,-0.3 300.3,-0.3 300.3,300.3 -0.3,300.3")]
  expect verdicts_of(Loan(before, map(["k1: 1,100 1,160", "k2: 0,200 20,200"]))) == "new, new"
}

test "damage where the second survey didn't look isn't missed, or called unchanged" {
  var after = map(["k1: 100,10 150,10"])
  after.not_examined = [positions("150,0 300,0 300,300 150,300")]
  expect verdicts_of(Loan(map(["c1: 100,10 190,10", "c2: 200,50 220,50"]), after))
    == "not rechecked, not rechecked"
}

const in_line: List<Str> = ["c1: 10,10 30,10", "c2: 40,10 60,10"]

test "cracks that have joined are seen, however the second map draws them" {
  expect verdicts_on_square(in_line, ["k1: 10,10 60,10"]) == "joined"
  expect verdicts_on_square(in_line, ["k1: 10,10 35,10", "k2: 35,10 60,10"]) == "joined, joined"
  expect verdicts_on_square(in_line, ["k1: 10,10 40,10", "k2: 40,10 60,10"]) == "joined, unchanged"
  expect verdicts_on_square(in_line, in_line + ["k3: 30,10 40,10"]) == "joined"
  expect verdicts_on_square(in_line, in_line + ["k3: 29,10 41,10"])
    == "unchanged, unchanged, new join"
}

test "cracks that stop short of each other, or already touched, haven't joined" {
  expect verdicts_on_square(in_line, ["k1: 10,10 34,10", "k2: 36,10 60,10"]) == "grown, grown"
  expect verdicts_on_square(in_line, ["k1: 10,10 37.5,10", in_line[1]]) == "grown, unchanged"
  expect verdicts_on_square(in_line, ["k1: 10,10 37.7,10", in_line[1]]) == "joined, unchanged"
  touching = ["c1: 10,10 30,10", "c2: 30.5,10 60,10"]
  expect verdicts_on_square(touching, ["k1: 10,10 60,10"]) == "unchanged"
  expect verdicts_on_square(touching, ["k1: 10,10 70,10"]) == "grown"
}

test "a crack doesn't join itself, however the first map cuts it up" {
  bridge = "k1: 10,10 30,10"
  bent: List<Str> = ["c1: 10,10 10,50 30,50 30,10"]
  expect verdicts_on_square(bent, bent + [bridge]) == "grown"
  expect verdicts_on_square(
    ["c1: 10,10 10,50", "c2: 30,50 10,50", "c3: 30,50 30,10"],
    bent + [bridge],
  ) == "grown"
}

test "a cut-up crack doesn't join itself, even if a loss has a corner at each cut" {
  losses: List<Str> = ["l1: 10,50 5,55 10,55", "l2: 30,50 35,55 30,55"]
  cut_up: List<Str> = ["c1: 10,10 10,50", "c2: 30,50 10,50", "c3: 30,50 30,10"]
  expect verdicts_on_square(cut_up + losses, cut_up + losses + ["k4: 10,10 30,10"])
    == "grown, unchanged, unchanged, unchanged"
}

test "branches of one crack can join, whether or not it's cut where they leave it" {
  branches: List<Str> = ["c1: 10,10 10,50", "c2: 30,10 30,50"]
  stem: List<Str> =
    each(["c3: 0,50 40,50"], ["c3: 0,50 10,50", "c4: 10,50 30,50", "c5: 30,50 40,50"])
  expect verdicts_on_square(branches + stem, branches + ["k3: 0,50 40,50", "k4: 10,10 30,10"])
    == "joined, unchanged"
  expect verdicts_on_square(branches + stem, branches + ["k3: 0,50 40,50", "k4: 10,15 30,15"])
    == "unchanged, unchanged, unchanged, new join"
}

test "cracks haven't joined if the gap between them wasn't examined" {
  var before = map(in_line)
  before.not_examined = [positions("30,0 40,0 40,20 30,20")]
  expect verdicts_of(Loan(before, map(["k1: 10,10 60,10"]))) == "unknown"
  expect verdicts_of(Loan(before, map(["k1: 10,10 70,10"]))) == "grown"
}

test "losses join each other, but a crack doesn't join a loss" {
  squares = ["l1: 10,10 20,10 20,20 10,20", "l2: 25,10 35,10 35,20 25,20"]
  expect verdicts_on_square(squares, ["m1: 10,10 35,10 35,20 10,20"]) == "joined"
  expect verdicts_on_square(squares, [squares[0], squares[1], "k1: 20,15 25,15"])
    == "unchanged, unchanged, new"
}

test "an island's fall joins the losses around it, even one that only its top row reaches" {
  cup = "l1: 10,12 20,12 20,30 30,30 30,12 40,12 40,40 10,40"
  lid = "l2: 10,0 40,0 40,10 10,10"
  expect verdicts_on_square([cup, lid], ["m1: 10,0 40,0 40,40 10,40"]) == "joined"
}

test "a feature that's smaller than the tolerance isn't new" {
  expect verdicts_on_square(
    [],
    ["k1: 10,10 10.9,10", "m1: 20.45,20 20.9,20.45 20.45,20.9 20,20.45"],
  ) == "below tolerance, below tolerance"
  expect verdicts_on_square([], ["k1: 10,10 10.8,10.8"]) == "new"
  expect verdicts_of(half_examined([], ["k1: 200,10 200.5,10"])) == "unknown"
}

test "a crack is new, though it's drawn in pieces smaller than the tolerance" {
  pieces: List<Str> = ["k1: 10,10 10.8,10", "k2: 10.8,10 11.6,10", "k3: 11.6,10 12.4,10"]
  expect verdicts_on_square([], pieces) == "new, new, new"
  expect verdicts_on_square(["c1: 10,10 50,10"], ["k1: 10,10 52,10", "k2: 52,10 52.9,10"])
    == "grown"
}

test "a misfit in the marks widens what counts as a speck, and as touching" {
  before = portrait(["c1: 10,10 30,10", "c2: 31,10 60,10"], "0,0 600,0 600,800 0,800 300,400")
  after = portrait(["k1: 10,10 60,10", "k2: 90,90 91,90"], "0,0 600,0 600,800 0,800 301,400")
  expect verdicts_of(Loan(before, after)) == "unchanged, below tolerance"
}

test "the same shape a little way off is displaced, and not new or grown" {
  before = ["c1: 10,10 30,10 30,30"]
  expect verdicts_on_square(before, ["k1: 12,8 32,8 32,28"]) == "displaced"
  expect verdicts_on_square(before, ["k1: 10,15 30,15 30,35"]) == "displaced"
  expect verdicts_on_square(before, ["k1: 15,5 35,5 35,25"]) == "displaced"
  expect verdicts_on_square(before, ["k1: 15,5 33.5,6.5 35,25"]) == "displaced"
  expect verdicts_on_square(before, ["k1: 15.2,4.8 35.2,4.8 35.2,24.8"]) == "not found, new"
  expect verdicts_on_square(before, ["k1: 15,5 35,25"]) == "not found, new"
  expect verdicts_on_square(["l1: 10,10 20,10 20,20"], ["m1: 15,10 25,10 25,20"]) == "displaced"
}

test "a new crack beside an old one that's still there is new" {
  expect verdicts_on_square(["c1: 10,10 30,10"], ["k1: 10,15 30,15", "k2: 10,10 30,10"])
    == "unchanged, new"
  expect verdicts_on_square(["c1: 10,10 30,10"], ["k1: 10,16 30,16", "k2: 10,5 30,5"])
    == "displaced, new"
}

test "a gap too narrow to show growth has possibly joined" {
  before = ["c1: 10,10 30,10", "c2: 31.5,10 60,10"]
  expect verdicts_on_square(before, ["k1: 10,10 60,10"]) == "possibly joined"
  expect verdicts_on_square(before, before) == "unchanged, unchanged"
  expect verdicts_on_square([before[0], "c2: 34.8,10 60,10"], ["k1: 10,10 60,10"])
    == "possibly joined"
  expect verdicts_on_square([before[0], "c2: 34.9,10 60,10"], ["k1: 10,10 60,10"]) == "joined"
}

test "what's beyond the tolerance but within the margin is doubtful" {
  crack = ["c1: 10,10 50,10"]
  expect verdicts_on_square(crack, ["k1: 10,10 51,10"]) == "unchanged"
  expect verdicts_on_square(crack, [
    each("k1: 10,10 51.001,10", "k1: 10,10 52.414,10", "k1: 10,12 50,12"),
  ]) == "doubtful"
  expect verdicts_on_square(crack, [crack[0], each("k2: 10,12 50,12", "k2: 30,8.5 30,11.5")])
    == "doubtful"
  expect verdicts_on_square(crack, [crack[0], "k2: 30,12 30.1,12"]) == "doubtful"
  expect verdicts_on_square(["l1: 10,10 20,10 20,20"], ["m1: 12,10 22,10 22,20"]) == "doubtful"
  expect verdicts_of(half_examined(["c1: 100,10 150,10"], ["k1: 100,10 152,10"])) == "doubtful"
}

test "any old damage of the same kind removes a doubt, and none of the other kind does" {
  before = ["c1: 10,10 50,10", "c2: 52,0 52,20"]
  expect verdicts_on_square(before, ["k1: 10,10 51.4,10", before[1]]) == "unchanged, unchanged"
  expect verdicts_on_square(before, ["k1: 10,10 52,10", before[1]])
    == "possibly joined, possibly joined"
  loss = "l1: 50,0 60,0 60,20 50,20"
  expect verdicts_on_square([before[0], loss], ["k1: 10,10 52,10", loss]) == "doubtful, unchanged"
}

test "an island that falls out of a ring of losses is doubtful, though the outline is the same" {
  ring = ["l1: 0,0 30,0 30,13 13,13 13,30 0,30", "l2: 30,0 30,30 0,30 0,17 17,17 17,0"]
  expect verdicts_on_square(ring, ["m1: 0,0 30,0 30,30 0,30"]) == "doubtful"
}

test "marks that are drawn a little off don't make a crack grow" {
  before = portrait(["c1: 100,100 140,100"])
  after = portrait(["k1: 100,100 140.3,100"], marks_too_far_left)
  expect compare(Loan(before, after)).growth.is_empty()
  expect verdicts_of(Loan(before, after)) == "doubtful"
}

test "marks that are drawn a little off don't make a crack under a label new" {
  var before = portrait([])
  before.not_examined = [positions("100,100 150,100 150,150 100,150")]
  expect verdicts_of(Loan(before, portrait(["k1: 150.3,110 150.3,140"], marks_too_far_left)))
    == "unknown"
}

// These marks are drawn 0.49 mm too near their center. The fit then enlarges the whole map by 11%,
// which moves the crack 52.6 mm, though the margin is 50.5 mm.
test "a crack under a label isn't new when the alignment puts it off the canvas" {
  var before = portrait([], "295,400 305,400 300,395 300,405")
  before.not_examined = [positions("0,20 30,20 30,50 0,50")]
  after = portrait(["k1: 0.2,20.2 1.2,20.2"], "295.49,400 304.51,400 300,395.49 300,404.51")
  expect verdicts_of(Loan(before, after)) == "unknown"
}

test "an old crack hasn't grown when the alignment puts it off the canvas" {
  before = portrait(["c1: 2,2 100,130"], "295,400 305,400 300,395 300,405")
  after = portrait(["k1: 2,2 100,130"], "295.49,400 304.51,400 300,395.49 300,404.51")
  expect verdicts_of(Loan(before, after)) == "doubtful"
}

test "misdrawn marks don't make a crack grow on a tacking edge that was examined" {
  var before = portrait(["c1: -30,-30 10,10"], "250,350 350,350 350,450 250,450")
  before.examined = [positions("-50,-50 650,-50 650,850 -50,850")]
  marks = "250.35,350.35 349.65,350.35 349.65,449.65 250.35,449.65"
  expect verdicts_of(Loan(before, portrait(["k1: -30.3,-30.3 10,10"], marks))) == "doubtful"
}

test "cracks on a tacking edge can still grow, and join" {
  var before = map(["c1: -60,-40 -40,-40", "c2: -30,-40 -10,-40", "c3: -60,-20 -40,-20"])
  before.examined = [positions("-99,-99 399,-99 399,399 -99,399")]
  expect verdicts_of(Loan(before, map(["k1: -60,-40 -10,-40", "k2: -60,-20 -37,-20"])))
    == "joined, grown"
}

import ./outcomes { reported, verdicts_on_portrait }
import ./sketch { portrait, positions }

test "a chain carries on from another's end, but not from its side or from too far off" {
  before = portrait(["c1: 100,100 140,100", "c2: 100,200 140,200", "c3: 100,300 140,300"])
  after = portrait(
    [
      "K1: 15,80 19,80",
      "K2: 19.02,80 19.6,80",
      "K3: 20,80 19.6,80",
      "K4: 15,70 19,70",
      "K5: 17,70 17,68.8",
      "K6: 15,60 19,60",
      "K7: 19.03,60 19.8,60",
    ],
    "5,90 65,90 65,10 5,10",
  )
  expect reported(before, after) == """
    Tolerance: 0.5 mm as stated, and 0.500 mm allowing for the alignment.
    Margin: 1.207 mm, since the marks may be off too.
    Growth counts only what lies beyond that margin.
    SUMMARY
    Features: 3 on the first map, 7 on the second.
    Findings: 1 grown, 2 new, 2 unchanged.
    GROWTH BY REGION
    Region         Crack growth  Loss growth  Unknown cracks  Unknown losses
    top left            19.6 mm            -               -               -
    middle left          6.8 mm            -               -               -
    Total               26.4 mm            -               -               -
    UNDER THE MICROSCOPE
        X      Y  Region       Kind      Size  Why                           Findings
    145.6  100.0  top left     crack   8.8 mm  growth: are its edges fresh?  1
    120.0  206.6  top left     crack  10.8 mm  new: are its edges fresh?     4
    144.6  300.0  middle left  crack   6.8 mm  new: are its edges fresh?     5
    FINDINGS
    No.  Kind   Verdict     Growth  Unknown  First map -> second map
      1  crack  grown       8.8 mm        -  c1 -> K1, K2, K3
      2  crack  unchanged        -        -  c2 -> K4
      3  crack  unchanged        -        -  c3 -> K6
      4  crack  new        10.8 mm        -  (none) -> K5
      5  crack  new         6.8 mm        -  (none) -> K7
    """
}

test "an extension may join two findings or run under a label, and a branch at a cut is new" {
  var before = portrait([
    "c1: 250,400 290,400",
    "c2: 300,400 340,400",
    "c3: 100,700 140,700",
    "c4: 450,100 490,100",
  ])
  before.not_examined = [positions("500,80 560,80 560,120 500,120")]
  after = portrait([
    "K1: 250,400 290,400",
    "K2: 300,400 340,400",
    "K3: 290,400 300,400",
    "K4: 100,700 120,700",
    "K5: 120,700 140,700",
    "K6: 120,700 120,712",
    "K7: 450,100 490,100",
    "K8: 490,100 520,100",
  ])
  expect reported(before, after) == """
    Tolerance: 0.5 mm as stated, and 0.500 mm allowing for the alignment.
    Margin: 1.207 mm, since the marks may be off too.
    Growth counts only what lies beyond that margin.
    SUMMARY
    Features: 4 on the first map, 8 on the second.
    Findings: 1 joined, 1 grown, 1 new, 1 unchanged.
    GROWTH BY REGION
    Region         Crack growth  Loss growth  Unknown cracks  Unknown losses
    top right            7.6 mm            -         21.2 mm               -
    center               7.6 mm            -               -               -
    bottom left         10.8 mm            -               -               -
    Total               26.0 mm            -         21.2 mm               -
    UNDER THE MICROSCOPE
        X      Y  Region       Kind      Size  Why                                 Findings
    295.0  400.0  center       crack   7.6 mm  join: is it continuous?             1
    495.0  100.0  top right    crack   7.6 mm  growth: are its edges fresh?        3
    120.0  706.6  bottom left  crack  10.8 mm  new: are its edges fresh?           4
    509.4  100.0  top right    crack  21.2 mm  not examined before: old or fresh?  3
    FINDINGS
    No.  Kind   Verdict     Growth  Unknown  First map -> second map
      1  crack  joined      7.6 mm        -  c1, c2 -> K1, K2, K3
      2  crack  unchanged        -        -  c3 -> K4, K5
      3  crack  grown       7.6 mm  21.2 mm  c4 -> K7, K8
      4  crack  new        10.8 mm        -  (none) -> K6
    """
}

const old_crack = "c1: 100,100 140,100"

test "an extension may start just half the stated tolerance from the tip, in any direction" {
  expect verdicts_on_portrait([old_crack], [old_crack, "k2: 140.15,100.2 150,110"]) == "grown"
  expect verdicts_on_portrait([old_crack], [old_crack, "k2: 140.16,100.2 150,110"])
    == "unchanged, new"
}

test "a displaced crack takes no extension" {
  bent = "c1: 100,100 120,100 120,120"
  expect verdicts_on_portrait([bent], ["k1: 102,98 122,98 122,118", "k2: 122,118 140,130"])
    == "displaced, new"
  expect verdicts_on_portrait([old_crack], ["k1: 102,100 142,100", "k2: 142,100 150,100"])
    == "displaced, new"
}

test "a crack that's drawn as a ring takes an extension, though both of its ends are there" {
  ring = "c1: 100,100 120,100 120,120 100,100"
  expect verdicts_on_portrait([ring], [ring, "k2: 100,100 90,90"]) == "grown"
}

test "a loss neither takes an extension nor is one" {
  loss = "l1: 140,100 150,100 150,110"
  expect verdicts_on_portrait([loss], [loss, old_crack]) == "unchanged, new"
  expect verdicts_on_portrait([old_crack], [loss, old_crack]) == "unchanged, new"
}

test "an extension is only a speck if it's that small with what it carries on from" {
  expect verdicts_on_portrait([old_crack], ["k1: 100,100 141.1,100", "k2: 141.3,100 141.4,100"])
    == "grown"
  expect verdicts_on_portrait(
    [old_crack],
    [old_crack, "k2: 141,100 141.1,100", "k3: 141.3,100 141.4,100"],
  ) == "below tolerance"
}

test "a join is seen though its chains are left open just at the margin" {
  next = "c2: 150,100 190,100"
  expect verdicts_on_portrait(
    [old_crack, next],
    ["k1: 100,100 141.1,100", "k2: 141.3,100 150,100", next],
  ) == "joined"
}

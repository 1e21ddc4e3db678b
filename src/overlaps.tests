import ./comparison
import ./loan { Loan }
import ./outcomes { reported }
import ./sketch { portrait, positions }

test "a crack that's drawn again counts once, and cracks that are only near each other don't" {
  before = portrait(["c1: 100,100 140,100"])
  after = portrait([
    "K1: 100,100 120,100 120,110 120,100 140,100",
    "K2: 300,400 330,400",
    "K3: 330,400 300,400",
    "K4: 500,699.8 512,699.8",
    "K5: 500,700 512,700",
    "K6: 500,700.2 512,700.2",
  ])
  expect reported(before, after) == """
    Tolerance: 0.5 mm as stated, and 0.500 mm allowing for the alignment.
    Margin: 1.207 mm, since the marks may be off too.
    Growth counts only what lies beyond that margin.
    SUMMARY
    Features: 1 on the first map, 6 on the second.
    Findings: 1 grown, 5 new.
    GROWTH BY REGION
    Region         Crack growth  Loss growth  Unknown cracks  Unknown losses
    top left             8.8 mm            -               -               -
    center              30.0 mm            -               -               -
    bottom right        36.0 mm            -               -               -
    Total               74.8 mm            -               -               -
    UNDER THE MICROSCOPE
        X      Y  Region        Kind      Size  Why                           Findings
    120.0  105.6  top left      crack   8.8 mm  growth: are its edges fresh?  1
    506.0  700.0  bottom right  crack  36.0 mm  new: are its edges fresh?     4, 5, 6
    315.0  400.0  center        crack  30.0 mm  new: are its edges fresh?     2, 3
    FINDINGS
    No.  Kind   Verdict   Growth  Unknown  First map -> second map
      1  crack  grown     8.8 mm        -  c1 -> K1
      2  crack  new      30.0 mm        -  (none) -> K2
      3  crack  new      30.0 mm        -  (none) -> K3
      4  crack  new      12.0 mm        -  (none) -> K4
      5  crack  new      12.0 mm        -  (none) -> K5
      6  crack  new      12.0 mm        -  (none) -> K6
    """
}

test "an area that several outlines cover counts once, whether it's new or unknown" {
  var before = portrait([])
  before.not_examined = [positions("450,600 550,600 550,700 450,700")]
  after = portrait([
    "m1: 194,100 204,100 204,109.6 194,109.6",
    "m2: 199,100 209,100 209,109.6 199,109.6",
    "m3: 290,395.2 310,395.2 310,404.8 290,404.8",
    "m4: 295,398 305,398 305,402 295,402",
    "m5: 480,640 490,640 490,649.6 480,649.6",
    "m6: 486,640 496,640 496,649.6 486,649.6",
  ])
  expect reported(before, after) == """
    Tolerance: 0.5 mm as stated, and 0.500 mm allowing for the alignment.
    Margin: 1.207 mm, since the marks may be off too.
    Growth counts only what lies beyond that margin.
    SUMMARY
    Features: 0 on the first map, 6 on the second.
    Findings: 4 new, 2 unknown.
    GROWTH BY REGION
    Region         Crack growth  Loss growth  Unknown cracks  Unknown losses
    top left                  -     57.6 mm²               -               -
    top center                -     86.4 mm²               -               -
    center                    -    192.0 mm²               -               -
    bottom right              -            -               -       153.6 mm²
    Total                     -    336.0 mm²               -       153.6 mm²
    UNDER THE MICROSCOPE
        X      Y  Region        Kind       Size  Why                                 Findings
    300.0  400.0  center        loss  192.0 mm²  new: are its edges fresh?           3, 4
    201.5  104.8  top center    loss  144.0 mm²  new: are its edges fresh?           1, 2
    488.0  644.8  bottom right  loss  153.6 mm²  not examined before: old or fresh?  5, 6
    FINDINGS
    No.  Kind  Verdict     Growth   Unknown  First map -> second map
      1  loss  new       96.0 mm²         -  (none) -> m1
      2  loss  new       96.0 mm²         -  (none) -> m2
      3  loss  new      192.0 mm²         -  (none) -> m3
      4  loss  new       40.0 mm²         -  (none) -> m4
      5  loss  unknown          -  96.0 mm²  (none) -> m5
      6  loss  unknown          -  96.0 mm²  (none) -> m6
    """
}

fn growth_of_first(before: [Str], after: [Str]) -> Text {
  changes = comparison.compare(Loan(portrait(before), portrait(after))).findings[0].changes
  changes.kind.measure(changes.growth).to_fixed(2)
}

test "a slanting chain may turn back part of the way, but not beside itself" {
  expect growth_of_first([], ["k1: 10,10 40,50 16,18 46,58"]) == "60.00"
  expect growth_of_first([], ["k1: 10,10 40,50 10.0008,9.9994"]) == "100.00"
}

test "a finding with several outlines counts its growth once" {
  before = ["l1: 10,10 20,10 20,20 10,20"]
  after = ["m1: 10,10 30,10 30,20 10,20", "m2: 12,12.03 35,12.03 35,16.03 12,16.03"]
  expect growth_of_first(before, after) == "107.93"
}

// The reports of whole loans, which show the margin and what's doubtful.
import ./outcomes { reported }
import ./sketch { marks_too_far_left, portrait, positions }

test "a crack that misdrawn marks seem to lengthen is doubtful" {
  before = portrait(["c1: 100,100 140,100"])
  after = portrait(["K1: 100,100 140.3,100"], marks_too_far_left)
  expect reported(before, after) == """
    Tolerance: 0.5 mm as stated, and 0.500 mm allowing for the alignment.
    Margin: 1.207 mm, since the marks may be off too.
    Growth counts only what lies beyond that margin.
    SUMMARY
    Features: 1 on the first map, 1 on the second.
    Findings: 1 doubtful.
    GROWTH BY REGION
    Region         Crack growth  Loss growth  Unknown cracks  Unknown losses
    UNDER THE MICROSCOPE
        X      Y  Region    Kind     Size  Why                                Findings
    140.6  100.0  top left  crack  0.2 mm  doubtful: growth, or the drawing?  1
    FINDINGS
    No.  Kind   Verdict   Growth  Unknown  First map -> second map
      1  crack  doubtful       -        -  c1 -> K1
    """
}

test "a crack that misdrawn marks move out from under a label is unknown" {
  var before = portrait([])
  before.not_examined = [positions("100,100 150,100 150,150 100,150")]
  after = portrait(["K1: 150.3,110 150.3,140"], marks_too_far_left)
  expect reported(before, after) == """
    Tolerance: 0.5 mm as stated, and 0.500 mm allowing for the alignment.
    Margin: 1.207 mm, since the marks may be off too.
    Growth counts only what lies beyond that margin.
    SUMMARY
    Features: 0 on the first map, 1 on the second.
    Findings: 1 unknown.
    GROWTH BY REGION
    Region         Crack growth  Loss growth  Unknown cracks  Unknown losses
    top left                  -            -         30.0 mm               -
    Total                     -            -         30.0 mm               -
    UNDER THE MICROSCOPE
        X      Y  Region    Kind      Size  Why                                 Findings
    150.7  125.0  top left  crack  30.0 mm  not examined before: old or fresh?  1
    FINDINGS
    No.  Kind   Verdict  Growth  Unknown  First map -> second map
      1  crack  unknown       -  30.0 mm  (none) -> K1
    """
}

test "cracks are unchanged, doubtful or grown by how far they reach" {
  before = portrait([
    "c1: 100,100 140,100",
    "c2: 100,120 140,120",
    "c3: 100,140 140,140",
    "c4: 100,160 140,160",
  ])
  after = portrait([
    "K1: 100,100 140.4,100",
    "K2: 100,120 141.18,120",
    "K3: 100,140 141.24,140",
    "K4: 100,160 145,160",
  ])
  expect reported(before, after) == """
    Tolerance: 0.5 mm as stated, and 0.500 mm allowing for the alignment.
    Margin: 1.207 mm, since the marks may be off too.
    Growth counts only what lies beyond that margin.
    SUMMARY
    Features: 4 on the first map, 4 on the second.
    Findings: 2 grown, 1 doubtful, 1 unchanged.
    GROWTH BY REGION
    Region         Crack growth  Loss growth  Unknown cracks  Unknown losses
    top left             3.8 mm            -               -               -
    Total                3.8 mm            -               -               -
    UNDER THE MICROSCOPE
        X      Y  Region    Kind      Size  Why                                Findings
    143.1  160.0  top left  crack   3.8 mm  growth: are its edges fresh?       4
    141.2  140.0  top left  crack  <0.1 mm  growth: are its edges fresh?       3
    140.8  120.0  top left  crack   0.7 mm  doubtful: growth, or the drawing?  2
    FINDINGS
    No.  Kind   Verdict     Growth  Unknown  First map -> second map
      1  crack  unchanged        -        -  c1 -> K1
      2  crack  doubtful         -        -  c2 -> K2
      3  crack  grown      <0.1 mm        -  c3 -> K3
      4  crack  grown       3.8 mm        -  c4 -> K4
    """
}

test "marks that huddle widen the margin, but not what counts as a speck" {
  before = portrait(["c1: 100,100 160,100"], "250,350 350,350 350,450 250,450")
  after =
    portrait(["K1: 100,100 163.1,100", "K2: 500,700 502,700"], "250,350 350,350 350,450 250,450")
  expect reported(before, after) == """
    Tolerance: 0.5 mm as stated, and 0.500 mm allowing for the alignment.
    Margin: 4.071 mm, since the marks may be off too.
    Growth counts only what lies beyond that margin.
    SUMMARY
    Features: 1 on the first map, 2 on the second.
    Findings: 1 new, 1 doubtful.
    GROWTH BY REGION
    Region         Crack growth  Loss growth  Unknown cracks  Unknown losses
    bottom right         2.0 mm            -               -               -
    Total                2.0 mm            -               -               -
    UNDER THE MICROSCOPE
        X      Y  Region        Kind     Size  Why                                Findings
    501.0  700.0  bottom right  crack  2.0 mm  new: are its edges fresh?          2
    161.8  100.0  top left      crack  2.6 mm  doubtful: growth, or the drawing?  1
    FINDINGS
    No.  Kind   Verdict   Growth  Unknown  First map -> second map
      1  crack  doubtful       -        -  c1 -> K1
      2  crack  new       2.0 mm        -  (none) -> K2
    """
}

test "joins and narrow gaps go by the margin, in any units" {
  before = portrait([
    "c1: 250,400 290,400",
    "c2: 300,400 340,400",
    "c3: 100,700 140,700",
    "c4: 142,700 180,700",
    "c5: 450,100 490,100",
  ])
  after =
    portrait(["K1: 30,50 39,50", "K2: 15,20 23,20", "K3: 50,80 54.09,80"], "5,90 65,90 65,10 5,10")
  expect reported(before, after) == """
    Tolerance: 0.5 mm as stated, and 0.500 mm allowing for the alignment.
    Margin: 1.207 mm, since the marks may be off too.
    Growth counts only what lies beyond that margin.
    SUMMARY
    Features: 5 on the first map, 3 on the second.
    Findings: 1 joined, 1 possibly joined, 1 doubtful.
    GROWTH BY REGION
    Region         Crack growth  Loss growth  Unknown cracks  Unknown losses
    center               7.6 mm            -               -               -
    Total                7.6 mm            -               -               -
    UNDER THE MICROSCOPE
        X      Y  Region       Kind     Size  Why                                Findings
    295.0  400.0  center       crack  7.6 mm  join: is it continuous?            1
    490.7  100.0  top right    crack  0.4 mm  doubtful: growth, or the drawing?  3
    139.8  700.0  bottom left  crack       -  narrow gap: has it closed?         2
    FINDINGS
    No.  Kind   Verdict          Growth  Unknown  First map -> second map
      1  crack  joined           7.6 mm        -  c1, c2 -> K1
      2  crack  possibly joined       -        -  c3, c4 -> K2
      3  crack  doubtful              -        -  c5 -> K3
    """
}

test "a mark's misfit widens the margin if it's over the tolerance" {
  before = portrait(["c1: 100,100 140,100"], "0,0 600,0 600,800 0,800 300,400")
  after = portrait(["K1: 100,100 140,100"], "0,0 600,0 600,800 0,800 301,400")
  expect reported(before, after) == """
    Tolerance: 0.5 mm as stated, and 1.394 mm allowing for the alignment.
    Margin: 1.700 mm, since the marks may be off too.
    Growth counts only what lies beyond that margin.
    SUMMARY
    Features: 1 on the first map, 1 on the second.
    Findings: 1 unchanged.
    GROWTH BY REGION
    Region         Crack growth  Loss growth  Unknown cracks  Unknown losses
    UNDER THE MICROSCOPE
    None.
    FINDINGS
    No.  Kind   Verdict    Growth  Unknown  First map -> second map
      1  crack  unchanged       -        -  c1 -> K1
    """
}

test "a margin of over 10 times the stated tolerance comes with a warning" {
  marks = "260.5,360.5 339.5,360.5 339.5,439.5 260.5,439.5"
  before = portrait(["c1: 100,100 140,100"], marks)
  after = portrait(["K1: 100,100 165,100"], marks)
  expect reported(before, after) == """
    Tolerance: 0.5 mm as stated, and 0.500 mm allowing for the alignment.
    Margin: 5.003 mm, since the marks may be off too.
    Growth counts only what lies beyond that margin.
    Warning: the margin is over 10 times the stated tolerance, so growth may be missed.
    SUMMARY
    Features: 1 on the first map, 1 on the second.
    Findings: 1 grown.
    GROWTH BY REGION
    Region         Crack growth  Loss growth  Unknown cracks  Unknown losses
    top left            20.0 mm            -               -               -
    Total               20.0 mm            -               -               -
    UNDER THE MICROSCOPE
        X      Y  Region    Kind      Size  Why                           Findings
    155.0  100.0  top left  crack  20.0 mm  growth: are its edges fresh?  1
    FINDINGS
    No.  Kind   Verdict   Growth  Unknown  First map -> second map
      1  crack  grown    20.0 mm        -  c1 -> K1
    """
}

test "marks that huddle enough to hide a crack's growth come with a warning" {
  before = portrait(["c1: 100,100 140,100"], "298,398 302,398 302,402 298,402")
  after = portrait(["K1: 100,100 165,100"], "298.45,398 302,398 302,402 298,402")
  expect reported(before, after).contains("growth may be missed.\nSUMMARY")
}

test "a margin of just 10 times the stated tolerance has no warning" {
  map = portrait([], "250,375 350,375 350,425 250,425")
  expect reported(map, map).contains("Margin: 5.000 mm") and not reported(map, map).contains("Warn")
}

test "a place that's just off the canvas's edge is at 0.0" {
  marks = "260,360 340,360 340,440 260,440"
  after = portrait(["K1: -0.02,100 -0.02,130", "K2: 290,-0.02 310,-0.02"], marks)
  expect reported(portrait([], marks), after) == """
    Tolerance: 0.5 mm as stated, and 0.500 mm allowing for the alignment.
    Margin: 4.948 mm, since the marks may be off too.
    Growth counts only what lies beyond that margin.
    SUMMARY
    Features: 0 on the first map, 2 on the second.
    Findings: 2 new.
    GROWTH BY REGION
    Region         Crack growth  Loss growth  Unknown cracks  Unknown losses
    top left            30.0 mm            -               -               -
    top center          20.0 mm            -               -               -
    Total               50.0 mm            -               -               -
    UNDER THE MICROSCOPE
        X      Y  Region      Kind      Size  Why                        Findings
      0.0  115.0  top left    crack  30.0 mm  new: are its edges fresh?  1
    300.0    0.0  top center  crack  20.0 mm  new: are its edges fresh?  2
    FINDINGS
    No.  Kind   Verdict   Growth  Unknown  First map -> second map
      1  crack  new      30.0 mm        -  (none) -> K1
      2  crack  new      20.0 mm        -  (none) -> K2
    """
}

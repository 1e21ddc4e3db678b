import ./map_file { Mark, Region }
import ./outcomes { abridged, report_of, reported, section_of }
import ./sketch { half_examined, loan_of, map, portrait, positions }

fn section(loan: Loan, title: Str) -> Text { section_of(report_of(loan), title) }

test "each finding has a line" {
  loan = half_examined(
    ["c1: 10,10 50,10", "c2: 10,50 50,50"],
    ["k1: 10,10 30,10", "k2: 30,10 52.42,10", "m1: 140,10 160,10 160,20 140,20"],
  )
  expect section(loan, "FINDINGS") == """
    No.  Kind   Verdict           Growth    Unknown  First map -> second map
      1  crack  grown            <0.1 mm          -  c1 -> k1, k2
      2  crack  not found              -          -  c2 -> (none)
      3  loss   partly unknown  75.9 mm²  124.1 mm²  (none) -> m1
    """
  expect section(loan, "SUMMARY") == """
    Features: 2 on the first map, 3 on the second.
    Findings: 1 grown, 1 partly unknown, 1 not found.
    """
}

test "growth is added up by region, apart from what's unknown" {
  loan =
    half_examined(["c1: 10,10 50,10"], ["k1: 10,10 210,10", "m1: 140,250 160,250 160,260 140,260"])
  expect section(loan, "GROWTH BY REGION") == """
    Region         Crack growth  Loss growth  Unknown cracks  Unknown losses
    top left            47.6 mm            -               -               -
    top center          47.6 mm            -         52.4 mm               -
    top right                 -            -         10.0 mm               -
    middle left               -            -               -               -
    center                    -            -               -               -
    middle right              -            -               -               -
    bottom left               -            -               -               -
    bottom center             -     75.9 mm²               -       124.1 mm²
    bottom right              -            -               -               -
    Total               95.2 mm     75.9 mm²         62.4 mm       124.1 mm²
    """
}

test "the first map may name its own regions" {
  var before = map([])
  before.regions = [Region { name: "sky", outline: positions("0,0 300,0 300,80 0,80") }]
  expect section(Loan(before, map(["k1: 9,70 9,95"])), "GROWTH BY REGION") == """
    Region       Crack growth  Loss growth  Unknown cracks  Unknown losses
    sky               10.0 mm            -               -               -
    (elsewhere)       15.0 mm            -               -               -
    Total             25.0 mm            -               -               -
    """
}

test "each place for the microscope has a line" {
  expect section(loan_of(["c1: 10,10 50,10"], ["k1: 10,10 55,10"]), "UNDER THE MICROSCOPE") == """
       X     Y  Region    Kind     Size  Why                           Findings
    53.7  10.0  top left  crack  2.6 mm  growth: are its edges fresh?  1
    """
}

test "marks that weren't used are named" {
  var after = map([])
  after.marks[3].name = "stamp"
  expect section(Loan(map([]), after), "ALIGNMENT").contains("only one map, not used: D, stamp.")
}

test "a narrow gap has no size" {
  loan = loan_of(["c1: 10,10 30,10", "c2: 31.5,10 60,10"], ["k1: 10,10 60,10"])
  expect section(loan, "UNDER THE MICROSCOPE").contains("crack     -  narrow gap: has it closed?")
}

test "an undamaged painting has no findings" {
  expect section(loan_of([], []), "FINDINGS") == "None."
}

test "a doubtful loss is sized for the microscope, but adds nothing to any region" {
  loan = loan_of(["l1: 10,10 20,10 20,20 10,20"], ["m1: 10,10 22,10 22,20 10,20"])
  expect section(loan, "UNDER THE MICROSCOPE").contains("loss  10.0 mm²  doubtful: growth, or")
  expect section(loan, "GROWTH BY REGION") == section(loan_of([], []), "GROWTH BY REGION")
}

test "a place near the edges is printed to the nearest tenth, with a sign only if that's below 0" {
  (x, y) = (each(-16, -6, -4, -1, 0, 4, 6), each(-16, -6, -4, -1, 0, 4, 6))
  at = "{F64(x) / 100.0},{F64(y) / 100.0}"
  row = section(loan_of([], ["k1: {at} {at}"]), "UNDER THE MICROSCOPE").lines()[1]
  expect row.words().list()[..2] == [in_tenths(x), in_tenths(y)]
}

fn in_tenths(hundredths: Int) -> Text {
  tenths = (hundredths + 5).floor_div(10)
  "{if tenths < 0 { "-" } else { "" }}0.{tenths.abs()}"
}

test "a region that damage only touches shows nothing" {
  after = portrait([
    "K1: 200,100 230,100",
    "K2: 199.98,400 225,400",
    "K3: 200,600 200,620",
    "m1: 400,600 410,600 410,609.6 400,609.6",
  ])
  expect section(Loan(portrait([]), after), "GROWTH BY REGION") == """
    Region         Crack growth  Loss growth  Unknown cracks  Unknown losses
    top left                  -            -               -               -
    top center          30.0 mm            -               -               -
    top right                 -            -               -               -
    middle left         <0.1 mm            -               -               -
    center              25.0 mm            -               -               -
    middle right              -            -               -               -
    bottom left         20.0 mm            -               -               -
    bottom center             -            -               -               -
    bottom right              -     96.0 mm²               -               -
    Total               75.0 mm     96.0 mm²               -               -
    """
}

test "a displaced crack, a speck and a missing part are listed, but aren't growth" {
  before = portrait(["c1: 100,100 130,100 130,120", "c2: 90,400 190,400"])
  after = portrait(["K1: 102,98 132,98 132,118", "K2: 90,400 140,400", "K3: 500,700 500.4,700"])
  expect reported(before, after) == """
    Tolerance: 0.5 mm as stated, and 0.500 mm allowing for the alignment.
    Margin: 1.207 mm, since the marks may be off too.
    Growth counts only what lies beyond that margin.
    SUMMARY
    Features: 2 on the first map, 3 on the second.
    Findings: 1 displaced, 1 below tolerance, 1 partly found.
    GROWTH BY REGION
    Region         Crack growth  Loss growth  Unknown cracks  Unknown losses
    UNDER THE MICROSCOPE
        X      Y  Region        Kind      Size  Why                                      Findings
    117.0   98.0  top left      crack  50.0 mm  displaced: is it the same damage?        1
    500.2  700.0  bottom right  crack   0.4 mm  too small to judge: is it damage?        3
    165.6  400.0  middle left   crack  48.8 mm  not found again: filled, or overlooked?  2
    FINDINGS
    No.  Kind   Verdict          Growth  Unknown  First map -> second map
      1  crack  displaced             -        -  c1 -> K1
      2  crack  partly found          -        -  c2 -> K2
      3  crack  below tolerance       -        -  (none) -> K3
    """
}

test "a new join is listed with the cracks that it joins, which keep their verdicts" {
  before = portrait(["c1: 250,380 350,380", "c2: 250,420 350,420"])
  after = portrait(["K1: 250,380 350,380", "K2: 250,420 350,420", "K3: 300,380 300,420"])
  expect reported(before, after) == """
    Tolerance: 0.5 mm as stated, and 0.500 mm allowing for the alignment.
    Margin: 1.207 mm, since the marks may be off too.
    Growth counts only what lies beyond that margin.
    SUMMARY
    Features: 2 on the first map, 3 on the second.
    Findings: 1 new join, 2 unchanged.
    GROWTH BY REGION
    Region         Crack growth  Loss growth  Unknown cracks  Unknown losses
    center              37.6 mm            -               -               -
    Total               37.6 mm            -               -               -
    UNDER THE MICROSCOPE
        X      Y  Region  Kind      Size  Why                      Findings
    300.0  400.0  center  crack  37.6 mm  join: is it continuous?  1, 2, 3
    FINDINGS
    No.  Kind   Verdict     Growth  Unknown  First map -> second map
      1  crack  unchanged        -        -  c1 -> K1
      2  crack  unchanged        -        -  c2 -> K2
      3  crack  new join   37.6 mm        -  (none) -> K3
    """
}

test "losses that have grown or joined are reported by their area beyond the margin" {
  before = portrait([
    "l1: 100,100 120,100 120,109.6 100,109.6",
    "l2: 280,400 290,400 290,409.6 280,409.6",
    "l3: 300,400 310,400 310,409.6 300,409.6",
  ])
  after =
    portrait(["m1: 100,100 126,100 126,109.6 100,109.6", "m2: 280,400 310,400 310,409.6 280,409.6"])
  expect reported(before, after) == """
    Tolerance: 0.5 mm as stated, and 0.500 mm allowing for the alignment.
    Margin: 1.207 mm, since the marks may be off too.
    Growth counts only what lies beyond that margin.
    SUMMARY
    Features: 3 on the first map, 2 on the second.
    Findings: 1 joined, 1 grown.
    GROWTH BY REGION
    Region         Crack growth  Loss growth  Unknown cracks  Unknown losses
    top left                  -     46.0 mm²               -               -
    center                    -     72.8 mm²               -               -
    Total                     -    118.8 mm²               -               -
    UNDER THE MICROSCOPE
        X      Y  Region    Kind      Size  Why                           Findings
    295.0  404.8  center    loss  72.8 mm²  join: is it continuous?       2
    123.6  104.8  top left  loss  46.0 mm²  growth: are its edges fresh?  1
    FINDINGS
    No.  Kind  Verdict    Growth  Unknown  First map -> second map
      1  loss  grown    46.0 mm²        -  l1 -> m1
      2  loss  joined   72.8 mm²        -  l2, l3 -> m2
    """
}

test "a crack is shared among overlapping regions, and each map's own marks are named" {
  var before = portrait([]), after = portrait(["K1: 100,150 420,150"])
  before.marks.push(Mark { name: "stamp", at: (50.0, 700.0) })
  after.marks.push(Mark { name: "label", at: (500.0, 60.0) })
  before.regions = [
    Region { name: "face", outline: positions("200,100 300,100 300,200 200,200") },
    Region { name: "figure", outline: positions("150,50 400,50 400,600 150,600") },
  ]
  expect abridged(report_of(Loan(before, after)), "Marks:") == """
    Marks: 4 shared, and at most 0.00 mm off.
    Marks on only one map, not used: label, stamp.
    Scale: one unit of the second map is 1.0000 mm.
    Tolerance: 0.5 mm as stated, and 0.500 mm allowing for the alignment.
    Margin: 1.207 mm, since the marks may be off too.
    Growth counts only what lies beyond that margin.
    SUMMARY
    Features: 0 on the first map, 1 on the second.
    Findings: 1 new.
    GROWTH BY REGION
    Region       Crack growth  Loss growth  Unknown cracks  Unknown losses
    face             100.0 mm            -               -               -
    figure           150.0 mm            -               -               -
    (elsewhere)       70.0 mm            -               -               -
    Total            320.0 mm            -               -               -
    UNDER THE MICROSCOPE
        X      Y  Region  Kind       Size  Why                        Findings
    260.0  150.0  face    crack  320.0 mm  new: are its edges fresh?  1
    FINDINGS
    No.  Kind   Verdict    Growth  Unknown  First map -> second map
      1  crack  new      320.0 mm        -  (none) -> K1
    """
}

test "what's outside the examined area is reported as unknown, apart from the growth" {
  var before = portrait([])
  before.examined = [positions("0,0 300,0 300,800 0,800")]
  after = portrait([
    "K1: 280,400 330,400",
    "K2: 100,700 130,700",
    "m1: 450,100 460,100 460,109.6 450,109.6",
  ])
  expect reported(before, after) == """
    Tolerance: 0.5 mm as stated, and 0.500 mm allowing for the alignment.
    Margin: 1.207 mm, since the marks may be off too.
    Growth counts only what lies beyond that margin.
    SUMMARY
    Features: 0 on the first map, 3 on the second.
    Findings: 1 new, 1 partly unknown, 1 unknown.
    GROWTH BY REGION
    Region         Crack growth  Loss growth  Unknown cracks  Unknown losses
    top right                 -            -               -        96.0 mm²
    center              18.8 mm            -         31.2 mm               -
    bottom left         30.0 mm            -               -               -
    Total               48.8 mm            -         31.2 mm        96.0 mm²
    UNDER THE MICROSCOPE
        X      Y  Region       Kind       Size  Why                                 Findings
    289.4  400.0  center       crack   18.8 mm  growth: are its edges fresh?        1
    115.0  700.0  bottom left  crack   30.0 mm  new: are its edges fresh?           2
    455.0  104.8  top right    loss   96.0 mm²  not examined before: old or fresh?  3
    314.4  400.0  center       crack   31.2 mm  not examined before: old or fresh?  1
    FINDINGS
    No.  Kind   Verdict          Growth   Unknown  First map -> second map
      1  crack  partly unknown  18.8 mm   31.2 mm  (none) -> K1
      2  crack  new             30.0 mm         -  (none) -> K2
      3  loss   unknown               -  96.0 mm²  (none) -> m1
    """
}

import ./map_file { Region }
import ./outcomes { report_of, section_of }
import ./sketch { half_examined, loan_of, map, portrait, positions }

fn section(loan: Loan, title: Str) -> Text { section_of(report_of(loan), title) }

test "each finding has a line" {
  loan = half_examined(
    ["c1: 10,10 50,10", "c2: 10,50 50,50"],
    ["k1: 10,10 30,10", "k2: 30,10 52.42,10", "m1: 140,10 160,10 160,20 140,20"],
  )
  expect section(loan, "FINDINGS") == """
    No.  Kind   Verdict           Growth    Unknown  First map -> second map
      1  crack  grown            <0.1 mm          -  c1 -> k1, k2
      2  crack  not found              -          -  c2 -> (none)
      3  loss   partly unknown  75.9 mm²  124.1 mm²  (none) -> m1
    """
  expect section(loan, "SUMMARY") == """
    Features: 2 on the first map, 3 on the second.
    Findings: 1 grown, 1 partly unknown, 1 not found.
    """
}

test "growth is added up by region, apart from what's unknown" {
  loan =
    half_examined(["c1: 10,10 50,10"], ["k1: 10,10 210,10", "m1: 140,250 160,250 160,260 140,260"])
  expect section(loan, "GROWTH BY REGION") == """
    Region         Crack growth  Loss growth  Unknown cracks  Unknown losses
    top left            47.6 mm            -               -               -
    top center          47.6 mm            -         52.4 mm               -
    top right                 -            -         10.0 mm               -
    middle left               -            -               -               -
    center                    -            -               -               -
    middle right              -            -               -               -
    bottom left               -            -               -               -
    bottom center             -     75.9 mm²               -       124.1 mm²
    bottom right              -            -               -               -
    Total               95.2 mm     75.9 mm²         62.4 mm       124.1 mm²
    """
}

test "the first map may name its own regions" {
  var before = map([])
  before.regions = [Region { name: "sky", outline: positions("0,0 300,0 300,80 0,80") }]
  expect section(Loan(before, map(["k1: 9,70 9,95"])), "GROWTH BY REGION") == """
    Region       Crack growth  Loss growth  Unknown cracks  Unknown losses
    sky               10.0 mm            -               -               -
    (elsewhere)       15.0 mm            -               -               -
    Total             25.0 mm            -               -               -
    """
}

test "each place for the microscope has a line" {
  expect section(loan_of(["c1: 10,10 50,10"], ["k1: 10,10 55,10"]), "UNDER THE MICROSCOPE") == """
       X     Y  Region    Kind     Size  Why                           Findings
    53.7  10.0  top left  crack  2.6 mm  growth: are its edges fresh?  1
    """
}

test "marks that weren't used are named" {
  var after = map([])
  after.marks[3].name = "stamp"
  expect section(Loan(map([]), after), "ALIGNMENT").contains("only one map, not used: D, stamp.")
}

test "a narrow gap has no size" {
  loan = loan_of(["c1: 10,10 30,10", "c2: 31.5,10 60,10"], ["k1: 10,10 60,10"])
  expect section(loan, "UNDER THE MICROSCOPE").contains("crack     -  narrow gap: has it closed?")
}

test "an undamaged painting has no findings" {
  expect section(loan_of([], []), "FINDINGS") == "None."
}

test "a doubtful loss is sized for the microscope, but adds nothing to any region" {
  loan = loan_of(["l1: 10,10 20,10 20,20 10,20"], ["m1: 10,10 22,10 22,20 10,20"])
  expect section(loan, "UNDER THE MICROSCOPE").contains("loss  10.0 mm²  doubtful: growth, or")
  expect section(loan, "GROWTH BY REGION") == section(loan_of([], []), "GROWTH BY REGION")
}

test "a place near the edges is printed to the nearest tenth, with a sign only if that's below 0" {
  (x, y) = (each(-16, -6, -4, -1, 0, 4, 6), each(-16, -6, -4, -1, 0, 4, 6))
  at = "{F64(x) / 100.0},{F64(y) / 100.0}"
  row = section(loan_of([], ["k1: {at} {at}"]), "UNDER THE MICROSCOPE").lines()[1]
  expect row.words().list()[..2] == [in_tenths(x), in_tenths(y)]
}

fn in_tenths(hundredths: Int) -> Text {
  tenths = (hundredths + 5).floor_div(10)
  "{if tenths < 0 { "-" } else { "" }}0.{tenths.abs()}"
}

test "a region that damage only touches shows nothing" {
  after = portrait([
    "K1: 200,100 230,100",
    "K2: 199.98,400 225,400",
    "K3: 200,600 200,620",
    "m1: 400,600 410,600 410,609.6 400,609.6",
  ])
  expect section(Loan(portrait([]), after), "GROWTH BY REGION") == """
    Region         Crack growth  Loss growth  Unknown cracks  Unknown losses
    top left                  -            -               -               -
    top center          30.0 mm            -               -               -
    top right                 -            -               -               -
    middle left         <0.1 mm            -               -               -
    center              25.0 mm            -               -               -
    middle right              -            -               -               -
    bottom left         20.0 mm            -               -               -
    bottom center             -            -               -               -
    bottom right              -     96.0 mm²               -               -
    Total               75.0 mm     96.0 mm²               -               -
    """
}

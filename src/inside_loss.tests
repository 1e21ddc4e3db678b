// When an old crack that's no longer drawn may be taken to have gone with the paint around it.
import ./outcomes { reported }
import ./sketch { portrait }

test "a crack that's only beside a loss is not found, and all of it is listed" {
  loss = "l1: 100,100 140,100 140,120 100,120"
  before =
    portrait(["c1: 100,99 140,99", "c2: 100,120.3 140,120.3", "c3: 302,404.8 308,404.8", loss])
  after = portrait([loss, "m2: 300,400 310,400 310,409.6 300,409.6"])
  expect reported(before, after) == """
    Tolerance: 0.5 mm as stated, and 0.500 mm allowing for the alignment.
    Margin: 1.207 mm, since the marks may be off too.
    Growth counts only what lies beyond that margin.
    SUMMARY
    Features: 4 on the first map, 2 on the second.
    Findings: 1 new, 1 not found, 2 inside a loss, 1 unchanged.
    GROWTH BY REGION
    Region         Crack growth  Loss growth  Unknown cracks  Unknown losses
    center                    -     96.0 mm²               -               -
    Total                     -     96.0 mm²               -               -
    UNDER THE MICROSCOPE
        X      Y  Region    Kind       Size  Why                                      Findings
    305.0  404.8  center    loss   96.0 mm²  new: are its edges fresh?                5
    120.0   99.0  top left  crack   40.0 mm  not found again: filled, or overlooked?  1
    FINDINGS
    No.  Kind   Verdict          Growth  Unknown  First map -> second map
      1  crack  not found             -        -  c1 -> (none)
      2  crack  inside a loss         -        -  c2 -> (none)
      3  crack  inside a loss         -        -  c3 -> (none)
      4  loss   unchanged             -        -  l1 -> l1
      5  loss   new            96.0 mm²        -  (none) -> m2
    """
}

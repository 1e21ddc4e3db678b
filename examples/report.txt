ALIGNMENT
Canvas: 600.0 x 800.0 mm. X is mm from its left edge, and Y from its top edge.
Marks: 4 shared, and at most 0.06 mm off.
Scale: one unit of the second map is 25.4028 mm.
Tolerance: 0.5 mm as stated, and 0.565 mm allowing for the alignment.
Margin: 1.237 mm, since the marks may be off too.
Growth counts only what lies beyond that margin.

SUMMARY
Features: 7 on the first map, 7 on the second.
Findings: 1 joined, 2 grown, 1 new, 1 unknown, 1 not found, 2 unchanged.

GROWTH BY REGION
Region         Crack growth  Loss growth  Unknown cracks  Unknown losses
top left                  -            -               -               -
top center                -            -               -               -
top right                 -            -         33.2 mm               -
middle left               -            -               -               -
center               6.1 mm            -               -               -
middle right              -            -               -               -
bottom left         13.2 mm            -               -               -
bottom center       34.5 mm            -               -               -
bottom right              -     31.3 mm²               -               -
Total               53.8 mm     31.3 mm²         33.2 mm               -

UNDER THE MICROSCOPE
    X      Y  Region         Kind       Size  Why                                      Findings
284.0  411.5  center         crack    6.1 mm  join: is it continuous?                  2
460.9  704.7  bottom right   loss   31.3 mm²  growth: are its edges fresh?             5
119.6  687.7  bottom left    crack   13.2 mm  growth: are its edges fresh?             3
364.4  631.3  bottom center  crack   34.5 mm  new: are its edges fresh?                8
532.6   51.0  top right      crack   33.2 mm  not examined before: old or fresh?       7
506.0  404.5  middle right   crack   15.0 mm  not found again: filled, or overlooked?  4

FINDINGS
No.  Kind   Verdict      Growth  Unknown  First map -> second map
  1  crack  unchanged         -        -  c1 -> K1
  2  crack  joined       6.1 mm        -  c2, c3 -> K2
  3  crack  grown       13.2 mm        -  c4 -> K3
  4  crack  not found         -        -  c5 -> (none)
  5  loss   grown      31.3 mm²        -  l1 -> P1
  6  loss   unchanged         -        -  l2 -> P2
  7  crack  unknown           -  33.2 mm  (none) -> K4
  8  crack  new         34.5 mm        -  (none) -> K5

# Before and After the Loan

A conservator maps a painting's cracks and paint losses before it travels, and the borrowing museum maps them again, from its own origin and at its own scale. `loancheck` aligns the two maps by their reference marks, and tells old damage from damage that has grown, joined or newly appeared. It reports the growth in each region of the canvas, and lists the places to examine under the microscope.

## Running it
Build the program, and give it the first map and then the second:

    stet build -o loancheck
    ./loancheck examples/before.json examples/after.json

That prints [examples/report.txt](examples/report.txt). The report says how the maps were aligned, counts the findings, and ends with these three tables:

    GROWTH BY REGION
    Region         Crack growth  Loss growth  Unknown cracks  Unknown losses
    top left                  -            -               -               -
    top center                -            -               -               -
    top right                 -            -         33.2 mm               -
    middle left               -            -               -               -
    center               6.1 mm            -               -               -
    middle right              -            -               -               -
    bottom left         13.2 mm            -               -               -
    bottom center       34.5 mm            -               -               -
    bottom right              -     31.3 mm²               -               -
    Total               53.8 mm     31.3 mm²         33.2 mm               -

    UNDER THE MICROSCOPE
        X      Y  Region         Kind       Size  Why                                      Findings
    284.0  411.5  center         crack    6.1 mm  join: is it continuous?                  2
    460.9  704.7  bottom right   loss   31.3 mm²  growth: are its edges fresh?             5
    119.6  687.7  bottom left    crack   13.2 mm  growth: are its edges fresh?             3
    364.4  631.3  bottom center  crack   34.5 mm  new: are its edges fresh?                8
    532.6   51.0  top right      crack   33.2 mm  not examined before: old or fresh?       7
    506.0  404.5  middle right   crack   15.0 mm  not found again: filled, or overlooked?  4

    FINDINGS
    No.  Kind   Verdict      Growth  Unknown  First map -> second map
      1  crack  unchanged         -        -  c1 -> K1
      2  crack  joined       6.1 mm        -  c2, c3 -> K2
      3  crack  grown       13.2 mm        -  c4 -> K3
      4  crack  not found         -        -  c5 -> (none)
      5  loss   grown      31.3 mm²        -  l1 -> P1
      6  loss   unchanged         -        -  l2 -> P2
      7  crack  unknown           -  33.2 mm  (none) -> K4
      8  crack  new         34.5 mm        -  (none) -> K5

Each crack or loss on a map is a *feature*, and a *finding* holds the features of both maps that are the same damage. Here the cracks c2 and c3 have joined, and the place to look is 284.0 mm from the canvas's left edge and 411.5 mm from its top. K4 lies where the first survey didn't look, so it's unknown, and isn't counted as growth.

| Exit code | Meaning |
|-|-|
| 0 | The report was written, whatever it says. |
| 1 | A map is invalid, or the two can't be aligned. |
| 2 | A file can't be read, or the command line is wrong. For example, it names an unknown fit, gives a tolerance that can't be used, or leaves out a mark that isn't shared. |
| 3 | Some of the output was lost. |
| 141 | The output's reader closed the pipe. |

## The maps
A map is a JSON file, like [examples/before.json](examples/before.json). A point is `[x, y]` in that map's own units, and an outline is a list of three or more points. The second map may have any origin, scale and rotation, and its y may run the other way. Everything is measured on the first map, so that one has to be true to shape, whatever the options.

| Field | What it holds |
|-|-|
| `marks` | `{"name", "at"}` for each reference mark. The maps have to share at least three names, for marks that aren't in a line. Spread them over the canvas. |
| `cracks` | `{"id", "points"}` for each crack, with two or more points. Ids needn't match between the maps. |
| `losses` | `{"id", "outline"}` for each paint loss. |
| `canvas` | `{"top_left", "bottom_right", "width_mm"}`, where x runs across the painting. Only the first map needs it. |
| `tolerance_mm` | The drawing tolerance: how far apart two drawings of the same point may be, in millimeters on the painting. Unless `--tolerance` is given, at least one map has to state it, and the larger applies. |
| `examined` | Optional: the outlines that the survey looked inside. Without it, that's the whole canvas. |
| `not_examined` | Optional: outlines that it didn't look inside, such as behind a label. |
| `regions` | Optional, on the first map: `{"name", "outline"}` for each region. Without it, the canvas is divided three by three. |

## The two tolerances and the margin
No two drawings of a crack are quite the same, so the program allows for three distances. The report gives them at its top, and for the example they're 0.5, 0.565 and 1.237 mm.

- **The stated tolerance** is the drawing tolerance. It's the larger of the maps' `tolerance_mm`, or the one that `--tolerance` gives.
- **The tolerance allowing for the alignment** adds to that as much as the marks show the alignment to be off. Anything that's this close to old damage counts as the same. From here on, "the tolerance" by itself means this one.
- **The margin** also allows for errors in the marks that can't be seen, as when all of them are drawn a little to the left. Only what lies beyond the margin counts as growth.

## The verdicts
Growth is the part of the second map's damage that's further than the margin from all old damage of its kind, where the first survey looked. So a crack that's 5 mm longer, at a margin of 1.2 mm, shows 3.8 mm of growth.

Every amount counts a place once, however many outlines cover it or chains retrace it. A crack is only retraced along the very same line, in either direction, to a millionth of a millimeter: lines that only lie near each other count separately. Findings that overlap each keep their own amount, so they may add up to more than the total.

| Verdict | Meaning |
|-|-|
| grown | Old damage has growth. That includes an extension that's drawn as its own chain, from the end of the old crack's redrawing. |
| joined | It has grown, and the growth connects old damage that was apart. |
| new | It's only on the second map, and the first survey looked at all of it. |
| new join | It's new, and it connects old damage that was apart. |
| partly unknown | It's only on the second map. Part is growth, and part lies where the first survey didn't look. |
| unknown | It has no growth, and some or all of it lies where the first survey didn't look. |
| possibly joined | A gap too narrow to show growth is no longer drawn: one chain crosses it, or several meet there. |
| displaced | It has the same shape, and is up to three margins from where it was. |
| below tolerance | Something has appeared that's smaller than the tolerance. |
| not found, partly found | The second survey looked, and didn't draw it, or not all of it. |
| inside a loss | An old crack is no longer drawn, and all of it is within the tolerance of the second map's losses. |
| not rechecked | The second survey didn't look at some or all of it. |
| doubtful | None of those applies, but some of it is beyond the tolerance from all old damage of its kind. That may be growth or the drawing, so it's listed for the microscope, and adds nothing to any region. |
| unchanged | None of the others applies. |

Read [the limits](#limits) before you rely on a verdict.

## Options
### Choosing the tolerance
`--tolerance MM` sets the stated tolerance, from 0.001 to 1,000,000 mm, without editing a map. It replaces whatever the maps state, and they needn't state any. But no option can make a drawing finer, so one that's finer than either map states is refused, with the maps' larger figure. If it's given twice, the last counts. Everything goes by it just as it would by a map's, and the report says "on request" in place of "as stated".

### Fits, and wrong marks
A *fit* is the kind of mapping that lays the second map over the first. A mark's *misfit* is how far apart the two maps still put it. If the second map is distorted, choose one of the two looser fits.

| `--fit` | The second map may be | Shared marks needed |
|-|-|-|
| `plain`, the default | moved, scaled, rotated or mirrored | 3 |
| `stretch` | also stretched or skewed, as a canvas is by humidity: any affine mapping | 4 |
| `perspective` | also tilted, as a photograph taken off square is: any projective mapping | 5 |

Each takes the least sum of squared misfits, in millimeters on the canvas. For the two looser fits, the report names the fit, and gives the least and the most scale at the canvas's center.

`--without NAME` ignores a shared mark, as if neither map had it, and the report says so. It may be repeated.

When the marks disagree, the maps are refused. The message names the simplest looser fit that would be accepted, or else the mark to leave out, if just one would do. It never suggests a tolerance. It's for you to decide whether its advice names the true cause.

A looser fit is refused for the first of these that applies:
1. There are too few marks.
2. They disagree: their root mean square misfit is over the stated tolerance.
3. They need to be better spread: the margin that would really be used anywhere on the canvas is over 20 times the stated tolerance, or they can't settle a fit once any one is left out. A mark at each corner will do for `stretch`. For `perspective`, add one at the middle of each side, since the corners and the center aren't enough.
4. A point of the second map's damage or areas is on or past a perspective's horizon, which is the line that it sends to infinity.

## How the margin is worked out
The marks are drawn no better than the damage is, and the maps can't show which of them are off. For a plain fit, the margin is t + m × √(1 + (d/s)²), where:
- t is the stated tolerance
- m is the larger of t and the worst mark's misfit
- d is the distance from the shared marks' center to the farthest corner of the canvas
- s is the root mean square distance from that center of the second map's shared marks, once aligned.

That covers marks that are off by up to the stated tolerance. For damage that lies or is aligned off the canvas, d reaches to that damage, if it's further than the corners. Marks spread to the corners keep it small: on a canvas of 600 x 800 mm, at a stated tolerance of 0.5 mm, it's 1.2 mm with a mark at each corner, and 4.1 mm with four marks 100 mm apart in the middle.

A looser fit bends to a wrong mark, which then looks right. So its margin allows for one mark, however wrong. Each mark is left out in turn, and the rest are fitted. The margin is the largest t + shift + t × gain, over every mark and all of the canvas, where:
- a place's shift is how far the rest's fit puts it from where the whole fit does
- its gain is the farthest that the rest's fit could move it, to first order, if those marks moved by 1 mm as a root mean square.

The tolerance allowing for the alignment is then t + the largest shift. On the canvas above, the margin is 2.0 mm for `stretch` with a mark at each corner, and 2.75 mm for `perspective` with four more at the sides. Damage off the canvas widens its own margin here too. So does damage where first order isn't enough for a perspective.

A plain fit doesn't refuse marks that huddle. But under any fit, when the margin is over 10 times the stated tolerance, the ALIGNMENT section ends with a warning that growth may be missed.

## Limits
**What's called new**
- Damage up to a margin off the canvas counts as on it, so it can be "new" unless `not_examined` covers it. A coarser tolerance or a looser fit widens that band: a crack 3 mm off the canvas can be "unknown" at 0.5 mm, and "new" at `--tolerance 2`.
- A tiny twig at a crack's tip can make its extension "new". An extension that's drawn as its own chain is also "new" if the old crack's redrawing is drawn twice, or ends in a chain no longer than half the stated tolerance.
- Swapping names among symmetric marks can mirror a map unnoticed. Old damage then reads as "not found" and "new".

**What can be missed**
- A displaced crack shows no growth, even if it's a little longer.
- A finding can be "unchanged", and not listed, though the second map leaves out a twig within the margin of its crack, or a stretch of the crack that runs within the margin of a loss.
- A loss is measured in level rows, so its area is approximate, and a part that's thinner than a row can be missed. A level strip of paint that falls out from between old losses can be "unchanged" if it's less than a row wider than twice the tolerance, such as 1.04 mm wide at a tolerance of 0.5 mm.
- A narrow gap that has closed may go unlisted if the first map already connects its sides within ten margins. That's measured along its cracks, which connect wherever they're within the tolerance of each other.
- Such a gap can also be missed if the second map is drawn out of place, and one old crack, such as one that runs just beside the gap, could account for all that's drawn there.

**What depends on the drawing**
- Slips of over a quarter of the tolerance can list a narrow gap that never was, where a network's junctions are within about three margins of each other and the maps cut it into chains differently. They can also list one that's still open, where the second map's chains along its sides meet further on.
- The cuts between chains matter in three other ways. A displaced crack that's drawn as two chains can count as growth. A cut exactly where a third chain ends makes a branch point, and the pieces then count as separate cracks for joins. And where other cracks lie within the margin, a short piece may be paired with one of those, which can add a narrow gap, or hide one that isn't at a tip.
- A map's order may decide which of two close cracks has grown. Misdrawn marks can have a feature paired with a neighbor that it then matches better.
- An exact tie, such as two ends that are just half the stated tolerance apart, may be judged either way in other coordinates. A number that's just halfway between two printed values may be rounded either way.
- A plain fit's margin doesn't cover marks that are off by more than the stated tolerance.

**Reading the report**
- A place for the microscope is the middle of all the changes that adjoin there, which can be far from the join or gap itself.
- A region that the second survey didn't examine shows "-", just as a sound one does.
- The report only prints the usual margin, and its warning goes by that. A wider one can be used off the canvas, and under a perspective, where errors that all conspire can beat the formula. On a canvas of 600 x 800 mm, they do so by about 2% at a stated tolerance of 0.5 mm, and by a quarter at 5 mm, mostly off the canvas.
- The closest perspective is found by a search. If the marks are far from agreeing, it may not be the very closest, so the refusal's worst mark is only a hint.
- Names that read like the report's own words aren't refused. A region named "Total" or "(elsewhere)", or an id such as "(none)" or "c1, c2", makes a row ambiguous.

**Speed**
- A painting with 22,500 findings takes about 6 seconds and 550 MB, or about 40 seconds at `--tolerance 10`. A network of cracks with 10,000 cells takes about 2 seconds.
- Finely traced losses are slow at a wide margin: 500 round ones of 400 points each, 25 mm apart, take about two minutes at `--tolerance 10`.
- An outline of 16,000 points that zigzags far more finely than the tolerance takes about 13 seconds, and one that's drawn around 3,600 other losses takes about 10.
- A looser fit is slower with many marks, above all for damage off the canvas. With 10,000 cracks, it takes about 4 seconds for 100 marks, and 40 for 1,000.

[NOTES.md](NOTES.md) has the finer rules.

## What's proved, and what's only tested
### Proved
These hold for every run that produces a report:
- Every feature of both maps is in exactly one finding.
- A finding's growth is always part of its own features on the second map. It's beyond the margin of all old damage of its kind, lies where the first survey looked, and isn't on a speck, which is a feature smaller than the tolerance.
- A finding's unknown parts always lie where the first survey didn't look. If the finding has old damage, they're beyond the margin too.
- Nothing on the second map that's beyond the margin is left out. It's unknown where the first survey didn't look. Elsewhere it's growth, unless it's on a speck, or its finding is one pair of features set aside as displaced.
- A finding is called grown, joined, new, new join or partly unknown just when it has growth. It's called unknown just when it has an unknown part and no growth.
- A finding is called new or new join just when it has growth, no unknown part and nothing on the first map. The first survey then looked at all of it.
- A finding is only called unchanged if all that the second map draws of it is within the tolerance of old damage of its kind. That the second map still shows all of the old damage is only tested.
- Every finding is named in the microscope's list, unless it's unchanged or inside a loss. One with growth is named for a join, growth or new damage, one with doubtful parts as doubtful, and likewise for each other reason.
- An old crack that's paired with nothing is named in that list, unless all of it is within the tolerance of the second map's losses.
- Each part of the growth or unknown damage goes to the first region listed that holds it, or else to "(elsewhere)". No part is left out, and none goes to two regions.
- The fit that's recorded is the one that was asked for. The marks recorded as left out are just those that were asked for, and every other shared mark is recorded as used. That the alignment is worked out from them is only tested.
- The stated tolerance is the one that was asked for, or else the larger of the maps'. It's never finer than either map states. It's recorded as requested just when it was.

In those rules, the margin is the one that's used at that place, which can be wider than the printed one. Off the canvas, a looser fit can leave it with no limit. A loss is judged by its outline and by the rows across it. [src/fates.stet](src/fates.stet) defines the proofs' terms.

It's also proved that a refusal's advice only tries an option with the same `--tolerance` as the command had, or with none if it had none.

### Checked on every run
The marks fit to within the stated tolerance, as a root mean square. The widest margin that a looser fit works out for the canvas is at most 20 times the stated tolerance.

### Only tested
The proofs take these on trust:
- reading the options and the maps, and placing the features on the canvas
- the values of the margin and of the tolerance that allows for the alignment
- finding which parts of a line are near damage, unexamined or in a region
- which features are paired or carry on from others, and which are specks or displaced
- which growth is a join, and which narrow gaps have closed
- which regions are only touched by their parts, and so show "-"
- every amount, with the taking out of its overlaps, and the position given for a place
- the text of the report, including "on request" and the marks that it says are left out.

Those are tested on fixed cases, and on random paintings against separate, plain geometry. Within the limits above, the tests show that:
- An unchanged painting shows no growth, and unexamined damage is unknown, if the marks and the damage are drawn within the stated tolerance. Under a looser fit, that holds with one wrong mark too.
- Neither map's coordinates change the findings, and a looser fit undoes any distortion of its kind.
- A requested tolerance gives what maps that stated it would, and leaving out a mark gives what maps without it would, except that the report says so.
- A feature is paired with its own redrawing, and an extension is judged with the crack that it carries on from.
- A gap that has closed is listed however the maps cut their chains, and an exact redrawing is unchanged.
- The printed amounts are right for each region and finding, and count each place once.

The scripts in test/ also check the built program's findings on large paintings.

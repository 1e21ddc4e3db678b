# Before and After the Loan

`loancheck` aligns two damage maps of a painting, and tells old cracks and paint losses from ones that have grown, joined or newly appeared. It reports growth by region of the canvas, and lists the places to examine under the microscope.

    stet build -o loancheck
    ./loancheck examples/before.json examples/after.json

That prints [examples/report.txt](examples/report.txt), which ends with:

    No.  Kind   Verdict      Growth  Unknown  First map -> second map
      1  crack  unchanged         -        -  c1 -> K1
      2  crack  joined       6.1 mm        -  c2, c3 -> K2
      3  crack  grown       13.2 mm        -  c4 -> K3
      4  crack  not found         -        -  c5 -> (none)
      5  loss   grown      31.3 mm²        -  l1 -> P1
      6  loss   unchanged         -        -  l2 -> P2
      7  crack  unknown           -  33.2 mm  (none) -> K4
      8  crack  new         34.5 mm        -  (none) -> K5

It exits with 0 once the report is written, whatever that says. 1 means that a map is invalid or the two can't be aligned, 2 a wrong command line, such as an unknown fit, a tolerance that can't be used or leaving out a mark that isn't shared, or an unreadable file, and 3 that output was lost, or 141 if its reader closed the pipe.

## The maps
A map is a JSON file, like [examples/before.json](examples/before.json). A point is `[x, y]` in that map's own units, and an outline is a list of three or more points. The second map may have any origin, scale and rotation, and its y may run the other way. Everything is measured on the first map, so that one has to be true to shape, whatever the fit.

| Field | What it holds |
|-|-|
| `marks` | `{"name", "at"}` for each reference mark. The maps have to share at least three names, for marks that aren't in a line. Spread them over the canvas. |
| `cracks` | `{"id", "points"}` for each crack, with two or more points. Ids needn't match between the maps. |
| `losses` | `{"id", "outline"}` for each paint loss. |
| `canvas` | `{"top_left", "bottom_right", "width_mm"}`, where x runs across the painting. Only the first map needs it. |
| `tolerance_mm` | The drawing tolerance, in millimeters on the painting. Unless `--tolerance` is given, at least one map has to state it, and the larger applies. |
| `examined` | Optional: the outlines that the survey looked inside. Without it, that's the whole canvas. |
| `not_examined` | Optional: outlines that it didn't look inside, such as behind a label. |
| `regions` | Optional, on the first map: `{"name", "outline"}` for each region. Without it, the canvas is divided three by three. |

## Choosing the tolerance
`--tolerance MM` gives the drawing tolerance, from 0.001 to 1,000,000 mm, without editing a map. It replaces whatever the maps state, and they needn't state any. But no option can make a drawing finer, so one that's finer than either map states is refused, with the maps' larger figure. If it's given twice, the last counts. The report then says "on request" in place of "as stated":

    Tolerance: 1.25 mm on request, and 2.208 mm allowing for the alignment.

Everything else goes by it just as it would by a map's, so "the stated tolerance" then means this one, here and in the report's warning. The advice below never suggests a tolerance.

## Fits, and wrong marks
| `--fit` | The second map may be | Shared marks needed |
|-|-|-|
| `plain`, the default | moved, scaled, rotated or mirrored | 3 |
| `stretch` | also stretched or skewed, as a canvas is by humidity: any affine mapping | 4 |
| `perspective` | also tilted, as a photograph taken off square is: any projective mapping | 5 |

Each takes the least sum of squared misfits, in millimeters on the canvas. For the two looser fits, the report names the fit, and gives the least and the most scale at the canvas's center.

`--without NAME` ignores a shared mark, as if neither map had it, and the report says so. It may be repeated.

When the marks disagree, the maps are refused. The message names the simplest looser fit that would be accepted, or else the mark to leave out, if just one would do. It's for you to decide whether that's the true cause.

A looser fit is refused for the first of these that applies:
1. There are too few marks.
2. They disagree: their root mean square misfit is over the stated tolerance.
3. They need to be better spread: the margin that would really be used anywhere on the canvas is over 20 times the stated tolerance, or they can't settle a fit once any one is left out. A mark at each corner will do for `stretch`. For `perspective`, add one at the middle of each side, since the corners and the center aren't enough.
4. A point of the second map's damage or areas is on or past the horizon.

## The margin
The marks are drawn no better than the damage is, and the maps can't show which of them are off. So places are compared across the two maps by a margin, which the report gives. For a plain fit, it's t + m × √(1 + (d/s)²), where:
- t is the stated tolerance
- m is the larger of t and the worst mark's misfit
- d is the distance from the shared marks' center to the farthest corner of the canvas
- s is the root mean square distance from that center of the second map's shared marks, once aligned.

The margin covers damage on the canvas when marks are off by up to the tolerance. It doesn't cover marks that are further off. For damage that lies or is aligned off the canvas, d reaches to that damage, if it's further than the corners. Marks spread to the corners keep it small: on a canvas of 600 x 800 mm, at a tolerance of 0.5 mm, it's 1.2 mm with a mark at each corner, and 4.1 mm with four marks 100 mm apart in the middle.

A looser fit bends to a wrong mark, which then looks right. So its margin allows for one mark, however wrong. Each mark is left out in turn, and the rest are fitted. The margin is the largest t + shift + t × gain, over every mark and all of the canvas, where:
- a place's shift is how far the rest's fit puts it from where the whole fit does
- its gain is the farthest that the rest's fit could move it, to first order, if those marks moved by 1 mm as a root mean square.

The tolerance allowing for the alignment is then t + the largest shift. On the canvas above, the margin is 2.0 mm for `stretch` with a mark at each corner, and 2.75 mm for `perspective` with four more at the sides. Damage off the canvas widens its own margin here too. So does damage where first order isn't enough for a perspective, as [NOTES.md](NOTES.md) explains. The refusal goes by that wider margin, but as a limit, a perspective's printed margin and its warning still go by the formula.

A plain fit doesn't refuse marks that huddle. But under any fit, when the margin is over 10 times the stated tolerance, the ALIGNMENT section ends with a warning that growth may be missed.

## The verdicts
Growth is the part of the second map's damage that's further than the margin from all old damage of its kind, where the first survey looked. So a crack that's 5 mm longer, at a margin of 1.2 mm, shows 3.8 mm of growth.

Every amount counts a place once, however many outlines cover it or chains retrace it. A crack is only retraced along the very same line, in either direction, to a millionth of a millimeter: lines that only lie near each other count separately. Findings that overlap each keep their own amount, so they may add up to more than the total.

| Verdict | Meaning |
|-|-|
| grown | Old damage with growth. That includes an extension that's drawn as its own chain, from the end of the old crack's redrawing. |
| joined | The same, and the growth connects old damage that was apart. |
| new | Only on the second map, and the first survey looked at all of it. |
| new join | The same, and it connects old damage that was apart. |
| partly unknown | Only on the second map. Part is growth, and part lies where the first survey didn't look. |
| unknown | It has no growth, and some or all of it lies where the first survey didn't look. |
| possibly joined | A gap too narrow to show growth is no longer drawn: one chain crosses it, or several meet there. It may be missed if the first map already connects its sides within ten margins, along its cracks. |
| displaced | The same shape, up to three margins from where it was. |
| below tolerance | Something has appeared that's smaller than the tolerance. |
| not found, partly found | The second survey looked, and didn't draw it, or not all of it. |
| inside a loss | An old crack that's no longer drawn, and all of it is within the tolerance, allowing for the alignment, of the second map's losses. |
| not rechecked | The second survey didn't look at some or all of it. |
| doubtful | None of those, but some of it is further from all old damage of its kind than the tolerance that allows for the alignment. That may be growth or the drawing, so it's listed for the microscope, and adds nothing to any region. |
| unchanged | None of those. |

These have some limits:
- A finding can be "unchanged", and not listed, though the second map leaves out a twig within the margin of its crack, or a stretch of the crack that runs within the margin of a loss.
- An extension that's drawn as its own chain is "new" if the old crack's redrawing is drawn twice, or ends in a chain no longer than half the stated tolerance.
- Where cracks run within a margin of each other, slips of the hand can hide a closed gap or list an open one.
- An exact tie, such as two ends that are just half the tolerance apart, may be judged either way in other coordinates.
- A map's order may decide which of two close cracks has grown.
- Swapping names among symmetric marks can mirror a map unnoticed. Old damage then reads as "not found" and "new".
- A region that the second survey didn't examine shows "-", just as a sound one does.

[NOTES.md](NOTES.md) has the finer rules.

## What's proved, and what's only tested
Proved, for every run that produces a report:
- The fit that's recorded is the one that was asked for. The marks recorded as left out are just those that were asked for, and every other shared mark is recorded as used. That the alignment is worked out from them is only tested.
- The stated tolerance is the one that was asked for, or else the larger of the maps'. It's never finer than either map states. It's recorded as requested just when it was.
- Every feature of both maps is in exactly one finding.
- A finding's growth is always part of its own features on the second map. It's beyond the margin of all old damage of its kind, lies where the first survey looked, and isn't on a speck, which is a feature smaller than the tolerance.
- A finding's unknown parts always lie where the first survey didn't look. If the finding has old damage, they're beyond the margin too.
- Nothing on the second map that's beyond the margin is left out. It's unknown where the first survey didn't look. Elsewhere it's growth, unless it's on a speck, or its finding is one pair of features set aside as displaced.
- A finding is called grown, joined, new, new join or partly unknown just when it has growth. It's called unknown just when it has an unknown part and no growth.
- A finding is called new or new join just when it has growth, no unknown part and nothing on the first map. The first survey then looked at all of it.
- A finding is only called unchanged if all that the second map draws of it is within the tolerance, allowing for the alignment, of old damage of its kind. That the second map still shows all of the old damage is only tested.
- Every finding is named in the microscope's list, unless it's unchanged or inside a loss. One with growth is named for a join, growth or new damage, one with doubtful parts as doubtful, and likewise for each other reason.
- An old crack that's paired with nothing is named in that list, unless all of it is within the tolerance, allowing for the alignment, of the second map's losses.
- Each part of the growth or unknown damage goes to the first region that holds it, or else to "(elsewhere)". No part is left out, and none goes to two regions.

In those rules, the margin is the one that's used at that place, which can be wider than the printed one. That happens off the canvas, where a looser fit can leave it with no limit, and on the canvas under a perspective. A loss is judged by its outline and by rows across it, so a part that's thinner than a row can be missed.

The proofs take these on trust:
- reading the options and the maps, and placing the features on the canvas
- the values of the margin and of the tolerance that allows for the alignment
- finding which parts of a line are near damage, unexamined or in a region
- which features are paired or carry on from others, and which are specks or displaced
- which growth is a join, and which narrow gaps have closed
- which regions are only touched by their parts, and so show "-"
- every amount, with the taking out of its overlaps, and the position given for a place
- the text of the report, including "on request" and the marks that it says are left out.

[src/fates.stet](src/fates.stet) defines the proofs' terms.

It's also proved that the advice only tries an option with the same `--tolerance` as the command had, or with none if it had none.

Checked on every run: the marks fit to within the tolerance, as a root mean square, and the widest margin that a looser fit works out for the canvas is at most 20 times the stated tolerance.

All the rest is only tested, on fixed cases and on random paintings:
- **Geometry.** Against separate, plain geometry, growth is never within the margin or outside the examined area, other damage isn't missed, what's beyond the tolerance is listed, and a crack that isn't redrawn is only inside a loss if it's within the tolerance of losses. A point is unexamined just if it's within the margin of a place that wasn't looked at, as [NOTES.md](NOTES.md) has it for the canvas's edge. Ties aside, neither map's coordinates make a difference, and unless a crack is displaced, nor do the second map's cuts to the amount of growth, or its drawing everything twice.
- **The margin.** With misdrawn marks, placed anywhere, an unchanged painting shows no growth, on the canvas or off it, and damage where the first survey didn't look is unknown. The warning is printed just when it's due.
- **Looser fits.** Each undoes any distortion of its kind, and no small change brings the marks closer. Shifts and gains agree with fitting the marks again, and the largest with a grid of places. With one wrong mark, and the rest misdrawn in the worst directions, an unchanged painting shows no growth, and unexamined damage is unknown. Stretching or tilting the second map only changes the Scale line, and leaving a mark out only adds its line to the report of maps without it. On the canvas, a crack is never taken for another that's over 20 tolerances away. The refusals and the advice are tested on fixed cases.
- **A requested tolerance.** Under every fit, with or without a mark left out, it gives the same report, refusal or advice as maps that state it, but for the words "on request", if the maps themselves state none that's coarser. With a drawing that's within the maps' tolerance, no option makes an unchanged painting show growth, or damage under a label new.
- **Pairing.** Each feature is in a finding with its own redrawing, if that's within the tolerance of it once aligned. A crack that has grown is with what it has grown into, if the old part is drawn exactly and no other crack looks just like it. Misdrawn marks can put either further off, and then it may be paired with a neighbor that it matches better.
- **Extensions.** Where many ends crowd together, a finding takes in just the chains that carry on from it, and none of those is called new. A straight extension gets the verdict and the places that it would as one chain with the old crack.
- **Joins and narrow gaps.** In a row of cracks, each gap that has closed is listed once and no other is, wherever either map cuts its chains. Cracks side by side are listed at each bridge between them, and a loss joins another just if it grows to within the margin. Where the margin is wider than printed, growth only joins what's within the one that it was measured by. In a network or a ring, a gap that closes at a tip is listed, however the maps cut their chains and whatever is drawn beside it. An exact redrawing of a network is unchanged, however it's cut. Any other is only "possibly joined" if it has features meet that were apart, and rows of short cracks that stay apart never are, even with misdrawn marks. [NOTES.md](NOTES.md) says where the cuts can still matter.
- **The printed report.** Each region's amounts and the totals agree with plain geometry, each finding and place has its row and each place its region, and every feature is named once. Where damage meets borders, a region shows an amount just if it has some length or area of it. Where chains are retraced and outlines overlap, the amounts of findings, places, regions and totals agree with the steps and squares that are covered on a grid, and totals with the exact area that triangles cover.
- **Size.** A script checks every finding of a painting with 22,500 of them, which takes the program about 6 seconds and 550 MB. A wide margin takes longer on dense damage: about 40 seconds for that painting at a margin of 25 mm, which is about what `--tolerance 10` gives. So does an outline that zigzags far more finely than the tolerance: about 13 seconds for a loss of 16,000 such points, against 1 for a smooth one. Overlapping losses add to the time: about 10 seconds for one outline that's drawn around 3,600 earlier ones. A looser fit takes longer with many marks, above all for damage off the canvas: another script has 100 marks and 10,000 cracks, and takes about 4 seconds, or 40 with 1,000 marks. A third checks that just the closed gaps are listed in a network of 10,000 cells, which takes about 2 seconds.

# Notes

## Open questions about the spec
None.

## Rules that must always hold
In these notes, the stated tolerance is the larger of those that the maps state, or the one that `--tolerance` gives, which is never finer.

1. A difference smaller than the drawing tolerance is never reported as growth. If every mark and every point of damage is drawn within the tolerance that the maps state, an unchanged painting shows no growth, wherever its marks are and whatever the options. The same goes for a coarser tolerance that's requested.
2. With such a drawing, damage where the first survey didn't look is marked unknown, and no option has it called new or counted as growth. Damage up to a margin off the canvas counts as on it, so it can be "new" unless `not_examined` covers it. A coarser tolerance or a looser fit widens that band.
3. Every crack and loss of both maps is in the report's findings exactly once.
4. Damage that really has spread, where the first survey looked, is reported and sent to the microscope. A finding that reaches beyond the tolerance (allowing for the alignment) from all old damage of its kind is never "unchanged", and is always listed for the microscope. Inside a loss, this holds for the rows that it's measured in. So a level strip of paint that falls out from between old losses can be "unchanged" if it's less than a row wider than twice the tolerance: 1.04 mm wide, at a tolerance of 0.5 mm.
5. The origin, scale and orientation of the second map don't change the findings, and maps whose marks disagree are refused. As a limit, an exact tie may be judged either way in other coordinates.
6. All growth is counted in exactly one region.
7. A feature whose redrawing is within the tolerance of it, once aligned, is in the same finding as that redrawing.
8. No place is counted twice in any amount, however many outlines cover it or chains retrace it.
9. A chain that carries on from an old crack's redrawing is never called new. As a limit, a redrawing takes no extension if it's drawn twice, or if its last chain is no longer than half the stated tolerance. Two paired chains then end at its tip, which is how a cut in a crack's side is known, so the extension is "new".
10. An old crack that isn't redrawn is listed for the microscope, unless all of it is within the tolerance of the second map's losses. As a limit, that only covers one that's in a finding with nothing on the second map. So a finding can be "unchanged", and not listed, though the second map leaves out a twig within the margin of its crack, or a stretch of the crack that runs within the margin of a loss.
11. Under `--fit stretch` or `--fit perspective`, one mark, however wrong, never makes an unchanged painting show growth, or unexamined damage new, if everything else is drawn within the tolerance.
12. Stretching the second map changes nothing but the Scale line under either of those fits, and nor does tilting it under `perspective`. As a limit, a number that's just halfway between two printed values may be rounded either way.
13. No mark is left out, and no fit loosened, unless the user asks and the report says so.
14. A report that goes by a requested tolerance always says so, and no other report does.
15. Asking for the tolerance that already applies only changes "as stated" to "on request". Asking for a coarser one gives what maps that stated it would, with the same change. Asking for a finer one is refused.
16. A looser fit never uses a margin of over 20 stated tolerances on the canvas.
17. An exact redrawing is never "possibly joined", however it's cut into chains.
18. If a crack's tip stops short of a line by more than the tolerance that allows for the alignment, and by at most two margins, and the second map connects them there, the narrow gap is listed. That holds however either map cuts its chains, whatever else the second draws beside it, and even if both sides are one chain. As a limit, it may go unlisted if the first map already connects the sides within ten margins, measured along its cracks, which connect wherever they're within the tolerance of each other. It can also be missed if the second map is drawn out of place, and one old crack, such as one that runs just beside the gap, could account for all that's drawn there.

## Other rules
- The stated tolerance bounds the difference between the two drawings, so two that are stated aren't added.
- `--tolerance` doesn't excuse an invalid map: one whose own `tolerance_mm` is out of range is still refused. A tolerance that's too fine is refused after that, and after a first map with no canvas, but before anything about the marks or how far a point is from the canvas.
- Below, "the tolerance" is the one that allows for the alignment: the stated one plus the worst mark's misfit, times more if the marks huddle together. Under a looser fit, which is `stretch` or `perspective`, it's the stated one plus the largest shift.
- Maps are refused if the marks' root mean square misfit is over the stated tolerance. For a looser fit, that holds even if the marks can't settle it, since the least misfit is the same for all the fits that they leave open.
- The closest perspective is found by a search. If the marks are far from agreeing, it may not be the very closest, so the refusal's worst mark is only a hint.
- A gain is measured from where the rest's own fit puts the place and those marks. A looser fit's margin of just 20 stated tolerances is accepted.
- The near side of a horizon is the one that has the center of the second map's shared marks. A point is on the horizon if it's a million times closer to it than that center is. The second map's areas are its `examined` and `not_examined`.
- Advice is only given if the same command would then write a report, with the marks that it already leaves out and any tolerance that it asks for. It never suggests a tolerance. Leaving out one more is tried under the fit that was asked for. The mark's name ends the message, with no quotes.
- A line's parts off the canvas are compared with the other map's damage and unexamined places by the margin's formula with d taken to the line's further end, if that gives more. Under a looser fit, it's the largest margin along the line, which has no limit if the line reaches the horizon of a rest's fit. The report only prints the usual margin. An old crack on the canvas is still sought by that, so it may be "partly found" if its redrawing lands further off.
- Under `perspective`, a line on or off the canvas is also given a wider margin if one wrong mark, with each of the rest off by up to the stated tolerance, might put it further off than the formula allows. On a canvas of 600 x 800 mm at a tolerance of 0.5 mm, that happens near the worst corner with about one layout of marks in 300, and at 2 mm with one in five. Off the canvas, it has no limit if the tolerance is so coarse that those errors could change a mark's depth by a third, compared with the line's.
- A perspective is refused if that wider margin is over 20 stated tolerances anywhere on the canvas. As a limit, its printed margin and its warning go by the first-order formula alone. Errors that all conspire can beat the formula: by about 2% at a tolerance of 0.5 mm on a canvas of 600 x 800 mm, and by a quarter at 5 mm, mostly off the canvas.
- Whatever is within the margin of an unexamined place is unexamined too. The canvas's own edge is the exception: for damage on the canvas or up to a margin over it, only `not_examined` and what `examined` leaves out of the canvas count. Further out, it's unknown unless `examined` covers it, with a margin to spare. So damage just over the edge, such as on a tacking edge, can be called new unless `not_examined` covers it.
- Damage that's within the margin of what the first map drew is old or doubtful, even in an unexamined area. But if a feature is on one map only, all of it that the other survey didn't look at is unknown or not rechecked.
- Of a crack that's "not found", the microscope gets the parts that are beyond the margin of the second map's cracks and losses, or all of it if there are none.
- Only a doubtful finding has its doubtful parts listed. One with another verdict is listed for that verdict's reasons.
- Cracks are only compared with cracks, and losses with losses. So paint that flakes along an old crack is a new loss, and a crack inside an old loss is a new crack.
- Two cracks are paired if half of the shorter runs within the margin of the longer, though at least 4 margins of it must, and 10 are always enough. Two losses are paired if a quarter of the smaller is that close to the larger. A feature with 90% that close to the other map's damage is paired in any case: with all that match it to within the tolerance, or else with the one that its corners stray least from. If they stray beyond the tolerance from all, one that matches it to within the margin comes first.
- On the second map, an unpaired chain carries on from a paired one if an end of each is within half the stated tolerance of the other's, and no other paired chain ends that close to the unpaired one's end. It then belongs to that chain's finding, as do unpaired chains that meet it end to end, as closely, and so on. If they carry on from several findings, those become one. A displaced crack takes no extension, and a chain that meets an old crack's side stays apart.
- A finding with an extension is judged as if that were drawn as one chain with it, for specks and joins too. But what's left undrawn between the ends adds to no amount.
- Growth joins old features if it comes within the margin of two that didn't touch, where features touch if they're within the tolerance of each other. Two chains that end at the very same point, where no third one ends, count as one crack here. The margin is the one that the growth was measured by, so a wider one off the canvas only counts for growth off the canvas. A feature that's only met by another's growth keeps its own verdict, and is listed with the join under the microscope.
- A gap is too narrow to show growth if it's at most two margins wide. It has possibly closed if the second map draws the damage along its two sides as one piece, or as pieces that meet, which means within half the stated tolerance, even by a slip of the hand. Something that it draws within the margin of a side also has to be over a quarter of the tolerance from all old damage of its kind. The findings on both sides are then "possibly joined", and share a place under the microscope. Along a long gap, there's one wherever the second map draws something between the sides, clear of old damage by the tolerance, or failing that by a half or a quarter of it. As a limit, slips of over a quarter of the tolerance can still list a gap that never was, where a network's junctions are within about three margins of each other and the maps cut it differently, or one that's still open, where the second map's chains along its sides meet further on.
- A tip is a point that every crack leaves the same way, to within about 25 degrees, so a chain may end there or turn back. The second map connects it "there" if it runs from the tip to the line within about five margins. The place is on whichever side comes first in the first map, and cracks that only branch off near the gap keep their own verdicts.
- A feature is displaced, and has no growth, only if each map shows a part that the other lacks. So a straight crack that has lost about as much at one end as it gained at the other is displaced.
- The cuts between chains matter in three ways. Displacement is judged chain by chain, so a displaced crack that's drawn as two chains can count as growth. A cut exactly where a third chain ends makes a branch point, and the pieces then count as separate cracks for joins. And where other cracks lie within the margin, a short piece may be paired with one of those, which can add a narrow gap, or hide one that isn't at a tip.
- A speck is never growth, but it's listed for the microscope. That's a feature whose points are all closer together than the tolerance, counting those of any features of its kind that it's drawn in contact with or that count as one chain with it, directly or through others.
- A loss's growth or doubtful part is measured in rows a quarter of a tolerance wide, or 1/4096 of its height if that's more. So its area is approximate, and a part inside the outline that's thinner than a row can be missed.
- An outline that crosses itself encloses all that it winds around.
- A region that damage only touches, to within two millionths of a millimeter, shows "-". A crack along a border goes to the first region that has that border, and so does a loss with no area that lies wholly along one.
- Where regions overlap, the first one listed counts. What's in none is "(elsewhere)". The second map's `canvas` and `regions` aren't used.
- Changes that are within the tolerance of each other are one place for the microscope. Its list goes: joins, growth, new damage, doubtful parts, narrow gaps, unknown, displaced, specks, not found, not rechecked. Within each, losses come before cracks, and larger before smaller.
- A map is refused for an unknown field, or an id, mark or region name that's repeated, blank or holds a control character. Names that read like the report's own words aren't refused, so a region named "Total" or "(elsewhere)", or an id such as "(none)" or "c1, c2", makes a row ambiguous.
- So that rounding can't matter, coordinates have to be within a billion of 0, lengths from 0.001 mm to 1 km, and points within 2 km of the canvas.

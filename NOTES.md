# Notes
These notes use the terms of [README.md](README.md), so "the tolerance" is the one that allows for the alignment. The exceptions to these rules are under its [Limits](README.md#limits).

## Rules that must always hold
1. A difference smaller than the stated tolerance is never reported as growth. If every mark and every point of damage is drawn within it, an unchanged painting shows no growth, and damage where the first survey didn't look is unknown, and never new or growth. That holds wherever the marks are and whatever the options, and under a looser fit, even if one mark is wrong by any amount. Damage up to a margin off the canvas counts as on it.
2. Every crack and loss of both maps is in the report's findings exactly once.
3. Damage that really has spread, where the first survey looked, is reported and sent to the microscope. A finding that reaches beyond the tolerance from all old damage of its kind is never "unchanged", and is always listed. Inside a loss, this holds for the rows that it's measured in.
4. An old crack whose finding has nothing on the second map is listed for the microscope, unless all of it is within the tolerance of that map's losses.
5. All growth is counted in exactly one region, and no place is counted twice in any amount, however many outlines cover it or chains retrace it.
6. A feature whose redrawing is within the tolerance of it, once aligned, is in the same finding as that redrawing. A chain that carries on from an old crack's redrawing is never called new.
7. If a crack's tip stops short of a line by more than the tolerance, and by at most two margins, and the second map connects them there, the narrow gap is listed. That holds however either map cuts its chains, whatever else the second draws beside it, and even if both sides are one chain. An exact redrawing is never "possibly joined", however it's cut.
8. The origin, scale and orientation of the second map don't change the findings. Under a looser fit, stretching it changes nothing but the Scale line, and nor does tilting it under `perspective`.
9. Maps whose marks disagree are refused, and a looser fit never uses a margin of over 20 stated tolerances on the canvas.
10. A mark is left out, a fit loosened or the maps' tolerance replaced only if the user asks, and the report says so just then. A requested tolerance gives what maps that stated it would, with "on request" for "as stated". One that's finer than a map states is refused.

## Other rules
### Maps and refusals
- A map is refused for an unknown field, or an id, mark or region name that's repeated, blank or holds a control character.
- So that rounding can't matter, coordinates have to be within a billion of 0, lengths from 0.001 mm to 1 km, and points within 2 km of the canvas.
- The second map's `canvas` and `regions` aren't used.
- `--tolerance` doesn't excuse an invalid map: one whose own `tolerance_mm` is out of range is still refused. A tolerance that's too fine is refused after that, and after a first map with no canvas, but before anything about the marks or how far a point is from the canvas.
- Under every fit, marks disagree if their root mean square misfit is over the stated tolerance. That's the refusal even if they can't settle a looser fit either.
- The near side of a horizon is the one that has the center of the second map's shared marks. A point is on the horizon if it's a million times closer to it than that center is. The second map's areas are its `examined` and `not_examined`.
- Advice is only given if the same command would then write a report, with the marks that it already leaves out and any tolerance that it asks for. Leaving out one more is tried under the fit that was asked for. The mark's name ends the message, with no quotes.

### The tolerance and the margin
- Under a plain fit, the tolerance is the stated one plus the worst mark's misfit, which is scaled up if the marks huddle together.
- A gain is measured from where the rest's own fit puts the place and those marks.
- A line's parts off the canvas are compared with the other map's damage and unexamined places by the margin's formula with d taken to the line's further end, if that gives more. Under a looser fit, it's the largest margin along the line, which has no limit if the line reaches the horizon of a rest's fit. An old crack on the canvas is sought by the usual margin, so it may be "partly found" if its redrawing lands further off.
- Under `perspective`, a line on or off the canvas is also given a wider margin if one wrong mark, with each of the rest off by up to the stated tolerance, might put it further off than the formula allows. On a canvas of 600 x 800 mm at a stated tolerance of 0.5 mm, that happens near the worst corner with about one layout of marks in 300, and at 2 mm with one in five. Off the canvas, it has no limit if the stated tolerance is so coarse that those errors could change a mark's depth by a third, compared with the line's.

### Unexamined areas
- Whatever is within the margin of an unexamined place is unexamined too. For damage that counts as on the canvas, those places are only `not_examined` and what `examined` leaves out of the canvas. Further out, damage is unknown unless `examined` covers it, with a margin to spare.
- Damage that's within the margin of what the first map drew is old or doubtful, even in an unexamined area. But if a feature is on one map only, all of it that the other survey didn't look at is unknown or not rechecked.

### Pairing
- Cracks are only compared with cracks, and losses with losses. So paint that flakes along an old crack is a new loss, and a crack inside an old loss is a new crack.
- Two cracks are paired if half of the shorter runs within the margin of the longer, though at least 4 margins of it must, and 10 are always enough. Two losses are paired if a quarter of the smaller is that close to the larger. A feature with 90% that close to the other map's damage is paired in any case: with all that match it to within the tolerance, or else with the one that its corners stray least from. If they stray beyond the tolerance from all, one that matches it to within the margin comes first.
- On the second map, an unpaired chain carries on from a paired one if an end of each is within half the stated tolerance of the other's, and no other paired chain ends that close to the unpaired one's end. It then belongs to that chain's finding, as do unpaired chains that meet it end to end, as closely, and so on. If they carry on from several findings, those become one. A displaced crack takes no extension, and a chain that meets an old crack's side stays apart.
- A finding with an extension is judged as if that were drawn as one chain with it, for specks and joins too. But what's left undrawn between the ends adds to no amount.
- A feature is displaced, and has no growth, only if each map shows a part that the other lacks. That's judged chain by chain. A straight crack that has lost about as much at one end as it gained at the other is displaced.
- A speck is never growth, but it's listed for the microscope. That's a feature whose points are all closer together than the tolerance, counting those of any features of its kind that it's drawn in contact with or that count as one chain with it, directly or through others.

### Joins and narrow gaps
- Growth joins old features if it comes within the margin of two that didn't touch, where features touch if they're within the tolerance of each other. Two chains that end at the very same point, where no third one ends, count as one crack here. The margin is the one that the growth was measured by, so a wider one off the canvas only counts for growth off the canvas. A feature that's only met by another's growth keeps its own verdict, and is listed with the join under the microscope.
- A gap is too narrow to show growth if it's at most two margins wide.
  - It has possibly closed if the second map draws the damage along its two sides as one piece, or as pieces that meet, which means within half the stated tolerance, even by a slip of the hand. Something that it draws within the margin of a side also has to be over a quarter of the tolerance from all old damage of its kind.
  - At a tip, the second map has to run from the tip to the line within about five margins. A tip is a point that every crack leaves the same way, to within about 25 degrees, so a chain may end there or turn back. Cracks that only branch off near that gap keep their own verdicts.
  - The findings on both sides are "possibly joined", and share a place under the microscope, on whichever side comes first in the first map. Along a long gap, there's a place wherever the second map draws something between the sides, clear of old damage by the tolerance, or failing that by a half or a quarter of it.

### Amounts and regions
- A loss's growth or doubtful part is measured in rows a quarter of a tolerance wide, or 1/4096 of its height if that's more.
- An outline that crosses itself encloses all that it winds around.
- A region that damage only touches, to within two millionths of a millimeter, shows "-". A crack along a border goes to the first region that has that border, and so does a loss with no area that lies wholly along one.

### The microscope's list
- Changes that are within the tolerance of each other are one place for the microscope. Its list goes: joins, growth, new damage, doubtful parts, narrow gaps, unknown, displaced, specks, not found, not rechecked. Within each, losses come before cracks, and larger before smaller.
- Of a crack that's "not found", the microscope gets the parts that are beyond the margin of the second map's cracks and losses, or all of it if there are none.
- Only a doubtful finding has its doubtful parts listed. One with another verdict is listed for that verdict's reasons.

# Notes

## Open questions about the spec
- **What does a map look like?** The spec gives no format, so a map is a JSON file, as README.md describes.
- **Which tolerance is "the stated" one, if the maps state two?** The larger. It's taken to bound the difference between the two drawings, so the two aren't added.
- **Is a crack new if only part of it lies where the first survey looked?** It may be an old crack that has grown out of the unexamined area, so it isn't called new. Its examined part counts as growth, and the rest as unknown.
- **What if the marks themselves are drawn a little off?** Differences are measured after the alignment, and the tolerance is widened by the worst mark's misfit, times more if the marks huddle together. That's an estimate: errors in the marks that happen to agree can't be seen, and can make an unchanged feature look grown or displaced. Allowing for the worst case would more than double the tolerance, and hide real growth.
- **Are two marks enough?** Not here. They can't tell a map from its mirror image, which an origin at the bottom makes, and a wrong guess would call everything new.

## Rules that must always hold
1. A difference smaller than the drawing tolerance is never reported as growth.
2. Damage where the first survey didn't look is marked unknown, and is never called new or counted as growth.
3. Every crack and loss of both maps is in the report's findings exactly once.
4. Damage that really has spread, where the first survey looked, is reported and sent to the microscope.
5. The origin, scale and orientation of the second map don't change the findings, and maps whose marks disagree are refused.
6. All growth is counted in exactly one region.

## Other rules
- Maps are refused if the marks' root mean square misfit is over the stated tolerance. A map that's stretched more one way than the other, or seen in perspective, isn't corrected.
- Whatever is within the tolerance of an unexamined place is unexamined too. The canvas's own edge is the exception: damage up to a tolerance over it counts as examined, and further out it's unknown unless `examined` covers it.
- Damage that's within the tolerance of what the first map drew is old, even in an unexamined area.
- Cracks are only compared with cracks, and losses with losses. So paint that flakes along an old crack is a new loss, and a crack inside an old loss is a new crack.
- Two cracks are paired if half of the shorter runs within the tolerance of the longer, though at least 4 tolerances of it must, and 10 are always enough. Two losses are paired if a quarter of the smaller is that close to the larger. A feature with 90% that close to the other map's damage is paired with its best match in any case.
- Growth joins old features if it comes within the tolerance of two that didn't touch. A feature that's only met by another's growth keeps its own verdict, and is listed with the join under the microscope.
- A feature is displaced, and has no growth, only if each map shows a part that the other lacks. So a straight crack that has lost about as much at one end as it gained at the other is displaced.
- A feature whose points are all closer together than the tolerance is never growth, but it's listed for the microscope.
- A loss's growth is measured in rows a quarter of a tolerance wide, or 1/4096 of its height if that's more, so its area is approximate. Features that overlap on one map are each counted.
- An outline that crosses itself encloses all that it winds around.
- Where regions overlap, the first one listed counts. What's in none is "(elsewhere)". The second map's `canvas` and `regions` aren't used.
- The microscope's list goes: joins, growth, new damage, narrow gaps, unknown, displaced, specks, not found, not rechecked. Within each, losses come before cracks, and larger before smaller.
- A map is refused for an unknown field, or an id, mark or region name that's repeated, blank or holds a control character.
- So that rounding can't matter, coordinates have to be within a billion of 0, lengths from 0.001 mm to 1 km, and points within 2 km of the canvas.

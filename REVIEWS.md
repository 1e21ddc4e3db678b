# Reviews

## 2027-01-07, of 4574b1a
Three bugs were found. The first needs a tolerance that's coarse for the canvas, and the others need round coordinates.

Unless a case says otherwise, the canvas is 600 x 800 mm, the tolerance is 0.5 mm, and both maps are in millimeters, with the same mark at each corner. "Eight marks" adds one at the middle of each side, as README.md advises for a perspective.

### What was tried
- About 110,000 small random paintings on coarse grids, with many ties, crossed and flat outlines, unexamined areas and damage over the edge, under every fit. Each was run again with its second map rotated, scaled or mirrored, and against a copy of itself. Some had their loss growth checked by sampling. None panicked, no copy showed a change, and the areas agreed. 441 changed their findings with the second map's coordinates, which is bug 2.
- Perspectives with 1,500 random layouts of marks, and those that were accepted at tolerances up to 15 mm.
- Odd values of `--tolerance`, both ends of its range, and giving it twice.
- Files that are cut short, piped, linked or given twice, repeated keys, a byte-order mark, odd ids and a full disk.
- Outlines of 8,000 points, a network of 5,800 cracks at up to 5 mm, 2,000 losses at down to 0.001 mm, and advice with 1,000 marks. The slowest was 35 seconds, to refuse a perspective whose 1,000 marks were all misnamed.

### Bugs
**1. Under a perspective at a coarse tolerance, a crack "joins" old cracks that are nowhere near it.**
- Input: eight marks, and `--fit perspective --tolerance 28`. Both maps have the cracks `[[100,100],[140,100]]` and `[[460,700],[500,700]]`. The second adds `[[280,400],[320,400]]`.
- Right answer: "new", as it is at `--tolerance 25`. NOTES.md has growth join old features if it comes within the margin of two. This crack is 331 mm from each, and the printed margin is 154 mm. Its own margin doesn't reach them either, since all 40 mm of it count as growth.
- What it did: "new join", with "join: is it continuous?" for findings 1, 2 and 3, and no warning.
- A miniature shows it at an ordinary tolerance. Take a canvas of 60 x 80 mm, and divide those cracks' coordinates by 10. With eight marks, it happens at `--tolerance 3`. It happens at 0.5 mm with marks at `[25,65]`, `[30,70]`, `[0,15]`, `[35,5]`, `[50,0]`, `[60,5]` and `[5,20]`, where the margin is 10 mm, the cracks are 33 mm apart, and the warning only says that growth may be missed.

**2. Turning and scaling the second map can change the findings.** Rule 5 of NOTES.md says that it can't. In each case, run it as given, and then with every `[x, y]` of the second map, marks included, replaced by `[4x - 3y, 3x + 4y]`, which is exact. The right answer is the same findings both times.
- The first map has the crack `[[100,100],[104,114],[104,129]]`, and the second has it out of place, at `[[98,96],[102,110],[102,125]]`. As given, that's one crack, "grown" by 17.1 mm. Turned, it's one "not found" and one "new".
- The first map has `[[100,100],[120,100]]` and `[[122,100],[140,100]]`. The second has `[[100,100],[120.75,100]]` and `[[121,100],[140,100]]`, whose ends are just half the tolerance apart. As given, they're "possibly joined", and listed as a narrow gap. Turned, the first finding is "doubtful", and they aren't called joined at all.
- Random paintings showed the same under all three fits, and also where a loss's outline has no area.

**3. A region is given growth when damage only touches its border.**
- Input: the first map has no damage. The second has the crack `[[200,100],[230,100]]` and the loss `[[400,600],[410,600],[410,610],[400,610]]`. The grid's lines are at x = 200 and x = 400.
- Right answer: 30.0 mm in "top center", 100.0 mm² in "bottom right", and "-" everywhere else, since no length or area lies in another region.
- What it did: it also gave "<0.1 mm" to "top left" and "<0.1 mm²" to "bottom center". So two sound regions read as having growth, and the microscope's list has no place in either.

### For the owner to decide
README.md or NOTES.md states these gaps, so they aren't counted as bugs. Each was tried, and could mislead a conservator.
1. **A perspective's margin can have no limit, and the report doesn't say so.** Take eight marks, `--fit perspective --tolerance 30`, and the crack `[[460,700],[500,700]]` on both maps. If only the first has `[[10,10],[60,10]]`, that's paired with the other crack, 800 mm away. The finding is "unchanged", and the microscope's list is empty. If only the second has `[[10,10],[110,10]]`, that's "doubtful", with no growth. The report prints a margin of 165 mm, and no warning. At 25 mm, they're "not found" and "new". `--tolerance` makes this easier to reach, above all on a small painting. Should such a run warn, or be refused?
2. **Most of a crack can go missing beside a loss.** The crack `[[100,100],[200,100]]` is redrawn only as far as x = 120, and both maps have a loss whose edge runs 1 mm from the rest. It's "unchanged" and not listed, though 80 of its 100 mm are gone.
3. **Another verdict hides a doubtful part.** The same crack is redrawn from x = 110 to 201.1. It's "partly found", and only its missing end is listed, and not the tip that's 1.1 mm longer.
4. **A displaced crack has no growth, even if it's longer.** The same crack is redrawn from x = 102.4 to 204.7, which is 2.3 mm longer. It's listed as "displaced", at its middle, and adds nothing to any region.
5. **An extension can be "new", and the old crack "unchanged".** That happens if its chain starts 1 mm back along the old crack's redrawing, or if the redrawing is drawn twice. The growth is still counted and listed.
6. **Damage just off the canvas can be "new".** The crack `[[-1,100],[-1,150]]` is, though the first survey only examined the canvas.
7. **A level strip of paint can fall out unseen.** One of 50 x 1.04 mm, between old losses, was "unchanged" at two heights and "doubtful" at a third.

Two more aren't stated anywhere:
- A region that the second survey didn't examine shows "-" for growth, just as a sound one does. If it has no old damage, nothing in the report says that it wasn't looked at.
- A tolerance near the marks' spread is refused with "the shared marks are in a line", though they aren't. `--tolerance 500` does that with a mark at each corner.

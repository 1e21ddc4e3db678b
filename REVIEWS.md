# Reviews

## 2027-01-07, of 4574b1a
Three bugs were found. The first needs a tolerance that's coarse for the canvas, and the others need round coordinates.

Unless a case says otherwise, the canvas is 600 x 800 mm, the tolerance is 0.5 mm, and both maps are in millimeters, with the same mark at each corner. "Eight marks" adds one at the middle of each side, as README.md advises for a perspective.

### What was tried
- About 110,000 small random paintings on coarse grids, with many ties, crossed and flat outlines, unexamined areas and damage over the edge, under every fit. Each was run again with its second map rotated, scaled or mirrored, and against a copy of itself. Some had their loss growth checked by sampling. None panicked, no copy showed a change, and the areas agreed. 441 changed their findings with the second map's coordinates, which is bug 2.
- Perspectives with 1,500 random layouts of marks, and those that were accepted at tolerances up to 15 mm.
- Odd values of `--tolerance`, both ends of its range, and giving it twice.
- Files that are cut short, piped, linked or given twice, repeated keys, a byte-order mark, odd ids and a full disk.
- Outlines of 8,000 points, a network of 5,800 cracks at up to 5 mm, 2,000 losses at down to 0.001 mm, and advice with 1,000 marks. The slowest was 35 seconds, to refuse a perspective whose 1,000 marks were all misnamed.

### Bugs
**1. Under a perspective at a coarse tolerance, a crack "joins" old cracks that are nowhere near it.**
- Input: eight marks, and `--fit perspective --tolerance 28`. Both maps have the cracks `[[100,100],[140,100]]` and `[[460,700],[500,700]]`. The second adds `[[280,400],[320,400]]`.
- Right answer: "new", as it is at `--tolerance 25`. NOTES.md has growth join old features if it comes within the margin of two. This crack is 331 mm from each, and the printed margin is 154 mm. Its own margin doesn't reach them either, since all 40 mm of it count as growth.
- What it did: "new join", with "join: is it continuous?" for findings 1, 2 and 3, and no warning.
- A miniature shows it at an ordinary tolerance. Take a canvas of 60 x 80 mm, and divide those cracks' coordinates by 10. With eight marks, it happens at `--tolerance 3`. It happens at 0.5 mm with marks at `[25,65]`, `[30,70]`, `[0,15]`, `[35,5]`, `[50,0]`, `[60,5]` and `[5,20]`, where the margin is 10 mm, the cracks are 33 mm apart, and the warning only says that growth may be missed.

**2. Turning and scaling the second map can change the findings.** Rule 5 of NOTES.md says that it can't. In each case, run it as given, and then with every `[x, y]` of the second map, marks included, replaced by `[4x - 3y, 3x + 4y]`, which is exact. The right answer is the same findings both times.
- The first map has the crack `[[100,100],[104,114],[104,129]]`, and the second has it out of place, at `[[98,96],[102,110],[102,125]]`. As given, that's one crack, "grown" by 17.1 mm. Turned, it's one "not found" and one "new".
- The first map has `[[100,100],[120,100]]` and `[[122,100],[140,100]]`. The second has `[[100,100],[120.75,100]]` and `[[121,100],[140,100]]`, whose ends are just half the tolerance apart. As given, they're "possibly joined", and listed as a narrow gap. Turned, the first finding is "doubtful", and they aren't called joined at all.
- Random paintings showed the same under all three fits, and also where a loss's outline has no area.

**3. A region is given growth when damage only touches its border.**
- Input: the first map has no damage. The second has the crack `[[200,100],[230,100]]` and the loss `[[400,600],[410,600],[410,610],[400,610]]`. The grid's lines are at x = 200 and x = 400.
- Right answer: 30.0 mm in "top center", 100.0 mm² in "bottom right", and "-" everywhere else, since no length or area lies in another region.
- What it did: it also gave "<0.1 mm" to "top left" and "<0.1 mm²" to "bottom center". So two sound regions read as having growth, and the microscope's list has no place in either.

### For the owner to decide
README.md or NOTES.md states these gaps, so they aren't counted as bugs. Each was tried, and could mislead a conservator.
1. **A perspective's margin can have no limit, and the report doesn't say so.** Take eight marks, `--fit perspective --tolerance 30`, and the crack `[[460,700],[500,700]]` on both maps. If only the first has `[[10,10],[60,10]]`, that's paired with the other crack, 800 mm away. The finding is "unchanged", and the microscope's list is empty. If only the second has `[[10,10],[110,10]]`, that's "doubtful", with no growth. The report prints a margin of 165 mm, and no warning. At 25 mm, they're "not found" and "new". `--tolerance` makes this easier to reach, above all on a small painting. Should such a run warn, or be refused?
2. **Most of a crack can go missing beside a loss.** The crack `[[100,100],[200,100]]` is redrawn only as far as x = 120, and both maps have a loss whose edge runs 1 mm from the rest. It's "unchanged" and not listed, though 80 of its 100 mm are gone.
3. **Another verdict hides a doubtful part.** The same crack is redrawn from x = 110 to 201.1. It's "partly found", and only its missing end is listed, and not the tip that's 1.1 mm longer.
4. **A displaced crack has no growth, even if it's longer.** The same crack is redrawn from x = 102.4 to 204.7, which is 2.3 mm longer. It's listed as "displaced", at its middle, and adds nothing to any region.
5. **An extension can be "new", and the old crack "unchanged".** That happens if its chain starts 1 mm back along the old crack's redrawing, or if the redrawing is drawn twice. The growth is still counted and listed.
6. **Damage just off the canvas can be "new".** The crack `[[-1,100],[-1,150]]` is, though the first survey only examined the canvas.
7. **A level strip of paint can fall out unseen.** One of 50 x 1.04 mm, between old losses, was "unchanged" at two heights and "doubtful" at a third.

Two more aren't stated anywhere:
- A region that the second survey didn't examine shows "-" for growth, just as a sound one does. If it has no old damage, nothing in the report says that it wasn't looked at.
- A tolerance near the marks' spread is refused with "the shared marks are in a line", though they aren't. `--tolerance 500` does that with a mark at each corner.

## 2027-01-07, a second review, of 62163ee
Four more bugs were found. The first three are in narrow gaps, and the fourth is in pairing. All show under the plain fit at an ordinary tolerance. The cases use the same canvas, tolerance and marks as above, so the margin is 1.207 mm.

### What was tried
- About 12,000 random networks of cracks, which each map cut into chains in its own way. They were drawn exactly or with slips of up to 0.45 mm, and were unchanged or had one gap of 1, 2 or 4 mm closed. No unchanged one showed growth, and every 4 mm gap did. The rest led to bugs 1 and 3.
- 6,000 random paintings under the three fits. Each was run again with its features in another order, its lines reversed, its points repeated, the first map flipped and in other units, and the second scaled by up to a million either way. None panicked. The order changed the findings of 35, reversing 36 and repeating 21, which led to bug 4. Four changed with the coordinates, like bug 2 above, and weren't followed up.
- Loss growth in overlapping regions beside an unexamined area, against sampling, on 400 paintings. It agreed to within 2 mm².
- Canvases from 20 mm to 100 m wide, a long scroll, and an origin 900 million units away, under each fit. Following the advice for marks with names such as `--help`. All were right.
- Finely traced damage: 500,000 points of cracks, outlines of up to 100,000 points, a long loss with a wavy edge, and 3,600 examined areas.

### Bugs
**1. In a network of cracks, a closed gap is "unchanged" and not listed, depending on how the second map runs its chains.**
- Input: the first map has `[[100,100],[120,100]]` and `[[121,100],[140,100]]`, with a gap of 1 mm, and `[[100,80],[100,130],[140,130],[140,80]]`, which touches their far ends. The second draws the same lines with the gap closed, as `[[100,80],[100,100],[140,100],[140,80]]` and `[[100,100],[100,130],[140,130],[140,100]]`.
- Right answer: "possibly joined", with a narrow gap near (120, 100), since one chain now crosses it. That's what it gives if the second map draws those lines as `[[100,100],[140,100]]` and the first map's third chain. None of NOTES.md's three ways for cuts to matter applies: nothing is displaced, no two chains share an end, and no piece is short.
- What it did: one finding, "unchanged", and nothing for the microscope, though an island of paint is now cut off on all sides. With a gap of 2 mm, it's "doubtful", and no join is mentioned.
- It's common. In 200 exactly drawn networks with cells of 20 mm, a closed gap of 1 mm was always listed if both maps cut their chains at every junction. It went unlisted in 46 if the second map ran chains through junctions, and in 158 if both did.

**2. More damage beside a closed gap takes the gap off the list.**
- Input: the first map has `[[100,100],[120,100]]` and `[[121,100],[140,100]]`. The second has `[[100,100],[140,100]]`, and a hairline beside it, `[[119,100.4],[120,100.4]]`.
- Right answer: "possibly joined", and listed, as it is without the hairline. One chain still crosses the gap.
- What it did: "unchanged", and nothing for the microscope.

**3. An unchanged network is "possibly joined" where it never had a gap.**
- Input: the first map has `[[110,90],[110,100],[112,100]]`, `[[112,110],[112,100],[122,100]]` and `[[100,100],[110,100]]`. The second has exactly the same lines, as `[[100,100],[122,100]]`, `[[110,90],[110,100]]` and `[[112,100],[112,110]]`.
- Right answer: "unchanged", and nothing listed. The first map already draws all of the stretch from x = 110 to 112, and no chain is under 10 mm long.
- What it did: "possibly joined", and "narrow gap: has it closed?" at (112.0, 100.7). That showed in 29 of 400 exactly redrawn networks with cells of 3 mm, in 4 of 400 at 4 mm, and in none at 8 mm.

**4. Which old crack has "grown" can depend on the order of the map's list.**
- Input: both maps have `[[100,100],[120,100]]` and `[[117,101],[120.2,101]]`. The second adds `[[117,100.5],[121.4,100.5]]`. Run it, and then swap the first map's two cracks.
- Right answer: the short crack has grown, both times. NOTES.md pairs such a feature "with the one that its corners stray least from", and they stray 1.30 mm from the short one and 1.49 mm from the long one.
- What it did: whichever is listed first is "grown", and the other "unchanged". The growth and its place are the same. In random paintings, another order also turned "grown" into "displaced".

### For the owner to decide
These follow from what README.md or NOTES.md says, or nothing there rules them out. Each was tried.
1. **Swapped names can mirror the whole map, with no warning.** Put three marks at `[0,0]`, `[600,0]` and `[300,800]`, and swap the first two names on the second map. The marks are "at most 0.00 mm off", and an unchanged crack is "not found" and "new". The report never says that it mirrored the second map. Should it say so, or warn when almost nothing is paired?
2. **A gap that closes between cracks that touch elsewhere is never a join.** `[[100,100],[160,100]]` is crossed by `[[100,90],[110,110],[150,110],[150,101]]`. If that tip grows to y = 100, both are "unchanged" and not listed. From y = 106, it's "grown". One crack that closes a 1 mm gap into a ring is "unchanged" too. Each of these cuts off an island of paint.
3. **A join's place can be far from the join.** A 10 mm gap at (125, 100) closes, and a new crack runs 400 mm down from it. The only place listed is "join: is it continuous?" at (125, 300), in another region.
4. **A level strip of growth can print as almost nothing.** At `--tolerance 5`, a loss of 400 x 50 mm that spreads 12.6 mm downward has "<0.1 mm²" of growth. Turned upright, the same loss has 211.6 mm². At 0.5 mm, a loss 100 mm long that spreads 1.26 mm gives "<0.1" and 5.3.
5. **A tiny twig makes an extension "new".** `[[100,100],[200,100]]` is redrawn, and `[[200,100],[210,120]]` carries on from it, so it's "grown". Add the twig `[[200,100],[201,100]]`, and the extension is "new", and the old crack "doubtful". NOTES.md's finer rule allows that, but the limits in its rule 9 and in README.md leave it out.
6. **Finely traced damage can take minutes, which is longer than README.md's figures suggest.** Take 500 unchanged round losses, 6 mm across and 25 mm apart, with 400 points each. They take 4 seconds at 0.5 mm, and 126 at `--tolerance 10`, where they're also all one finding. One unchanged loss of 100,000 points takes 110 seconds at 0.5 mm. Four runs shared four cores for these times.

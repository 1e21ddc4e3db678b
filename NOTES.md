# Notes

## Open questions about the spec
- **What does a map look like?** The spec gives no format, so a map is a JSON file, as README.md describes.
- **Which tolerance is "the stated" one, if the maps state two?** The larger. It's taken to bound the difference between the two drawings, so the two aren't added.
- **Is a crack new if only part of it lies where the first survey looked?** It may be an old crack that has grown out of the unexamined area, so it isn't called new. Its examined part counts as growth, and the rest as unknown.

## Rules that must always hold
1. A difference smaller than the drawing tolerance is never reported as growth.
2. Damage where the first survey didn't look is marked unknown, and is never called new or counted as growth.
3. Every crack and loss of both maps is in the report's findings exactly once.
4. Damage that really has spread, where the first survey looked, is reported and sent to the microscope.
5. The origin, scale and orientation of the second map don't change the findings, and maps whose marks disagree are refused.
6. All growth is counted in exactly one region.

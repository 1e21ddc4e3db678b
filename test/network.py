#!/usr/bin/env python3
# Runs the built program on a large network of cracks with many narrow gaps, some of which close.
# The first map runs its chains across the canvas, and the second in steps down it.
import json
import os
import random
import subprocess
import sys

SIDE = int(sys.argv[1]) if len(sys.argv) > 1 else 100
CELL = 8
WIDTH = SIDE * CELL
random.seed(1)

# A gap of 1 mm is in the middle of a cell's top side, which is known by its left end.
gaps = [(x, y) for x in range(SIDE) for y in range(SIDE) if (x + y) % 2 and random.random() < 0.5]
closed = set(random.sample(gaps, len(gaps) // 4))


def chains(route, still_open, slip):
    found = [[]]
    for (x, y), following in zip(route, route[1:] + [None]):
        found[-1].append([x * CELL + slip, y * CELL + slip])
        if following == (x + 1, y) and (x, y) in still_open:
            found[-1].append([x * CELL + 3.5 + slip, y * CELL + slip])
            found.append([[x * CELL + 4.5 + slip, y * CELL + slip]])
    return found


def survey(routes, still_open, slip):
    cracks = [chain for route in routes if len(route) > 1 for chain in chains(route, still_open, slip)]
    corners = [(0, 0), (WIDTH, 0), (WIDTH, WIDTH), (0, WIDTH)]
    return {
        "canvas": {"top_left": [0, 0], "bottom_right": [WIDTH, WIDTH], "width_mm": WIDTH},
        "tolerance_mm": 0.5,
        "marks": [{"name": f"M{n}", "at": at} for n, at in enumerate(corners)],
        "cracks": [{"id": f"c{n}", "points": points} for n, points in enumerate(cracks)],
        "losses": [],
    }


lines = range(SIDE + 1)
straight = [[(x, y) for x in lines] for y in lines] + [[(x, y) for y in lines] for x in lines]
stairs = [
    [(x, y) for y in lines for x in (start + y, start + y + 1) if x in lines]
    for start in range(-SIDE - 1, SIDE + 1)
]
maps = {
    "before.json": survey(straight, set(gaps), 0),
    "after.json": survey(stairs, set(gaps) - closed, 0.2),
}
for name, contents in maps.items():
    with open(name, "w") as file:
        json.dump(contents, file)

command = [os.environ["PROGRAM"], *maps]
report = subprocess.run(command, check=True, capture_output=True, encoding="utf-8").stdout
rows = [line.split() for line in report.splitlines() if "narrow gap" in line]
listed = sorted((int(float(row[0]) // CELL), round(float(row[1]) / CELL)) for row in rows)
if listed != sorted(closed):
    sys.exit(f"{len(closed)} gaps closed, and {len(listed)} are listed: {set(listed) ^ closed}"[:400])

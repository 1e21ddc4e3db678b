#!/usr/bin/env python3
# Runs the built program on a large, densely cracked painting whose changes are known. The second map
# is rotated, mirrored, in inches and drawn with a shaky hand. An argument sets the cells per side.
import collections
import json
import math
import os
import random
import subprocess
import sys

SIDE = int(sys.argv[1]) if len(sys.argv) > 1 else 150
CELL = 20  # Each cell of this many millimeters holds one case.
WIDTH = SIDE * CELL
random.seed(1)


def in_second_map(x, y, shake=0.2):
    x, y = x + random.uniform(-shake, shake), y + random.uniform(-shake, shake)
    cos, sin = math.cos(0.3), math.sin(0.3)
    return [(x * cos + y * sin) / 25.4 + 7, (x * sin - y * cos) / 25.4 - 40]


def crack(x, y, start, end):
    return [(x + step / 2, y + 10 + math.sin(step / 3)) for step in range(2 * start, 2 * end + 1)]


def loss(x, y, radius):
    angles = [step * math.tau / 20 for step in range(20)]
    return [(x + 10 + radius * math.cos(a), y + 10 + radius * math.sin(a)) for a in angles]


# Each case has its kind, its verdict, and its features on the first map and on the second.
CASES = [
    (crack, "unchanged", [(2, 18)], [(2, 18)]),
    (crack, "grown", [(2, 12)], [(2, 18)]),
    (crack, "joined", [(2, 8), (12, 18)], [(2, 18)]),
    (crack, "new", [], [(2, 18)]),
    (crack, "not found", [(2, 18)], []),
    (loss, "unchanged", [(3,)], [(3,)]),
    (loss, "doubtful", [(3,)], [(3.75,)]),
    (loss, "grown", [(3,)], [(5,)]),
    (loss, "new", [], [(3,)]),
]

corners = [(0, 0), (WIDTH, 0), (WIDTH, WIDTH), (0, WIDTH)]
before = {
    "canvas": {"top_left": [0, 0], "bottom_right": [WIDTH, WIDTH], "width_mm": WIDTH},
    "tolerance_mm": 0.5,
    "marks": [{"name": f"M{n}", "at": at} for n, at in enumerate(corners)],
    "cracks": [],
    "losses": [],
}
after = {
    "marks": [{"name": f"M{n}", "at": in_second_map(*at, 0.1)} for n, at in enumerate(corners)],
    "cracks": [],
    "losses": [],
}


def add(survey, prefix, draw, points):
    features, field = ("cracks", "points") if draw is crack else ("losses", "outline")
    name = f"{prefix}-{draw.__name__}-{len(survey[features])}"
    survey[features].append({"id": name, field: points})
    return name


expected = collections.Counter()
for x in range(0, WIDTH, CELL):
    for y in range(0, WIDTH, CELL):
        draw, verdict, first, second = random.choice(CASES)
        old = [add(before, "old", draw, draw(x, y, *size)) for size in first]
        shaky = [[in_second_map(*at) for at in draw(x, y, *size)] for size in second]
        new = [add(after, "now", draw, points) for points in shaky]
        expected[verdict, f"{', '.join(old) or '(none)'} -> {', '.join(new) or '(none)'}"] += 1

for name, survey in [("before.json", before), ("after.json", after)]:
    with open(name, "w") as file:
        json.dump(survey, file)

command = [os.environ["PROGRAM"], "before.json", "after.json"]
report = subprocess.run(command, check=True, capture_output=True, encoding="utf-8").stdout
found = collections.Counter()
for line in report.split("FINDINGS\n")[1].splitlines()[1:]:
    cells = [cell.strip() for cell in line.split("  ") if cell.strip()]
    found[cells[2], cells[-1]] += 1

if found != expected:
    sys.exit(f"wrong: {list(found - expected)[:5]}, missing: {list(expected - found)[:5]}")

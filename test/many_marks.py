#!/usr/bin/env python3
# Runs the built program on a tilted photograph with many marks, one of them mistyped, and follows
# its advice. The cracks run on over the tacking edges. An argument sets the number of marks.
import json
import os
import random
import subprocess
import sys

MARKS = int(sys.argv[1]) if len(sys.argv) > 1 else 100
WIDTH = 2000
random.seed(1)


def in_photograph(x, y):
    x, y = x + random.uniform(-0.2, 0.2), y + random.uniform(-0.2, 0.2)
    depth = 1 + x / 9000 - y / 7000
    return [(3 * x + y) / depth + 50, -4 * y / depth]


def survey(draw, cracks):
    return {
        "marks": [{"name": f"M{n}", "at": draw(*at)} for n, at in enumerate(marks)],
        "cracks": [{"id": f"c{n}", "points": [draw(*at) for at in c]} for n, c in enumerate(cracks)],
        "losses": [],
        "examined": [[draw(*at) for at in [(-99, -99), (2099, -99), (2099, 2099), (-99, 2099)]]],
    }


def run(*options):
    command = [os.environ["PROGRAM"], *options, "before.json", "after.json"]
    return subprocess.run(command, capture_output=True, encoding="utf-8")


marks = [(random.uniform(0, WIDTH), random.uniform(0, WIDTH)) for _ in range(MARKS)]
starts = range(-40, WIDTH + 40, 20)
old = [[(x + step, y + step % 2) for step in range(6)] for x in starts for y in starts]
grown = [chain + [(chain[-1][0] + 7, chain[-1][1])] * (n % 4 == 0) for n, chain in enumerate(old)]
before = survey(lambda x, y: [x, y], old)
before["canvas"] = {"top_left": [0, 0], "bottom_right": [WIDTH, WIDTH], "width_mm": WIDTH}
before["tolerance_mm"] = 0.5
after = survey(in_photograph, grown)
after["marks"][7]["at"][0] += 3000
for name, contents in [("before.json", before), ("after.json", after)]:
    with open(name, "w") as file:
        json.dump(contents, file)

refused = run("--fit", "perspective")
if refused.returncode != 1 or not refused.stderr.endswith(" --without M7\n"):
    sys.exit(f"expected advice to leave out M7, but got: {refused.stderr}")

accepted = run("--fit", "perspective", "--without", "M7")
expected = f"Findings: {len(old) // 4} grown, {len(old) * 3 // 4} unchanged."
if accepted.returncode != 0 or expected not in accepted.stdout:
    sys.exit(f"expected {expected}, but got: {accepted.stderr}{accepted.stdout[:900]}")

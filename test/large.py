#!/usr/bin/env python3
"""Draws a long survey with the built program, and reads every sheet back with an XML parser."""
import glob
import os
import random
import subprocess
import xml.etree.ElementTree as ElementTree

COUNT = 10_000
FACE = 5012
SVG = "{http://www.w3.org/2000/svg}"
LEFT, RIGHT = 28, 278  # The ends of a strip, which holds 25 m at 1:100.


def write_survey():
    rng = random.Random(1)
    with open("in.csv", "w") as file:
        print("id,chainage,place,dip,dip_direction", file=file)
        for number in range(COUNT):
            stray = (rng.uniform(0, 360), rng.uniform(0, 90))
            direction, dip = rng.choice([(50, 88), (170, 55), (330, 35)] * 3 + [stray])
            direction, dip = rng.gauss(direction, 7), abs(rng.gauss(dip, 5))
            if dip > 90:
                direction, dip = direction + 180, 180 - dip
            position = f"{rng.uniform(0, FACE):.2f},{rng.choice('LR')}{rng.uniform(0, 8):.1f}"
            print(f"<{number}&,{position},{dip:.1f},{direction % 360:.1f}", file=file)


def trace_points(sheet):
    for group in ElementTree.parse(sheet).findall(f"{SVG}g[@class='fracture']"):
        name = group.findtext(f"{SVG}title").split()[0]
        for path in group.findall(f"{SVG}path"):
            pattern = [float(length) for length in path.get("stroke-dasharray", "").split()]
            assert all(1 <= length <= 3 for length in pattern), "the dashes can't be seen"
            for pair in path.get("d").replace("M", " ").split():
                x, y = pair.split(",")
                yield name, float(x), y, bool(pattern)


write_survey()
options = f"in.csv --out sheets --heading 25 --width 10 --height 8 --face {FACE} --ahead 60"
listing = subprocess.check_output([os.environ["PROGRAM"], *options.split()], text=True)

ids = sorted(f"<{number}&" for number in range(COUNT))
assert sorted(word for word in listing.split() if word.startswith("<")) == ids
assert listing.count("Family") == 3

sheets = sorted(glob.glob("sheets/*"))
assert len(sheets) == 203
drawn, leaving = set(), None
for index, sheet in enumerate(sheets):
    points = list(trace_points(sheet))
    drawn.update(name for name, *_ in points)
    face_x = LEFT + 10 * (FACE - 25 * index)
    assert all(x >= face_x if dashed else x <= face_x for _, x, _, dashed in points), sheet

    entering = {(name, y) for name, x, y, _ in points if x == LEFT}
    assert index == 0 or entering == leaving, (sheet, entering ^ leaving)
    leaving = {(name, y) for name, x, y, _ in points if x == RIGHT}

assert sorted(drawn) == ids

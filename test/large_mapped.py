#!/usr/bin/env python3
"""Draws a long survey with every optional column, and measures its sheets against its list."""
import collections
import glob
import math
import os
import random
import subprocess
import xml.etree.ElementTree as ElementTree

COUNT = 10_000
FACE = 5012
SVG = "{http://www.w3.org/2000/svg}"

rng = random.Random(1)
with open("in.csv", "w") as file:
    print("id,chainage,place,dip,dip_direction,persistence,seen_from,seen_to,fault", file=file)
    for number in range(COUNT):
        chainage = rng.randrange(4 * FACE + 1) / 4
        place = f"{rng.choice('LR')}{rng.uniform(0, 8):.1f}"
        direction, dip = rng.choice([(50, 80), (170, 55), (330, 35)])
        lie = f"{dip + rng.randrange(11)},{direction + rng.randrange(11)}"
        persistence = rng.choice(["", "endless", 0.1, 2, 25, 10_000])
        seen = f"{chainage - rng.randrange(5)},{min(chainage + rng.randrange(5), FACE)}"
        fault = ["yes", "no", "", "", ""][number % 5]
        print(f"K{number},{chainage},{place},{lie},{persistence},{seen},{fault}", file=file)

options = f"in.csv --out sheets --heading 25 --width 10 --height 8 --face {FACE} --persistence 8"
listing = subprocess.check_output([os.environ["PROGRAM"], *options.split()], text=True)

meters, is_heavy = collections.Counter(), collections.defaultdict(set)
for sheet in glob.glob("sheets/*"):
    for group in ElementTree.parse(sheet).findall(f"{SVG}g[@class='fracture']"):
        name, path = group.findtext(f"{SVG}title").split()[0], group.find(f"{SVG}path")
        is_heavy[name].add(path.get("stroke-width") == "1.2")
        for line in path.get("d").split("M"):
            spots = [tuple(map(float, pair.split(","))) for pair in line.split()]
            meters[name, path.get("class")] += sum(map(math.dist, spots, spots[1:])) / 10  # 1:100

rows = [line.split() for line in listing.splitlines() if line.startswith("  K")]
assert len(rows) == COUNT
for name, _, _, fault, seen, inferred, *_ in rows:
    assert fault == ("yes" if int(name[1:]) % 5 == 0 else "-"), name
    assert is_heavy[name] == {fault == "yes"}, name
    assert abs(float(seen) - meters[name, "observed"]) < 0.052, name
    assert abs(float(inferred) - meters[name, "inferred"]) < 0.052, name

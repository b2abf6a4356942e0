#!/usr/bin/env python3
"""Runs the built program, $PROGRAM, with --max-shift on a crowded field, and checks each star's point.

The field is around the north pole, and thins out with distance from it. So it has one huge chain,
and many smaller ones of every size. STARS sets how many stars it has.
"""
import csv
import itertools
import math
import os
import random
import subprocess
from collections import Counter, defaultdict

COUNT = int(os.environ.get("STARS", 200_000))
SEPARATION, MAX_SHIFT = 160, 400
rng = random.Random(1)


def random_star():
    """Returns its brightness, with many ties, its declination and its right ascension."""
    from_pole = math.sqrt(COUNT) / 50 * math.hypot(rng.gauss(0, 0.6), rng.gauss(0, 0.6))
    return int(rng.paretovariate(1.2)), round(max(90 - from_pole, -90), 7), rng.randrange(3_600_000) / 1e4


def place_of(dec, ra):
    dec, ra = math.radians(dec), math.radians(ra)
    return math.cos(dec) * math.cos(ra), math.cos(dec) * math.sin(ra), math.sin(dec)


def arcseconds(a, b):
    return math.degrees(2 * math.asin(math.dist(places[a], places[b]) / 2)) * 3600


def cell_of(star):
    return tuple(math.floor(value / math.radians(SEPARATION / 3600)) for value in places[star])


def close_to(star):
    cells = itertools.product(*(range(value - 1, value + 2) for value in cell_of(star)))
    nearby = (other for cell in cells for other in in_cell.get(cell, ()))
    return [other for other in nearby if arcseconds(star, other) <= SEPARATION]


def rank(star):
    brightness, dec, ra = stars[star]
    return -brightness, dec, ra, star


def find_chains():
    """Yields the stars of each chain, brightest first."""
    seen = set()
    for first in range(COUNT):
        if first not in seen:
            seen.add(first)
            chain = [first]
            for star in chain:
                found = [other for other in close_to(star) if other not in seen]
                seen.update(found)
                chain.extend(found)
            yield sorted(chain, key=rank)


def rows_of(name):
    with open(f"sky/{name}", newline="") as file:
        return list(csv.reader(file))[1:]


stars = [random_star() for _ in range(COUNT)]  # A star's id is its index.
labeled = set(rng.sample(range(COUNT), COUNT // 50))
with open("stars.csv", "w") as out:
    out.write("id,brightness,dec,ra,pm_ra,pm_dec\n")
    out.writelines(f"{star},{light},{dec},{ra},,\n" for star, (light, dec, ra) in enumerate(stars))
with open("labels.csv", "w") as out:
    out.write("star\n" + "".join(f"{star}\n" for star in sorted(labeled)))

# With this limit nothing becomes glow, so every point can be seen.
options = f"--date 2027-03-01 --limit {COUNT} --separation {SEPARATION} --max-shift {MAX_SHIFT}"
options += " --labels labels.csv --out sky"
subprocess.run([os.environ["PROGRAM"], "stars.csv", *options.split()], check=True, timeout=120)

places = [place_of(dec, ra) for _, dec, ra in stars]
in_cell = defaultdict(list)
for star in range(COUNT):
    in_cell[cell_of(star)].append(star)

leader_of, split = {}, []
for chain in find_chains():
    head = chain[0]
    if all(arcseconds(head, star) <= (SEPARATION if star in labeled else MAX_SHIFT) for star in chain):
        leader_of.update((star, head) for star in chain)
        continue

    for star in chain:
        if star not in leader_of:
            for other in close_to(star):
                leader_of.setdefault(other, star)
    farthest = max(arcseconds(head, star) for star in chain)
    split.append((head, len(chain), len({leader_of[star] for star in chain}), f"{farthest:.1f}"))

split.sort(key=lambda row: (-row[1], row[0]))
assert split[0][1] > COUNT / 3 and len(split) > COUNT / 200, "the field isn't as it's described"
assert rows_of("chains.csv") == [[str(cell) for cell in row] for row in split]

light = Counter()
for star, leader in leader_of.items():
    light[leader] += stars[star][0]

points = {
    number: (int(brightness), float(dec), float(ra))
    for tile, *_ in rows_of("tiles.csv")
    for number, ra, dec, brightness in rows_of(f"tiles/{tile}.csv")
}
numbers = [number for _, _, number in rows_of("sources.csv")]
assert len(points) == len(light), "there are too many points, or too few"
for star, leader in leader_of.items():
    assert points[numbers[star]] == (light[leader], *stars[leader][1:]), f"star {star}"

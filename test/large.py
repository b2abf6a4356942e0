#!/usr/bin/env python3
"""Runs the built program, $PROGRAM, on a large catalog, and checks the rules from its files alone.

The catalog has stars all over the sky, a close pair across each of many tile edges, and dense crowds
at both poles and on a tile's corner. STARS sets how many are scattered. It's fitted without a
cutoff, and then with one that leaves some tiles full and others with room.
"""
import csv
import math
import os
import random
import shutil
import subprocess
from collections import Counter

SCATTERED = int(os.environ.get("STARS", 400_000))
CROWD = 60_000
LIMIT = 300
CUTOFF = 270
rng = random.Random(1)
brightness = []  # A star's id is its index.


def add_star(out, ra, dec, motion=0):
    brightness.append(int(100 * rng.paretovariate(1.2)))
    out.write(f"{len(brightness) - 1},{ra:.9f},{dec:.9f},{motion},{-motion},{brightness[-1]}\n")
    return len(brightness) - 1


def write_inputs():
    """Returns the groups that have to merge, and the stars that are labeled, and the lines."""
    with open("stars.csv", "w") as out:
        out.write("id,ra,dec,pm_ra,pm_dec,brightness\n")
        for _ in range(SCATTERED):
            dec = math.degrees(math.asin(rng.uniform(-1, 1)))
            add_star(out, rng.uniform(0, 360), dec, rng.randint(-500, 500))

        groups = [
            [add_star(out, 359.999, dec - 0.001), add_star(out, 0.001, dec + 0.001)]
            for dec in range(-80, 90, 10)
        ]
        for place in [
            lambda: (rng.uniform(0, 360), 90 - rng.uniform(0, 0.02)),
            lambda: (rng.uniform(0, 360), -90),
            lambda: (180 + rng.gauss(0, 1e-5), rng.gauss(0, 1e-5)),
        ]:
            groups.append([add_star(out, *place()) for _ in range(CROWD)])

    labeled = rng.sample(range(SCATTERED), 3000) + [star for group in groups for star in group]
    rng.shuffle(labeled)
    with open("labels.csv", "w") as out:
        out.write("star,text\n" + "".join(f"{star},{star}\n" for star in labeled))

    lines = [rng.sample(range(SCATTERED), 2) for _ in range(1000)] + [group[:2] for group in groups]
    with open("lines.csv", "w") as out:
        out.write("from,to\n" + "".join(f"{start},{end}\n" for start, end in lines))
    return groups, labeled, lines


def rows_of(name):
    with open(f"sky/{name}", newline="") as file:
        yield from csv.DictReader(file)


def read_tiles(cutoff):
    """Returns the brightness of each point and each glow, by its tile and its star number."""
    shown, last_number = {}, 0
    for tile in rows_of("tiles.csv"):
        points = list(rows_of(f"tiles/{tile['tile']}.csv"))
        assert len(points) == int(tile["stars"]) <= LIMIT, tile
        has_room = len(points) < LIMIT
        assert cutoff or not has_room or tile["glow"] == "0", f"glow in a tile with room: {tile}"
        lights = [int(point["brightness"]) for point in points]
        assert lights == sorted(lights, reverse=True), f"not brightest first: {tile}"
        shown[tile["tile"], ""] = int(tile["glow"])
        for point in points:
            last_number += 1
            assert int(point["star"]) == last_number, point
            assert float(tile["ra_from"]) <= float(point["ra"]) < float(tile["ra_to"]), point
            assert float(tile["dec_from"]) <= float(point["dec"]) <= float(tile["dec_to"]), point
            shown[tile["tile"], point["star"]] = int(point["brightness"])
    return shown


def check_shared_points(labeled, numbers):
    stars_at = {}
    for star, number in zip(labeled, numbers):
        stars_at.setdefault(int(number), []).append(str(star))

    shared = [(number, stars) for number, stars in sorted(stars_at.items()) if len(stars) > 1]
    with open("sky/report.txt") as file:
        summary, listed = file.read().split("\nLabels that share a point\n")
    assert f", {sum(len(stars) for _, stars in shared):,} sharing a point\n" in summary
    assert listed == "".join(f"star {number}: {', '.join(stars)}\n" for number, stars in shared)


def check_run(groups, labeled, lines, cutoff):
    options = f"--date 2027-03-01 --limit {LIMIT} --separation 30 --out sky"
    options += " --labels labels.csv --lines lines.csv"
    options += f" --min-brightness {cutoff}" if cutoff else ""
    subprocess.run([os.environ["PROGRAM"], "stars.csv", *options.split()], check=True, timeout=120)

    fates, light = [], Counter()
    for star, source in enumerate(rows_of("sources.csv")):
        assert source["id"] == str(star), source
        fates.append((source["tile"], source["star"]))
        light[fates[-1]] += brightness[star]

    assert len(fates) == len(brightness), "a star is missing"
    assert +light == +Counter(read_tiles(cutoff)), "light was lost or counted twice"
    for group in groups:
        assert len({fates[star] for star in group}) == 1, "a group didn't merge"
    assert all(fates[star][1] for star in labeled), "a labeled star became glow"
    numbers = [label["star"] for label in rows_of("labels.csv")]
    assert numbers == [fates[star][1] for star in labeled]
    check_shared_points(labeled, numbers)

    ends = [(fates[start][1], fates[end][1]) for start, end in lines]
    assert all(start and end for start, end in ends), "the end of a line became glow"
    written = [(line["from"], line["to"]) for line in rows_of("lines.csv")]
    assert written == [(start, end) for start, end in ends if start != end]

    brightest_in_glow = Counter()
    for star, (tile, number) in enumerate(fates):
        if not number:
            brightest_in_glow[tile] = max(brightest_in_glow[tile], brightness[star])

    pinned = {fates[star] for star in labeled} | {fates[star] for line in lines for star in line}
    for tile, number in light.keys() - pinned:
        least = max(brightest_in_glow[tile], cutoff)
        assert not number or light[tile, number] >= least, f"{number} is too faint"

    drawn = Counter(tile for tile, number in light if number)
    for tile, brightest in brightest_in_glow.items():
        assert brightest < cutoff or drawn[tile] == LIMIT, f"tile {tile} had room for {brightest}"


inputs = write_inputs()
for cutoff in [0, CUTOFF]:
    check_run(*inputs, cutoff)
    shutil.rmtree("sky")

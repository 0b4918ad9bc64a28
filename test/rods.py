#!/usr/bin/env python3
"""Times the built program on many slanting rods, against the same number side by side."""
import math
import random

import program

QUADS = [(0, 2, 3, 1), (4, 5, 7, 6), (0, 1, 5, 4), (2, 6, 7, 3), (0, 4, 6, 2), (1, 3, 7, 5)]
ORIGIN = (0, 0, 0)

# A run may take this many times as long as 40,000 rods side by side, which take about a second.
MAX_FACTOR = 20


def unit(vector):
    return [it / math.hypot(*vector) for it in vector]


def cross(a, b):
    return [a[i - 2] * b[i - 1] - a[i - 1] * b[i - 2] for i in range(3)]


def any_direction():
    return unit([random.gauss(0, 1) for _ in range(3)])


def rod(start, along, length=50, width=0.4):
    """Its first two triangles are the face at its start."""
    right = unit(cross(along, any_direction()))
    up = cross(along, right)
    corners = [
        [s + width * (x * r + y * u) + z * a for s, r, u, a in zip(start, right, up, along)]
        for z in (0, length) for y in (-0.5, 0.5) for x in (-0.5, 0.5)
    ]
    quads = ([corners[i] for i in quad] for quad in QUADS)
    return [triangle for a, b, c, d in quads for triangle in ((a, b, c), (a, c, d))]


def mend(name, parts):
    program.write_model(triangle for part in parts for triangle in part)
    return program.run(name)


def check(name, parts, solids, cavities=0, turned=0):
    _, report, seconds = mend(name, parts)
    assert seconds < MAX_FACTOR * side_by_side, f"{name} took {seconds / side_by_side:.0f} times as long"
    assert (report.count("  solid, "), report.count("  cavity, ")) == (solids, cavities), name
    assert f"Turned {turned:,} " in report if turned else "Turned" not in report, report[:1000]
    assert "breach" not in report, name


def dandelion(count):
    return [rod(ORIGIN, any_direction()) for _ in range(count)]


def inside_out(part):
    return [(a, c, b) for a, b, c in part]


def cube(width):
    """It's around the origin, and turned about the z axis by any angle."""
    return rod((0, 0, -width / 2), (0, 0, 1), width, width)


def test_rods_that_start_at_one_point():
    check("a dandelion", dandelion(40_000), solids=40_000)
    uneven = [rod(ORIGIN, any_direction(), random.uniform(10, 50)) for _ in range(20_000)]
    check("rods of any length", uneven, solids=20_000)


def test_rods_with_holes():
    # Two of these have rims that match within the tolerance, and so are joined.
    check("open at the middle", [part[2:] for part in dandelion(8_000)], solids=7_999)
    check("open at the tips", [part[:2] + part[4:] for part in dandelion(20_000)], solids=20_000)


def test_rods_among_cavities():
    check("on a hollow hub", dandelion(20_000) + [cube(20), inside_out(cube(1))], solids=20_001, cavities=1)
    check("in a hollow box", dandelion(20_000) + [cube(200), inside_out(cube(120))], solids=20_001, cavities=1)
    check("cast in a block", dandelion(20_000) + [cube(200)], solids=20_001)


def test_rods_that_are_inside_out():
    parts = dandelion(20_000)
    check("half inside out", parts[::2] + [inside_out(part) for part in parts[1::2]], solids=20_000, turned=120_000)


def test_rods_that_share_no_point():
    straws = [rod([random.uniform(0, 50) for _ in range(3)], any_direction()) for _ in range(20_000)]
    check("a heap of straws", straws, solids=20_000)
    bores = [inside_out(rod((x, y, 0), unit((1, 1, 1)))) for x in range(140) for y in range(140)]
    check("slanting bores side by side", bores + [cube(600)], solids=1, cavities=len(bores))


random.seed(1)
upright = [rod((x, y, 0), (0, 0, 1)) for x in range(200) for y in range(200)]
side_by_side = mend("side by side", upright).processor_seconds
test_rods_that_start_at_one_point()
test_rods_with_holes()
test_rods_among_cavities()
test_rods_that_are_inside_out()
test_rods_that_share_no_point()

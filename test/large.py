#!/usr/bin/env python3
"""Runs the built program on large models, and checks what it writes with code of its own."""
import math
import random

import program


def mend(name, triangles, *options):
    """Returns the exit code, the report and the triangles that were written."""
    program.write_model(triangles)
    code, report, _ = program.run(name, *options)
    return code, report, program.written_triangles()


def is_watertight(triangles):
    edges = {edge for a, b, c in triangles for edge in (a + b, b + c, c + a)}
    return len(edges) == 3 * len(triangles) and all(e[3:] + e[:3] in edges for e in edges)


def volume(triangles):
    return sum(
        ax * (by * cz - bz * cy) + ay * (bz * cx - bx * cz) + az * (bx * cy - by * cx)
        for (ax, ay, az), (bx, by, bz), (cx, cy, cz) in triangles
    ) / 6


def circle(radius, z, count):
    angles = (math.tau * i / count for i in range(count))
    return [(radius * math.cos(angle), radius * math.sin(angle), z) for angle in angles]


def band(low, high):
    for i in range(len(low)):
        yield low[i - 1], low[i], high[i]
        yield low[i - 1], high[i], high[i - 1]


def octahedron(x, y, z, radius):
    ring = [(x + dx, y + dy, z) for dx, dy, _ in circle(radius, 0, 4)]
    top, bottom = (x, y, z + radius), (x, y, z - radius)
    return [t for i in range(4) for t in ((ring[i - 1], ring[i], top), (ring[i], ring[i - 1], bottom))]


def torus(x, girth, count):
    """A ring around the z axis, moved along the x axis, with 4 * count * count triangles."""
    loops = [circle(50 + out, z, 2 * count) for out, z, _ in circle(girth, 0, count)]
    loops = [[(px + x, py, pz) for px, py, pz in loop] for loop in loops]
    return [triangle for i in range(count) for triangle in band(loops[i - 1], loops[i])]


def ball(radius, bands, lost_width=0):
    """A sphere around the origin, which lacks a cap of this width."""
    start = math.asin(lost_width / 2 / radius)
    angles = (start + (math.pi - start) * i / bands for i in range(bands + 1))
    loops = [circle(round(radius * math.sin(a), 9), -radius * math.cos(a), 2 * bands) for a in angles]
    return [t for low, high in zip(loops, loops[1:]) for t in band(low, high) if len(set(t)) == 3]


def inside_out(triangles):
    return [(a, c, b) for a, b, c in triangles]


def test_a_million_triangles():
    ring = torus(0, 20, 500)
    bubbles = [t for z in range(-4, 6) for p in circle(50, z, 200) for t in octahedron(*p, 0.4)]
    expected_volume = volume(ring) - volume(bubbles)

    damaged = [t for t in ring if random.random() > 0.002] + bubbles
    damaged = [(a, c, b) if random.random() < 0.6 else (a, b, c) for a, b, c in damaged]
    random.shuffle(damaged)
    code, report, mended = mend("a million triangles", damaged)
    assert code == 0, report[-1000:]
    assert report.count("cavity, closed, 8 triangles") == 2000
    assert len(mended) == len(ring) + len(bubbles) and is_watertight(mended)
    assert math.isclose(volume(mended), expected_volume, rel_tol=1e-6)


def test_a_cavity_between_two_rings():
    solids = torus(-9, 20, 150) + torus(9, 20, 150)
    for count in (12, 150):
        sound = solids + inside_out(torus(0, 13, count))
        code, report, mended = mend(f"a ring-shaped cavity in {len(sound)} triangles", sound)
        assert code == 0 and report.count("cavity, closed") == 1, report[-1000:]
        assert len(mended) == len(sound) and "Turned" not in report


def test_a_hollow_ball_without_a_cap():
    given = ball(30, 350, lost_width=24) + inside_out(ball(28, 350))
    code, report, mended = mend(f"a hollow ball of {len(given)} triangles", given, "--max-hole", "30")
    assert code == 1 and "700 edges: left open, a patch would breach a cavity" in report, report[:1000]
    assert "cavity, closed" in report and "Turned" not in report and len(mended) == len(given)


def test_a_heap_of_overlapping_parts():
    parts = [octahedron(*(random.uniform(0, 10) for _ in range(3)), 4) for _ in range(1000)]
    heap = [t for part in parts for t in (inside_out(part) if random.random() < 0.5 else part)]
    code, report, mended = mend("1,000 overlapping parts", heap)
    assert code == 0 and len(mended) == len(heap), report[-1000:]


def test_a_ball_of_loose_triangles():
    # The shortest edges are 0.03 long, and each corner has to miss by less than a tenth of that.
    loose = [[tuple(it + random.uniform(-7e-4, 7e-4) for it in p) for p in t] for t in ball(200, 250)]
    code, report, mended = mend(f"{len(loose)} loose triangles", loose, "--trim", "5", "--tolerance", "0")
    assert code == 1 and f"{len(loose):,} triangles: kept, too large" in report, report[:1000]
    assert len(mended) == len(loose)


def test_long_rims():
    tube = list(band(circle(2, 0, 10_000), circle(2, 3, 10_000)))
    code, report, mended = mend("two holes of 10,000 edges", tube)
    assert code == 0, report[-1000:]
    assert is_watertight(mended) and math.isclose(volume(mended), 12 * math.pi, rel_tol=1e-5)


def test_a_file_that_is_not_stl():
    program.write_bytes(random.randbytes(20_000_000))
    code, report, _ = program.run("20 MB of noise")
    assert code == 1 and "truncated" in report and "Not ready to print" in report
    assert program.written_triangles()


random.seed(1)
test_a_million_triangles()
test_a_cavity_between_two_rings()
test_a_hollow_ball_without_a_cap()
test_a_heap_of_overlapping_parts()
test_a_ball_of_loose_triangles()
test_long_rims()
test_a_file_that_is_not_stl()

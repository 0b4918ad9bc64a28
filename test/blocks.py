#!/usr/bin/env python3
"""Trims models of 50,000 blocks with the built program, and checks which triangles it writes."""
import itertools
import math
import random

import program

QUADS = [(4, 5, 7, 6), (0, 2, 3, 1), (0, 1, 5, 4), (2, 6, 7, 3), (0, 4, 6, 2), (1, 3, 7, 5)]
STEPS = [(0, 0, 1), (0, 0, -1), (0, -1, 0), (0, 1, 0), (-1, 0, 0), (1, 0, 0)]


def blocks(cells):
    """Returns the triangles that have air on one side, and those of the inner walls."""
    outer, inner = [], []
    for x, y, z in sorted(cells):
        corners = [(x + (i & 1), y + (i >> 1 & 1), z + (i >> 2)) for i in range(8)]
        for quad, (dx, dy, dz) in zip(QUADS, STEPS):
            start = random.randrange(2)
            a, b, c, d = (corners[i] for i in quad[start:] + quad[:start])
            (inner if (x + dx, y + dy, z + dz) in cells else outer).extend([(a, b, c), (a, c, d)])
    return outer, inner


def nearly_match(one, other):
    """Whether an edge of one triangle nearly matches an edge of the other."""
    return any(
        max(math.dist(a, c), math.dist(b, d)) <= min(math.dist(a, b), math.dist(c, d)) / 10
        for a, b in itertools.combinations(one, 2)
        for c, d in itertools.permutations(other, 2)
    )


def count_scraps(fins):
    groups = list(range(len(fins)))
    for i, j in itertools.combinations(range(len(fins)), 2):
        if math.dist(fins[i][0], fins[j][0]) < 4 and nearly_match(fins[i], fins[j]):
            groups = [groups[i] if group == groups[j] else group for group in groups]
    return len(set(groups))


def check(name, outer, inner, scraps):
    program.write_model(outer + inner + scraps)
    code, report, _ = program.run(name, "--trim", "5")
    assert code == 0, report[-1000:]
    assert f"Dropped {len(inner):,} triangles of inner walls." in report, report[:1000]
    assert report.count(": dropped\n") == count_scraps(scraps)
    assert program.written_triangles() == outer


def test_a_hollow_cube_with_fins():
    cells = set(itertools.product(range(38), repeat=3)) - set(itertools.product(range(9, 25), repeat=3))
    outer, inner = blocks(cells)
    edges = {frozenset((a, b)) for a, b, _ in random.sample(outer + inner, 2000)}
    fins = [(a, b, tuple(it + random.uniform(0.1, 0.4) for it in a)) for a, b in sorted(map(sorted, edges))]
    check(f"a hollow cube of {len(cells)} blocks", outer, inner, fins)


def test_separate_stacks():
    cells = {(2 * x, 2 * y, z) for x in range(100) for y in range(100) for z in range(5)}
    check("10,000 stacks of 5 blocks", *blocks(cells), [])


random.seed(1)
test_a_hollow_cube_with_fins()
test_separate_stacks()

#!/usr/bin/env python3
"""Holds back a million triangles with the built program, and compares that with a plain run."""
import filecmp
import os

import program

CELLS = 708


def flat_sheet():
    """It's never ready to print."""
    for x in range(CELLS):
        for y in range(CELLS):
            yield (x, y, 0), (x + 1, y, 0), (x + 1, y + 1, 0)
            yield (x, y, 0), (x + 1, y + 1, 0), (x, y + 1, 0)


program.write_model(flat_sheet())
os.mkdir("held")
plain = program.run("plain", output="plain.stl")
held = program.run("held", "--hold", "held")
assert plain.code == 1 and held.code == 1

lines = plain.report.splitlines()
assert held.report.splitlines() == lines[:-1] + ["Held back as held/in.stl", lines[-1]]
assert filecmp.cmp("held/in.stl", "plain.stl", shallow=False)
assert os.listdir("held") == ["in.stl"] and not os.path.exists("out.stl")

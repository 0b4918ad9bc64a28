#!/usr/bin/env python3
"""Holds back a million triangles with the built program, and compares that with a plain run."""
import filecmp
import os
import struct
import subprocess
import time

RECORD = struct.Struct("<12fH")
CELLS = 708


def run(*arguments):
    start = time.monotonic()
    command = [os.environ["PROGRAM"], "in.stl", *arguments]
    result = subprocess.run(command, capture_output=True, text=True, timeout=120)
    print(f"{' '.join(arguments)}: {time.monotonic() - start:.1f} s")
    assert result.returncode == 1 and result.stderr == "", result.stderr
    return result.stdout.splitlines()


# A flat sheet, which is never ready to print.
with open("in.stl", "wb") as file:
    file.write(bytes(80) + struct.pack("<I", 2 * CELLS * CELLS))
    for x in range(CELLS):
        for y in range(CELLS):
            file.write(RECORD.pack(0, 0, 0, x, y, 0, x + 1, y, 0, x + 1, y + 1, 0, 0))
            file.write(RECORD.pack(0, 0, 0, x, y, 0, x + 1, y + 1, 0, x, y + 1, 0, 0))

os.mkdir("held")
plain = run("plain.stl")
assert run("out.stl", "--hold", "held") == plain[:-1] + ["Held back as held/in.stl", plain[-1]]
assert filecmp.cmp("held/in.stl", "plain.stl", shallow=False)
assert os.listdir("held") == ["in.stl"] and not os.path.exists("out.stl")

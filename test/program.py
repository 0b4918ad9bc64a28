"""How the scripts give a model to the built program, run it, and read what it wrote."""
import os
import resource
import struct
import subprocess
import time
from typing import NamedTuple

RECORD = struct.Struct("<12fH")


class Run(NamedTuple):
    code: int
    report: str
    processor_seconds: float  # Other scripts that run beside this one don't add to these.


def write_bytes(contents):
    with open("in.stl", "wb") as file:
        file.write(contents)


def write_model(triangles):
    body = b"".join(RECORD.pack(0, 0, 0, *a, *b, *c, 0) for a, b, c in triangles)
    write_bytes(bytes(80) + struct.pack("<I", len(body) // RECORD.size) + body)


def run(name, *options, output="out.stl"):
    """Mends in.stl, and prints how long that took. The run has to end with a report, and no error."""
    start, used = time.monotonic(), resource.getrusage(resource.RUSAGE_CHILDREN).ru_utime
    command = [os.environ["PROGRAM"], "in.stl", output, *options]
    result = subprocess.run(command, capture_output=True, text=True, timeout=120)
    seconds = resource.getrusage(resource.RUSAGE_CHILDREN).ru_utime - used
    print(f"{name}: {time.monotonic() - start:.1f} s")
    assert result.stderr == "" and result.returncode in (0, 1), result.stderr
    return Run(result.returncode, result.stdout, seconds)


def written_triangles():
    with open("out.stl", "rb") as file:
        written = file.read()
    assert len(written) == 84 + RECORD.size * struct.unpack_from("<I", written, 80)[0]
    return [(r[3:6], r[6:9], r[9:12]) for r in RECORD.iter_unpack(written[84:])]

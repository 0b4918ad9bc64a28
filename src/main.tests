// These tests run the real main on a simulated machine. Those of its two options are in
// main_trim.tests and main_hold.tests.
import server/scenarios {
  CommandResult, check_all_or_nothing, check_concurrent, read_file_bytes, run_command, write_file,
}
import random
import vectors { vec3 }
import ./geometry/triangles { Triangle }
import ./testing/drawn
import ./testing/samples {
  band, block, cube, diamond, file_of, inside_out, octahedron, point, quad, turned,
}

// Runs a test's commands on a machine that has no files yet.
pub fn on_a_machine(scene: fn()) { scenarios.run(main, autostart: false, scene) }

// The same, but in.stl holds these bytes.
pub fn with_input(bytes: [u8], scene: fn()) {
  on_a_machine(() => {
    write_file("in.stl", bytes)
    scene()
  })
}

pub fn written_triangles() -> List<Triangle> {
  stl.read(read_file_bytes("out.stl") else panic("nothing was written")).triangles
}

pub fn refusal(exit_code: u8, message: Str) -> CommandResult {
  CommandResult { exit_code, stderr: "mesh-mender: {message}\n" }
}

test "a sound model is written as it came" with scenarios {
  bytes = file_of(cube(0.0, 10.0))
  with_input(bytes, () => {
    expect run_command("in.stl out.stl") == CommandResult {
      stdout: """
        Read 12 triangles.
        Surfaces:
          solid, closed, 12 triangles
        Wrote 12 triangles. Ready to print.

        """,
    }

    expect read_file_bytes("out.stl") == bytes
  })
}

test "any header is kept, and a drawn sound model comes back byte for byte" (
  header: [u8; 80],
  seed: u64,
) with scenarios {
  var rng = random.new(seed)
  var bytes = file_of(drawn.sound_model(edit rng))
  bytes[..80].copy_from(header)
  with_input(bytes, () => {
    expect run_command("in.stl out.stl").exit_code == 0
    expect read_file_bytes("out.stl") == bytes
  })
}

test "an inside-out model is turned around" with scenarios {
  with_input(file_of(inside_out(cube(0.0, 10.0))), () => {
    result = run_command("in.stl out.stl")
    expect result.exit_code == 0 and result.stdout.contains("\nTurned 12 triangles around.\n")
    expect read_file_bytes("out.stl") == file_of(cube(0.0, 10.0))
  })
}

test "so is one whose cavity spans two solids" with scenarios {
  sound = block(vec3(33.0, 33.0, 33.0), vec3(45.0, 43.0, 43.0))
    + block(vec3(41.0, 32.0, 32.0), vec3(53.0, 44.0, 44.0))
    + inside_out(block(vec3(37.0, 36.0, 36.0), vec3(49.0, 40.0, 40.0)))
  with_input(file_of(inside_out(sound)), () => {
    expect run_command("in.stl out.stl") == CommandResult {
      stdout: """
        Read 36 triangles.
        Turned 36 triangles around.
        Surfaces:
          solid, closed, 12 triangles
          solid, closed, 12 triangles
          cavity, closed, 12 triangles
        Wrote 36 triangles. Ready to print.

        """,
    }

    expect read_file_bytes("out.stl") == file_of(sound)
  })
}

test "a closed surface with no thickness isn't ready to print" with scenarios {
  (a, b) = (point(0.0, 0.0, 0.0), point(1.0, 0.0, 0.0))
  (c, d) = (point(1.0, 1.0, 0.0), point(0.0, 1.0, 0.0))
  with_input(file_of(quad(a, b, c, d) + quad(b, a, d, c)), () => {
    result = run_command("in.stl out.stl")
    expect result.exit_code == 1
    expect result.stdout.ends_with("Not ready to print: a surface has no thickness.\n")
  })
}

test "a hole is filled once --max-hole reaches the size in the report" with scenarios {
  with_input(file_of(cube(0.0, 10.0)[2..]), () => {
    left_open = run_command("in.stl out.stl")
    expect left_open.exit_code == 1
    expect left_open.stdout.contains("14.143 wide at (5, 5, 10), 4 edges: left open, too large\n")

    expect run_command("in.stl out.stl --max-hole 14.143") == CommandResult {
      stdout: """
        Read 10 triangles.
        Holes:
          14.143 wide at (5, 5, 10), 4 edges: filled
        Surfaces:
          solid, closed, 12 triangles
        Wrote 12 triangles. Ready to print.

        """,
    }
  })
}

test "a hole that bends around an edge stays open" with scenarios {
  box = cube(40.0, 42.0)
  bytes = file_of(box[2..4] + box[6..])
  with_input(bytes, () => {
    expect run_command("in.stl out.stl") == CommandResult {
      exit_code: 1,
      stdout: """
        Read 8 triangles.
        Holes:
          3.465 wide at (41, 40.667, 41.333), 6 edges: left open, not flat enough
        Surfaces:
          surface with no inside, not closed, 8 triangles
        Edges that prevent printing:
          (42, 40, 40) to (40, 40, 40): open
          (40, 42, 42) to (42, 42, 42): open
          (40, 40, 40) to (40, 40, 42): open
          (40, 40, 42) to (40, 42, 42): open
          (42, 42, 42) to (42, 40, 42): open
          (42, 40, 42) to (42, 40, 40): open
        Wrote 8 triangles. Not ready to print: 6 bad edges.

        """,
    }

    expect read_file_bytes("out.stl") == bytes
  })
}

test "both rims stay open at a pipe's missing end" with scenarios {
  loops = [(1.0, 50.0), (1.0, 40.0), (2.0, 40.0), (2.0, 50.0)].map(((radius, z)) => {
    diamond(radius, z)[3..] + diamond(radius, z)[..3]
  })

  bytes = file_of(band(loops[2], loops[3]) + band(loops[1], loops[2]) + band(loops[0], loops[1]))
  with_input(bytes, () => {
    expect run_command("in.stl out.stl") == CommandResult {
      exit_code: 1,
      stdout: """
        Read 24 triangles.
        Holes:
          4 wide at (42, 42, 50), 4 edges: left open, part of a ring-shaped gap
          2 wide at (42, 42, 50), 4 edges: left open, part of a ring-shaped gap
        Surfaces:
          solid, not closed, 24 triangles
        Edges that prevent printing:
          (42, 40, 50) to (40, 42, 50): open
          (44, 42, 50) to (42, 40, 50): open
          (42, 44, 50) to (44, 42, 50): open
          (40, 42, 50) to (42, 44, 50): open
          (41, 42, 50) to (42, 41, 50): open
          (42, 41, 50) to (43, 42, 50): open
          (43, 42, 50) to (42, 43, 50): open
          (42, 43, 50) to (41, 42, 50): open
        Wrote 24 triangles. Not ready to print: 8 bad edges.

        """,
    }

    expect read_file_bytes("out.stl") == bytes
  })
}

test "a truncated file is still reported when all that it lost was patched" with scenarios {
  with_input(file_of(cube(0.0, 1.0))[..84 + 50 * 11 + 1], () => {
    result = run_command("in.stl out.stl")
    expect result.exit_code == 1 and result.stdout.contains("The file is truncated")
    expect result.stdout.ends_with(
      "Wrote 12 triangles. Closed, but part of the model may be missing.\n"
    )
  })
}

test "a corner that nearly matches is joined, unless --tolerance is 0" with scenarios {
  var triangles = cube(0.0, 10.0)
  triangles[11].c = point(10.0005, 0.0, 10.0)
  with_input(file_of(triangles), () => {
    expect run_command("in.stl out.stl --tolerance 0").exit_code == 1
    result = run_command("in.stl out.stl")
    expect result.exit_code == 0 and result.stdout.contains("Joined 1 corner that nearly matched.")
    expect read_file_bytes("out.stl") == file_of(cube(0.0, 10.0))
  })
}

test "a larger --tolerance joins a corner that misses by more" with scenarios {
  var triangles = cube(32.0, 52.0)
  triangles[11].c = point(52.0625, 32.0, 52.0)
  with_input(file_of(triangles), () => {
    expect run_command("in.stl out.stl --tolerance 0.1") == CommandResult {
      stdout: """
        Read 12 triangles.
        Joined 1 corner that nearly matched.
        Surfaces:
          solid, closed, 12 triangles
        Wrote 12 triangles. Ready to print.

        """,
    }

    expect read_file_bytes("out.stl") == file_of(cube(32.0, 52.0))
  })
}

test "a limit has to be a number that isn't negative" with scenarios {
  with_input(file_of(cube(0.0, 1.0)), () => {
    for option in ["--max-hole", "--max-warp", "--tolerance", "--trim"] {
      for value in ["-1", "nan", "inf", "wide"] {
        expect run_command("in.stl out.stl {option}={value}").exit_code == 2
      }
    }

    expect read_file_bytes("out.stl") is none
  })
}

test "a truncated file is reported, and its complete triangles are written" with scenarios {
  with_input(file_of(cube(0.0, 10.0))[..84 + 50 * 10 + 49], () => {
    result = run_command("in.stl out.stl")
    expect result.exit_code == 1
    expect result.stdout.starts_with("Read 10 triangles. The file is truncated: its count says 12.")
    expect read_file_bytes("out.stl") == file_of(cube(0.0, 10.0)[..10])
  })
}

test "a drawn model that's cut anywhere yields its complete triangles" (seed: u64) with scenarios {
  var rng = random.new(seed)
  sound = drawn.sound_model(edit rng)
  (complete, extra_bytes) = (rng.below(sound.size), rng.below(50))
  with_input(file_of(sound)[..84 + 50 * complete + extra_bytes], () => {
    result = run_command("in.stl out.stl")
    expect result.exit_code == 1 and result.stdout.contains("The file is truncated")

    written = written_triangles()
    expect written.size >= complete
    for at, given in sound[..complete] {
      expect written[at] == given or written[at] == turned(given)
    }
  })
}

test "a whole triangle beyond the file's count is read" with scenarios {
  box = cube(32.0, 52.0)
  var bytes = file_of(box + [Triangle { ..box[10], b: box[10].c }])
  bytes.store_le32(80, 12)
  with_input(bytes, () => {
    expect run_command("in.stl out.stl") == CommandResult {
      stdout: """
        Read 13 triangles, though the file's count says 12.
        Dropped 1 triangle with two corners in one place.
        Surfaces:
          solid, closed, 12 triangles
        Wrote 12 triangles. Ready to print.

        """,
    }

    expect read_file_bytes("out.stl") == file_of(box)
  })
}

test "a file whose ignored bytes could hold a triangle isn't ready to print" with scenarios {
  first = file_of(cube(32.0, 40.0))
  second = file_of(cube(48.0, 56.0))
  (ignored, exit_code, verdict) = each(
    (copy second, u8(1), "Closed, but part of the model may be missing."),
    (copy second[84..677], u8(1), "Closed, but part of the model may be missing."),
    (List.filled(49, u8('x')), u8(0), "Ready to print."),
    (List.filled(340, u8(0)), u8(0), "Ready to print."),
  )
  with_input(first + ignored, () => {
    expect run_command("in.stl out.stl") == CommandResult {
      exit_code,
      stdout: """
        Read 12 triangles, and ignored {ignored.size} bytes more.
        Surfaces:
          solid, closed, 12 triangles
        Wrote 12 triangles. {verdict}

        """,
    }

    expect read_file_bytes("out.stl") == first
  })
}

test "a two-sided cube is mended though another part has a fin" with scenarios {
  two_sided = cube(32.0, 40.0) + inside_out(cube(32.0, 40.0))
  fin = Triangle {
    a: point(48.0, 48.0, 48.0),
    b: point(56.0, 48.0, 48.0),
    c: point(52.0, 44.0, 44.0),
  }

  with_input(file_of(two_sided + cube(48.0, 56.0) + [fin]), () => {
    expect run_command("in.stl out.stl") == CommandResult {
      exit_code: 1,
      stdout: """
        Read 37 triangles.
        Dropped 12 triangles that repeated another.
        Surfaces:
          solid, closed, 12 triangles
          solid, not closed, 12 triangles
          surface with no inside, not closed, 1 triangle
        Edges that prevent printing:
          (56, 48, 48) to (48, 48, 48): more than two triangles
          (56, 48, 48) to (52, 44, 44): open
          (52, 44, 44) to (48, 48, 48): open
        Wrote 25 triangles. Not ready to print: 3 bad edges.

        """,
    }
  })
}

fn hollow_with_open_hole(reason: Str) -> CommandResult {
  CommandResult {
    exit_code: 1,
    stdout: """
      Read 20 triangles.
      Holes:
        4 wide at (42, 42, 50), 4 edges: left open, {reason}
      Surfaces:
        solid, not closed, 12 triangles
        cavity, closed, 8 triangles
      Edges that prevent printing:
        (44, 42, 50) to (42, 40, 50): open
        (42, 44, 50) to (44, 42, 50): open
        (40, 42, 50) to (42, 44, 50): open
        (42, 40, 50) to (40, 42, 50): open
      Wrote 20 triangles. Not ready to print: 4 bad edges.

      """,
  }
}

test "a cavity that bulges through a hole in its solid stays hollow" with scenarios {
  bytes = file_of(octahedron(10.0, lost: 2.0) + inside_out(octahedron(8.5)))
  with_input(bytes, () => {
    expect run_command("in.stl out.stl --max-hole 3") == hollow_with_open_hole("too large")
    expect read_file_bytes("out.stl") == bytes
  })
}

test "a hole stays open if its patch would cut through a cavity" with scenarios {
  bytes = file_of(octahedron(10.0, lost: 2.0) + inside_out(octahedron(8.5)))
  with_input(bytes, () => {
    expect run_command("in.stl out.stl") == hollow_with_open_hole("a patch would breach a cavity")
    expect read_file_bytes("out.stl") == bytes
  })
}

test "a patch is made if it's clear of the cavity, or crosses only another solid" with scenarios {
  (inner, role) = each((inside_out(octahedron(7.5)), "cavity"), (octahedron(8.5), "solid"))
  with_input(file_of(octahedron(10.0, lost: 2.0) + inner), () => {
    expect run_command("in.stl out.stl") == CommandResult {
      stdout: """
        Read 20 triangles.
        Holes:
          4 wide at (42, 42, 50), 4 edges: filled
        Surfaces:
          solid, closed, 14 triangles
          {role}, closed, 8 triangles
        Wrote 22 triangles. Ready to print.

        """,
    }
  })
}

test "a peg or a cavity that passes through a small hole stays what it was" with scenarios {
  (inner, role) = each(
    (block(vec3(41.0, 41.0, 36.0), vec3(42.0, 42.0, 42.0)), "solid"),
    (inside_out(block(vec3(41.0, 41.0, 39.0), vec3(42.0, 42.0, 42.0))), "cavity"),
  )
  room = inside_out(cube(40.0, 43.0))
  bytes = file_of(cube(32.0, 52.0) + room[..2] + room[4..] + inner)
  with_input(bytes, () => {
    expect run_command("in.stl out.stl") == CommandResult {
      stdout: """
        Read 34 triangles.
        Holes:
          4.243 wide at (41.5, 41.5, 40), 4 edges: filled
        Surfaces:
          solid, closed, 12 triangles
          cavity, closed, 12 triangles
          {role}, closed, 12 triangles
        Wrote 36 triangles. Ready to print.

        """,
    }

    expect read_file_bytes("out.stl") is some(written) and written[84..].starts_with(bytes[84..])
  })
}

test "a hollow pillar in a hollow box keeps its cavity when its ends are filled" with scenarios {
  pillar = block(vec3(40.0, 40.0, 34.0), vec3(43.0, 43.0, 50.0))[4..]
  hollow = inside_out(block(vec3(41.0, 41.0, 36.0), vec3(42.0, 42.0, 48.0)))
  bytes = file_of(cube(32.0, 52.0) + inside_out(cube(34.0, 50.0)) + pillar + hollow)
  with_input(bytes, () => {
    expect run_command("in.stl out.stl") == CommandResult {
      stdout: """
        Read 44 triangles.
        Holes:
          4.243 wide at (41.5, 41.5, 34), 4 edges: filled
          4.243 wide at (41.5, 41.5, 50), 4 edges: filled
        Surfaces:
          solid, closed, 12 triangles
          cavity, closed, 12 triangles
          solid, closed, 12 triangles
          cavity, closed, 12 triangles
        Wrote 48 triangles. Ready to print.

        """,
    }

    expect read_file_bytes("out.stl") is some(written) and written[84..].starts_with(bytes[84..])
  })
}

test "the edges that prevent printing are listed" with scenarios {
  with_input(file_of(cube(0.0, 10.5)[1..]), () => {
    result = run_command("in.stl out.stl")
    expect result.exit_code == 1
    expect result.stdout.contains("""
      Edges that prevent printing:
        (0, 0, 10.5) to (10.5, 10.5, 10.5): open
        (10.5, 0, 10.5) to (0, 0, 10.5): open
        (10.5, 10.5, 10.5) to (10.5, 0, 10.5): open
      """)
  })
}

test "a model with no usable triangle isn't ready to print" with scenarios {
  with_input(file_of(cube(1.0, 1.0)), () => {
    expect run_command("in.stl out.stl") == CommandResult {
      exit_code: 1,
      stdout: """
        Read 12 triangles.
        Dropped 12 triangles with two corners in one place.
        Wrote 0 triangles. Not ready to print: the model is empty.

        """,
    }
  })
}

test "nothing is written if the input can't be read" with scenarios {
  with_input("solid", () => {
    expect run_command("x out.stl") == refusal(2, "\"x\": no such file or folder")
    expect run_command("in.stl out.stl")
      == refusal(2, "the file is truncated before its first triangle, or isn't binary STL")
    expect read_file_bytes("out.stl") is none
  })
}

test "a text STL file is refused" with scenarios {
  text = """
    solid cup
      facet normal 0 0 1
        outer loop
          vertex 0 0 0
          vertex 1 0 0
          vertex 0 1 0
        endloop
      endfacet
    endsolid cup

    """
  with_input(text, () => {
    expect run_command("in.stl out.stl")
      == refusal(2, "the file is text, not binary STL: export the model again as binary")
    expect read_file_bytes("out.stl") is none
  })
}

test "the input is never overwritten, and a failed write is reported" with scenarios {
  bytes = each(copy file_of(cube(0.0, 10.0))[..200], file_of(inside_out(cube(32.0, 52.0))))
  with_input(bytes, () => {
    expect run_command("in.stl ./in.stl") == refusal(2, "OUTPUT would overwrite INPUT")
    expect run_command("in.stl no/out.stl") == refusal(3, "\"no/out.stl\": no such file or folder")
    expect read_file_bytes("in.stl") == bytes
  })
}

test "whatever fails, the output is the old file or the new one" with scenarios {
  with_input(file_of(cube(0.0, 10.0)), () => {
    write_file("out.stl", "an earlier repair")
    check_all_or_nothing("in.stl out.stl")
  })
}

test "two runs with one output act as if one ran after the other" with scenarios {
  with_input(file_of(cube(0.0, 10.0)), () => {
    write_file("other.stl", file_of(cube(0.0, 20.0)))
    check_concurrent("in.stl out.stl", "other.stl out.stl")
  })
}

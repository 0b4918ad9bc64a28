// These tests run the real main on a simulated machine.
import server/scenarios {
  CommandResult, check_all_or_nothing, check_concurrent, main_host, read_file, read_file_bytes,
  run_command, write_file,
}
import random
import vectors { vec3 }
import ./geometry/triangles { Point, Triangle }
import ./testing/drawn
import ./testing/samples {
  band, block, cube, file_of, fin, inside_out, point, quad, quad_of, recut, turned,
}

// Runs a test's commands on a machine where in.stl holds these bytes.
fn with_input(bytes: [u8], scene: fn()) {
  scenarios.run(main, autostart: false, () => {
    write_file("in.stl", bytes)
    scene()
  })
}

test "a sound model is written as it came" with scenarios {
  bytes = file_of(cube(0.0, 10.0))
  with_input(bytes, () => {
    expect run_command("in.stl out.stl") == CommandResult {
      stdout: """
        Read 12 triangles.
        Surfaces:
          solid, closed, 12 triangles
        Wrote 12 triangles. Ready to print.

        """,
    }

    expect read_file_bytes("out.stl") == bytes
  })
}

test "any header is kept, and a drawn sound model comes back byte for byte" (
  header: [u8; 80],
  seed: u64,
) with scenarios {
  var rng = random.new(seed)
  var bytes = file_of(drawn.sound_model(edit rng))
  bytes[..80].copy_from(header)
  with_input(bytes, () => {
    expect run_command("in.stl out.stl").exit_code == 0
    expect read_file_bytes("out.stl") == bytes
  })
}

test "an inside-out model is turned around" with scenarios {
  with_input(file_of(inside_out(cube(0.0, 10.0))), () => {
    result = run_command("in.stl out.stl")
    expect result.exit_code == 0 and result.stdout.contains("\nTurned 12 triangles around.\n")
    expect read_file_bytes("out.stl") == file_of(cube(0.0, 10.0))
  })
}

test "a closed surface with no thickness isn't ready to print" with scenarios {
  (a, b) = (point(0.0, 0.0, 0.0), point(1.0, 0.0, 0.0))
  (c, d) = (point(1.0, 1.0, 0.0), point(0.0, 1.0, 0.0))
  with_input(file_of(quad(a, b, c, d) + quad(b, a, d, c)), () => {
    result = run_command("in.stl out.stl")
    expect result.exit_code == 1
    expect result.stdout.ends_with("Not ready to print: a surface has no thickness.\n")
  })
}

test "a hole is filled once --max-hole reaches the size in the report" with scenarios {
  with_input(file_of(cube(0.0, 10.0)[2..]), () => {
    left_open = run_command("in.stl out.stl")
    expect left_open.exit_code == 1
    expect left_open.stdout.contains("14.143 wide at (5, 5, 10), 4 edges: left open, too large\n")

    expect run_command("in.stl out.stl --max-hole 14.143") == CommandResult {
      stdout: """
        Read 10 triangles.
        Holes:
          14.143 wide at (5, 5, 10), 4 edges: filled
        Surfaces:
          solid, closed, 12 triangles
        Wrote 12 triangles. Ready to print.

        """,
    }
  })
}

test "a truncated file is still reported when all that it lost was patched" with scenarios {
  with_input(file_of(cube(0.0, 1.0))[..84 + 50 * 11 + 1], () => {
    result = run_command("in.stl out.stl")
    expect result.exit_code == 1 and result.stdout.contains("The file is truncated")
    expect result.stdout.ends_with(
      "Wrote 12 triangles. Closed, but part of the model may be missing.\n"
    )
  })
}

test "a corner that nearly matches is joined, unless --tolerance is 0" with scenarios {
  var triangles = cube(0.0, 10.0)
  triangles[11].c = point(10.0005, 0.0, 10.0)
  with_input(file_of(triangles), () => {
    expect run_command("in.stl out.stl --tolerance 0").exit_code == 1
    result = run_command("in.stl out.stl")
    expect result.exit_code == 0 and result.stdout.contains("Joined 1 corner that nearly matched.")
    expect read_file_bytes("out.stl") == file_of(cube(0.0, 10.0))
  })
}

test "a limit has to be a number that isn't negative" with scenarios {
  with_input(file_of(cube(0.0, 1.0)), () => {
    for option in ["--max-hole", "--max-warp", "--tolerance", "--trim"] {
      for value in ["-1", "nan", "inf", "wide"] {
        expect run_command("in.stl out.stl {option}={value}").exit_code == 2
      }
    }

    expect read_file_bytes("out.stl") is none
  })
}

test "a truncated file is reported, and its complete triangles are written" with scenarios {
  with_input(file_of(cube(0.0, 10.0))[..84 + 50 * 10 + 49], () => {
    result = run_command("in.stl out.stl")
    expect result.exit_code == 1
    expect result.stdout.starts_with("Read 10 triangles. The file is truncated: its count says 12.")
    expect read_file_bytes("out.stl") == file_of(cube(0.0, 10.0)[..10])
  })
}

test "a drawn model that's cut anywhere yields its complete triangles" (seed: u64) with scenarios {
  var rng = random.new(seed)
  sound = drawn.sound_model(edit rng)
  (complete, extra_bytes) = (rng.below(sound.size), rng.below(50))
  with_input(file_of(sound)[..84 + 50 * complete + extra_bytes], () => {
    result = run_command("in.stl out.stl")
    expect result.exit_code == 1 and result.stdout.contains("The file is truncated")

    written = stl.read(read_file_bytes("out.stl") else panic("nothing was written")).triangles
    expect written.size >= complete
    for at, given in sound[..complete] {
      expect written[at] == given or written[at] == turned(given)
    }
  })
}

test "a file whose ignored bytes could hold a triangle isn't ready to print" with scenarios {
  first = file_of(cube(32.0, 40.0))
  second = file_of(cube(48.0, 56.0))
  (ignored, exit_code, verdict) = each(
    (copy second, u8(1), "Closed, but part of the model may be missing."),
    (copy second[84..677], u8(1), "Closed, but part of the model may be missing."),
    (List.filled(49, u8('x')), u8(0), "Ready to print."),
    (List.filled(340, u8(0)), u8(0), "Ready to print."),
  )
  with_input(first + ignored, () => {
    expect run_command("in.stl out.stl") == CommandResult {
      exit_code,
      stdout: """
        Read 12 triangles, and ignored {ignored.size} bytes more.
        Surfaces:
          solid, closed, 12 triangles
        Wrote 12 triangles. {verdict}

        """,
    }

    expect read_file_bytes("out.stl") == first
  })
}

test "a two-sided cube is mended though another part has a fin" with scenarios {
  two_sided = cube(32.0, 40.0) + inside_out(cube(32.0, 40.0))
  fin = Triangle {
    a: point(48.0, 48.0, 48.0),
    b: point(56.0, 48.0, 48.0),
    c: point(52.0, 44.0, 44.0),
  }

  with_input(file_of(two_sided + cube(48.0, 56.0) + [fin]), () => {
    expect run_command("in.stl out.stl") == CommandResult {
      exit_code: 1,
      stdout: """
        Read 37 triangles.
        Dropped 12 triangles that repeated another.
        Surfaces:
          solid, closed, 12 triangles
          solid, not closed, 12 triangles
          surface with no inside, not closed, 1 triangle
        Edges that prevent printing:
          (56, 48, 48) to (48, 48, 48): more than two triangles
          (56, 48, 48) to (52, 44, 44): open
          (52, 44, 44) to (48, 48, 48): open
        Wrote 25 triangles. Not ready to print: 3 bad edges.

        """,
    }
  })
}

fn diamond(radius: F64, z: F64) -> List<Point> {
  [(0.0, -radius), (radius, 0.0), (0.0, radius), (-radius, 0.0)].map(((x, y)) => {
    point(42.0 + x, 42.0 + y, z)
  })
}

// An octahedron around (42, 42, 42) that has lost this much of its tip.
fn octahedron(radius: F64, lost: F64 = 0.0) -> List<Triangle> {
  (waist, bottom) = (diamond(radius, 42.0), point(42.0, 42.0, 42.0 - radius))
  lower = List.filled_by(4, i => Triangle { a: bottom, b: waist[(i + 1) % 4], c: waist[i] })
  lower + band(waist, diamond(lost, 42.0 + radius - lost)).filter(t => t.b != t.c)
}

fn hollow_with_open_hole(reason: Str) -> CommandResult {
  CommandResult {
    exit_code: 1,
    stdout: """
      Read 20 triangles.
      Holes:
        4 wide at (42, 42, 50), 4 edges: left open, {reason}
      Surfaces:
        solid, not closed, 12 triangles
        cavity, closed, 8 triangles
      Edges that prevent printing:
        (44, 42, 50) to (42, 40, 50): open
        (42, 44, 50) to (44, 42, 50): open
        (40, 42, 50) to (42, 44, 50): open
        (42, 40, 50) to (40, 42, 50): open
      Wrote 20 triangles. Not ready to print: 4 bad edges.

      """,
  }
}

test "a cavity that bulges through a hole in its solid stays hollow" with scenarios {
  bytes = file_of(octahedron(10.0, lost: 2.0) + inside_out(octahedron(8.5)))
  with_input(bytes, () => {
    expect run_command("in.stl out.stl --max-hole 3") == hollow_with_open_hole("too large")
    expect read_file_bytes("out.stl") == bytes
  })
}

test "a hole stays open if its patch would cut through a cavity" with scenarios {
  bytes = file_of(octahedron(10.0, lost: 2.0) + inside_out(octahedron(8.5)))
  with_input(bytes, () => {
    expect run_command("in.stl out.stl") == hollow_with_open_hole("a patch would breach a cavity")
    expect read_file_bytes("out.stl") == bytes
  })
}

test "a patch is made if it's clear of the cavity, or crosses only another solid" with scenarios {
  (inner, role) = each((inside_out(octahedron(7.5)), "cavity"), (octahedron(8.5), "solid"))
  with_input(file_of(octahedron(10.0, lost: 2.0) + inner), () => {
    expect run_command("in.stl out.stl") == CommandResult {
      stdout: """
        Read 20 triangles.
        Holes:
          4 wide at (42, 42, 50), 4 edges: filled
        Surfaces:
          solid, closed, 14 triangles
          {role}, closed, 8 triangles
        Wrote 22 triangles. Ready to print.

        """,
    }
  })
}

test "a peg or a cavity that passes through a small hole stays what it was" with scenarios {
  (inner, role) = each(
    (block(vec3(41.0, 41.0, 36.0), vec3(42.0, 42.0, 42.0)), "solid"),
    (inside_out(block(vec3(41.0, 41.0, 39.0), vec3(42.0, 42.0, 42.0))), "cavity"),
  )
  room = inside_out(cube(40.0, 43.0))
  bytes = file_of(cube(32.0, 52.0) + room[..2] + room[4..] + inner)
  with_input(bytes, () => {
    expect run_command("in.stl out.stl") == CommandResult {
      stdout: """
        Read 34 triangles.
        Holes:
          4.243 wide at (41.5, 41.5, 40), 4 edges: filled
        Surfaces:
          solid, closed, 12 triangles
          cavity, closed, 12 triangles
          {role}, closed, 12 triangles
        Wrote 36 triangles. Ready to print.

        """,
    }

    expect read_file_bytes("out.stl") is some(written) and written[84..].starts_with(bytes[84..])
  })
}

test "a hollow pillar in a hollow box keeps its cavity when its ends are filled" with scenarios {
  pillar = block(vec3(40.0, 40.0, 34.0), vec3(43.0, 43.0, 50.0))[4..]
  hollow = inside_out(block(vec3(41.0, 41.0, 36.0), vec3(42.0, 42.0, 48.0)))
  bytes = file_of(cube(32.0, 52.0) + inside_out(cube(34.0, 50.0)) + pillar + hollow)
  with_input(bytes, () => {
    expect run_command("in.stl out.stl") == CommandResult {
      stdout: """
        Read 44 triangles.
        Holes:
          4.243 wide at (41.5, 41.5, 34), 4 edges: filled
          4.243 wide at (41.5, 41.5, 50), 4 edges: filled
        Surfaces:
          solid, closed, 12 triangles
          cavity, closed, 12 triangles
          solid, closed, 12 triangles
          cavity, closed, 12 triangles
        Wrote 48 triangles. Ready to print.

        """,
    }

    expect read_file_bytes("out.stl") is some(written) and written[84..].starts_with(bytes[84..])
  })
}

test "the edges that prevent printing are listed" with scenarios {
  with_input(file_of(cube(0.0, 10.5)[1..]), () => {
    result = run_command("in.stl out.stl")
    expect result.exit_code == 1
    expect result.stdout.contains("""
      Edges that prevent printing:
        (0, 0, 10.5) to (10.5, 10.5, 10.5): open
        (10.5, 0, 10.5) to (0, 0, 10.5): open
        (10.5, 10.5, 10.5) to (10.5, 0, 10.5): open
      """)
  })
}

test "a model with no usable triangle isn't ready to print" with scenarios {
  with_input(file_of(cube(1.0, 1.0)), () => {
    expect run_command("in.stl out.stl") == CommandResult {
      exit_code: 1,
      stdout: """
        Read 12 triangles.
        Dropped 12 triangles with two corners in one place.
        Wrote 0 triangles. Not ready to print: the model is empty.

        """,
    }
  })
}

// Runs the command with `--trim`, and returns the triangles that it wrote.
fn expect_trim(bytes: [u8], size: Int, exit_code: u8, report: Str) -> List<Triangle> {
  var written = List<Triangle>()
  with_input(bytes, () => {
    expect run_command("in.stl out.stl --trim {size}")
      == CommandResult { exit_code, stdout: "{report}\n" }
    written = stl.read(read_file_bytes("out.stl") else panic("nothing was written")).triangles
  })

  written
}

// A cube of this size, on top of others that start at (40, 40, bottom).
fn stacked(size: F64, bottom: F64, level: Int) -> List<Triangle> {
  low = vec3(40.0, 40.0, bottom + size * F64(level))
  block(low, low + vec3(size, size, size))
}

test "stacked blocks become one box, however their walls are cut and face" with scenarios {
  (lower, middle, upper) =
    (stacked(6.0, 36.0, 0), stacked(6.0, 36.0, 1), recut(stacked(6.0, 36.0, 2)))
  written = expect_trim(file_of(lower + middle + inside_out(upper)), 0, 0, """
    Read 36 triangles.
    Dropped 8 triangles of inner walls.
    Turned 10 triangles around.
    Surfaces:
      solid, closed, 28 triangles
    Wrote 28 triangles. Ready to print.
    """)
  expect written == lower[2..] + middle[4..] + upper[..2] + upper[4..]
}

test "a single wall is dropped once a fin is gone and a hole is filled" with scenarios {
  (lower, upper) = (stacked(3.0, 40.0, 0), stacked(3.0, 40.0, 1))
  spare = fin(point(40.0, 40.0, 43.0), point(43.0, 40.0, 43.0), point(41.0, 38.0, 44.0))
  written = expect_trim(file_of(lower + upper[1..2] + upper[4..] + spare), 5, 0, """
    Read 22 triangles.
    Dropped 2 triangles of inner walls.
    Scraps:
      3 wide at (41.5, 39, 43.5), 1 triangle: dropped
    Holes:
      4.243 wide at (42, 41, 46), 3 edges: filled
    Surfaces:
      solid, closed, 20 triangles
    Wrote 20 triangles. Ready to print.
    """)
  expect written[..19] == lower[2..] + upper[1..2] + upper[4..]
}

test "two halves of a hollow model become a solid around a cavity" with scenarios {
  skin = octahedron(12.0) + inside_out(octahedron(8.0))
  ring = band(diamond(12.0, 42.0), diamond(8.0, 42.0))
  written = expect_trim(file_of(skin + ring + inside_out(ring)), 30, 0, """
    Read 32 triangles.
    Dropped 16 triangles of inner walls.
    Surfaces:
      solid, closed, 8 triangles
      cavity, closed, 8 triangles
    Wrote 16 triangles. Ready to print.
    """)
  expect written == skin
}

// The corners of a level square around (x, x), counterclockwise from above.
fn square(x: F64, radius: F64, z: F64) -> List<Point> {
  [(-1.0, -1.0), (1.0, -1.0), (1.0, 1.0), (-1.0, 1.0)].map(((i, j)) => {
    point(x + i * radius, x + j * radius, z)
  })
}

test "a pyramid on a cavity's floor is merged with the solid around" with scenarios {
  (box, room, foot) = (cube(32.0, 52.0), inside_out(cube(37.0, 40.0)), square(38.5, 1.5, 37.0))
  sides = List.filled_by(4, i => fin(foot[i], foot[(i + 1) % 4], point(38.5, 38.5, 39.0))[0])
  written = expect_trim(file_of(box + room + inside_out(quad_of(foot)) + sides), 5, 0, """
    Read 30 triangles.
    Dropped 4 triangles of inner walls.
    Surfaces:
      solid, closed, 12 triangles
      cavity, closed, 14 triangles
    Wrote 26 triangles. Ready to print.
    """)
  expect written == box + room[..2] + room[4..] + sides
}

test "so is a post from a cavity's floor to its ceiling" with scenarios {
  (foot, head) = (square(40.0, 1.0, 37.0), square(40.0, 1.0, 40.0))
  (floor, ceiling) = (square(40.0, 3.0, 37.0), square(40.0, 3.0, 40.0))
  skin = cube(32.0, 52.0)
    + inside_out(band(foot, floor) + band(floor, ceiling) + band(ceiling, head))
    + band(foot, head)
  ends = quad_of(foot) + quad_of(head)
  written = expect_trim(file_of(skin + ends + inside_out(ends)), 5, 0, """
    Read 52 triangles.
    Dropped 8 triangles of inner walls.
    Surfaces:
      solid, closed, 12 triangles
      cavity, closed, 32 triangles
    Wrote 44 triangles. Ready to print.
    """)
  expect written == skin
}

test "a block that covers a cavity's floor keeps its top" with scenarios {
  part = block(vec3(5.0, 5.0, 5.0), vec3(8.0, 8.0, 6.0))
  floor = each(copy part[2..4], recut(part[2..4]))
  given = cube(0.0, 20.0) + inside_out(cube(5.0, 8.0)) + floor + part[4..] + part[..2]
  with_input(file_of(given), () => {
    expect not run_command("in.stl out.stl --trim 5").stdout.contains("Scraps:")
    written = stl.read(read_file_bytes("out.stl") else panic("nothing was written")).triangles
    expect written.last_items(10) == given.last_items(10)
  })
}

test "two cavities that abut are joined" with scenarios {
  (lower, upper) = (cube(37.0, 40.0), block(vec3(37.0, 37.0, 40.0), vec3(40.0, 40.0, 43.0)))
  written = expect_trim(file_of(cube(32.0, 52.0) + inside_out(lower + upper)), 5, 0, """
    Read 36 triangles.
    Scraps:
      4.243 wide at (38.5, 38.5, 40), 4 triangles: dropped
    Surfaces:
      solid, closed, 12 triangles
      cavity, closed, 20 triangles
    Wrote 32 triangles. Ready to print.
    """)
  expect written == cube(32.0, 52.0) + inside_out(lower[2..] + upper[..2] + upper[4..])
}

test "blocks that touch by faces with different outlines aren't merged" with scenarios {
  given = cube(40.0, 44.0) + block(vec3(40.0, 40.0, 44.0), vec3(44.0, 42.0, 46.0))
  written = expect_trim(file_of(given), 10, 1, """
    Read 24 triangles.
    Surfaces:
      solid, not closed, 12 triangles
      solid, not closed, 12 triangles
    Edges that prevent printing:
      (40, 40, 44) to (44, 40, 44): more than two triangles
    Wrote 24 triangles. Not ready to print: 1 bad edge.
    """)
  expect written == given
}

test "a fin is dropped, and a sheet that's too large is kept" with scenarios {
  spare = fin(point(40.0, 40.0, 40.0), point(44.0, 40.0, 40.0), point(40.0, 36.0, 38.0))
  sheet = quad(
    point(50.0, 50.0, 50.0),
    point(56.0, 50.0, 50.0),
    point(56.0, 58.0, 50.0),
    point(50.0, 58.0, 50.0),
  )
  written = expect_trim(file_of(cube(40.0, 44.0) + spare + sheet), 6, 1, """
    Read 15 triangles.
    Scraps:
      6 wide at (42, 38, 39), 1 triangle: dropped
      10 wide at (53, 54, 50), 2 triangles: kept, too large
    Surfaces:
      solid, closed, 12 triangles
      surface with no inside, not closed, 2 triangles
    Edges that prevent printing:
      (50, 50, 50) to (56, 50, 50): open
      (56, 50, 50) to (56, 58, 50): open
      (56, 58, 50) to (50, 58, 50): open
      (50, 58, 50) to (50, 50, 50): open
    Wrote 14 triangles. Not ready to print: 4 bad edges.
    """)
  expect written == cube(40.0, 44.0) + sheet
}

test "a hole that a scrap kept open is filled" with scenarios {
  rim = [(44.0, 42.0), (43.0, 43.5), (41.0, 43.5), (40.0, 42.0), (41.0, 40.5), (43.0, 40.5)].map(
    ((x, y)) => point(x, y, 50.0)
  )
  cone = List.filled_by(6, i => fin(rim[i], rim[(i + 5) % 6], point(42.0, 42.0, 40.0))[0])
  written = expect_trim(file_of(cone + fin(rim[0], rim[2], rim[4])), 5, 0, """
    Read 7 triangles.
    Scraps:
      3.355 wide at (42.5, 42, 50), 1 triangle: dropped
    Holes:
      4 wide at (42, 42, 50), 6 edges: filled
    Surfaces:
      solid, closed, 10 triangles
    Wrote 10 triangles. Ready to print.
    """)
  expect written[..6] == cone
}

test "a film across the bore of a two-sided ring is dropped" with scenarios {
  loops = [(56.0, 40.0, 44.0), (48.0, 42.0, 44.0), (48.0, 42.0, 40.0), (56.0, 40.0, 40.0)].map(
    ((x, y, z)) => {
      [point(y, if y == 40.0 { 56.0 } else { 50.0 }, z), point(y, y, z), point(x, y, z)]
    }
  )

  ring = List.filled_by(4, i => band(loops[i], loops[(i + 1) % 4])).join([])
  front = ring + fin(loops[1][0], loops[1][1], loops[1][2])
  written = expect_trim(file_of(front + inside_out(front)), 12, 0, """
    Read 50 triangles.
    Dropped 25 triangles that repeated another.
    Scraps:
      10 wide at (45, 46, 44), 1 triangle: dropped
    Surfaces:
      solid, closed, 24 triangles
    Wrote 24 triangles. Ready to print.
    """)
  expect written == ring
}

test "a box whose sides only nearly meet is one scrap, and too large to drop" with scenarios {
  sides = block(vec3(56.0625, 56.0625, 56.0625), vec3(59.0, 59.0, 59.0))
    .chunks(2)
    .map(side => { drawn.moved(side, at => at + side[0].normal().scale(0.0625)) })

  bytes = file_of(cube(32.0, 52.0) + sides.join([]))
  with_input(bytes, () => {
    var lines = run_command("in.stl plain.stl").stdout.lines().map(line => "{line}\n")
    lines.insert(1, "Scraps:\n")
    lines.insert(2, "  5.162 wide at (57.531, 57.531, 57.531), 12 triangles: kept, too large\n")
    expect run_command("in.stl out.stl --trim 5")
      == CommandResult { exit_code: 1, stdout: lines.join("") }
    expect read_file_bytes("out.stl") == bytes
  })
}

test "scraps are one if their edges miss by a tenth of their length or less" with scenarios {
  first = fin(point(36.0, 36.0, 56.0), point(36.0, 40.0, 56.0), point(33.0, 38.0, 56.0))
  above = drawn.moved(first, at => at + vec3(0.0, 0.0, 0.5))
  beside = fin(point(36.25, 36.0, 56.0), point(39.25, 38.0, 56.0), point(36.25, 40.0, 56.0))
  written = expect_trim(file_of(cube(32.0, 52.0) + first + above + beside), 7, 0, """
    Read 15 triangles.
    Scraps:
      6.25 wide at (36.125, 38, 56), 2 triangles: dropped
      4 wide at (34.5, 38, 56.5), 1 triangle: dropped
    Surfaces:
      solid, closed, 12 triangles
    Wrote 12 triangles. Ready to print.
    """)
  expect written == cube(32.0, 52.0)
}

test "a truncated file isn't trimmed" with scenarios {
  whole = cube(40.0, 44.0) + cube(50.0, 52.0)
  written = expect_trim(file_of(whole)[..84 + 50 * 13 + 20], 5, 1, """
    Read 13 triangles. The file is truncated: its count says 24.
    Trimmed nothing, since part of the model may be missing.
    Surfaces:
      solid, closed, 12 triangles
      surface with no inside, not closed, 1 triangle
    Edges that prevent printing:
      (50, 50, 52) to (52, 50, 52): open
      (52, 50, 52) to (52, 52, 52): open
      (52, 52, 52) to (50, 50, 52): open
    Wrote 13 triangles. Not ready to print: 3 bad edges.
    """)
  expect written == whole[..13]
}

test "--trim only adds a line if the ignored bytes could hold a triangle" with scenarios {
  tower = stacked(1.0, 0.0, 0) + stacked(1.0, 0.0, 1)
  (ignored, is_trimmed) = each(
    (List.filled(51, u8('x')), false),
    (List.filled(49, u8('x')), true),
    (List.filled(340, u8(0)), true),
  )
  with_input(file_of(tower + inside_out(tower)) + ignored, () => {
    var lines = run_command("in.stl plain.stl").stdout.lines().map(line => "{line}\n")
    lines.insert(1, "Trimmed nothing, since part of the model may be missing.\n")
    report = run_command("in.stl out.stl --trim 5").stdout
    expect report.contains("Trimmed nothing") != is_trimmed
    expect (report == lines.join("")) != is_trimmed
    expect (read_file_bytes("out.stl") == read_file_bytes("plain.stl")) != is_trimmed
  })
}

fn refusal(exit_code: u8, message: Str) -> CommandResult {
  CommandResult { exit_code, stderr: "mesh-mender: {message}\n" }
}

test "nothing is written if the input can't be read" with scenarios {
  with_input("solid", () => {
    expect run_command("x out.stl") == refusal(2, "\"x\": no such file or folder")
    expect run_command("in.stl out.stl")
      == refusal(2, "the file is truncated before its first triangle, or isn't binary STL")
    expect read_file_bytes("out.stl") is none
  })
}

test "the input is never overwritten, and a failed write is reported" with scenarios {
  bytes = copy file_of(cube(0.0, 10.0))[..200]
  with_input(bytes, () => {
    expect run_command("in.stl ./in.stl") == refusal(2, "OUTPUT would overwrite INPUT")
    expect run_command("in.stl no/out.stl") == refusal(3, "\"no/out.stl\": no such file or folder")
    expect read_file_bytes("in.stl") == bytes
  })
}

test "whatever fails, the output is the old file or the new one" with scenarios {
  with_input(file_of(cube(0.0, 10.0)), () => {
    write_file("out.stl", "an earlier repair")
    check_all_or_nothing("in.stl out.stl")
  })
}

test "two runs with one output act as if one ran after the other" with scenarios {
  with_input(file_of(cube(0.0, 10.0)), () => {
    write_file("other.stl", file_of(cube(0.0, 20.0)))
    check_concurrent("in.stl out.stl", "other.stl out.stl")
  })
}

// A box that lacks half of its top.
fn open_box() -> List<Triangle> { copy cube(32.0, 52.0)[1..] }

test "a model that isn't ready is held back, and can be mended from there" with scenarios {
  var given = open_box()
  given[0] = turned(given[0])
  scenarios.run(main, autostart: false, () => {
    write_file("inbox/cup.stl", file_of(given))
    write_file("held/cup.stl", "an older file\n")
    write_file("queue/list.txt", "job6\n")
    expect run_command("inbox/cup.stl queue/job7.stl --hold held") == CommandResult {
      exit_code: 1,
      stdout: """
        Read 11 triangles.
        Turned 1 triangle around.
        Holes:
          28.285 wide at (45.333, 38.667, 52), 3 edges: left open, too large
        Surfaces:
          solid, not closed, 11 triangles
        Edges that prevent printing:
          (32, 32, 52) to (52, 52, 52): open
          (52, 32, 52) to (32, 32, 52): open
          (52, 52, 52) to (52, 32, 52): open
        Held back as held/cup.stl
        Wrote 11 triangles. Not ready to print: 3 bad edges.

        """,
    }

    expect read_file_bytes("held/cup.stl") == file_of(open_box())
    expect run_command("queue/job7.stl check.stl")
      == refusal(2, "\"queue/job7.stl\": no such file or folder")

    expect run_command("held/cup.stl queue/job7.stl --max-hole 30") == CommandResult {
      stdout: """
        Read 11 triangles.
        Holes:
          28.285 wide at (45.333, 38.667, 52), 3 edges: filled
        Surfaces:
          solid, closed, 12 triangles
        Wrote 12 triangles. Ready to print.

        """,
    }
  })
}

test "a model that trimming makes ready isn't held, and FOLDER needn't exist" with scenarios {
  spare = fin(point(32.0, 32.0, 32.0), point(52.0, 32.0, 32.0), point(42.0, 36.0, 36.0))
  with_input(file_of(cube(32.0, 52.0) + spare), () => {
    expect run_command("in.stl out.stl --hold nowhere --trim 30") == CommandResult {
      stdout: """
        Read 13 triangles.
        Scraps:
          20 wide at (42, 34, 34), 1 triangle: dropped
        Surfaces:
          solid, closed, 12 triangles
        Wrote 12 triangles. Ready to print.

        """,
    }

    expect read_file_bytes("out.stl") == file_of(cube(32.0, 52.0))
    expect not main_host().edit_disk(disk => disk.is_folder("nowhere"))
  })
}

test "a closed model that's truncated is held, and an older OUTPUT stays" with scenarios {
  (box, older) = (cube(32.0, 52.0), file_of(cube(32.0, 40.0)))
  scenarios.run(main, autostart: false, () => {
    write_file("My box.v2.STL", file_of(box + box)[..84 + 50 * 12])
    write_file("out.stl", older)
    write_file("shop/held/list.txt", "none\n")
    expect run_command("'My box.v2.STL' out.stl --hold shop/held/") == CommandResult {
      exit_code: 1,
      stdout: """
        Read 12 triangles. The file is truncated: its count says 24.
        Surfaces:
          solid, closed, 12 triangles
        Held back as shop/held/My box.v2.STL
        Wrote 12 triangles. Closed, but part of the model may be missing.

        """,
    }

    expect read_file_bytes("shop/held/My box.v2.STL") == file_of(box)
    expect read_file_bytes("out.stl") == older
  })
}

test "FOLDER is never made, and can't be empty" with scenarios {
  with_input(file_of(open_box()), () => {
    expect run_command("in.stl out.stl --hold nowhere")
      == refusal(3, "\"nowhere/in.stl\": no such file or folder")
    expect not main_host().edit_disk(disk => disk.is_folder("nowhere"))

    write_file("sound.stl", file_of(cube(32.0, 52.0)))
    expect run_command("sound.stl out.stl --hold ''")
      == refusal(2, "--hold: the path is empty (see --help)")
    expect read_file_bytes("out.stl") is none
  })
}

test "the report gives FOLDER as it was typed, in just one line" with scenarios {
  (folder, name, shown) = each(
    ("./held/.", "cup", "./held/./cup"),
    ("held//", "tasse é.stl", "held//tasse é.stl"),
    ("held", "a\nReady to print.", "held/a\u{fffd}Ready to print."),
  )
  scenarios.run(main, autostart: false, () => {
    write_file("inbox/{name}", file_of(open_box()))
    write_file("held/list.txt", "none\n")
    result = run_command("'inbox/{name}' out.stl --hold {folder}")
    expect result.stdout.contains(": open\nHeld back as {shown}\nWrote 11 triangles.")
    expect read_file_bytes("held/{name}") == file_of(open_box())
  })
}

test "--hold doesn't let the input be overwritten" with scenarios {
  bytes = file_of(inside_out(open_box()))
  with_input(bytes, () => {
    write_file("held/list.txt", "none\n")
    expect run_command("in.stl out.stl --hold .")
      == refusal(2, "the held file would overwrite INPUT")
    expect run_command("in.stl ./in.stl --hold held") == refusal(2, "OUTPUT would overwrite INPUT")
    expect read_file_bytes("out.stl") is none and read_file_bytes("held/in.stl") is none

    expect run_command("in.stl out.stl --hold . --max-hole 30").exit_code == 0
    expect read_file_bytes("in.stl") == bytes
  })
}

test "a model that isn't ready isn't held as OUTPUT itself" with scenarios {
  folder = each("queue", "./queue/", "queue/../queue")
  with_input(file_of(open_box()), () => {
    write_file("queue/list.txt", "job6\n")
    command = "in.stl queue/in.stl --hold {folder}"
    expect run_command(command) == refusal(2, "the held file would be OUTPUT")
    expect read_file_bytes("queue/in.stl") is none

    expect run_command("{command} --max-hole 30").exit_code == 0
    ready = read_file_bytes("queue/in.stl") else panic("nothing was written")
    expect run_command(command) == refusal(2, "the held file would be OUTPUT")
    expect read_file_bytes("queue/in.stl") == ready
  })
}

test "--hold only moves the file and adds a line, and only if the exit code is 1" (
  seed: u64,
  is_trimming: Bool,
) with scenarios {
  var rng = random.new(seed)
  var triangles = drawn.some_turned(edit rng, drawn.sound_model(edit rng))
  if rng.below(2) == 0 { _ = triangles.remove(rng.below(triangles.size)) }
  whole = file_of(triangles)
  bytes = match rng.below(6) {
    0 => copy whole[..rng.below(whole.size)]
    1 => whole + List.filled(51, u8('x'))
    else => whole
  }

  options = "--max-hole {rng.below(30)}" + if is_trimming { " --trim 5" } else { "" }
  with_input(bytes, () => {
    write_file("out.stl", "an older output")
    write_file("held/in.stl", "an older held file")
    plain = run_command("in.stl plain.stl {options}")
    result = run_command("in.stl out.stl {options} --hold held")
    if plain.exit_code == 1 {
      var lines = plain.stdout.lines().map(line => "{line}\n")
      lines.insert(lines.size - 1, "Held back as held/in.stl\n")
      expect result == CommandResult { exit_code: 1, stdout: lines.join("") }
      expect read_file_bytes("held/in.stl") == read_file_bytes("plain.stl")
      expect read_file("out.stl") == "an older output"
    } else {
      expect result == plain
      expect read_file("held/in.stl") == "an older held file"
      expect read_file_bytes("out.stl")
        == (read_file_bytes("plain.stl") else copy "an older output".bytes)
    }
  })
}

test "whatever fails, the held file is the old one or the new one, and OUTPUT stays"
    with scenarios {
  with_input(file_of(open_box()), () => {
    write_file("out.stl", "an earlier repair")
    write_file("held/in.stl", "an earlier try")
    check_all_or_nothing("in.stl out.stl --hold held")
  })
}

test "two runs that hold models of one name act as if one ran after the other" with scenarios {
  with_input(file_of(open_box()), () => {
    write_file("other/in.stl", file_of(cube(0.0, 20.0)[1..]))
    write_file("held/list.txt", "none\n")
    check_concurrent("in.stl out.stl --hold held", "other/in.stl out.stl --hold held")
  })
}

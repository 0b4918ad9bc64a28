// These tests run the real main with --trim.
import vectors { vec3 }
import server/scenarios { CommandResult, read_file_bytes, run_command }
import ./geometry/triangles { Triangle }
import ./testing/drawn
import ./testing/samples {
  band, block, cube, diamond, file_of, fin, inside_out, octahedron, point, quad, quad_of, recut,
  square, stacked,
}
import ./main { with_input, written_triangles }

// Runs the command with `--trim`, and returns the triangles that it wrote.
fn expect_trim(bytes: [u8], size: Int, exit_code: u8, report: Str) -> List<Triangle> {
  var written = List<Triangle>()
  with_input(bytes, () => {
    expect run_command("in.stl out.stl --trim {size}")
      == CommandResult { exit_code, stdout: "{report}\n" }
    written = written_triangles()
  })

  written
}

test "stacked blocks become one box, however their walls are cut and face" with scenarios {
  (lower, middle, upper) =
    (stacked(6.0, 36.0, 0), stacked(6.0, 36.0, 1), recut(stacked(6.0, 36.0, 2)))
  written = expect_trim(file_of(lower + middle + inside_out(upper)), 0, 0, """
    Read 36 triangles.
    Dropped 8 triangles of inner walls.
    Turned 10 triangles around.
    Surfaces:
      solid, closed, 28 triangles
    Wrote 28 triangles. Ready to print.
    """)
  expect written == lower[2..] + middle[4..] + upper[..2] + upper[4..]
}

test "a single wall is dropped once a fin is gone and a hole is filled" with scenarios {
  (lower, upper) = (stacked(3.0, 40.0, 0), stacked(3.0, 40.0, 1))
  spare = fin(point(40.0, 40.0, 43.0), point(43.0, 40.0, 43.0), point(41.0, 38.0, 44.0))
  written = expect_trim(file_of(lower + upper[1..2] + upper[4..] + spare), 5, 0, """
    Read 22 triangles.
    Dropped 2 triangles of inner walls.
    Scraps:
      3 wide at (41.5, 39, 43.5), 1 triangle: dropped
    Holes:
      4.243 wide at (42, 41, 46), 3 edges: filled
    Surfaces:
      solid, closed, 20 triangles
    Wrote 20 triangles. Ready to print.
    """)
  expect written[..19] == lower[2..] + upper[1..2] + upper[4..]
}

test "two halves of a hollow model become a solid around a cavity" with scenarios {
  skin = octahedron(12.0) + inside_out(octahedron(8.0))
  ring = band(diamond(12.0, 42.0), diamond(8.0, 42.0))
  written = expect_trim(file_of(skin + ring + inside_out(ring)), 30, 0, """
    Read 32 triangles.
    Dropped 16 triangles of inner walls.
    Surfaces:
      solid, closed, 8 triangles
      cavity, closed, 8 triangles
    Wrote 16 triangles. Ready to print.
    """)
  expect written == skin
}

test "a pyramid on a cavity's floor is merged with the solid around" with scenarios {
  (box, room, foot) = (cube(32.0, 52.0), inside_out(cube(37.0, 40.0)), square(38.5, 1.5, 37.0))
  sides = List.filled_by(4, i => fin(foot[i], foot[(i + 1) % 4], point(38.5, 38.5, 39.0))[0])
  written = expect_trim(file_of(box + room + inside_out(quad_of(foot)) + sides), 5, 0, """
    Read 30 triangles.
    Dropped 4 triangles of inner walls.
    Surfaces:
      solid, closed, 12 triangles
      cavity, closed, 14 triangles
    Wrote 26 triangles. Ready to print.
    """)
  expect written == box + room[..2] + room[4..] + sides
}

test "so is a post from a cavity's floor to its ceiling" with scenarios {
  (foot, head) = (square(40.0, 1.0, 37.0), square(40.0, 1.0, 40.0))
  (floor, ceiling) = (square(40.0, 3.0, 37.0), square(40.0, 3.0, 40.0))
  skin = cube(32.0, 52.0)
    + inside_out(band(foot, floor) + band(floor, ceiling) + band(ceiling, head))
    + band(foot, head)
  ends = quad_of(foot) + quad_of(head)
  written = expect_trim(file_of(skin + ends + inside_out(ends)), 5, 0, """
    Read 52 triangles.
    Dropped 8 triangles of inner walls.
    Surfaces:
      solid, closed, 12 triangles
      cavity, closed, 32 triangles
    Wrote 44 triangles. Ready to print.
    """)
  expect written == skin
}

test "a block that covers a cavity's floor keeps its top" with scenarios {
  part = block(vec3(5.0, 5.0, 5.0), vec3(8.0, 8.0, 6.0))
  floor = each(copy part[2..4], recut(part[2..4]))
  given = cube(0.0, 20.0) + inside_out(cube(5.0, 8.0)) + floor + part[4..] + part[..2]
  with_input(file_of(given), () => {
    expect not run_command("in.stl out.stl --trim 5").stdout.contains("Scraps:")
    written = written_triangles()
    expect written.last_items(10) == given.last_items(10)
  })
}

test "two cavities that abut are joined" with scenarios {
  (lower, upper) = (cube(37.0, 40.0), block(vec3(37.0, 37.0, 40.0), vec3(40.0, 40.0, 43.0)))
  written = expect_trim(file_of(cube(32.0, 52.0) + inside_out(lower + upper)), 5, 0, """
    Read 36 triangles.
    Scraps:
      4.243 wide at (38.5, 38.5, 40), 4 triangles: dropped
    Surfaces:
      solid, closed, 12 triangles
      cavity, closed, 20 triangles
    Wrote 32 triangles. Ready to print.
    """)
  expect written == cube(32.0, 52.0) + inside_out(lower[2..] + upper[..2] + upper[4..])
}

test "blocks that touch by faces with different outlines aren't merged" with scenarios {
  given = cube(40.0, 44.0) + block(vec3(40.0, 40.0, 44.0), vec3(44.0, 42.0, 46.0))
  written = expect_trim(file_of(given), 10, 1, """
    Read 24 triangles.
    Surfaces:
      solid, not closed, 12 triangles
      solid, not closed, 12 triangles
    Edges that prevent printing:
      (40, 40, 44) to (44, 40, 44): more than two triangles
    Wrote 24 triangles. Not ready to print: 1 bad edge.
    """)
  expect written == given
}

test "a fin is dropped, and a sheet that's too large is kept" with scenarios {
  spare = fin(point(40.0, 40.0, 40.0), point(44.0, 40.0, 40.0), point(40.0, 36.0, 38.0))
  sheet = quad(
    point(50.0, 50.0, 50.0),
    point(56.0, 50.0, 50.0),
    point(56.0, 58.0, 50.0),
    point(50.0, 58.0, 50.0),
  )
  written = expect_trim(file_of(cube(40.0, 44.0) + spare + sheet), 6, 1, """
    Read 15 triangles.
    Scraps:
      6 wide at (42, 38, 39), 1 triangle: dropped
      10 wide at (53, 54, 50), 2 triangles: kept, too large
    Surfaces:
      solid, closed, 12 triangles
      surface with no inside, not closed, 2 triangles
    Edges that prevent printing:
      (50, 50, 50) to (56, 50, 50): open
      (56, 50, 50) to (56, 58, 50): open
      (56, 58, 50) to (50, 58, 50): open
      (50, 58, 50) to (50, 50, 50): open
    Wrote 14 triangles. Not ready to print: 4 bad edges.
    """)
  expect written == cube(40.0, 44.0) + sheet
}

test "a block's sides are kept if they lack a triangle, though they're small enough"
    with scenarios {
  (lower, middle, upper) = (stacked(4.0, 40.0, 0), stacked(4.0, 40.0, 1), stacked(4.0, 40.0, 2))
  given = lower + middle[..2] + middle[5..] + upper[..2] + upper[4..]
  written = expect_trim(file_of(given), 10, 1, """
    Read 31 triangles.
    Scraps:
      6.929 wide at (42, 42, 46), 7 triangles: kept, it may be the wall of a solid
    Surfaces:
      solid, not closed, 12 triangles
      surface with no inside, not closed, 2 triangles
      surface with no inside, not closed, 7 triangles
      solid, not closed, 10 triangles
    Edges that prevent printing:
      (44, 40, 44) to (44, 44, 44): more than two triangles
      (44, 44, 44) to (40, 44, 44): more than two triangles
      (40, 44, 44) to (40, 40, 44): more than two triangles
      (40, 40, 48) to (44, 40, 48): more than two triangles
      (44, 40, 48) to (44, 44, 48): more than two triangles
      (44, 44, 48) to (40, 44, 48): more than two triangles
      (40, 44, 48) to (40, 40, 48): more than two triangles
      (40, 40, 44) to (44, 40, 48): open
      (44, 40, 48) to (44, 40, 44): open
    Wrote 31 triangles. Not ready to print: 9 bad edges.
    """)
  expect written == given
}

test "a hole that a scrap kept open is filled" with scenarios {
  rim = [(44.0, 42.0), (43.0, 43.5), (41.0, 43.5), (40.0, 42.0), (41.0, 40.5), (43.0, 40.5)].map(
    ((x, y)) => point(x, y, 50.0)
  )
  cone = List.filled_by(6, i => fin(rim[i], rim[(i + 5) % 6], point(42.0, 42.0, 40.0))[0])
  written = expect_trim(file_of(cone + fin(rim[0], rim[2], rim[4])), 5, 0, """
    Read 7 triangles.
    Scraps:
      3.355 wide at (42.5, 42, 50), 1 triangle: dropped
    Holes:
      4 wide at (42, 42, 50), 6 edges: filled
    Surfaces:
      solid, closed, 10 triangles
    Wrote 10 triangles. Ready to print.
    """)
  expect written[..6] == cone
}

test "a film across the bore of a two-sided ring is dropped" with scenarios {
  loops = [(56.0, 40.0, 44.0), (48.0, 42.0, 44.0), (48.0, 42.0, 40.0), (56.0, 40.0, 40.0)].map(
    ((x, y, z)) => {
      [point(y, if y == 40.0 { 56.0 } else { 50.0 }, z), point(y, y, z), point(x, y, z)]
    }
  )

  ring = List.filled_by(4, i => band(loops[i], loops[(i + 1) % 4])).join([])
  front = ring + fin(loops[1][0], loops[1][1], loops[1][2])
  written = expect_trim(file_of(front + inside_out(front)), 12, 0, """
    Read 50 triangles.
    Dropped 25 triangles that repeated another.
    Scraps:
      10 wide at (45, 46, 44), 1 triangle: dropped
    Surfaces:
      solid, closed, 24 triangles
    Wrote 24 triangles. Ready to print.
    """)
  expect written == ring
}

test "a box whose sides only nearly meet is one scrap, and too large to drop" with scenarios {
  sides = block(vec3(56.0625, 56.0625, 56.0625), vec3(59.0, 59.0, 59.0))
    .chunks(2)
    .map(side => { drawn.moved(side, at => at + side[0].normal().scale(0.0625)) })

  bytes = file_of(cube(32.0, 52.0) + sides.join([]))
  with_input(bytes, () => {
    var lines = run_command("in.stl plain.stl").stdout.lines().map(line => "{line}\n")
    lines.insert(1, "Scraps:\n")
    lines.insert(2, "  5.162 wide at (57.531, 57.531, 57.531), 12 triangles: kept, too large\n")
    expect run_command("in.stl out.stl --trim 5")
      == CommandResult { exit_code: 1, stdout: lines.join("") }
    expect read_file_bytes("out.stl") == bytes
  })
}

test "scraps are one if their edges miss by a tenth of their length or less" with scenarios {
  first = fin(point(36.0, 36.0, 56.0), point(36.0, 40.0, 56.0), point(33.0, 38.0, 56.0))
  above = drawn.moved(first, at => at + vec3(0.0, 0.0, 0.5))
  beside = fin(point(36.25, 36.0, 56.0), point(39.25, 38.0, 56.0), point(36.25, 40.0, 56.0))
  written = expect_trim(file_of(cube(32.0, 52.0) + first + above + beside), 7, 0, """
    Read 15 triangles.
    Scraps:
      6.25 wide at (36.125, 38, 56), 2 triangles: dropped
      4 wide at (34.5, 38, 56.5), 1 triangle: dropped
    Surfaces:
      solid, closed, 12 triangles
    Wrote 12 triangles. Ready to print.
    """)
  expect written == cube(32.0, 52.0)
}

test "a truncated file isn't trimmed" with scenarios {
  whole = cube(40.0, 44.0) + cube(50.0, 52.0)
  written = expect_trim(file_of(whole)[..84 + 50 * 13 + 20], 5, 1, """
    Read 13 triangles. The file is truncated: its count says 24.
    Trimmed nothing, since part of the model may be missing.
    Surfaces:
      solid, closed, 12 triangles
      surface with no inside, not closed, 1 triangle
    Edges that prevent printing:
      (50, 50, 52) to (52, 50, 52): open
      (52, 50, 52) to (52, 52, 52): open
      (52, 52, 52) to (50, 50, 52): open
    Wrote 13 triangles. Not ready to print: 3 bad edges.
    """)
  expect written == whole[..13]
}

test "--trim only adds a line if the ignored bytes could hold a triangle" with scenarios {
  tower = stacked(1.0, 0.0, 0) + stacked(1.0, 0.0, 1)
  (ignored, is_trimmed) = each(
    (List.filled(51, u8('x')), false),
    (List.filled(49, u8('x')), true),
    (List.filled(340, u8(0)), true),
  )
  with_input(file_of(tower + inside_out(tower)) + ignored, () => {
    var lines = run_command("in.stl plain.stl").stdout.lines().map(line => "{line}\n")
    lines.insert(1, "Trimmed nothing, since part of the model may be missing.\n")
    report = run_command("in.stl out.stl --trim 5").stdout
    expect report.contains("Trimmed nothing") != is_trimmed
    expect (report == lines.join("")) != is_trimmed
    expect (read_file_bytes("out.stl") == read_file_bytes("plain.stl")) != is_trimmed
  })
}

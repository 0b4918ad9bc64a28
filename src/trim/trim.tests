import random
import vectors { vec3 }
import ../geometry/triangles { Point, Triangle }
import ../testing/drawn
import ../testing/samples {
  ball, band, block, cell, circle, cube, fin, inside_out, lathe, point, quad, recut, tube,
}
import ../testing/settings { exact, usual }
import ../mend { Mended }

// Each scrap's number of triangles, and what became of it.
fn Mended.fates(self) -> List<(Int, scraps.Outcome)> {
  @trimmed.scraps.map(scrap => (Int(scrap.faces.size), scrap.outcome))
}

const origin = point(0.0, 0.0, 0.0)

test "scraps that share an edge are measured as one, and those that share a corner aren't" {
  (top, below) = (point(0.0, 0.0, 1.0), point(0.0, -3.0, 0.0))
  left = fin(origin, top, point(-3.0, 0.0, 0.0))
  on_one_edge = usual.trim(cube(0.0, 1.0) + left + fin(origin, top, below), 4.0)
  expect on_one_edge.fates() == [(2, :too_large)] and on_one_edge.triangles.size == 14

  at_one_corner = usual.trim(cube(0.0, 1.0) + left + fin(origin, point(1.0, 0.0, 0.0), below), 4.0)
  expect at_one_corner.fates() == [(1, :dropped), (1, :dropped)]
  expect at_one_corner.triangles == cube(0.0, 1.0)
}

test "a ball whose corners each miss by up to 0.01 is one scrap" {
  var rng = random.new(1)
  base = block(vec3(-25.0, -25.0, -25.0), vec3(25.0, 25.0, -20.0))
  given = base + drawn.moved(ball(20.0, 30), at => at + drawn.vector(edit rng, 0.01))
  mended = usual.trim(given, 5.0, max_hole: 5.0)
  expect mended.fates() == [(3480, :too_large)] and mended.triangles.size == given.size
}

test "a triangle with fins on all its edges is part of their scrap" {
  (b, c) = (point(1.0, 0.0, 0.0), point(0.0, 1.0, 0.0))
  fins = [(origin, b), (b, c), (c, origin)].flat_map(((from, to)) => {
    [1.0, -1.0].flat_map(z => fin(from, to, Point.near(from.position() + vec3(0.0, 0.0, z))))
  })

  mended = usual.trim(fin(origin, b, c) + fins + cube(5.0, 6.0), 9.0)
  expect mended.fates() == [(7, :dropped)] and mended.triangles == cube(5.0, 6.0)
}

test "a face isn't a scrap for being cut off by fins, even if it has a small hole" {
  rim = [(0.0, 0.0), (9.0, 0.0), (9.0, 9.0), (0.0, 9.0)].map(((x, y)) => point(x, y, 9.0))
  hole = [(4.0, 4.0), (5.0, 4.0), (5.0, 5.0), (4.0, 5.0)].map(((x, y)) => point(x, y, 9.0))
  fins = List.filled_by(4, i => {
    fin(rim[i], rim[(i + 1) % 4], Point.near(rim[i].position() + vec3(0.0, 0.0, 2.0)))
  })

  mended = usual.trim(band(rim, hole) + cube(0.0, 9.0)[2..] + fins.join([]), 99.0, max_hole: 2.0)
  expect mended.fates() == List.filled(4, (1, scraps.Outcome.dropped))
  expect mended.is_printable() and mended.triangles.size == 20
}

test "a hole is filled once the fins along its rim are gone" {
  box = cube(0.0, 1.0)
  fins = [point(0.5, 0.0, 2.0), point(0.5, -1.0, 1.0)].flat_map(tip => fin(box[0].a, box[0].b, tip))
  mended = usual.trim(box[1..] + fins, 5.0, max_hole: 5.0)
  expect mended.fates() == [(2, :dropped)] and mended.is_printable()
}

test "an open surface that has an inside is no scrap, and nor is a tube that gets patched" {
  expect usual.trim(cube(0.0, 1.0)[2..], 99.0).fates() == []

  pipe = tube(1.0, 3.0, 8)
  expect usual.trim(pipe + cube(5.0, 6.0)[2..], 99.0).fates() == [(16, :dropped)]
  expect usual.trim(pipe + cube(5.0, 9.0)[2..], 99.0, max_hole: 3.0).fates() == []
}

// Three blocks on top of each other, whose walls are single.
fn tower(height: F64) -> List<Triangle> {
  List
    .filled_by(3, level => {
      whole = block(vec3(0.0, 0.0, height * F64(level)), vec3(1.0, 1.0, height * F64(level + 1)))
      if level == 0 { whole } else { whole[..2] + whole[4..] }
    })
    .join([])
}

test "a block isn't dropped for having lost a triangle, however flat or tall it is" {
  var given = tower(each(0.1, 1.0, 1.5, 8.0))
  given.remove(each(4, 14, 24) + each(0..8))
  mended = usual.trim(given, 99.0)
  expect mended.fates().all(((_, outcome)) => outcome is :doubtful)
  expect mended.triangles.size == given.size
}

test "a wall with a large hole is listed as a scrap, and kept" {
  given = tower(1.0)[..14] + tower(1.0)[15..]
  expect usual.trim(given, 1.0).fates() == [(7, :too_large)]
  expect usual.trim(given, 2.0).fates() == [(7, :doubtful)]
}

test "a face with a large hole stays when the fins that cut it off go" {
  box = cube(0.0, 1.0)[..1] + cube(0.0, 1.0)[2..]
  fins =
    fin(box[0].a, box[0].b, point(0.5, -1.0, 2.0)) + fin(box[0].b, box[0].c, point(2.0, 0.5, 2.0))
  mended = usual.trim(box + fins, 99.0)
  expect mended.fates() == [(1, :dropped), (1, :dropped)] and mended.triangles == box
}

test "a fence on a block, and a web in a corner, are dropped" {
  fence = block(vec3(0.0, 0.0, 1.0), vec3(1.0, 1.0, 2.0))[4..]
  expect usual.trim(cube(0.0, 1.0) + fence, 99.0).triangles == cube(0.0, 1.0)

  cup = lathe([(0.0, 0.0), (8.0, 0.0), (8.0, 4.0), (2.0, 4.0), (2.0, 1.0), (0.0, 1.0)], 4)
  web = fin(circle(2.0, 4.0, 4)[0], circle(2.0, 1.0, 4)[0], point(0.0, 0.0, 1.0))
  expect usual.trim(cup + web, 99.0).triangles == cup
}

test "a shallow cavity whose hole stays open for its own sake isn't dropped" {
  solid = lathe([(0.0, 8.0), (5.0, 0.0), (20.0, 0.0), (20.0, 10.0), (0.0, 10.0)], 8)
  given = solid + inside_out(lathe([(18.0, 6.0), (18.0, 9.0), (0.0, 9.0)], 8))
  mended = usual.trim(given, 99.0, max_hole: 99.0)
  expect mended.fates() == [(24, :doubtful)] and mended.triangles == given
}

test "a sound model with fins on it comes out as it was" (seed: u64) {
  var rng = random.new(seed)
  sound = drawn.sound_model(edit rng)
  var given = copy sound
  for _ in 0..=rng.below(40) {
    Triangle { a, b, .. } = sound[rng.below(sound.size)]
    length = (a.position() - b.position()).length()
    tip = Point.near(a.position() + drawn.vector(edit rng, length))
    given.insert(rng.below(given.size + 1), fin(a, b, tip)[0])
  }

  mended = exact.trim(given, 1e6)
  expect mended.triangles == sound
  expect mended.trimmed.scraps.map(scrap => scrap.faces[0]).is_sorted()
}

test "inner walls stay in a group that has an open edge, and go from the others" {
  stack = cell(0, 0, 0) + cell(0, 0, 1)
  open = each(
    copy stack[..2] + stack[3..],
    stack + fin(origin, point(1.0, 0.0, 0.0), point(0.0, -9.0, 0.0)),
    stack + cell(1, 0, 2)[1..],
  )
  mended = usual.trim(open + cell(5, 0, 0) + cell(5, 0, 1), 2.0)
  expect mended.triangles[..open.size] == open and mended.trimmed.inner_walls.size == 4
}

test "a hole in a wall that's dropped is neither counted nor listed" {
  (rim, hole) = (circle(4.0, 1.0, 4), circle(1.0, 1.0, 4))
  skin = lathe([(0.0, 0.0), (4.0, 1.0), (0.0, 2.0)], 4)
  mended = usual.trim(skin + band(rim, hole), 99.0, max_hole: 3.0)
  expect mended.triangles == skin and mended.trimmed.inner_walls.size == 8
  expect mended.holes.is_empty() and mended.fates() == []
}

test "a cup with a film across its mouth is filled in" {
  outer = lathe([(0.0, 0.0), (8.0, 0.0), (8.0, 4.0), (2.0, 4.0)], 4)
  inner = lathe([(2.0, 4.0), (2.0, 1.0), (0.0, 1.0)], 4)
  film = lathe([(2.0, 4.0), (0.0, 4.0)], 4)
  expect usual.trim(outer + inner + film, 0.0).triangles == outer + film
}

test "a wall of three layers goes, but all layers between solid and air stay" {
  fan = List.filled_by(4, i => {
    corners = [origin, point(1.0, 0.0, 0.0), point(1.0, 1.0, 0.0), point(0.0, 1.0, 0.0)]
    fin(corners[i], corners[(i + 1) % 4], point(0.3, 0.4, 0.0))[0]
  })

  expect usual.trim(cell(0, 0, 0) + recut(cell(0, 0, -1)) + fan, 9.0).triangles.size == 20
  expect usual.trim(cell(0, 0, 0) + recut(cell(0, 0, -1))[..2] + fan, 9.0).triangles.size == 18
}

test "a block is merged with two wedges that make up the outline of its top" {
  whole = recut(cell(0, 0, 1))
  between =
    quad(point(1.0, 0.0, 1.0), point(0.0, 1.0, 1.0), point(0.0, 1.0, 2.0), point(1.0, 0.0, 2.0))
  lower = each(cell(0, 0, 0), inside_out(cell(0, 0, 0)))
  mended = usual.trim(lower + whole + between + inside_out(between), 0.0)
  expect mended.is_printable() and mended.triangles.size == 20
}

test "a block that overlaps a stack, or only touches it, is left out of the merging" {
  (low, high) = each(
    (vec3(0.0, 0.0, 2.0), vec3(1.0, 0.5, 2.5)),
    (vec3(0.0, 0.0, 0.0), vec3(1.0, 0.5, 3.0)),
    (vec3(0.0, -1.0, 1.0), vec3(1.0, 0.0, 1.5)),
    (vec3(0.5, 0.5, 0.5), vec3(1.5, 1.5, 1.5)),
    (vec3(1.0, 0.0, 2.0), vec3(2.0, 1.0, 3.0)),
    (vec3(0.0, 0.0, 0.0), vec3(1.0, 1.0, 0.5)),
  )
  (stack, other) = (cell(0, 0, 0) + cell(0, 0, 1), block(low, high))
  mended = usual.trim(each(stack + other, other + stack), 9.0)
  is_within = high.z == 0.5
  expect mended.trimmed.inner_walls.size == if is_within { 0 } else { 4 }
  expect mended.fates() == []
}

// A ring around the z axis whose bore is 4 wide, and a film across the top of that.
fn ring_and_film() -> (List<Triangle>, List<Triangle>) {
  (
    lathe([(2.0, 0.0), (8.0, 0.0), (8.0, 4.0), (2.0, 4.0), (2.0, 0.0)], 4),
    lathe([(2.0, 4.0), (0.0, 4.0)], 4),
  )
}

test "a film across a bore is a scrap, with both layers if it's double" {
  (ring, film) = ring_and_film()
  layers = each(copy film, film + inside_out(film))
  expect usual.trim(ring + layers, 3.9).fates() == [(Int(layers.size), :too_large)]
  expect usual.trim(ring + layers, 4.0).triangles == ring
}

test "a film and the fin on it are one scrap" {
  (ring, film) = ring_and_film()
  given = ring + film + fin(film[0].a, film[0].c, point(0.0, 0.0, 9.0))
  expect usual.trim(given, 5.0).fates() == [(5, :too_large)]
  expect usual.trim(given, 6.0).triangles == ring
}

test "a film that's kept doesn't keep the inner walls of its group" {
  (ring, film) = ring_and_film()
  below = lathe([(2.0, -4.0), (8.0, -4.0), (8.0, 0.0), (2.0, 0.0), (2.0, -4.0)], 4)
  mended = usual.trim(ring + film + below, 1.0)
  expect mended.fates() == [(4, :too_large)] and mended.trimmed.inner_walls.size == 16
}

test "a film across a cavity is a scrap" {
  hollow = lathe([(0.0, 0.0), (9.0, 0.0), (9.0, 9.0), (0.0, 9.0)], 4)
  cavity = lathe([(0.0, 8.0), (2.0, 5.0), (0.0, 1.0)], 4)
  halves = band(circle(9.0, 0.0, 4), circle(2.0, 5.0, 4))
  mended = usual.trim(hollow + cavity + halves + lathe([(2.0, 5.0), (0.0, 5.0)], 4), 4.0)
  expect mended.fates() == [(4, :dropped)] and mended.triangles == hollow + cavity
}

test "a closed surface with no thickness is a scrap, and so is a fin with two sides" {
  sheet = cell(3, 3, 3)[..2] + inside_out(recut(cell(3, 3, 3)[..2]))
  box = cube(0.0, 1.0)
  flap = quad(box[0].a, box[0].b, point(1.0, -1.0, 2.0), point(0.0, -1.0, 2.0))
  mended = usual.trim(box[1..] + sheet + flap + inside_out(recut(flap)), 2.0, max_hole: 2.0)
  expect mended.fates() == [(4, :dropped), (4, :dropped)] and mended.is_printable()
}

test "half of a wall, or of one of its layers, is a scrap" {
  (lower, upper) = (cell(0, 0, 0), recut(cell(0, 0, 1)))
  mended = usual.trim(each(copy lower, copy lower[2..]) + upper[..2] + upper[3..], 2.0)
  expect mended.fates() == [(1, :dropped)]
  expect mended.triangles == lower[2..] + upper[..2] + upper[4..]
}

test "an inner wall with a large hole is a scrap, but a cavity's wall with one is kept" {
  skin = lathe([(0.0, 0.0), (8.0, 4.0), (0.0, 8.0)], 4)
  ring = band(circle(8.0, 4.0, 4), circle(2.0, 4.0, 4))
  expect usual.trim(skin + ring, 99.0).triangles == skin

  punctured = lathe([(0.0, 6.0), (2.0, 4.0), (0.5, 2.0)], 4)
  mended = usual.trim(skin + ring + punctured, 99.0)
  expect mended.fates() == [(8, :doubtful)] and mended.triangles.size == 28
}

import random
import vectors { vec3 }
import ../geometry/triangles { Triangle }
import ../testing/drawn
import ../testing/samples {
  band, block, cell, circle, cube, inside_out, lathe, point, quad, quad_of, recut,
}
import ../testing/settings { exact }

// Two blocks that make up a cube around the origin. The wall between them is double.
fn halved_cube(radius: F64) -> List<Triangle> {
  (low, high) = (vec3(-radius, -radius, -radius), vec3(radius, radius, radius))
  block(low, vec3(radius, radius, 0.0)) + recut(block(vec3(-radius, -radius, 0.0), high))
}

test "the wall of a buried stack is a film, which stays if it's too large" {
  inner = each(halved_cube(1.0), inside_out(halved_cube(1.0)))
  given = each(cube(-5.0, 5.0), halved_cube(5.0)) + inner
  kept = exact.trim(given, 2.0)
  expect kept.trimmed.scraps.map(it => (it.faces.size, it.outcome)) == [(4, :too_large)]
  expect kept.trimmed.inner_walls.size == given.size / 48 * 4

  dropped = exact.trim(given, 3.0)
  expect dropped.is_printable() and dropped.surfaces.map(it => it.role) == [:solid, :cavity]
}

test "a core of two blocks that fills its cavity is left hollow" {
  layers = each(halved_cube(1.0), copy halved_cube(1.0)[2..])
  mended = exact.trim(cube(-5.0, 5.0) + inside_out(recut(cube(-1.0, 1.0))) + layers, 9.0)
  expect mended.trimmed.inner_walls.is_empty()
  expect mended.trimmed.scraps.map(it => (Int(it.faces.size), it.outcome))
    == [(layers.size - 20, :dropped)]
}

test "a stack that stands in a cavity is solid, even if its own wall is single" {
  (foot, waist, head) = (circle(2.0, 0.0, 4), circle(2.0, 1.0, 4), circle(2.0, 2.0, 4))
  room = lathe([(0.0, 3.0), (4.0, 3.0), (4.0, 0.0), (2.0, 0.0)], 4)
  skin = cube(-9.0, 9.0) + room + band(foot, waist) + band(waist, head) + quad_of(head)
  mended = exact.trim(skin + quad_of(foot) + inside_out(quad_of(foot)) + quad_of(waist), 9.0)
  expect mended.triangles == skin and mended.trimmed.inner_walls.size == 6
}

test "blocks that line all of a cavity's walls are solid, and leave the middle hollow" {
  places = List.filled_by(27, i => cell(i % 3, i / 3 % 3, i / 9))
  lining = places[..13].join([]) + places[14..].join([])
  room = places.join([]).chunks(2).filter(square => {
    (
      square[0].a.position() + square[0].normal().scale(0.5) - vec3(1.5, 1.5, 1.5)
    ).max_abs_component() > 1.5
  })

  mended = exact.trim(cube(-9.0, 9.0) + inside_out(room.join([])) + lining, 9.0)
  expect mended.is_printable() and mended.trimmed.scraps.is_empty()
  expect mended.surfaces.map(it => (it.role, it.triangles.size)) == [(:solid, 12), (:cavity, 12)]
}

test "nested stacks are solid and hollow by turns" (seed: u64) {
  var rng = random.new(seed)
  count = 1 + rng.below(5)
  nest =
    List.filled_by(count, depth => drawn.some_turned(edit rng, halved_cube(F64(count - depth))))
  var given = drawn.tumbled(edit rng, nest).join([])
  rng.shuffle(edit given)
  mended = exact.trim(given, 1e6)
  expect mended.is_printable() and mended.trimmed.inner_walls.size == 4 * count.ceil_div(2)
  expect mended.trimmed.scraps.size == count / 2
}

test "a stack that pokes out of a solid isn't buried" {
  mended = exact.trim(cube(-5.0, 0.5) + halved_cube(1.0), 0.0)
  expect mended.trimmed.inner_walls.size == 4 and mended.is_printable()
}

test "a cavity that spans two overlapping solids is buried in them" {
  solids = block(vec3(-5.0, -5.0, -5.0), vec3(0.5, 5.0, 5.0))
    + block(vec3(-0.5, -6.0, -6.0), vec3(5.0, 6.0, 6.0))
  mended = exact.trim(solids + inside_out(halved_cube(1.0)), 0.0)
  expect mended.trimmed.inner_walls.is_empty() and mended.trimmed.scraps.size == 1
}

test "a wall across the body of a ring is an inner wall, though it parts no two rooms" {
  ring = lathe([(2.0, 0.0), (8.0, 0.0), (8.0, 4.0), (2.0, 4.0), (2.0, 0.0)], 4)
  wall =
    quad(point(2.0, 0.0, 0.0), point(8.0, 0.0, 0.0), point(8.0, 0.0, 4.0), point(2.0, 0.0, 4.0))
  mended = exact.trim(ring + each(copy wall, wall + inside_out(recut(wall))), 0.0)
  expect mended.triangles == ring and mended.trimmed.scraps.is_empty()
}

test "a sheet that runs from a solid into its cavity is neither a wall nor a scrap" {
  sheet = cell(0, 0, 0)[..2] + inside_out(recut(cell(0, 0, 0)[..2]))
  given = cube(-5.0, 5.0) + inside_out(cube(0.5, 3.0)) + sheet
  expect exact.trim(given, 9.0).triangles == given
}

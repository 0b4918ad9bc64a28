import vectors { vec3 }
import ./testing/samples { block, cube, point, turned }

fn faults(triangles: [Triangle]) -> List<Fault> {
  find_bad_edges(triangles).map((_, uses) => uses.fault())
}

test "a cube has no bad edge" { expect faults(cube(0.0, 1.0)) == [] }

test "a missing triangle leaves three open edges" {
  expect faults(cube(0.0, 1.0)[1..]) == [:open, :open, :open]
}

test "an inside-out triangle runs the same way as its three neighbors" {
  var triangles = cube(0.0, 1.0)
  at = each(0..12)
  triangles[at] = turned(triangles[at])
  expect faults(triangles) == [:same_direction, :same_direction, :same_direction]
}

test "an edge that two cubes share is listed once, though its directions balance" {
  expect faults(cube(0.0, 1.0) + block(vec3(1.0, 1.0, 0.0), vec3(2.0, 2.0, 1.0))) == [:crowded]
}

test "a triangle with two corners in one place doesn't close itself" {
  a = point(0.0, 0.0, 0.0)
  expect faults([Triangle { a, b: a, c: point(1.0, 0.0, 0.0) }]) != []
}

test "a surface isn't closed if another one uses its edge" {
  touching = block(vec3(1.0, 1.0, 0.0), vec3(2.0, 2.0, 1.0))
  surfaces = List.filled_by(3, i => List.filled_by(12, at => Size(12 * i + at)))
  expect inspect(cube(0.0, 1.0) + touching + cube(5.0, 6.0), surfaces).is_closed
    == [false, false, true]
}

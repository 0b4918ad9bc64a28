import vectors { vec3 }
import ../testing/samples { block, cube, moebius_strip, turned }
import ../inspection

test "a few inside-out faces follow the rest, even if the first is one of them" {
  (one, other) = (each(0..12), each(0..12))
  var triangles = cube(0.0, 1.0)
  for at in [one, other] { triangles[at] = turned(triangles[at]) }

  var mesh = Mesh.of(triangles)
  expect find_and_align(edit mesh).size == 1 and mesh.triangles() == cube(0.0, 1.0)
}

test "cubes that are apart, or share only a corner or an edge, are separate surfaces" {
  low = each(vec3(5.0, 0.0, 0.0), vec3(1.0, 1.0, 1.0), vec3(1.0, 1.0, 0.0))
  var mesh = Mesh.of(cube(0.0, 1.0) + block(low, low + vec3(1.0, 1.0, 1.0)))
  expect find_and_align(edit mesh).map(surface => surface.sorted())
    == [List.filled_by(12, i => i), List.filled_by(12, i => 12 + i)]
}

test "a Möbius strip is left with a seam" {
  var mesh = Mesh.of(moebius_strip())
  expect find_and_align(edit mesh).size == 1
  bad_edges = inspection.find_bad_edges(mesh.triangles())
  expect bad_edges.count((_, uses) => uses.fault() == :same_direction) == 1
}

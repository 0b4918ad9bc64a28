import ../geometry/surfaces { find_and_align }
import ../geometry/triangles { Triangle }
import ../testing/samples { cube, point, tube }

fn rims_of(triangles: [Triangle]) -> List<Rim> {
  var mesh = Mesh.of(triangles)
  found = find_and_align(edit mesh)
  find(mesh, found)
}

test "a box with no lid has one flat rim, whose patch would face up" {
  expect rims_of(cube(0.0, 2.0)).is_empty()
  [rim] = rims_of(cube(0.0, 2.0)[2..]) else panic("not one rim")
  expect rim.vertices.size == 4 and rim.size == (8.0).sqrt() and rim.warp() == 0.0
  expect rim.center == vec3(1.0, 1.0, 2.0) and rim.area == vec3(0.0, 0.0, 4.0)
}

test "a tube has two rims" {
  expect rims_of(tube(1.0, 5.0, 7)).map(rim => rim.vertices.size) == [7, 7]
}

fn loop_sizes(pairs: [(Size, Size)]) -> List<Int> {
  sides = pairs.map(((from, to)) => Side { from, to, face: 0 })
  trace_loops(sides, (_, _, ways) => ways.size - 1).map(it => it.size).sorted()
}

test "holes that touch at a corner are separate, and dead ends are left out" {
  pairs: List<(Size, Size)> = [
    (0, 1),
    (1, 2),
    (2, 0),
    (0, 3),
    (3, 4),
    (4, 5),
    (5, 0),
    (8, 4),
    (1, 9),
  ]
  start = each(0..9)
  expect loop_sizes(pairs[start..] + pairs[..start]) == [3, 4]
}

test "a rim whose corners are in a line, but for rounding, is a crack" {
  (a, b) = (point(100.1, 100.2, 100.3), point(100.4, 100.8, 101.2))
  expect rims_of([Triangle { a, b, c: point(100.2, 100.4, 100.6) }])[0].is_crack()
  expect not rims_of([Triangle { a, b, c: point(100.2, 100.4, 100.61) }])[0].is_crack()
}

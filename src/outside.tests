import vectors { vec3 }
import ./samples { ball, block, cube, inside_out, point, quad, tube, turned }
import ./surfaces as surface_finder
import ./triangles { Triangle }

fn oriented(triangles: [Triangle]) -> (List<Triangle>, List<Role>) {
  var mesh = Mesh.of(triangles)
  found = surface_finder.find_and_align(edit mesh)
  roles = turn_outward(edit mesh, found)
  (mesh.triangles(), roles)
}

test "a cube faces outward whichever of its faces were inside out" (is_turned: [Bool; 12]) {
  sound = cube(0.0, 1.0)
  damaged = List.filled_by(12, i => if is_turned[i] { turned(sound[i]) } else { sound[i] })
  expect oriented(damaged) == (sound, [:solid])
}

test "size, thinness and distance from the origin don't matter" {
  sound = each(
    cube(1e-20, 2e-20),
    cube(-3e38, 3e38),
    cube(100_000.0, 100_000.5),
    block(vec3(0.0, 0.0, 0.0), vec3(200.0, 200.0, 0.01)),
  )
  expect oriented(inside_out(sound)) == (sound, [:solid])
}

test "a surface with a hole still faces outward" {
  sound = each(copy cube(50.0, 60.0)[2..], copy ball(10.0, 8)[30..])
  expect oriented(inside_out(sound)) == (sound, [:solid])
}

test "a surface that's too open to have an inside stays as it was" {
  sound = each(tube(1.0, 10.0, 12), copy cube(0.0, 1.0)[..2])
  given = each(copy sound, inside_out(sound))
  expect oriented(given) == (given, [:sheet])
}

test "a closed surface with no thickness has no inside" {
  (a, b) = (point(0.0, 0.0, 0.1), point(1.0, 0.0, 0.2))
  (c, d) = (point(1.0, 1.0, 0.5), point(0.0, 1.0, 0.4))
  expect oriented(quad(a, b, c, d) + quad(b, a, d, c)).1 == [:sheet]
}

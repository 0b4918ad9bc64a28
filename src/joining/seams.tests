import random
import vectors { vec3 }
import ../geometry/triangles { Point, Triangle }
import ../testing/samples { ball, cube, point }
import ../inspection

fn joined(triangles: [Triangle], tolerance: F64) -> List<Triangle> {
  var mesh = Mesh.of(triangles)
  _ = join_near_corners(edit mesh, tolerance)
  mesh.triangles()
}

fn shaken(corner: Point, edit rng: random.Rng) -> Point {
  Point.near(corner.position() + vec3(rng.float(), rng.float(), rng.float()).scale(0.0005))
}

fn shaken_ball(seed: u64) -> List<Triangle> {
  var rng = random.new(seed)
  ball(10.0, 4).map(t => Triangle {
    a: shaken(t.a, edit rng),
    b: shaken(t.b, edit rng),
    c: shaken(t.c, edit rng),
  })
}

test "a model whose corners all miss each other slightly is joined up" (seed: u64) {
  given = shaken_ball(seed)
  expect inspection.find_bad_edges(joined(given, 0.001)).is_empty()
  expect joined(given, 0.0) == given
}

test "no corner moves further than the tolerance" (seed: u64, power: u8) {
  tolerance = (0.9).powi(power) * 30.0
  given = shaken_ball(seed)
  for i, after in joined(given, tolerance) {
    for (from, to) in [(given[i].a, after.a), (given[i].b, after.b), (given[i].c, after.c)] {
      expect (from.position() - to.position()).length() <= tolerance
    }
  }
}

test "a closed surface keeps detail that's finer than the tolerance" {
  scrap = Triangle { a: point(0.1, 0.0, 0.0), b: point(50.0, 0.0, 0.0), c: point(0.0, 50.0, 0.0) }
  given = cube(0.0, 0.2) + [scrap]
  expect joined(given, 1.0) == given
}

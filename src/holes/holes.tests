import random
import vectors { vec3 }
import ../geometry/surfaces { find_and_align }
import ../geometry/triangles { Triangle }
import ../testing/drawn
import ../testing/samples {
  ball, band, block, circle, cube, inside_out, landscape, lathe, point, split_at_height, tube,
}
import ../inspection

data Filled { triangles: List<Triangle>, outcomes: List<Outcome>, is_closed: Bool }

fn filled(given: [Triangle], max_size: F64 = 5.0, max_warp: F64 = 0.1) -> Filled {
  var mesh = Mesh.of(given)
  var found = find_and_align(edit mesh)
  holes = plan(mesh, found, Limits { max_size, max_warp })
  fill(edit mesh, edit found, holes)
  triangles = mesh.triangles()
  expect triangles[..given.size] == given and found.sum(it => it.size) == triangles.size
  Filled {
    triangles,
    outcomes: holes.map(hole => hole.outcome),
    is_closed: inspection.find_bad_edges(triangles).is_empty(),
  }
}

test "a hole of just the chosen size is filled, and a larger one stays open" {
  lidless = copy block(vec3(0.0, 0.0, 0.0), vec3(3.0, 4.0, 9.0))[2..]
  result = filled(lidless, max_size: 5.0)
  expect result.outcomes == [:filled] and result.is_closed and result.triangles.size == 12
  expect filled(lidless, max_size: 4.999_999)
    == Filled { triangles: lidless, outcomes: [:too_large], is_closed: false }
}

test "each hole is judged by its own size" {
  expect filled(band(circle(10.0, 0.0, 9), circle(1.0, 5.0, 9))).outcomes == [:too_large, :filled]
}

test "a short, wide tube gets a lid at each end" {
  result = filled(tube(2.0, 0.1, 40))
  expect result.outcomes == [:filled, :filled] and result.is_closed
}

test "a hole that bends around an edge stays open, unless that much warp is allowed" {
  sound = cube(0.0, 1.0)
  bent = sound[2..4] + sound[6..]
  expect filled(bent) == Filled { triangles: bent, outcomes: [:not_flat], is_closed: false }
  expect filled(bent, max_warp: 0.5).is_closed
}

test "the cap of a ball is filled" { expect filled(ball(10.0, 16)[32..]).is_closed }

test "a flat scrap isn't doubled over, but a hole in it is filled" {
  scrap = copy cube(0.0, 1.0)[..each(1, 2)]
  expect filled(scrap) == Filled { triangles: scrap, outcomes: [], is_closed: false }

  washer = filled(band(circle(2.0, 0.0, 8), circle(1.0, 0.0, 8)))
  expect washer.outcomes == [:filled] and washer.triangles.size == 16 + 6
}

test "a scrap whose area is lost in rounding isn't doubled over either" {
  scrap = [
    Triangle { a: point(1e30, 1e30, 1e30), b: point(1.0, 0.0, 0.0), c: point(0.0, 1.0, 0.0) },
  ]
  expect filled(scrap, max_size: 1e31).triangles == scrap
}

test "a crack where one edge meets several is closed" {
  sound = cube(0.0, 3.0)
  top = sound[0]
  path = [top.a, point(1.0, 0.0, 3.0), point(2.0, 0.0, 3.0), top.b]
  split = List.filled_by(3, i => Triangle { a: path[i], b: path[i + 1], c: top.c })
  result = filled(sound[1..] + split)
  expect result.outcomes == [:filled] and result.is_closed
}

test "a slanting crack where one edge meets a hundred is closed" {
  sound = cube(0.0, 3.0)
  split = split_at_height([sound[0]], 3.0, 100)
  slanting = drawn.moved(
    sound[1..] + split,
    position => position + vec3(0.0, 20.0, 30.0) + vec3(0.0, 0.37, 0.61).scale(position.x),
  )
  result = filled(slanting)
  expect result.outcomes == [:filled] and result.is_closed
}

test "a patch doesn't reuse an edge of another part" {
  lidless = copy cube(0.0, 1.0)[2..]
  fins = [
    Triangle { a: point(0.0, 0.0, 1.0), b: point(1.0, 1.0, 1.0), c: point(0.0, 0.0, 2.0) },
    Triangle { a: point(1.0, 0.0, 1.0), b: point(0.0, 1.0, 1.0), c: point(1.0, 0.0, 2.0) },
  ]
  with_fin = filled(lidless + [fins[each(0, 1)]])
  expect with_fin.outcomes == [:filled] and inspection.find_bad_edges(with_fin.triangles).size == 3
  expect filled(lidless + fins).outcomes == [:tangled]
}

test "a patch takes the color of its surface" {
  colored = cube(0.0, 1.0)[2..].map(triangle => Triangle { ..triangle, attribute: 7 })
  expect filled(colored).triangles.map(triangle => triangle.attribute) == List.filled(12, u16(7))
}

test "a pipe that has lost an end doesn't get its bore capped" {
  radius = each(2.0, 20.0)
  bottom = band(circle(1.0, 0.0, 12), circle(radius, 0.0, 12))
  pipe = tube(radius, 9.0, 12) + inside_out(tube(1.0, 9.0, 12)) + bottom
  result = filled(pipe)
  expect result.triangles == pipe
  expect result.outcomes == [if radius == 2.0 { :ring } else { :too_large }, :ring]
}

test "a hole isn't patched over a scrap that lies in it" {
  scrap = Triangle { a: point(1.0, 1.0, 3.0), b: point(2.0, 1.0, 3.0), c: point(1.0, 2.0, 3.0) }
  expect filled(cube(0.0, 3.0)[2..] + [scrap]).outcomes == [:ring]
}

test "holes that face each other across a thin wall, or only overlap, aren't a ring" {
  expect filled(band(circle(2.0, 0.0, 12), circle(1.0, 0.5, 12))).is_closed

  beside = block(vec3(1.0, 1.0, 0.5), vec3(2.5, 2.5, 2.0))
  expect filled(cube(0.0, 2.0)[2..] + beside[2..]).is_closed
}

test "a pocket that isn't joined to its block isn't sealed" {
  body = lathe([(0.0, 0.0), (8.0, 0.0), (8.0, 10.0), (2.0, 10.0)], 4)
  pocket = split_at_height(lathe([(2.0, 10.0), (2.0, 4.0), (0.0, 4.0)], 4), 10.0, 2)
  expect filled(body + pocket)
    == Filled { triangles: body + pocket, outcomes: [:ring, :ring], is_closed: false }
}

test "long holes that touch all the way around a bar get no wall across the bar" {
  hoop = lathe([(20.0, 0.0), (22.0, 0.0), (22.0, 2.0), (20.0, 0.0)], 8)
  var given = hoop[..1] + hoop[2..17] + hoop[18..33] + hoop[34..]
  var rng = random.new(u64(each(0..100)))
  rng.shuffle(edit given)
  expect filled(given)
    == Filled { triangles: given, outcomes: [:too_large, :too_large, :too_large], is_closed: false }
}

test "a small hole in a mask that has no back is filled" {
  mask = landscape(20, (x, y) => -((x - 10.0).powi(2) + (y - 10.0).powi(2)) / 30.0)
  expect filled(mask[..292] + mask[293..]).outcomes.sorted_by(it => Int(it))
    == [:filled, :too_large]
}

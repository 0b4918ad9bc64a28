import vectors { vec3 }
import ../geometry/triangles { Triangle }
import ../testing/samples { block, cube, point, turned }

fn cleaned(triangles: [Triangle], rule: KeepBacks = :if_crowded) -> (List<Triangle>, Dropped) {
  var mesh = Mesh.of(triangles), dropped = Dropped {}
  drop_not_finite(edit mesh, edit dropped)
  drop_collapsed(edit mesh, edit dropped)
  drop_repeats(edit mesh, edit dropped, rule)
  (mesh.triangles(), dropped)
}

test "a triangle with an infinite, undefined or repeated corner is dropped" {
  sound = cube(0.0, 1.0)
  extra = [
    Triangle { ..sound[0], a: point(F64.nan(), 0.0, 0.0) },
    Triangle { ..sound[0], c: point(0.0, 0.0, -F64.infinity()) },
    Triangle { ..sound[0], b: sound[0].c },
  ]
  expect cleaned(sound + extra) == (sound, Dropped { not_finite: 2, collapsed: 1 })
}

test "a repeat is dropped, whichever corner it starts at" {
  sound = cube(0.0, 1.0)
  repeats = sound.map(t => Triangle { a: t.b, b: t.c, c: t.a })
  expect cleaned(sound + repeats) == (sound, Dropped { repeated: 12 })
}

test "a model that was exported with both sides keeps one" {
  sound = cube(0.0, 1.0)
  expect cleaned(sound + sound.map(turned)) == (sound, Dropped { repeated: 12 })
}

test "two parts that touch each keep their own wall" {
  stacked = cube(0.0, 1.0) + block(vec3(0.0, 0.0, 1.0), vec3(1.0, 1.0, 2.0))
  expect cleaned(stacked) == (stacked, Dropped {})
}

test "when trimming, a crowded group loses its backs only if every face has one" {
  finned = cube(0.0, 1.0) + [Triangle { ..cube(0.0, 1.0)[0], c: point(0.5, -1.0, 2.0) }]
  two_sided = finned + finned.map(turned)
  stacked = cube(5.0, 6.0) + block(vec3(5.0, 5.0, 6.0), vec3(6.0, 6.0, 7.0))
  rule = KeepBacks.if_crowded_and_not_two_sided
  expect cleaned(two_sided + stacked, rule) == (finned + stacked, Dropped { repeated: 13 })
  expect cleaned(two_sided[1..], rule) == (copy two_sided[1..], Dropped {})
  expect cleaned(two_sided) == (two_sided, Dropped {})
}

import random
import ../geometry/triangles { Triangle }
import ../testing/drawn
import ../testing/samples { fin, point, turned }

// A face on the z axis, which points this many twelfths of a turn around it.
fn blade(twelfths: Int, length: F64) -> Triangle {
  angle = tau * F64(twelfths) / 12.0
  tip = point(length * angle.cos(), length * angle.sin(), length)
  fin(point(0.0, 0.0, 0.0), point(0.0, 0.0, 1.0), tip)[0]
}

fn wheel_of(triangles: [Triangle]) -> Wheel<Size>? {
  model = Mesh.of(triangles)
  ids = List.filled_by(triangles.size, id => Size(id))
  sides = ids.flat_map(id => model.sides(id).filter(side => side.from + side.to == 1))
  around(model, sides, flush_margin(model.bounds(ids)), at => at)
}

test "faces come in the order of their angles, and those with the same angle are flush" (
  seed: u64,
) {
  var rng = random.new(seed)
  angles = List.filled_by(3 + rng.below(8), _ => Int(rng.below(12)))
  blades = List.filled_by(angles.size, at => {
    face = blade(angles[at], drawn.between(edit rng, 0.5, 3.0))
    if at > 0 and rng.below(2) == 0 { turned(face) } else { face }
  })

  wheel = wheel_of(drawn.tumbled(edit rng, [blades])[0]) else panic("no face is thin")
  order = wheel.blades
  steps = List.filled_by(order.size, at => {
    (angles[order[(at + 1) % order.size]] - angles[order[at]]).floor_mod(12)
  })

  expect steps.sum() == if Set.of(angles).size == 1 { 0 } else { 12 }
  expect wheel.is_flush == steps[..order.size - 1].map(it => it == 0) + [false]
}

test "a face with no area can't be placed" {
  expect wheel_of([
    blade(0, 1.0),
    blade(4, 1.0),
    Triangle { ..blade(8, 1.0), c: point(0.0, 0.0, 2.0) },
  ]) is none
}

// These tests compare the lookup with what's known of drawn rods and lumps.
import random { Rng }
import extra/space { Quat }
import ../shells/majority
import ../testing/drawn { Part }
import ../testing/samples { ball, block }

// Some are long, some are flat, and some are tapered, so that their area lies mostly at one end.
fn draw_part(edit rng: Rng) -> Part {
  form = if rng.below(2) == 0 {
    ball(1.0, 3)
  } else {
    block(vec3(-1.0, -1.0, -1.0), vec3(1.0, 1.0, 1.0))
  }

  stretch = Vector.zero().map(_ => (10.0).pow(drawn.between(edit rng, -1.5, 1.0)))
  (taper, shift) = (rng.float(), drawn.vector(edit rng, 5.0))
  rotation = Quat.from_rotation_vector(drawn.vector(edit rng, [0.0, 6.0, 6.0][rng.below(3)]))
  drawn.moved(form, at => {
    girth = 1.0 + taper * at.z
    rotation.rotate(at.times(vec3(girth, girth, 1.0)).times(stretch)) + shift
  })
}

fn slant_of(part: Part) -> Slant { Slant.around(Mesh.of(part), all_faces(part)) }

fn all_faces(part: Part) -> List<FaceId> { List.filled_by(part.size, id => FaceId(id)) }

test "a part is found at each of its points, and from any other part that has that point" (
  seed: u64,
) {
  var rng = random.new(seed)
  parts = List.filled_by(1 + rng.below(60), _ => draw_part(edit rng))
  lookup = Lookup(parts.map(slant_of))
  for index, part in parts {
    face = part[rng.below(part.size)]
    corner = face.a.position()
    within = corner.mix(face.b.position(), rng.float()).mix(face.c.position(), rng.float())
    expect lookup.all_at([Slant.at(corner, 0.0), Slant.at(within, 0.0)]).has(index)

    other = draw_part(edit rng)
    touching = drawn.moved(other, at => at - other[0].a.position() + corner)
    expect lookup.all_at([slant_of(touching)]).has(index)
  }
}

test "any box that holds more than half of a part's area meets its waist" (seed: u64) {
  var rng = random.new(seed)
  part = draw_part(edit rng)
  (mesh, slant) = (Mesh.of(part), slant_of(part))
  waist = slant.waist(mesh, all_faces(part))
  for _ in 0..20 {
    box = Bounds.from_points([
      mesh.bounds(all_faces(part)).center() + drawn.vector(edit rng, 3.0),
      Vector.zero().map(_ => [-99.0, 99.0][rng.below(2)]),
    ])
    if majority.is_true_of_most(mesh, all_faces(part), point => box.contains_point(point)) {
      expect Lookup([Slant { upright: box }]).all_at([waist]) == [0]
    }
  }
}

test "slanting rods side by side aren't found from one another" {
  rods = List.filled_by(100, i => {
    upright = block(vec3(0.0, 0.0, 0.0), vec3(0.4, 0.4, 50.0))
    drawn.moved(upright, at => at + vec3(F64(i % 10) + 0.9 * at.z, F64(i / 10) - 0.8 * at.z, 0.0))
  })

  lookup = Lookup(rods.map(slant_of))
  for index, slant in lookup.slants { expect lookup.all_at([slant]) == [index] }
}

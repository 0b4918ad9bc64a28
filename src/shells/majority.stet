// Estimates whether most of a surface's area passes a test, by trying points all over it.
import vectors { vec3 }
import ../geometry/mesh { Mesh }
import ../geometry/surfaces { Surface }
import ../geometry/triangles { Vector }

// This many points measure the share to within some 0.5%.
const max_points = 16_384

// The fractional parts of its multiples fill a cube evenly, and fall into step with no mesh.
const stride: Vector = vec3(0.819_172_513_396, 0.671_043_606_704, 0.549_700_477_902)

// Just half isn't most.
pub fn is_true_of_most(mesh: Mesh, surface: Surface, test: fn(Vector) -> Bool) -> Bool {
  var area = 0.0, areas_so_far = List<F64>()
  for id in surface {
    area += mesh.area_vector(id).length()
    areas_so_far.push(area)
  }

  var lead = 0
  for count in 1..=max_points {
    pick = stride.scale(F64(count)).map(it => it - it.floor())
    [a, b, c] = mesh.corners(surface[areas_so_far.partition_point(it => it < pick.x * area)])
    lead += if test(a.mix(b.mix(c, pick.y), pick.z.sqrt())) { 1 } else { -1 }

    // Chance gives a lead of about the square root of the count, so this one is beyond doubt.
    if lead.abs() > 5 * count.isqrt() { return lead > 0 }
  }

  lead > max_points.isqrt()
}

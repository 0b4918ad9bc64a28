// Tells which way a broken surface faces, by which side of it can be seen from far away.
import extra/space/shapes { Ray }
import ../geometry/mesh { FaceId, Mesh }
import ../geometry/surfaces { Surface }

const sample_count = 64

// Looks straight out from both sides of some faces, and counts those with a clear view. The result
// is positive if more fronts have one than backs do.
pub fn fronts_less_backs(mesh: Mesh, surface: Surface) -> Int {
  spread_by_area(mesh, surface).sum(id => {
    Int(has_clear_view(mesh, surface, id, 1.0)) - Int(has_clear_view(mesh, surface, id, -1.0))
  })
}

// A large face may be picked several times, and one with no area never is.
fn spread_by_area(mesh: Mesh, surface: Surface) -> List<FaceId> {
  step = mesh.area(surface) / F64(sample_count)
  var picked = List<FaceId>(), area = 0.0
  for id in surface {
    area += mesh.area_vector(id).length()
    while step * (F64(picked.size) + 0.5) < area { picked.push(id) }
  }

  picked
}

fn has_clear_view(mesh: Mesh, surface: Surface, from: FaceId, side: F64) -> Bool {
  ray = Ray.new(mesh.middle(from), mesh.area_vector(from).scale(side))
    else panic("the face is finite, and has an area")
  surface.all(id => {
    [a, b, c] = mesh.corners(id)
    id == from or ray.intersect_triangle(a, b, c) is none
  })
}

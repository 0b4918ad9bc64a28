// Joins a mesh's faces into surfaces, and fills their holes. The repair and each of trimming's
// surveys go through here, so a survey shows just what the repair would do.
import ../geometry/mesh { Mesh, triangle_of }
import ../geometry/surfaces { Surface, is_partition }
import ../roles/outside { Settled }
import ../shells/probe { Probe }
import ./breaches
import ./contacts { Contacts }
import ./holes { Hole }
import ./settling
import ./trials { Trials }

// The surfaces include their patches.
pub data Patched { surfaces: List<Surface>, holes: List<Hole>, settled: Settled }

pub fn align_and_fill(edit mesh: Mesh, limits: holes.Limits) -> Patched {
  claim is_partition(result.surfaces, mesh.faces.size)
  claim every hole in result.holes {
    hole.is_within(limits.max_size) or hole.outcome is :too_large
  }

  // The faces that were there may only be turned, and the patches follow them.
  claim mesh.points == old mesh.points
  claim mesh.faces.size == old mesh.faces.size + holes.count_patches(result.holes)
  claim every id, face in old mesh.faces {
    mesh.faces[id] == face or mesh.faces[id] == face.turned()
  }

  claim every id in (old mesh.faces.size)..mesh.faces.size {
    holes.is_patch(result.holes, triangle_of(mesh.points, mesh.faces[id]))
  }

  var found = surfaces.find_and_align(edit mesh)
  planned = holes.plan(mesh, found, limits)
  (breaching, settled) = protect_cavities(mesh, found, planned)
  found_holes = holes.sparing(planned, breaching)
  holes.fill(edit mesh, edit found, found_holes)
  Patched { surfaces: found, holes: found_holes, settled }
}

// Filling holes mustn't change what's solid and what's hollow. This returns the indexes of the
// holes that stay open for that, and the roles that the other patches aren't to change.
fn protect_cavities(mesh: Mesh, surfaces: [Surface], planned: [Hole]) -> (Set<Size>, Settled) {
  proved require is_partition(surfaces, mesh.faces.size)
  proved require every hole in planned { hole.is_planned_on(mesh.points) }

  if surfaces.size == 1 or planned.all(hole => hole.patch.is_empty()) { return (Set(), Map()) }
  contacts = Contacts(mesh, surfaces, planned)
  var probe = Probe(mesh, surfaces)
  risky = contacts.risky_holes(edit probe)
  if risky.is_empty() { return (Set(), Map()) }

  judged = Trials(mesh, surfaces, planned, risky)
  (breaches.find(risky, judged, contacts, edit probe), settling.find(judged))
}

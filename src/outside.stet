// Decides which side of each surface is its outside, and turns it that way.
import ./mesh { Mesh }
import ./shells
import ./surfaces { Surface }

pub table Role | label: Str {
  solid        | "solid"
  sheet        | "surface with no inside"
}

// Returns each surface's role. A sheet keeps facing the way that it did.
pub fn turn_outward(edit mesh: Mesh, surfaces: [Surface]) -> List<Role> {
  var roles = List.filled(surfaces.size, Role.sheet)
  for shell in shells.find(mesh, surfaces) {
    roles[shell.surface] = :solid
    if shell.faces_inward { mesh.turn(surfaces[shell.surface]) }
  }

  roles
}

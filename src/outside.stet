// Decides which side of each surface is its outside, and turns it that way.
import ./mesh { Mesh }
import ./nesting
import ./shells { Shell }
import ./surfaces { Surface }

// A cavity's outside is the hollow, so its faces point inward.
pub table Role | label: Str {
  solid        | "solid"
  cavity       | "cavity"
  sheet        | "surface with no inside"
}

// Returns each surface's role. A sheet keeps facing the way that it did.
pub fn turn_outward(edit mesh: Mesh, surfaces: [Surface]) -> List<Role> {
  largest_first = shells.find(mesh, surfaces).sorted_by(shell => -shell.volume)
  enclosures = nesting.find_enclosures(mesh, surfaces, largest_first)
  var roles = List.filled(surfaces.size, Role.sheet)
  for index, shell in largest_first {
    is_hollow = if enclosures[index] is some(enclosure) {
      container = largest_first[enclosure.container]
      roles[container.surface] is :solid and is_cavity(shell, container, enclosure.touches_another)
    } else {
      false
    }

    roles[shell.surface] = if is_hollow { :cavity } else { :solid }
    if shell.faces_inward != is_hollow { mesh.turn(surfaces[shell.surface]) }
  }

  roles
}

// A shell within a solid is a cavity, unless there's a doubt. The container may be open, or two
// shells may cross, as a pillar does the wall of a room, and their shapes don't say which is which.
// Then the file decides: a cavity faces the opposite way from its container.
fn is_cavity(shell: Shell, container: Shell, touches_another: Bool) -> Bool {
  is_in_doubt = container.is_open or touches_another
  not is_in_doubt or shell.faces_inward != container.faces_inward
}

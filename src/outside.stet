// Decides which side of each surface is its outside, and turns it that way.
import ./mesh { Mesh }
import ./nesting { Place }
import ./shells { Shell }
import ./surfaces { Surface }

// A cavity's outside is the hollow, so its faces point inward.
pub table Role | label: Str {
  solid        | "solid"
  cavity       | "cavity"
  sheet        | "surface with no inside"
}

data Decision { is_cavity: Bool, is_turned: Bool }

// Returns each surface's role. A sheet keeps facing the way that it did.
pub fn turn_outward(edit mesh: Mesh, surfaces: [Surface]) -> List<Role> {
  largest_first = shells.find(mesh, surfaces).sorted_by(shell => -shell.volume)
  places = nesting.find_places(mesh, surfaces, largest_first)
  var roles = List.filled(surfaces.size, Role.sheet), decisions = List<Decision>()
  for index, shell in largest_first {
    is_cavity = is_hollow(shell, places[index], largest_first, decisions)
    is_turned = shell.faces_inward != is_cavity
    decisions.push(Decision { is_cavity, is_turned })
    roles[shell.surface] = if is_cavity { :cavity } else { :solid }
    if is_turned { mesh.turn(surfaces[shell.surface]) }
  }

  roles
}

// A shell within a solid is a cavity, unless there's a doubt. A container may be open, or two
// shells may cross, as a pillar does the wall of a room, and their shapes don't say which is which.
// Then the file decides: the shell is turned only if all of those around it were.
fn is_hollow(shell: Shell, place: Place, all_shells: [Shell], decisions: [Decision]) -> Bool {
  around = place.containers.map(container => decisions[container])
  if around.all(container => container.is_cavity) { return false }

  is_in_doubt = place.touches_another
    or around.any(container => container.is_cavity)
    or place.containers.any(container => all_shells[container].is_open)
  not is_in_doubt or shell.faces_inward != around.all(container => container.is_turned)
}

// Decides which side of each surface is its outside, and turns it that way.
import ../geometry/mesh { Mesh, is_only_turned }
import ../geometry/surfaces { Surface }
import ../shells/shells { Shell }
import ./nesting { Nesting, Place }

// A cavity's outside is the hollow, so its faces point inward.
pub table Role | label: Str {
  solid        | "solid"
  cavity       | "cavity"
  sheet        | "surface with no inside"
}

// What a surface is, and what lies around it.
pub data Standing { place: Place = Place {}, role: Role = :sheet, is_turned: Bool = false }

// The roles that a caller already knows some surfaces to have. holes/settling knows them from the
// model before its patches met other surfaces, and trim/surroundings from the rooms of a part.
// `role_of` says when they count.
pub type Settled = Map<Size, Role>

// Returns each surface's role. A sheet keeps facing the way that it did.
pub fn turn_outward(edit mesh: Mesh, surfaces: [Surface], settled: Settled) -> List<Role> {
  claim is_only_turned(old mesh, mesh)

  standings = judge(mesh, surfaces, shells.find(mesh, surfaces), settled)
  for index, standing in standings {
    if standing.is_turned { mesh.turn(surfaces[index]) }
  }

  standings.map(standing => standing.role)
}

// Returns each surface's standing, and turns nothing.
pub fn judge(mesh: Mesh, surfaces: [Surface], found: [Shell], settled: Settled) -> List<Standing> {
  Nesting { places, outside_in } = take nesting.find(mesh, surfaces, found)

  // Every surface counts as a sheet until it's judged.
  var standings = List.filled(surfaces.size, Standing {})
  for surface, place in take places { standings[surface].place = place }
  for shell in outside_in {
    role = role_of(shell, standings, settled.get(shell.surface))
    standings[shell.surface].role = role
    standings[shell.surface].is_turned = shell.faces_inward != (role is :cavity)
  }

  standings
}

// What a shell's containers say about it.
type Setting = uncontained | in_a_cavity | in_a_solid | in_doubt

// There's a doubt if a container is open, or if two shells cross, as a pillar does the wall of a
// room. Their shapes then don't say which is which.
fn setting_of(place: Place, standings: [Standing]) -> Setting {
  require place.containers.all(it => standings[it].role is not :sheet)

  if place.containers.is_empty() { return :uncontained }
  cavities = place.containers.count(it => standings[it].role is :cavity)
  if cavities == place.containers.size { return :in_a_cavity }
  is_in_doubt = cavities > 0 or place.touches_another or place.has_open_container
  if is_in_doubt { :in_doubt } else { :in_a_solid }
}

// A settled role ends a doubt, and keeps a cavity hollow if it no longer seems to have a container.
fn role_of(shell: Shell, standings: [Standing], settled: Role?) -> Role {
  place = standings[shell.surface].place
  match (setting_of(place, standings), settled) {
    (:in_a_solid, _) => :cavity
    (:in_doubt, some(role)) => role
    (:in_doubt, none) => role_in_file(shell, place.containers, standings)
    (:uncontained, some(:cavity)) => :cavity
    (:uncontained | :in_a_cavity, _) => role_among_covers(shell, place.covers, standings)
  }
}

// Shapes don't tell a cavity that reaches from one solid into another from a peg that joins them.
fn role_among_covers(shell: Shell, covers: [Size], standings: [Standing]) -> Role {
  judged = covers.filter(it => standings[it].role is not :sheet)
  is_in_solids = judged.any(it => standings[it].role is :solid)
  if is_in_solids { role_in_file(shell, judged, standings) } else { :solid }
}

// Where shapes don't say, the file decides: a shell is turned only if all of those around it were.
fn role_in_file(shell: Shell, around: [Size], standings: [Standing]) -> Role {
  if shell.faces_inward != around.all(it => standings[it].is_turned) { :cavity } else { :solid }
}

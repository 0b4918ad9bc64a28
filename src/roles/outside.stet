// Decides which side of each surface is its outside, and turns it that way.
import ../geometry/mesh { Mesh, is_only_turned }
import ../geometry/surfaces { Surface }
import ../shells/probe { Probe }
import ../shells/shells { Shell }
import ./nesting { Place }

// A cavity's outside is the hollow, so its faces point inward.
pub table Role | label: Str {
  solid        | "solid"
  cavity       | "cavity"
  sheet        | "surface with no inside"
}

// What a surface is, and what lies around it. The numbers are indexes of other surfaces.
pub data Standing {
  role: Role = :sheet,
  is_turned: Bool = false,
  containers: List<Size> = [],
  covers: List<Size> = [],
}

pub fn Standing.is_enclosed(self) -> Bool { not @containers.is_empty() or not @covers.is_empty() }

// The roles that enclosed surfaces had before any patch met another surface, and are to keep.
pub type Settled = Map<Size, Role>

data Decision { is_cavity: Bool, is_turned: Bool }

// Returns each surface's role. A sheet keeps facing the way that it did.
pub fn turn_outward(edit mesh: Mesh, surfaces: [Surface], settled: Settled) -> List<Role> {
  claim is_only_turned(old mesh, mesh)

  standings = judge(mesh, surfaces, shells.find(mesh, surfaces), settled)
  for index, standing in standings {
    if standing.is_turned { mesh.turn(surfaces[index]) }
  }

  standings.map(standing => standing.role)
}

pub fn judge(mesh: Mesh, surfaces: [Surface], found: [Shell], settled: Settled) -> List<Standing> {
  var probe = Probe(mesh, surfaces)
  sorted = nesting.containers_first(edit probe, mesh, surfaces, found)
  places = nesting.find_places(edit probe, mesh, surfaces, sorted)
  var standings = List.filled(surfaces.size, Standing {})
  var decisions = List<Decision?>.filled(places.size, none)
  for index in from_outside_in(sorted, places) {
    shell = sorted[index]
    is_cavity = is_hollow(shell, places[index], sorted, decisions, settled.get(shell.surface))
    is_turned = shell.faces_inward != is_cavity
    decisions[index] = Decision { is_cavity, is_turned }
    standings[shell.surface] = Standing {
      role: if is_cavity { :cavity } else { :solid },
      is_turned,
      containers: places[index].containers.map(it => sorted[it].surface),
      covers: places[index].covers.map(it => sorted[it].surface),
    }
  }

  standings
}

// The shells that have nothing around them come first, and then the rest from left to right. So
// each comes after its containers, and after at least one of its covers, which may all be smaller.
fn from_outside_in(sorted: [Shell], places: [Place]) -> List<Size> {
  // What bulges out to the left of its containers doesn't count.
  var lefts = List<F64>()
  for index, place in places {
    var left = sorted[index].bounds.low.x
    for container in place.containers { left = max(left, lefts[container]) }
    lefts.push(left)
  }

  List.filled_by(places.size, index => Size(index)).sorted_by(index => {
    is_enclosed = not places[index].containers.is_empty() or not places[index].covers.is_empty()
    (is_enclosed, lefts[index])
  })
}

// A shell within a solid is a cavity, unless there's a doubt. A container may be open, or two
// shells may cross, as a pillar does the wall of a room, and their shapes don't say which is which.
// Nor do they tell a cavity that reaches from one solid into another from a peg that joins the two.
// But a doubt that only a patch has raised doesn't change what's settled.
fn is_hollow(
  shell: Shell,
  place: Place,
  all_shells: [Shell],
  decisions: [Decision?],
  settled: Role?,
) -> Bool {
  if place.containers.is_empty() and settled == :cavity { return true }

  containers = place.containers.map(it => decisions[it] else panic("containers come first"))
  if containers.all(container => container.is_cavity) {
    covers = place.covers.filter_map(cover => decisions[cover])
    return covers.any(cover => not cover.is_cavity) and is_hollow_in_file(shell, covers)
  }

  is_in_doubt = place.touches_another
    or containers.any(container => container.is_cavity)
    or place.containers.any(container => all_shells[container].is_open)
  if not is_in_doubt { return true }
  if settled is some(role) { role is :cavity } else { is_hollow_in_file(shell, containers) }
}

// In doubt, the file decides: a shell is turned only if all of those around it were.
fn is_hollow_in_file(shell: Shell, around: [Decision]) -> Bool {
  shell.faces_inward != around.all(other => other.is_turned)
}

// Finds which shells lie inside which.
import extra/space/bvh
import ./burial
import ./mesh { Mesh }
import ./probe { Probe }
import ./shells { Shell }
import ./surfaces { Surface }

// What lies around a shell. The numbers are indexes of other shells.
pub data Place {
  // The innermost ones that each enclose it. There are several only if they overlap.
  containers: List<Size>,
  touches_another: Bool,  // only worked out if it has a container
  // Its other neighbors, if they wholly surround it between them. Otherwise this is empty.
  covers: List<Size>,
}

// Sorts the shells largest first. But where either has a hole, a shell may measure more than its
// container does, and that one then comes just before it.
pub fn containers_first(edit probe: Probe, shells: [Shell]) -> List<Shell> {
  by_place = bvh.new(shells.map(shell => shell.bounds))
  var nearby = List<Int>(), held = Map<Size, F64>()
  for shell in shells {
    by_place.query_box(shell.bounds, edit nearby)
    for at in nearby {
      other = shells[at]
      if other.surface == shell.surface or not (shell.is_open or other.is_open) { continue }
      is_larger = other.volume >= (held.get(shell.surface) else shell.volume)
      if is_larger and probe.encloses(shell, other) { held[shell.surface] = other.volume }
    }
  }

  shells.sorted_by(shell => {
    (-(held.get(shell.surface) else shell.volume), not held.has(shell.surface), -shell.volume)
  })
}

// Each container has to come before what it holds.
pub fn find_places(
  edit probe: Probe,
  mesh: Mesh,
  surfaces: [Surface],
  shells: [Shell],
) -> List<Place> {
  by_place = bvh.new(shells.map(shell => shell.bounds))
  var places = List<Place>(), nearby = List<Int>()
  for index, shell in shells {
    by_place.query_box(shell.bounds, edit nearby)
    var containers = List<Size>(), around_containers = Set<Size>(), neighbors = List<Size>()
    for other in nearby.filter(other => other != index).sorted_by(other => -other) {
      if around_containers.has(other) {
        around_containers.extend(places[other].containers)
      } else if other < index and probe.encloses(shells[other], shell) {
        around_containers.extend(places[other].containers)
        containers.push(other)
      } else {
        neighbors.push(other)
      }
    }

    touches_another =
      not containers.is_empty() and neighbors.any(other => probe.touches(shell, shells[other]))

    // If its neighbors all face the way that it does, the file doesn't say that it's a cavity.
    is_buried = neighbors.any(other => shells[other].faces_inward != shell.faces_inward)
      and burial.is_buried(
        edit probe,
        mesh,
        surfaces[shell.surface],
        neighbors.map(it => shells[it]),
      )
    places.push(Place {
      containers,
      touches_another,
      covers: if is_buried { neighbors } else { [] },
    })
  }

  places
}

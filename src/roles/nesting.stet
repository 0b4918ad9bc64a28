// Finds which shells lie inside which.
import ../geometry/mesh { Mesh }
import ../geometry/surfaces { Surface }
import ../search/crowds { Crowd }
import ../shells/burial
import ../shells/probe { Probe }
import ../shells/shells { Shell }

// What lies around a shell. The numbers are indexes of other shells.
pub data Place {
  // The innermost ones that each enclose it. There are several only if they overlap.
  containers: List<Size>,
  touches_another: Bool,  // only worked out if it has a container
  // Its other neighbors, if they wholly surround it between them. Otherwise this is empty.
  covers: List<Size>,
}

// Sorts the shells largest first. But where either has a hole, a shell may measure more than its
// container does, and that one then comes just before it.
pub fn containers_first(
  edit probe: Probe,
  mesh: Mesh,
  surfaces: [Surface],
  shells: [Shell],
) -> List<Shell> {
  var held = Map<Size, F64>()
  if shells.any(shell => shell.is_open) {
    crowd = Crowd(mesh, surfaces, shells)
    for index, inner in shells {
      for at in crowd.possible_containers(index) {
        outer = shells[at]
        is_larger = inner.volume >= (held.get(outer.surface) else outer.volume)
        if is_larger and (outer.is_open or inner.is_open) and probe.encloses(outer, inner) {
          held[outer.surface] = inner.volume
        }
      }
    }
  }

  shells.sorted_by(shell => {
    (-(held.get(shell.surface) else shell.volume), not held.has(shell.surface), -shell.volume)
  })
}

// Each container has to come before what it holds.
pub fn find_places(
  edit probe: Probe,
  mesh: Mesh,
  surfaces: [Surface],
  shells: [Shell],
) -> List<Place> {
  crowd = Crowd(mesh, surfaces, shells)
  face_both_ways = shells.any(shell => shell.faces_inward != shells[0].faces_inward)
  var places = List<Place>()
  for index, shell in shells {
    var containers = List<Size>(), around = Set<Size>()
    for other in crowd.possible_containers(index).sorted_by(other => -other) {
      if other < index and not around.has(other) and probe.encloses(shells[other], shell) {
        containers.push(other)
        add_with_containers(edit around, other, places)
      }
    }

    touches_another = not containers.is_empty() and crowd.touches_another(edit probe, index, around)
    neighbors = if face_both_ways { crowd.possible_covers(edit probe, index, around) } else { [] }

    // If its neighbors all face the way that it does, the file doesn't say that it's a cavity.
    is_buried = neighbors.any(other => shells[other].faces_inward != shell.faces_inward)
      and burial.is_buried(
        edit probe,
        mesh,
        surfaces[shell.surface],
        neighbors.map(it => shells[it]),
      )
    places.push(Place {
      containers,
      touches_another,
      covers: if is_buried { neighbors } else { [] },
    })
  }

  places
}

fn add_with_containers(edit found: Set<Size>, shell: Size, places: [Place]) {
  var pending: List<Size> = [shell]
  while pending.pop() is some(next) {
    if found.add(next) { pending += places[next].containers }
  }
}

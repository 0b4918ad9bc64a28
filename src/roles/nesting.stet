// Finds which shells lie inside which.
import ../geometry/mesh { Mesh }
import ../geometry/surfaces { Surface }
import ../search/crowds { Crowd }
import ../shells/burial
import ../shells/probe { Probe }
import ../shells/shells { Shell }

// What lies around a surface. The numbers are indexes of other surfaces.
pub data Place {
  // The innermost ones that each enclose it. There are several only if they overlap.
  containers: List<Size> = [],
  // Its other neighbors, if they wholly surround it between them. Otherwise this is empty.
  covers: List<Size> = [],
  has_open_container: Bool = false,
  touches_another: Bool = false,  // only worked out if it has a container
}

pub fn Place.is_enclosed(self) -> Bool { not @containers.is_empty() or not @covers.is_empty() }

// Each shell's place, by the index of its surface.
pub type Places = Map<Size, Place>

pub data Nesting {
  places: Places,
  outside_in: List<Shell>,  // each comes after its containers, and after at least one of its covers
}

pub fn find(mesh: Mesh, surfaces: [Surface], shells: [Shell]) -> Nesting {
  var probe = Probe(mesh, surfaces)
  sorted = containers_first(edit probe, mesh, surfaces, shells)
  places = find_places(edit probe, mesh, surfaces, sorted)
  Nesting { outside_in: from_outside_in(sorted, places), places }
}

// Sorts the shells largest first. But where either has a hole, a shell may measure more than its
// container does, and that one then comes just before it.
fn containers_first(
  edit probe: Probe,
  mesh: Mesh,
  surfaces: [Surface],
  shells: [Shell],
) -> List<Shell> {
  var held = Map<Size, F64>()
  if shells.any(shell => shell.is_open) {
    crowd = Crowd(mesh, surfaces, shells)
    for index, inner in shells {
      for at in crowd.possible_containers(index) {
        outer = shells[at]
        is_larger = inner.volume >= (held.get(outer.surface) else outer.volume)
        if is_larger and (outer.is_open or inner.is_open) and probe.encloses(outer, inner) {
          held[outer.surface] = inner.volume
        }
      }
    }
  }

  shells.sorted_by(shell => {
    (-(held.get(shell.surface) else shell.volume), not held.has(shell.surface), -shell.volume)
  })
}

// Each container has to come before what it holds.
fn find_places(edit probe: Probe, mesh: Mesh, surfaces: [Surface], shells: [Shell]) -> Places {
  crowd = Crowd(mesh, surfaces, shells)
  face_both_ways = shells.any(shell => shell.faces_inward != shells[0].faces_inward)
  var places = Places()
  for index, shell in shells {
    var place = Place {}, around = Set<Size>()
    for at in crowd.possible_containers(index).sorted_by(at => -at) {
      outer = shells[at]
      if at < index and not around.has(outer.surface) and probe.encloses(outer, shell) {
        place.containers.push(outer.surface)
        if outer.is_open { place.has_open_container = true }
        add_with_containers(edit around, outer.surface, places)
      }
    }

    place.touches_another =
      not place.containers.is_empty() and crowd.touches_another(edit probe, index, around)
    neighbors = if face_both_ways { crowd.possible_covers(edit probe, index, around) } else { [] }

    // If its neighbors all face the way that it does, the file doesn't say that it's a cavity.
    if neighbors.any(at => shells[at].faces_inward != shell.faces_inward) {
      covers = neighbors.map(at => shells[at])
      if burial.is_buried(edit probe, mesh, surfaces[shell.surface], covers) {
        place.covers = covers.map(cover => cover.surface)
      }
    }

    places[shell.surface] = place
  }

  places
}

fn add_with_containers(edit found: Set<Size>, surface: Size, places: Places) {
  var pending: List<Size> = [surface]
  while pending.pop() is some(next) {
    if found.add(next) { pending += places[next].containers }
  }
}

// The shells that have nothing around them come first, and then the rest from left to right. Size
// won't do for that, since a shell's covers may all be smaller than it is.
fn from_outside_in(sorted: [Shell], places: Places) -> List<Shell> {
  // What bulges out to the left of its containers doesn't count.
  var lefts = Map<Size, F64>()
  for shell in sorted {
    var left = shell.bounds.low.x
    for container in places[shell.surface].containers { left = max(left, lefts[container]) }
    lefts[shell.surface] = left
  }

  sorted.sorted_by(shell => (places[shell.surface].is_enclosed(), lefts[shell.surface]))
}

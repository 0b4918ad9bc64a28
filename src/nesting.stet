// Finds which shells lie inside which.
import extra/space/bvh
import ./mesh { Mesh }
import ./probe { Probe }
import ./shells { Shell }
import ./surfaces { Surface }

pub data Enclosure {
  container: Size,  // the smallest shell that wholly surrounds this one
  touches_another: Bool,
}

// The shells have to be sorted largest first, so each container comes before what it holds.
pub fn find_enclosures(mesh: Mesh, surfaces: [Surface], shells: [Shell]) -> List<Enclosure?> {
  by_place = bvh.new(shells.map(shell => shell.bounds))
  var probe = Probe(mesh, surfaces)
  var enclosures = List<Enclosure?>(), nearby = List<Int>()
  for index, shell in shells {
    by_place.query_box(shell.bounds, edit nearby)
    smallest_first = nearby.filter(other => other < index).sorted_by(other => -other)
    container = smallest_first.first_where(other => probe.encloses(shells[other], shell))
    enclosures.push(container.map(found => Enclosure {
      container: found,
      touches_another: nearby.any(other => {
        other != index and other != found and probe.touches(shell, shells[other])
      }),
    }))
  }

  enclosures
}

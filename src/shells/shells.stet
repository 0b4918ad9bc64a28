// Measures the space that a surface wraps around. Only a surface that has some has an outside.
import math
import extra/space { Bounds }
import ../geometry/mesh { Mesh, Side }
import ../geometry/surfaces { Surface, sides_by_surface }
import ../geometry/triangles { area_vector, rounding_error }
import ./openings { Lid, Opening, lid, lid_area }
import ./sight

// How much an open surface may lack, as a share of its area, and still show where its inside is. A
// box with no lid lacks 0.2. A half sphere or a tube lacks 0.5 or more, and could as well be a dent
// or a bore that has come loose from its model.
const max_missing_share = 0.4

pub data Shell {
  surface: Size,  // its index among all the surfaces
  bounds: Bounds<F64>,
  volume: F64,
  faces_inward: Bool,
  is_open: Bool,
  may_bulge: Bool,    // through a hole in its container, as only a closed one may
  lids: Frozen<Lid>,  // those of all its openings
}

// Leaves out the surfaces that are too open, or too thin, to have an inside.
pub fn find(mesh: Mesh, surfaces: [Surface]) -> List<Shell> {
  borders = sides_by_surface(mesh, surfaces, face_count => face_count != 2)
  var shells = List<Shell>()
  for index, surface in surfaces {
    if measure(mesh, index, surface, borders[index]) is some(shell) { shells.push(shell) }
  }

  shells
}

fn measure(mesh: Mesh, index: Size, surface: Surface, border: [Side]) -> Shell? {
  bounds = mesh.bounds(surface)
  area = mesh.area(surface)
  found = openings.find(border)
  if missing_area(mesh, found) > max_missing_share * area { return none }

  lids = found.flat_map(opening => lid(mesh, opening))
  apex = bounds.center()
  of_faces = math.sum_of(surface, id => mesh.area_vector(id).dot(mesh.corners(id)[0] - apex))
  of_lids = math.sum_of(lids, ([a, b, c]) => area_vector(a, b, c).dot(a - apex))
  volume = (of_faces + of_lids) / 3.0
  if volume.abs() <= area * rounding_error(bounds) { return none }

  // What's missing may have bulged out from the lids, and held more than a thin wall does.
  lidded_area = math.sum_of(found, opening => lid_area(mesh, opening))
  is_in_doubt = volume.abs() < lidded_area.pow(1.5)
  seen = if is_in_doubt { sight.fronts_less_backs(mesh, surface) } else { 0 }
  Shell {
    surface: index,
    bounds,
    volume: volume.abs(),
    faces_inward: if seen == 0 { volume < 0.0 } else { seen < 0 },
    is_open: not border.is_empty(),
    may_bulge: border.is_empty(),
    lids: Frozen.of(lids),
  }
}

// The two largest openings share a lid, so a tube lacks as much as 0.5 however long it is.
fn missing_area(mesh: Mesh, all: [Opening]) -> F64 {
  if all.is_empty() { return 0.0 }
  largest_first = all.sorted_by(opening => -lid_area(mesh, opening))
  ends = largest_first.first_items(2)
  lid_area(mesh, ends.join([]))
    + math.sum_of(largest_first[ends.size..], opening => lid_area(mesh, opening))
}

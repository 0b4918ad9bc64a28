// Finds the faces of a model's scraps and of its inner walls, whatever their size.
import ../geometry/mesh { FaceId, Mesh }
import ../holes/holes
import ./rooms { Spare }
import ./scraps
import ./spaces
import ./surroundings
import ./survey { Survey }

pub data Sifted {
  loose: List<FaceId>,     // of the scraps that the model can do without
  doubtful: List<FaceId>,  // of the scraps that may be all there is between a solid and the air
  inner_walls: List<FaceId>,
  rest: Survey,  // of the model without the loose ones
}

// One scrap can hide another, so they're set aside until no more turn up.
pub fn sift(mesh: Mesh, hole_limits: holes.Limits) -> Sifted {
  var loose = List<FaceId>()
  loop {
    rest = Survey(mesh, loose, hole_limits)

    // Those with an open edge go first, since an open part has no rooms to tell a film by.
    sheets = scraps.open_sheets(rest)
    if not sheets.loose.is_empty() {
      loose += rest.sources_of(sheets.loose)
      continue
    }

    spare = find_spare(rest)
    films = spare.in_air.filter(surface => not rest.has_inside[surface])
    more = films + spare_if_filled(mesh, loose, rest, sheets.doubtful)
    if more.is_empty() {
      (doubtful, inner_walls) = (rest.sources_of(sheets.doubtful), rest.sources_of(spare.in_solid))
      return Sifted { loose, doubtful, inner_walls, rest }
    }

    loose += rest.sources_of(more)
  }
}

// A doubtful sheet is loose after all, if it would part nothing even with its large holes filled.
// `rest` is the survey without the `loose` faces, and filling more holes keeps its surfaces' order.
fn spare_if_filled(mesh: Mesh, loose: [FaceId], rest: Survey, doubtful: [Size]) -> List<Size> {
  in_doubt = Set.of(doubtful)
  if not rest.holes.any(hole => in_doubt.has(hole.surface)) { return [] }

  any_hole = holes.Limits { max_size: F64.infinity(), max_warp: F64.infinity() }
  spare = find_spare(Survey(mesh, loose, any_hole))
  (spare.in_solid + spare.in_air).filter(surface => in_doubt.has(surface))
}

fn find_spare(survey: Survey) -> Spare {
  layouts = spaces.find(survey)
  rooms.find_spare(layouts, surroundings.find(survey, layouts))
}

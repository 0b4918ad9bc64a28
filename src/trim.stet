// Takes the scraps and the inner walls out of a model.
import ./holes
import ./mesh { Face, FaceId, Mesh }
import ./rooms { Spare }
import ./scraps { Scrap }
import ./spaces
import ./surroundings
import ./survey { Survey }

// The faces are numbered as they were before any was taken out.
pub data Trimmed { inner_walls: List<FaceId> = [], scraps: List<Scrap> = [] }

pub fn trim(edit mesh: Mesh, hole_limits: holes.Limits, max_size: F64) -> Trimmed {
  trimmed = plan(mesh, hole_limits, max_size)
  remove(edit mesh.faces, trimmed.inner_walls + dropped_faces(trimmed.scraps))
  trimmed
}

fn plan(mesh: Mesh, hole_limits: holes.Limits, max_size: F64) -> Trimmed {
  // One scrap can hide another, so they're set aside until no more turn up.
  var aside = List<FaceId>()
  loop {
    is_aside = marks(mesh.faces.size, aside)
    survey = Survey(mesh, is_aside, hole_limits)
    sheets = scraps.open_sheets(survey)
    if not sheets.loose.is_empty() {
      aside += survey.sources_of(sheets.loose)
      continue
    }

    spare = find_spare(survey)
    var more = spare.in_air.filter(surface => not survey.has_inside[surface])

    // A wall with a large hole is a scrap like any other, if it would part nothing without the
    // hole.
    walls = Set.of(sheets.walls)
    if survey.holes.any(hole => walls.has(hole.surface)) {
      generous = holes.Limits { max_size: F64.infinity(), max_warp: F64.infinity() }
      if_filled = find_spare(Survey(mesh, is_aside, generous))
      more += (if_filled.in_solid + if_filled.in_air).filter(surface => walls.has(surface))
    }

    if not more.is_empty() {
      aside += survey.sources_of(more)
      continue
    }

    found = scraps.gather(mesh, aside, survey.sources_of(sheets.walls), max_size)

    // A scrap that's kept has to be put back, since it leaves its group open, or a hole in it.
    dropped = dropped_faces(found)
    in_open_groups = if spare.in_solid.is_empty() or dropped.size == aside.size {
      survey.sources_in_open_groups()
    } else {
      Survey(mesh, marks(mesh.faces.size, dropped), hole_limits).sources_in_open_groups()
    }

    is_open = marks(mesh.faces.size, in_open_groups)
    inner_walls = survey.sources_of(spare.in_solid).filter(id => not is_open[id])
    return Trimmed { inner_walls, scraps: found }
  }
}

fn find_spare(survey: Survey) -> Spare {
  layouts = spaces.find(survey)
  rooms.find_spare(layouts, surroundings.find(survey, layouts))
}

fn dropped_faces(all: [Scrap]) -> List<FaceId> {
  all.flat_map(scrap => if scrap.outcome is :dropped { scrap.faces } else { [] })
}

fn marks(count: Size, ids: [FaceId]) -> List<Bool> {
  var is_marked = List.filled(count, false)
  for id in ids {
    if is_marked[id] { panic("no face is listed twice") }
    is_marked[id] = true
  }

  is_marked
}

fn remove(edit faces: List<Face>, ids: [FaceId]) {
  is_dropped = marks(faces.size, ids)
  var kept = List<Face>()
  for id, face in faces {
    if not is_dropped[id] { kept.push(face) }
  }

  faces = kept
}

// Takes the scraps and the inner walls out of a model.
import ./holes
import ./mesh { Face, FaceId, Mesh }
import ./rooms
import ./scraps { Scrap }
import ./spaces
import ./surroundings
import ./survey { Survey }

// The faces are numbered as they were before any was taken out.
pub data Trimmed { inner_walls: List<FaceId> = [], scraps: List<Scrap> = [] }

pub fn trim(edit mesh: Mesh, hole_limits: holes.Limits, max_size: F64) -> Trimmed {
  trimmed = plan(mesh, hole_limits, max_size)
  remove(edit mesh.faces, trimmed.inner_walls + dropped_faces(trimmed.scraps))
  trimmed
}

fn plan(mesh: Mesh, hole_limits: holes.Limits, max_size: F64) -> Trimmed {
  // One scrap can hide another, so they're set aside until no more turn up.
  var aside = List<FaceId>()
  loop {
    survey = Survey(mesh, marks(mesh.faces.size, aside), hole_limits)
    sheets = scraps.open_sheets(survey)
    if not sheets.loose.is_empty() {
      aside += survey.sources_of(sheets.loose)
      continue
    }

    layouts = spaces.find(survey)
    spare = rooms.find_spare(layouts, surroundings.find(survey, layouts))
    films = spare.in_air.filter(surface => not survey.has_inside[surface])
    if not films.is_empty() {
      aside += survey.sources_of(films)
      continue
    }

    walls = survey.sources_of(spare.in_solid)
    found = scraps.gather(mesh, aside, survey.sources_of(sheets.walls), max_size)

    // A scrap that's kept has to be put back, since it leaves its group open, or a hole in it.
    dropped = dropped_faces(found)
    in_open_groups = if walls.is_empty() or dropped.size == aside.size {
      survey.sources_in_open_groups()
    } else {
      Survey(mesh, marks(mesh.faces.size, dropped), hole_limits).sources_in_open_groups()
    }

    is_open = marks(mesh.faces.size, in_open_groups)
    return Trimmed { inner_walls: walls.filter(id => not is_open[id]), scraps: found }
  }
}

fn dropped_faces(all: [Scrap]) -> List<FaceId> {
  all.flat_map(scrap => if scrap.outcome is :dropped { scrap.faces } else { [] })
}

fn marks(count: Size, ids: [FaceId]) -> List<Bool> {
  var is_marked = List.filled(count, false)
  for id in ids {
    if is_marked[id] { panic("no face is listed twice") }
    is_marked[id] = true
  }

  is_marked
}

fn remove(edit faces: List<Face>, ids: [FaceId]) {
  is_dropped = marks(faces.size, ids)
  var kept = List<Face>()
  for id, face in faces {
    if not is_dropped[id] { kept.push(face) }
  }

  faces = kept
}

// Takes the scraps and the inner walls out of a model.
import ../geometry/mesh { Face, FaceId, Mesh, triangle_of }
import ../geometry/triangles { Triangle }
import ../holes/holes
import ./rooms { Spare }
import ./scraps { Scrap }
import ./spaces
import ./surroundings
import ./survey { Survey }

// The faces are numbered as they were before any was taken out.
pub data Trimmed {
  inner_walls: List<FaceId> = [],
  scraps: List<Scrap> = [],
  removed: ProofOnly<List<Triangle>> = proof_only([]),
}

// The triangles that the report says were trimmed.
pub spec fn Trimmed.count(self) -> Int {
  @inner_walls.size
    + @scraps.sum(scrap => if scrap.outcome is :dropped { scrap.faces.size } else { 0 })
}

pub fn trim(edit mesh: Mesh, hole_limits: holes.Limits, max_size: F64) -> Trimmed {
  claim mesh.points == old mesh.points and every face in mesh.faces { (old mesh).faces.has(face) }
  claim every face in old mesh.faces {
    mesh.faces.has(face) or result.removed.has(triangle_of(mesh.points, face))
  }

  claim result.removed.size == result.count()
  claim mesh.faces.size + result.count() == old mesh.faces.size
  claim every scrap in result.scraps { scrap.is_judged_by(max_size) }

  (inner_walls, found) = plan(mesh, hole_limits, max_size)
  ids = inner_walls + dropped_faces(found)
  spec removed =
    ids.map(id => triangle_of(mesh.points, mesh.faces.get(id) else Face { a: 0, b: 0, c: 0 }))
  remove(edit mesh.faces, ids)
  Trimmed { inner_walls, scraps: found, removed: proof_only(removed) }
}

// Returns the faces of the inner walls, and the scraps.
fn plan(mesh: Mesh, hole_limits: holes.Limits, max_size: F64) -> (List<FaceId>, List<Scrap>) {
  claim every scrap in result.1 { scrap.is_judged_by(max_size) }

  // One scrap can hide another, so they're set aside until no more turn up.
  var aside = List<FaceId>()
  loop {
    is_aside = marks(mesh.faces.size, aside)
    survey = Survey(mesh, is_aside, hole_limits)
    sheets = scraps.open_sheets(survey)
    if not sheets.loose.is_empty() {
      aside += survey.sources_of(sheets.loose)
      continue
    }

    spare = find_spare(survey)
    var more = spare.in_air.filter(surface => not survey.has_inside[surface])

    // A wall with a large hole is a scrap like any other, if it would part nothing without the
    // hole.
    walls = Set.of(sheets.walls)
    if survey.holes.any(hole => walls.has(hole.surface)) {
      generous = holes.Limits { max_size: F64.infinity(), max_warp: F64.infinity() }
      if_filled = find_spare(Survey(mesh, is_aside, generous))
      more += (if_filled.in_solid + if_filled.in_air).filter(surface => walls.has(surface))
    }

    if not more.is_empty() {
      aside += survey.sources_of(more)
      continue
    }

    found = scraps.gather(mesh, aside, survey.sources_of(sheets.walls), max_size)

    // A scrap that's kept has to be put back, since it leaves its group open, or a hole in it.
    dropped = dropped_faces(found)
    in_open_groups = if spare.in_solid.is_empty() or dropped.size == aside.size {
      survey.sources_in_open_groups()
    } else {
      Survey(mesh, marks(mesh.faces.size, dropped), hole_limits).sources_in_open_groups()
    }

    is_open = marks(mesh.faces.size, in_open_groups)
    inner_walls = survey.sources_of(spare.in_solid).filter(id => not is_open[id])
    return (inner_walls, found)
  }
}

fn find_spare(survey: Survey) -> Spare {
  layouts = spaces.find(survey)
  rooms.find_spare(layouts, surroundings.find(survey, layouts))
}

fn dropped_faces(all: [Scrap]) -> List<FaceId> {
  claim result.size
    == all.sum(scrap => if scrap.outcome is :dropped { scrap.faces.size } else { 0 })

  all.flat_map(scrap => if scrap.outcome is :dropped { scrap.faces } else { [] })
}

fn marks(count: Size, ids: [FaceId]) -> List<Bool> {
  claim result.size == count and result.count(is_marked => is_marked) == ids.size
  claim every id, is_marked in result { is_marked == ids.has(id) }

  var is_marked = List.filled(count, false)
  for id in ids {
    if is_marked[id] { panic("no face is listed twice") }
    is_marked[id] = true
  }

  is_marked
}

fn remove(edit faces: List<Face>, ids: [FaceId]) {
  claim faces.size + ids.size == old faces.size
  claim every face in faces { (old faces).has(face) }
  claim every id, face in old faces { faces.has(face) or ids.has(id) }

  is_dropped = marks(faces.size, ids)
  var kept = List<Face>()
  for id, face in faces {
    invariant kept.size + is_dropped[..id].count(is_marked => is_marked) == id

    if not is_dropped[id] { kept.push(face) }
  }

  faces = kept
}

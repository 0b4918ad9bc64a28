// Takes the scraps and the inner walls out of a model.
import ../geometry/mesh { Face, FaceId, Mesh, marks, triangle_of }
import ../geometry/triangles { Triangle }
import ../holes/holes
import ./scraps { Scrap }
import ./sifting { Sifted }
import ./survey { Survey }

// The faces are numbered as they were before any was taken out.
pub data Trimmed {
  inner_walls: List<FaceId> = [],
  scraps: List<Scrap> = [],
  removed: ProofOnly<List<Triangle>> = proof_only([]),
}

// The triangles that the report says were trimmed.
pub spec fn Trimmed.count(self) -> Int {
  @inner_walls.size
    + @scraps.sum(scrap => if scrap.outcome is :dropped { scrap.faces.size } else { 0 })
}

pub fn trim(edit mesh: Mesh, hole_limits: holes.Limits, max_size: F64) -> Trimmed {
  claim mesh.points == old mesh.points and every face in mesh.faces { (old mesh).faces.has(face) }
  claim every face in old mesh.faces {
    mesh.faces.has(face) or result.removed.has(triangle_of(mesh.points, face))
  }

  claim result.removed.size == result.count()
  claim mesh.faces.size + result.count() == old mesh.faces.size
  claim every scrap in result.scraps { scrap.is_judged_by(max_size) }

  (inner_walls, found) = plan(mesh, hole_limits, max_size)
  ids = inner_walls + dropped_faces(found)
  spec removed =
    ids.map(id => triangle_of(mesh.points, mesh.faces.get(id) else Face { a: 0, b: 0, c: 0 }))
  remove(edit mesh.faces, ids)
  Trimmed { inner_walls, scraps: found, removed: proof_only(removed) }
}

// Returns the faces of the inner walls, and the scraps.
fn plan(mesh: Mesh, hole_limits: holes.Limits, max_size: F64) -> (List<FaceId>, List<Scrap>) {
  claim every scrap in result.1 { scrap.is_judged_by(max_size) }

  sifted = sifting.sift(mesh, hole_limits)
  found = scraps.gather(mesh, sifted.loose, sifted.doubtful, max_size)
  (droppable_walls(mesh, hole_limits, sifted, dropped_faces(found)), found)
}

// Inner walls stay in a group that still has an open edge once the scraps' faces are `dropped`.
fn droppable_walls(
  mesh: Mesh,
  hole_limits: holes.Limits,
  sifted: Sifted,
  dropped: [FaceId],
) -> List<FaceId> {
  if sifted.inner_walls.is_empty() { return [] }

  // A scrap that's kept has to be put back, since it leaves its group open, or a hole in it.
  in_open_groups = if dropped.size == sifted.loose.size {
    sifted.rest.sources_in_open_groups()
  } else {
    Survey(mesh, dropped, hole_limits).sources_in_open_groups()
  }

  is_open = marks(mesh.faces.size, in_open_groups)
  sifted.inner_walls.filter(id => not is_open[id])
}

fn dropped_faces(all: [Scrap]) -> List<FaceId> {
  claim result.size
    == all.sum(scrap => if scrap.outcome is :dropped { scrap.faces.size } else { 0 })

  all.flat_map(scrap => if scrap.outcome is :dropped { scrap.faces } else { [] })
}

fn remove(edit faces: List<Face>, ids: [FaceId]) {
  claim faces.size + ids.size == old faces.size
  claim every face in faces { (old faces).has(face) }
  claim every id, face in old faces { faces.has(face) or ids.has(id) }

  is_dropped = marks(faces.size, ids)
  var kept = List<Face>()
  for id, face in faces {
    invariant kept.size + is_dropped[..id].count(is_marked => is_marked) == id

    if not is_dropped[id] { kept.push(face) }
  }

  faces = kept
}

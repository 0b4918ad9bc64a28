// Drops the faces that add nothing to a model but bad edges.
import ./mesh { Face, Mesh, VertexId }

pub data Dropped { not_finite: Int = 0, collapsed: Int = 0, repeated: Int = 0 }

pub fn drop_useless_faces(edit mesh: Mesh, edit dropped: Dropped) {
  claim mesh.points == old mesh.points
  claim every face in mesh.faces { (old mesh).faces.has(face) }

  is_finite = mesh.points.map(point => point.is_finite())
  dropped.not_finite += drop_where(edit mesh.faces, face => {
    not (is_finite[face.a] and is_finite[face.b] and is_finite[face.c])
  })

  // A face with three different corners in a line stays, since it holds its neighbors together.
  dropped.collapsed += drop_where(edit mesh.faces, face => {
    face.a == face.b or face.b == face.c or face.c == face.a
  })

  dropped.repeated += drop_repeats(edit mesh)
}

fn drop_where(edit faces: List<Face>, should_drop: fn(Face) -> Bool) -> Int {
  before = faces.size
  faces.retain(face => not should_drop(face))
  before - faces.size
}

// Two faces that lie back to back may be one face that was exported with both of its sides. Or they
// may be the walls of two parts that touch, and each part needs its own. If keeping just one would
// leave a crowded edge, that's the likelier case, so both stay.
fn drop_repeats(edit mesh: Mesh) -> Int {
  claim mesh.points == old mesh.points
  claim every face in mesh.faces { (old mesh).faces.has(face) }

  var seen = Set<Corners>()
  exact_repeats = drop_where(edit mesh.faces, face => not seen.add(corners_in_order(face)))
  has_back_to_back = mesh.faces.any(face => seen.has(corners_in_order(face.turned())))
  if not has_back_to_back { return exact_repeats }

  var one_sided = copy mesh
  seen.clear()
  backs = drop_where(edit one_sided.faces, face => {
    _ = seen.add(corners_in_order(face))
    seen.has(corners_in_order(face.turned()))
  })

  if has_crowded_edge(one_sided) { return exact_repeats }
  mesh = one_sided
  exact_repeats + backs
}

type Corners = (VertexId, VertexId, VertexId)

// This is the same whichever corner a face starts at.
fn corners_in_order(face: Face) -> Corners {
  (a, b, c) = (face.a, face.b, face.c)
  if a < b and a < c { (a, b, c) } else if b < c { (b, c, a) } else { (c, a, b) }
}

fn has_crowded_edge(mesh: Mesh) -> Bool {
  var found = false
  mesh.each_edge(sides => if sides.size > 2 { found = true })
  found
}

// Drops the faces that add nothing to a model but bad edges.
import ./likeness { is_finite }
import ./mesh { Face, Mesh, VertexId, triangle_of }

pub data Dropped { not_finite: Int = 0, collapsed: Int = 0, repeated: Int = 0 }

pub fn drop_not_finite(edit mesh: Mesh, edit dropped: Dropped) {
  claim mesh.points == old mesh.points
  claim every face in mesh.faces { (old mesh).faces.has(face) }
  claim every face in old mesh.faces {
    mesh.faces.has(face) or not is_finite(triangle_of(mesh.points, face))
  }

  is_sound = mesh.points.map(point => point.is_finite())
  dropped.not_finite += drop_where(edit mesh.faces, face => {
    not (is_sound[face.a] and is_sound[face.b] and is_sound[face.c])
  })
}

pub fn drop_useless_faces(edit mesh: Mesh, edit dropped: Dropped) {
  claim mesh.points == old mesh.points
  claim every face in mesh.faces { (old mesh).faces.has(face) }
  claim every face in old mesh.faces { is_needless_or_kept(face, mesh.faces) }

  // A face with three different corners in a line stays, since it holds its neighbors together.
  dropped.collapsed += drop_where(edit mesh.faces, face => {
    face.a == face.b or face.b == face.c or face.c == face.a
  })

  with_repeats = mesh.faces.size
  drop_repeats(edit mesh)
  dropped.repeated += with_repeats - mesh.faces.size
}

pub spec fn is_needless_or_kept(face: Face, kept: [Face]) -> Bool {
  face.a == face.b or face.b == face.c or face.c == face.a or has_twin(kept, face)
}

// One of the faces has the same corners, in any order.
spec fn has_twin(faces: [Face], face: Face) -> Bool {
  any other in faces { is_twin(other, face) }
}

pub spec fn is_twin(one: Face, other: Face) -> Bool {
  has_corner(one, other.a)
    and has_corner(one, other.b)
    and has_corner(one, other.c)
    and has_corner(other, one.a)
    and has_corner(other, one.b)
    and has_corner(other, one.c)
}

spec fn has_corner(face: Face, vertex: VertexId) -> Bool {
  face.a == vertex or face.b == vertex or face.c == vertex
}

fn drop_where(edit faces: List<Face>, should_drop: fn(Face) -> Bool) -> Int {
  before = faces.size
  faces.retain(face => not should_drop(face))
  before - faces.size
}

// Two faces that lie back to back may be one face that was exported with both of its sides. Or they
// may be the walls of two parts that touch, and each part needs its own. If keeping just one would
// leave a crowded edge, that's the likelier case, so both stay.
fn drop_repeats(edit mesh: Mesh) {
  claim mesh.points == old mesh.points
  claim every face in mesh.faces { (old mesh).faces.has(face) }
  claim every face in old mesh.faces { has_twin(mesh.faces, face) }

  var seen = Set<Corners>()
  distinct = first_of_each(mesh.faces, edit seen, drops_backs: false)
  if distinct.any(face => seen.has(corners_in_order(face.turned()))) {
    one_sided = first_of_each(mesh.faces, edit seen, drops_backs: true)
    if not has_crowded_edge(Mesh { points: mesh.points, faces: one_sided }) {
      mesh.faces = one_sided
      return
    }
  }

  mesh.faces = distinct
}

// Leaves out each face that repeats an earlier one. `seen` ends up with the corners of the rest.
fn first_of_each(faces: [Face], edit seen: Set<Corners>, drops_backs: Bool) -> List<Face> {
  claim every face in result { faces.has(face) }
  claim every face in faces { has_twin(result, face) }

  seen.clear()
  var kept = List<Face>()
  for face in faces {
    invariant every corners in seen {
      any other in kept { corners_in_order(other) == corners }
    }

    if drops_backs and seen.has(corners_in_order(face.turned())) { continue }
    if seen.add(corners_in_order(face)) { kept.push(face) }
  }

  kept
}

type Corners = (VertexId, VertexId, VertexId)

// This is the same whichever corner a face starts at.
fn corners_in_order(face: Face) -> Corners {
  (a, b, c) = (face.a, face.b, face.c)
  if a < b and a < c { (a, b, c) } else if b < c { (b, c, a) } else { (c, a, b) }
}

fn has_crowded_edge(mesh: Mesh) -> Bool {
  var found = false
  mesh.each_edge(sides => if sides.size > 2 { found = true })
  found
}

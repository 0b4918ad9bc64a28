// Drops the faces that add nothing to a model but bad edges.
import graph { UnionFind }
import ../geometry/mesh { Face, FaceId, Mesh, VertexId, triangle_of }
import ../likeness { is_finite }

pub data Dropped { not_finite: Int = 0, collapsed: Int = 0, repeated: Int = 0 }

pub spec fn Dropped.total(self) -> Int { @not_finite + @collapsed + @repeated }

pub fn drop_not_finite(edit mesh: Mesh, edit dropped: Dropped) {
  claim mesh.faces.size + dropped.total() == old mesh.faces.size + (old dropped).total()
  claim mesh.points == old mesh.points
  claim every face in mesh.faces { (old mesh).faces.has(face) }
  claim every face in old mesh.faces {
    mesh.faces.has(face) or not is_finite(triangle_of(mesh.points, face))
  }

  is_sound = mesh.points.map(point => point.is_finite())
  dropped.not_finite += drop_where(edit mesh.faces, face => {
    not (is_sound[face.a] and is_sound[face.b] and is_sound[face.c])
  })
}

// A face with three different corners in a line stays, since it holds its neighbors together.
pub fn drop_collapsed(edit mesh: Mesh, edit dropped: Dropped) {
  claim mesh.faces.size + dropped.total() == old mesh.faces.size + (old dropped).total()
  claim mesh.points == old mesh.points
  claim every face in mesh.faces { (old mesh).faces.has(face) }
  claim every face in old mesh.faces { is_needless_or_kept(face, mesh.faces) }

  dropped.collapsed += drop_where(edit mesh.faces, face => {
    face.a == face.b or face.b == face.c or face.c == face.a
  })
}

pub spec fn is_needless_or_kept(face: Face, kept: [Face]) -> Bool {
  face.a == face.b or face.b == face.c or face.c == face.a or has_twin(kept, face)
}

// One of the faces has the same corners, in any order.
spec fn has_twin(faces: [Face], face: Face) -> Bool {
  any other in faces { is_twin(other, face) }
}

pub spec fn is_twin(one: Face, other: Face) -> Bool {
  has_corner(one, other.a)
    and has_corner(one, other.b)
    and has_corner(one, other.c)
    and has_corner(other, one.a)
    and has_corner(other, one.b)
    and has_corner(other, one.c)
}

spec fn has_corner(face: Face, vertex: VertexId) -> Bool {
  face.a == vertex or face.b == vertex or face.c == vertex
}

fn drop_where(edit faces: List<Face>, should_drop: fn(Face) -> Bool) -> Int {
  before = faces.size
  faces.retain(face => not should_drop(face))
  before - faces.size
}

// Two faces that lie back to back may be one face that was exported with both of its sides. Or they
// may be the walls of two parts that touch, and each part needs its own. This says which groups
// keep both.
pub type KeepBacks = if_crowded | if_crowded_and_not_two_sided

// A group is all the faces that are linked by shared edges, crowded ones included.
data Group {
  is_crowded: Bool = false,  // it would have a crowded edge even without its backs
  fronts_without_backs: Int = 0,
}

fn Group.keeps_backs(self, rule: KeepBacks) -> Bool {
  match rule {
    :if_crowded => @is_crowded
    :if_crowded_and_not_two_sided => @is_crowded and @fronts_without_backs != 0
  }
}

pub fn drop_repeats(edit mesh: Mesh, edit dropped: Dropped, rule: KeepBacks) {
  claim mesh.faces.size + dropped.total() == old mesh.faces.size + (old dropped).total()
  claim mesh.points == old mesh.points
  claim every face in mesh.faces { (old mesh).faces.has(face) }
  claim every face in old mesh.faces { has_twin(mesh.faces, face) }

  with_repeats = mesh.faces.size
  distinct = first_of_each(mesh.faces)
  mesh.faces = distinct.map(it => it.face)
  if distinct.any(it => it.is_back) {
    (labels, groups) = groups_of(mesh, distinct)
    mesh.faces.clear()
    for id, it in distinct {
      invariant every done in distinct[..id] { done.is_back or mesh.faces.has(done.face) }

      if not it.is_back or groups[labels[id]].keeps_backs(rule) { mesh.faces.push(it.face) }
    }
  }

  dropped.repeated += with_repeats - mesh.faces.size
}

// Of two faces that lie back to back, the later is the back.
data Distinct { face: Face, is_back: Bool }

// Leaves out each face that repeats an earlier one.
fn first_of_each(faces: [Face]) -> List<Distinct> {
  claim every it in result { faces.has(it.face) }
  claim every face in faces { has_front(result, face) }

  var seen = Set<VertexTriple>(), kept = List<Distinct>()
  for face in faces {
    invariant every (a, b, c) in seen { has_front(kept, Face { a, b, c }) }

    is_back = seen.has(corners_in_order(face.turned()))
    if seen.add(corners_in_order(face)) { kept.push(Distinct { face, is_back }) }
  }

  kept
}

spec fn has_front(distinct: [Distinct], face: Face) -> Bool {
  any it in distinct { not it.is_back and is_twin(it.face, face) }
}

type VertexTriple = (VertexId, VertexId, VertexId)

// This is the same whichever corner a face starts at.
fn corners_in_order(face: Face) -> VertexTriple {
  (a, b, c) = (face.a, face.b, face.c)
  if a < b and a < c { (a, b, c) } else if b < c { (b, c, a) } else { (c, a, b) }
}

// Returns the number of each face's group, and the groups by their numbers.
fn groups_of(mesh: Mesh, distinct: [Distinct]) -> (List<Size>, List<Group>) {
  var linked = UnionFind.new(), crowded = List<FaceId>()
  mesh.each_edge(sides => {
    for side in sides[1..] { _ = linked.union(sides[0].face, side.face) }
    if sides.count(side => not distinct[side.face].is_back) > 2 { crowded.push(sides[0].face) }
  })

  labels = linked.labels(mesh.faces.size)
  var groups = List.filled(mesh.faces.size, Group {})
  for id in crowded { groups[labels[id]].is_crowded = true }
  for id, it in distinct {
    groups[labels[id]].fronts_without_backs += if it.is_back { -1 } else { 1 }
  }

  (labels, groups)
}

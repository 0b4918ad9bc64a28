// Shows what some of a model's faces would come to, once joined into surfaces and patched.
import graph { UnionFind }
import ../geometry/mesh { FaceId, Mesh, Side, marks }
import ../geometry/surfaces { Surface }
import ../holes/holes { Hole }
import ../holes/patching { Patched }
import ../shells/shells { Shell }

// The sides along an edge that doesn't just have two faces that agree, in order of their surfaces.
pub type Junction = List<Side>

pub data Survey {
  mesh: Mesh,
  sources: List<FaceId>,  // each face's index in the whole model. The patches have none.
  surfaces: List<Surface>,
  owners: List<Size>,  // each face's surface
  holes: List<Hole>,
  shells: List<Shell>,
  has_inside: List<Bool>,  // for each surface
  junctions: List<Junction>,
}

pub fn Survey.new(whole: Mesh, left_out: [FaceId], limits: holes.Limits) -> Survey {
  is_left_out = marks(whole.faces.size, left_out)
  sources = List.filled_by(whole.faces.size, id => FaceId(id)).filter(id => not is_left_out[id])
  var mesh = Mesh { points: whole.points, faces: sources.map(id => whole.faces[id]) }
  Patched { surfaces: found, holes: found_holes, .. } =
    take patching.align_and_fill(edit mesh, limits)

  found_shells = shells.find(mesh, found)
  var has_inside = List.filled(found.size, false)
  for shell in found_shells { has_inside[shell.surface] = true }

  owners = surfaces.owners_of(mesh, found)
  var junctions = List<Junction>()
  mesh.each_edge(sides => if not (sides is [one, other] and one.from == other.to) {
    junctions.push(sides.sorted_by(side => owners[side.face]))
  })

  Survey {
    mesh,
    sources,
    surfaces: found,
    owners,
    holes: found_holes,
    shells: found_shells,
    has_inside,
    junctions,
  }
}

// The faces of the whole model that these surfaces are made of.
pub fn Survey.sources_of(self, indexes: [Size]) -> List<FaceId> {
  indexes.flat_map(index => @surfaces[index].filter_map(id => @sources.get(id)))
}

// The surfaces that end at a junction. Any other there passes through, and needs nothing to join.
pub fn Survey.loose_ends(self, junction: Junction) -> List<Size> {
  junction.chunks_by(side => @owners[side.face]).filter_map(sides => {
    if sides.size % 2 == 1 { @owners[sides[0].face] } else { none }
  })
}

// The faces of the whole model that are linked to an open edge by shared edges, even crowded ones.
pub fn Survey.sources_in_open_groups(self) -> List<FaceId> {
  var linked = UnionFind.new(), open = List<Size>()
  for junction in @junctions {
    first = @owners[junction[0].face]
    if junction.size == 1 { open.push(first) }
    for side in junction { _ = linked.union(first, @owners[side.face]) }
  }

  groups = linked.labels(@surfaces.size)
  open_groups = Set.of(open.map(surface => groups[surface]))
  @sources_of(List.filled_by(groups.size, at => Size(at)).filter(at => open_groups.has(groups[at])))
}

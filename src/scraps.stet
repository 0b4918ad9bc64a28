// Finds the fins and stray pieces of a model, and decides which of them are dropped.
import graph { UnionFind }
import extra/space { Bounds }
import ./mesh { FaceId, Mesh }
import ./survey { Survey }
import ./triangles { Vector }
import ./width

pub table Outcome | label: Str {
  dropped         | "dropped"
  too_large       | "kept, too large"
}

pub data Scrap { faces: List<FaceId>, center: Vector, size: F64, outcome: Outcome }

// The surfaces that have an open edge and no inside.
pub fn open_sheets(survey: Survey) -> List<Size> {
  var found = Set<Size>()
  for junction in survey.junctions {
    if junction is [side] { _ = found.add(survey.owners[side.face]) }
  }

  found.keys().filter(surface => not survey.has_inside[surface])
}

// Makes one scrap of those faces that share edges. They come in the order of their first faces.
pub fn gather(mesh: Mesh, ids: [FaceId], max_size: F64) -> List<Scrap> {
  in_order = ids.sorted()
  var linked = UnionFind.new()
  Mesh { points: mesh.points, faces: in_order.map(id => mesh.faces[id]) }.each_edge(sides => {
    for side in sides[1..] { _ = linked.union(sides[0].face, side.face) }
  })

  var groups = Map<Size, List<FaceId>>()
  for at, label in linked.labels(ids.size) { groups.get_or_insert(label, []).push(in_order[at]) }
  groups.values().map(faces => measure(mesh, faces, max_size))
}

fn measure(mesh: Mesh, faces: [FaceId], max_size: F64) -> Scrap {
  vertices = Set.of(faces.flat_map(id => mesh.sides(id).map(side => side.from)))
  corners = vertices.map(vertex => mesh.position(vertex))
  size = width.of(corners)
  Scrap {
    faces,
    center: Bounds.from_points(corners).center(),
    size,
    outcome: if size <= max_size { :dropped } else { :too_large },
  }
}

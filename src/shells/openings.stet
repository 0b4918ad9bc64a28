// Closes each opening of a surface with a rough lid, so that it can be measured as a solid.
import graph { UnionFind }
import math
import ../geometry/facets { Facet }
import ../geometry/mesh { Mesh, Side, VertexId }
import ../geometry/triangles { area_vector }

// Edges of a surface's border that are connected. Each runs as the surface's face does.
pub type Opening = List<(VertexId, VertexId)>

// Triangles that face the same way as the surface. They're never written.
pub type Lid = List<Facet>

pub fn find(border: [Side]) -> List<Opening> {
  // A surface that runs both ways along a crowded edge has no opening there.
  var edges = Set<(VertexId, VertexId)>()
  for side in border {
    if not edges.swap_remove((side.to, side.from)) { _ = edges.add((side.from, side.to)) }
  }

  var numbers = Map<VertexId, Size>(), joined = UnionFind.new()
  for (from, to) in edges {
    for vertex in [from, to] { _ = numbers.get_or_insert(vertex, numbers.size) }
    _ = joined.union(numbers[from], numbers[to])
  }

  labels = joined.labels(numbers.size)
  edges.keys().group_by(((from, _)) => labels[numbers[from]]).values()
}

// A fan that joins the edges to their center.
pub fn lid(mesh: Mesh, opening: Opening) -> Lid {
  center = mesh.center(opening.map(((from, _)) => from))
  opening.map(((from, to)) => [center, mesh.position(to), mesh.position(from)])
}

pub fn lid_area(mesh: Mesh, opening: Opening) -> F64 {
  math.sum_of(lid(mesh, opening), ([a, b, c]) => area_vector(a, b, c).length())
}

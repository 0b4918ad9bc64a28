// Finds the faces that hang together by edges that match, or nearly do.
import graph { UnionFind }
import ../geometry/mesh { Mesh, Side }
import ../geometry/triangles { Vector }
import ../search/spans { Span, Tree }

// Returns a number for each face, which is the same for those that are linked by such edges.
pub fn label_faces(mesh: Mesh) -> List<Size> {
  var linked = UnionFind.new(), edges = List<Side>()
  mesh.each_edge(sides => {
    edges.push(sides[0])
    for side in sides[1..] { _ = linked.union(sides[0].face, side.face) }
  })

  // An edge leaves the tree once it's found, so a sheaf of slivers isn't compared pair by pair.
  var unfound =
    Tree(edges.map(edge => Span.between(mesh.position(edge.from), mesh.position(edge.to))))
  var is_done = List.filled(edges.size, false)
  for first, edge in edges {
    var pending: List<Size> = [first]
    while pending.pop() is some(at) {
      if replace(edit is_done[at], true) { continue }
      _ = linked.union(edge.face, edges[at].face)
      (a, b) = ends_of(mesh, edges[at])
      for (from, to) in [(a, b), (b, a)] {
        unfound.take_where(
          span => may_match(from, to, span),
          other => nearly_match((from, to), ends_of(mesh, edges[other])),
          edit pending,
        )
      }
    }
  }

  linked.labels(mesh.faces.size)
}

fn ends_of(mesh: Mesh, side: Side) -> (Vector, Vector) {
  (mesh.position(side.from), mesh.position(side.to))
}

fn nearly_match(one: (Vector, Vector), other: (Vector, Vector)) -> Bool {
  shorter = min((one.0 - one.1).length_squared(), (other.0 - other.1).length_squared())
  is_near(one.0, other.0, shorter) and is_near(one.1, other.1, shorter)
}

fn may_match(from: Vector, to: Vector, span: Span) -> Bool {
  length_squared = (from - to).length_squared()
  is_near(from, span.start.closest_point(from), length_squared)
    and is_near(to, span.end.closest_point(to), length_squared)
}

// Whether two corners are no further apart than a tenth of an edge's length.
fn is_near(one: Vector, other: Vector, length_squared: F64) -> Bool {
  100.0 * (one - other).length_squared() <= length_squared
}

// Where holes touch at a corner, the faces around it fall into fans, with a hole between each two.
import graph { UnionFind }
import ../geometry/mesh { Face, Mesh, Side, VertexId }
import ../geometry/surfaces { Surface }

// An edge, from such a corner, its hub, to a neighbor.
type HubEdge = (VertexId, VertexId)

pub type Fans { edges: Map<HubEdge, Size>, labels: List<Size> }

pub fn Fans.new(mesh: Mesh, surface: Surface, open_sides: [Side]) -> Fans {
  var on_rims = Set<VertexId>(), hubs = Set<VertexId>()
  for side in open_sides {
    if not on_rims.add(side.to) { _ = hubs.add(side.to) }
  }

  var edges = Map<HubEdge, Size>(), joined = UnionFind.new()
  if not hubs.is_empty() {
    for id in surface {
      Face { a, b, c, .. } = mesh.faces[id]
      for (hub, one, other) in [(a, b, c), (b, c, a), (c, a, b)] {
        if not hubs.has(hub) { continue }
        _ = joined.union(number(edit edges, (hub, one)), number(edit edges, (hub, other)))
      }
    }
  }

  Fans { labels: joined.labels(edges.size), edges }
}

fn number(edit edges: Map<HubEdge, Size>, edge: HubEdge) -> Size {
  next = edges.size
  edges.get_or_insert(edge, next)
}

// Whether the edges from a corner where holes touch to two of its neighbors belong to one fan.
pub fn Fans.is_same(self, hub: VertexId, one: VertexId, other: VertexId) -> Bool {
  @labels[@edges[(hub, one)]] == @labels[@edges[(hub, other)]]
}

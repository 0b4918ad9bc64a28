// Judges the triangles that are written, by their coordinates alone. It shares nothing with the
// repairs, so a mistake in one of those can't get an open surface called closed.
import ./geometry/triangles { Point, Triangle }

pub data Edge { from: Point, to: Point }

// How many triangles run along an edge from `from` to `to`, and how many run the other way.
pub data Uses { forward: Int, backward: Int }

pub table Fault  | label: Str {
  open           | "open"
  same_direction | "same direction"
  crowded        | "more than two triangles"
}

pub fn Uses.fault(self) -> Fault {
  match @forward + @backward {
    1 => :open
    2 => :same_direction
    else => :crowded
  }
}

// The edges that prevent printing. Each is listed in only one of its directions.
pub type BadEdges = Map<Edge, Uses>

pub fn find_bad_edges(triangles: [Triangle]) -> BadEdges {
  // Every edge that isn't shared by just two triangles running in opposite directions is listed.
  claim every from: Point, to: Point {
    if runs(triangles, from, to) > 0 and not is_paired(triangles, from, to) {
      result.has(Edge { from, to }) or result.has(Edge { from: to, to: from })
    }
  }

  // Nothing else is, and the numbers are right.
  claim every edge, uses in result {
    uses.forward == runs(triangles, edge.from, edge.to)
      and uses.backward == runs(triangles, edge.to, edge.from)
      and uses.forward > 0
      and not is_paired(triangles, edge.from, edge.to)
  }

  counts = count_edges(triangles)
  var bad = BadEdges()
  for edge, forward in counts {
    invariant every from: Point, to: Point {
      done = Edge { from, to }
      if counts.has(done) and not _rest.has(done) and not is_paired(triangles, from, to) {
        bad.has(done) or bad.has(Edge { from: to, to: from })
      }
    }

    opposite = Edge { from: edge.to, to: edge.from }
    backward = counts.get(opposite) else 0
    is_sound = forward == 1 and backward == 1 and edge.from != edge.to
    if not is_sound and not bad.has(opposite) { bad[edge] = Uses { forward, backward } }
  }

  bad
}

pub data Inspection { bad_edges: BadEdges, is_closed: List<Bool> }

// Each surface is a list of indexes into `triangles`.
pub fn inspect(triangles: [Triangle], surfaces: [List<Size>]) -> Inspection {
  require every surface in surfaces {
    every at in surface { at < triangles.size }
  }

  // A surface is called closed exactly when each of its edges belongs to just two triangles in the
  // whole model, which run in opposite directions.
  claim result.is_closed.size == surfaces.size
  claim every i, surface in surfaces {
    result.is_closed[i] == every at in surface { is_sealed(triangles, triangles[at]) }
  }

  claim identical(result.bad_edges, find_bad_edges(triangles))
  claim result.bad_edges.is_empty() == is_watertight(triangles)

  bad_edges = find_bad_edges(triangles)
  prove every triangle in triangles {
    has_bad_edge(triangle, bad_edges) == not is_sealed(triangles, triangle)
  } by {
    own_edges_are_counted(triangles, triangle)
  }

  prove every edge, _ in bad_edges {
    any triangle in triangles { not is_sealed(triangles, triangle) }
  } by {
    bad_edge_has_owner(triangles, edge.from, edge.to)
  }

  is_closed = surfaces.map(surface => surface.all(at => not has_bad_edge(triangles[at], bad_edges)))
  Inspection { bad_edges, is_closed }
}

fn has_bad_edge(triangle: Triangle, bad_edges: BadEdges) -> Bool {
  is_listed(bad_edges, triangle.a, triangle.b)
    or is_listed(bad_edges, triangle.b, triangle.c)
    or is_listed(bad_edges, triangle.c, triangle.a)
}

fn is_listed(bad_edges: BadEdges, from: Point, to: Point) -> Bool {
  bad_edges.has(Edge { from, to }) or bad_edges.has(Edge { from: to, to: from })
}

fn count_edges(triangles: [Triangle]) -> Map<Edge, Int> {
  claim every edge: Edge {
    (result.get(edge) else 0) == runs(triangles, edge.from, edge.to)
  }

  claim every _, count in result { count > 0 }

  var counts = Map<Edge, Int>()
  for at, triangle in triangles {
    invariant every edge: Edge {
      (counts.get(edge) else 0) == runs(triangles[..at], edge.from, edge.to)
    }

    counts.increment(Edge { from: triangle.a, to: triangle.b })
    counts.increment(Edge { from: triangle.b, to: triangle.c })
    counts.increment(Edge { from: triangle.c, to: triangle.a })
  }

  counts
}

// How many times the triangles run from one point straight to another.
spec fn runs(triangles: [Triangle], from: Point, to: Point) -> Int {
  triangles.count(t => t.a == from and t.b == to)
    + triangles.count(t => t.b == from and t.c == to)
    + triangles.count(t => t.c == from and t.a == to)
}

spec fn is_paired(triangles: [Triangle], from: Point, to: Point) -> Bool {
  from != to and runs(triangles, from, to) == 1 and runs(triangles, to, from) == 1
}

pub spec fn is_sealed(triangles: [Triangle], triangle: Triangle) -> Bool {
  is_paired(triangles, triangle.a, triangle.b)
    and is_paired(triangles, triangle.b, triangle.c)
    and is_paired(triangles, triangle.c, triangle.a)
}

pub spec fn is_watertight(triangles: [Triangle]) -> Bool {
  every triangle in triangles { is_sealed(triangles, triangle) }
}

proof fn own_edges_are_counted(triangles: [Triangle], triangle: Triangle) {
  require triangles.has(triangle)
  claim runs(triangles, triangle.a, triangle.b) > 0
  claim runs(triangles, triangle.b, triangle.c) > 0
  claim runs(triangles, triangle.c, triangle.a) > 0
}

proof fn bad_edge_has_owner(triangles: [Triangle], from: Point, to: Point) {
  require runs(triangles, from, to) > 0, not is_paired(triangles, from, to)
  claim any triangle in triangles { not is_sealed(triangles, triangle) }
}

// Judges the triangles that are written, by their coordinates alone. It shares nothing with the
// repairs, so a mistake in one of those can't get an open surface called closed.
import ./triangles { Point, Triangle }

pub data Edge { from: Point, to: Point }

// How many triangles run along an edge from `from` to `to`, and how many run the other way.
pub data Uses { forward: Int, backward: Int }

pub table Fault  | label: Str {
  open           | "open"
  same_direction | "same direction"
  crowded        | "more than two triangles"
}

pub fn Uses.fault(self) -> Fault {
  match @forward + @backward {
    1 => :open
    2 => :same_direction
    else => :crowded
  }
}

// The edges that prevent printing. Each is listed in only one of its directions.
pub type BadEdges = Map<Edge, Uses>

pub fn find_bad_edges(triangles: [Triangle]) -> BadEdges {
  // Every edge that isn't shared by just two triangles running in opposite directions is listed.
  claim every from: Point, to: Point {
    if runs(triangles, from, to) > 0 and not is_paired(triangles, from, to) {
      result.has(Edge { from, to }) or result.has(Edge { from: to, to: from })
    }
  }

  // Nothing else is, and the numbers are right.
  claim every edge, uses in result {
    uses.forward == runs(triangles, edge.from, edge.to)
      and uses.backward == runs(triangles, edge.to, edge.from)
      and uses.forward > 0
      and not is_paired(triangles, edge.from, edge.to)
  }

  counts = count_edges(triangles)
  var bad = BadEdges()
  for edge, forward in counts {
    invariant every from: Point, to: Point {
      done = Edge { from, to }
      if counts.has(done) and not _rest.has(done) and not is_paired(triangles, from, to) {
        bad.has(done) or bad.has(Edge { from: to, to: from })
      }
    }

    opposite = Edge { from: edge.to, to: edge.from }
    backward = counts.get(opposite) else 0
    is_sound = forward == 1 and backward == 1 and edge.from != edge.to
    if not is_sound and not bad.has(opposite) { bad[edge] = Uses { forward, backward } }
  }

  bad
}

fn count_edges(triangles: [Triangle]) -> Map<Edge, Int> {
  claim every edge: Edge {
    (result.get(edge) else 0) == runs(triangles, edge.from, edge.to)
  }

  claim every _, count in result { count > 0 }

  var counts = Map<Edge, Int>()
  for at, triangle in triangles {
    invariant every edge: Edge {
      (counts.get(edge) else 0) == runs(triangles[..at], edge.from, edge.to)
    }

    counts.increment(Edge { from: triangle.a, to: triangle.b })
    counts.increment(Edge { from: triangle.b, to: triangle.c })
    counts.increment(Edge { from: triangle.c, to: triangle.a })
  }

  counts
}

// How many times the triangles run from one point straight to another.
spec fn runs(triangles: [Triangle], from: Point, to: Point) -> Int {
  triangles.count(t => t.a == from and t.b == to)
    + triangles.count(t => t.b == from and t.c == to)
    + triangles.count(t => t.c == from and t.a == to)
}

spec fn is_paired(triangles: [Triangle], from: Point, to: Point) -> Bool {
  from != to and runs(triangles, from, to) == 1 and runs(triangles, to, from) == 1
}

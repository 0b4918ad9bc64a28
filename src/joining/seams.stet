// Joins corners that were meant to match, but that an exporter rounded differently.
import ../geometry/mesh { Face, Mesh, VertexId, point_at }
import ../geometry/triangles { Point, Vector }

// Returns how many vertices were moved. Only those on open edges are, so fine detail in the sound
// parts of a model is safe from any tolerance. Faces may collapse or become repeats.
pub fn join_near_corners(edit mesh: Mesh, tolerance: F64) -> Int {
  claim mesh.points == old mesh.points and mesh.faces.size == old mesh.faces.size
  claim every id, face in mesh.faces {
    is_nudged(mesh.points, (old mesh).faces[id], face, tolerance)
  }

  claim if result == 0 { mesh.faces == old mesh.faces }

  if tolerance == 0.0 { return 0 }

  // Each vertex joins the first one within reach that stays put. So a row of close vertices doesn't
  // draw together, and none moves further than the tolerance.
  var targets: List<VertexId> = List.filled_by(mesh.points.size, vertex => vertex)
  var anchors = Map<Cell, List<VertexId>>(), moved = 0
  for vertex in vertices_on_open_edges(mesh) {
    invariant targets.size == mesh.points.size and moved >= 0
    invariant every from, to in targets {
      to == from or (moved > 0 and is_within(mesh.points, from, to, tolerance))
    }

    position = mesh.position(vertex)
    if first_within(mesh, anchors, position, tolerance) is some(anchor) {
      targets[vertex] = anchor
      moved += 1
    } else {
      anchors.get_or_insert(cell_of(position, tolerance), []).push(vertex)
    }
  }

  for edit face in mesh.faces {
    face = Face { ..face, a: targets[face.a], b: targets[face.b], c: targets[face.c] }
  }

  moved
}

// It's the same face, but each corner may have moved as far as the tolerance.
pub spec fn is_nudged(points: [Point], before: Face, after: Face, tolerance: F64) -> Bool {
  after.attribute == before.attribute
    and is_within(points, before.a, after.a, tolerance)
    and is_within(points, before.b, after.b, tolerance)
    and is_within(points, before.c, after.c, tolerance)
}

spec fn is_within(points: [Point], from: VertexId, to: VertexId, tolerance: F64) -> Bool {
  to == from
    or (point_at(points, to).position() - point_at(points, from).position()).length() <= tolerance
}

// They're in rising order.
fn vertices_on_open_edges(mesh: Mesh) -> List<VertexId> {
  var vertices = List<VertexId>()
  mesh.each_edge(sides => if sides is [side] { vertices.extend([side.from, side.to]) })
  vertices.sort_by_int(vertex => vertex)
  vertices.dedup()
  vertices
}

// A cube of space that's several tolerances wide. Its place is the bits of three whole floats, and
// not three Ints as in extra/space/grid, which is quadratic on a corrupt file's huge coordinates.
type Cell = (u64, u64, u64)

fn cell_of(position: Vector, tolerance: F64) -> Cell {
  width = 4.0 * max(tolerance, F64(F32.smallest_normal()))
  place = position.map(it => (it / width).floor() + 0.0)  // Adding 0 turns -0 into 0.
  (place.x.bits(), place.y.bits(), place.z.bits())
}

fn first_within(
  mesh: Mesh,
  anchors: Map<Cell, List<VertexId>>,
  position: Vector,
  tolerance: F64,
) -> VertexId? {
  claim if result is some(found) {
    (point_at(mesh.points, found).position() - position).length() <= tolerance
  }

  low = cell_of(position.map(it => it - tolerance), tolerance)
  high = cell_of(position.map(it => it + tolerance), tolerance)
  var first: VertexId? = none
  for x in [low.0, high.0][..1 + Int(low.0 != high.0)] {
    for y in [low.1, high.1][..1 + Int(low.1 != high.1)] {
      for z in [low.2, high.2][..1 + Int(low.2 != high.2)] {
        in_cell = anchors.get((x, y, z)) else continue
        found = in_cell.first_where(it => (mesh.position(it) - position).length() <= tolerance)
          else continue
        first = min(first else found, found)
      }
    }
  }

  first
}

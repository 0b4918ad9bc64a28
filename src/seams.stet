// Joins corners that were meant to match, but that an exporter rounded differently.
import extra/space/grid
import ./mesh { Face, Mesh, VertexId }

// Returns how many vertices were moved. Only those on open edges are, so fine detail in the sound
// parts of a model is safe from any tolerance. Faces may collapse or become repeats.
pub fn join_near_corners(edit mesh: Mesh, tolerance: F64) -> Int {
  if tolerance == 0.0 { return 0 }

  loose = vertices_on_open_edges(mesh)
  var cells = grid.new(2.0 * tolerance)
  cells.rebuild(loose.map(vertex => mesh.position(vertex)))

  // Each vertex joins the first one within reach that stays put. So a row of close vertices doesn't
  // draw together, and none moves further than the tolerance.
  var targets: List<VertexId> = List.filled_by(mesh.points.size, vertex => vertex)
  var nearby = List<Int>(), moved = 0
  for anchor in loose {
    if targets[anchor] != anchor { continue }
    cells.query_radius(mesh.position(anchor), tolerance, edit nearby)
    for at in nearby {
      vertex = loose[at]
      if vertex > anchor and targets[vertex] == vertex {
        targets[vertex] = anchor
        moved += 1
      }
    }
  }

  for edit face in mesh.faces {
    face = Face { ..face, a: targets[face.a], b: targets[face.b], c: targets[face.c] }
  }

  moved
}

// They're in rising order.
fn vertices_on_open_edges(mesh: Mesh) -> List<VertexId> {
  var vertices = List<VertexId>()
  mesh.each_edge(sides => if sides is [side] { vertices.extend([side.from, side.to]) })
  vertices.sort_by_int(vertex => vertex)
  vertices.dedup()
  vertices
}

// Runs the repairs in order, and has the result inspected.
import ./cleanup { Dropped }
import ./inspection { BadEdges }
import ./mesh { Mesh }
import ./triangles { Triangle }

pub data Mended { triangles: List<Triangle>, dropped: Dropped, bad_edges: BadEdges }

pub fn mend(original: [Triangle]) -> Mended {
  var mesh = Mesh.of(original), dropped = Dropped {}
  cleanup.drop_useless_faces(edit mesh, edit dropped)

  triangles = mesh.triangles()
  Mended { triangles, dropped, bad_edges: inspection.find_bad_edges(triangles) }
}

pub fn Mended.is_printable(self) -> Bool { not @triangles.is_empty() and @bad_edges.is_empty() }

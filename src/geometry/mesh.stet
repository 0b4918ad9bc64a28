// Triangles that know how they connect: corners in the same place are one vertex.
import math
import extra/space { Bounds }
import ./facets { Facet }
import ./triangles { Point, Triangle, Vector, area_vector }

// Indexes into a mesh's `points` and `faces`.
pub type VertexId = Size
pub type FaceId = Size

pub data Face {
  a: VertexId,
  b: VertexId,
  c: VertexId,
  attribute: u16 = 0,
  is_patch: Bool = false,
  is_turned: Bool = false,  // compared with how it came
}

pub data Mesh { points: List<Point>, faces: List<Face> }

// One face's use of an edge, in the direction that the face runs.
pub data Side { from: VertexId, to: VertexId, face: FaceId }

pub fn Face.turned(self) -> Face { Face { ..self, b: @c, c: @b, is_turned: not @is_turned } }

// For each of `count` faces, whether it's listed.
pub fn marks(count: Size, ids: [FaceId]) -> List<Bool> {
  claim result.size == count and result.count(is_marked => is_marked) == ids.size
  claim every id, is_marked in result { is_marked == ids.has(id) }

  var is_marked = List.filled(count, false)
  for id in ids {
    if is_marked[id] { panic("no face is listed twice") }
    is_marked[id] = true
  }

  is_marked
}

// Joins the corners that are in exactly the same place.
pub fn Mesh.of(triangles: [Triangle]) -> Mesh {
  claim result.faces.size == triangles.size
  claim every id, face in result.faces { is_made_from(result.points, face, triangles[id]) }

  var ids = Map<Point, VertexId>(), faces = List<Face>()
  for at, triangle in triangles {
    invariant is_numbered(ids) and faces.size == at

    a = vertex_at(edit ids, triangle.a)
    b = vertex_at(edit ids, triangle.b)
    c = vertex_at(edit ids, triangle.c)
    faces.push(Face { a, b, c, attribute: triangle.attribute })
  }

  Mesh { points: ids.keys(), faces }
}

pub spec fn is_made_from(points: [Point], face: Face, triangle: Triangle) -> Bool {
  points.get(face.a) == triangle.a.with_plain_zeros()
    and points.get(face.b) == triangle.b.with_plain_zeros()
    and points.get(face.c) == triangle.c.with_plain_zeros()
    and face.attribute == triangle.attribute
}

spec fn is_numbered(ids: Map<Point, VertexId>) -> Bool {
  every id, entry in ids.entry_list() { entry.value == id }
}

fn vertex_at(edit ids: Map<Point, VertexId>, point: Point) -> VertexId {
  proved require is_numbered(ids)

  claim is_numbered(ids) and (old ids).keys().is_prefix_of(ids.keys())
  claim ids.keys().get(result) == point.with_plain_zeros()

  next_id = ids.size
  ids.get_or_insert(point.with_plain_zeros(), next_id)
}

// This has a value even for a face whose corners don't exist, as claims need.
pub spec fn triangle_of(points: [Point], face: Face) -> Triangle {
  Triangle {
    a: point_at(points, face.a),
    b: point_at(points, face.b),
    c: point_at(points, face.c),
    attribute: face.attribute,
  }
}

pub spec fn triangles_of(points: [Point], faces: [Face]) -> [Triangle] {
  faces.map(face => triangle_of(points, face))
}

pub spec fn point_at(points: [Point], vertex: VertexId) -> Point {
  points.get(vertex) else Point { x: 0, y: 0, z: 0 }
}

pub fn Mesh.triangles(self) -> List<Triangle> {
  claim result == triangles_of(@points, @faces)

  @faces.map(face => Triangle {
    a: @points[face.a],
    b: @points[face.b],
    c: @points[face.c],
    attribute: face.attribute,
  })
}

pub fn Mesh.turn(edit self, ids: [FaceId]) {
  claim is_only_turned(old self, self)

  for id in ids { @faces[id] = @faces[id].turned() }
}

// Nothing has changed but which way some faces point.
pub spec fn is_only_turned(before: Mesh, after: Mesh) -> Bool {
  after.points == before.points
    and after.faces.size == before.faces.size
    and every id, face in after.faces {
      face == before.faces[id] or face == before.faces[id].turned()
    }
}

pub fn Mesh.position(self, vertex: VertexId) -> Vector { @points[vertex].position() }

pub fn Mesh.corners(self, id: FaceId) -> Facet {
  face = @faces[id]
  [@position(face.a), @position(face.b), @position(face.c)]
}

pub fn Mesh.middle(self, id: FaceId) -> Vector { facets.middle(@corners(id)) }

pub fn Mesh.area_vector(self, id: FaceId) -> Vector {
  [a, b, c] = @corners(id)
  area_vector(a, b, c)
}

pub fn Mesh.area(self, ids: [FaceId]) -> F64 { math.sum_of(ids, id => @area_vector(id).length()) }

// The sum of the faces' area vectors, if they all point within some 10 degrees of one way.
pub fn Mesh.area_if_flat(self, ids: [FaceId]) -> Vector? {
  var total = Vector.zero()
  for id in ids { total += @area_vector(id) }
  if total.length() >= 0.985 * @area(ids) { total } else { none }
}

// What the faces span with the apex. If they're closed, it's what they enclose, wherever that is.
pub fn Mesh.volume(self, ids: [FaceId], apex: Vector) -> F64 {
  math.sum_of(ids, id => @area_vector(id).dot(@corners(id)[0] - apex)) / 3.0
}

pub fn Mesh.bounds(self, ids: [FaceId]) -> Bounds<F64> {
  var bounds = Bounds.empty<F64>()
  for id in ids {
    [a, b, c] = @corners(id)
    bounds = bounds.expand_to_point(a).expand_to_point(b).expand_to_point(c)
  }

  bounds
}

pub fn Mesh.center(self, vertices: [VertexId]) -> Vector {
  require not vertices.is_empty()

  var total = Vector.zero()
  for vertex in vertices { total += @position(vertex) }
  total.scale(1.0 / F64(vertices.size))
}

pub fn Mesh.sides(self, id: FaceId) -> [Side; 3] {
  face = @faces[id]
  [
    Side { from: face.a, to: face.b, face: id },
    Side { from: face.b, to: face.c, face: id },
    Side { from: face.c, to: face.a, face: id },
  ]
}

// Calls `visit` once for each edge, with the sides that lie along it.
pub fn Mesh.each_edge(self, visit: fn([Side])) {
  var sides = List<Side>()
  for id in 0..@faces.size { sides.extend(@sides(id)) }
  sides.sort_by_int(side => @edge_key(side))

  var start = 0
  for end in 1..=sides.size {
    if end == sides.size or @edge_key(sides[end]) != @edge_key(sides[start]) {
      visit(sides[start..end])
      start = end
    }
  }
}

fn Mesh.edge_key(self, side: Side) -> Int {
  min(side.from, side.to) * @points.size + max(side.from, side.to)
}

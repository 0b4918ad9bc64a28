// Fills the holes that are small and nearly flat, using only the corners of their rims.
import ../geometry/mesh { Face, Mesh, VertexId, triangle_of }
import ../geometry/polygon
import ../geometry/surfaces { Surface, is_partition }
import ../geometry/triangles { Point, Triangle, Vector }
import ../geometry/width { is_wider_than }
import ./rims { Rim }
import ./rings

// `max_warp` is how far a rim may stray from its plane, as a share of its size.
pub data Limits { max_size: F64, max_warp: F64 }

pub table Outcome | label: Str {
  filled          | "filled"
  too_large       | "left open, too large"
  not_flat        | "left open, not flat enough"
  ring            | "left open, part of a ring-shaped gap"
  tangled         | "left open, its rim is tangled"
  breach          | "left open, a patch would breach a cavity"
}

pub type Patch = List<(VertexId, VertexId, VertexId)>

pub data Hole {
  rim: List<Point>,
  center: Vector,
  size: F64,
  outcome: Outcome,
  surface: Size,  // its index among all the surfaces
  patch: Patch,   // only made if the outcome is `filled`
}

// The patch has only corners of the rim.
pub spec fn Hole.is_planned_on(self, points: [Point]) -> Bool {
  every (a, b, c) in @patch { spans(@rim, triangle_of(points, Face { a, b, c })) }
}

// No two corners of the hole's rim are further apart than the limit.
pub spec fn Hole.is_within(self, limit: F64) -> Bool {
  not is_wider_than(@rim.map(corner => corner.position()), limit)
}

// The triangle spans three corners of the rim of a hole that's reported as filled.
pub spec fn is_patch(holes: [Hole], triangle: Triangle) -> Bool {
  any hole in holes { hole.outcome is :filled and spans(hole.rim, triangle) }
}

spec fn spans(rim: [Point], triangle: Triangle) -> Bool {
  rim.has(triangle.a) and rim.has(triangle.b) and rim.has(triangle.c)
}

pub spec fn count_patches(holes: [Hole]) -> Int {
  holes.sum(hole => if hole.outcome is :filled { hole.patch.size } else { 0 })
}

// Each edge's lower vertex comes first.
type EdgeSet = Set<(VertexId, VertexId)>

// Finds the holes, and plans their patches. The faces of each surface have to agree already.
pub fn plan(mesh: Mesh, surfaces: [Surface], limits: Limits) -> List<Hole> {
  claim every hole in result { hole.is_planned_on(mesh.points) }
  claim every hole in result {
    hole.is_within(limits.max_size) or hole.outcome is :too_large
  }

  sheet_areas = surfaces.map(surface => mesh.area_if_flat(surface))
  found = rims.find(mesh, surfaces)
  is_in_ring = rings.find(found, rim => {
    not is_outline(rim, sheet_areas[rim.surface]) and is_flat(rim, limits)
  })

  var taken = edges_between_rims(mesh, found), holes = List<Hole>()
  for index, rim in found {
    if is_outline(rim, sheet_areas[rim.surface]) { continue }
    (outcome, patch) = plan_patch(rim, is_in_ring[index], limits, taken)
    for (a, b, c) in patch { taken.extend([edge(a, b), edge(b, c), edge(c, a)]) }

    corners = rim.vertices.map(vertex => mesh.points[vertex])
    prove identical(corners.map(corner => corner.position()), rim.corners)
    holes.push(Hole {
      rim: corners,
      center: rim.center,
      size: rim.size,
      outcome,
      surface: rim.surface,
      patch,
    })
  }

  holes
}

// The same holes, but those at the given indexes stay open for a cavity's sake, if not already.
pub fn sparing(holes: [Hole], indexes: Set<Size>) -> List<Hole> {
  List.filled_by(holes.size, at => {
    is_spared = indexes.has(at) and holes[at].outcome is :filled
    Hole { ..holes[at], outcome: if is_spared { :breach } else { holes[at].outcome } }
  })
}

// Adds the patch of each hole that's to be filled to the mesh, and to its surface.
pub fn fill(edit mesh: Mesh, edit surfaces: [Surface], holes: [Hole]) {
  proved require is_partition(surfaces, mesh.faces.size)
  proved require every hole in holes { hole.is_planned_on(mesh.points) }

  claim is_partition(surfaces, mesh.faces.size)
  claim mesh.faces.size == old mesh.faces.size + count_patches(holes)
  claim mesh.points == old mesh.points and (old mesh).faces.is_prefix_of(mesh.faces)
  claim every id in (old mesh.faces.size)..mesh.faces.size {
    is_patch(holes, triangle_of(mesh.points, mesh.faces[id]))
  }

  for hole in holes {
    if hole.outcome is not :filled { continue }
    attribute = mesh.faces[surfaces[hole.surface][0]].attribute
    for (a, b, c) in hole.patch {
      surfaces[hole.surface].push(mesh.faces.size)
      mesh.faces.push(Face { a, b, c, attribute, is_patch: true })
    }
  }
}

// A patch can't use an edge that's `taken`, since that would then have more than two faces.
fn plan_patch(rim: Rim, is_in_ring: Bool, limits: Limits, taken: EdgeSet) -> (Outcome, Patch) {
  // A hole gets no patch if any two of its corners are further apart than the chosen size.
  claim if is_wider_than(rim.corners, limits.max_size) {
    result.0 is :too_large and result.1.is_empty()
  }

  claim result.0 is :filled or result.1.is_empty()
  claim every (a, b, c) in result.1 {
    rim.vertices.has(a) and rim.vertices.has(b) and rim.vertices.has(c)
  }

  if not (rim.size <= limits.max_size) { return (:too_large, []) }
  is_crack = rim.is_crack()
  if not is_crack and not is_flat(rim, limits) { return (:not_flat, []) }
  if is_in_ring { return (:ring, []) }

  ids = rim.vertices
  pieces = if is_crack {
    polygon.triangulate_line(ids.size, (i, j) => not taken.has(edge(ids[i], ids[j])))
  } else {
    polygon.triangulate(rim.flatten(rim.corners), (i, j) => not taken.has(edge(ids[i], ids[j])))
  }

  some(found) = pieces else return (:tangled, [])
  (:filled, found.map(((i, j, k)) => (ids[i], ids[j], ids[k])))
}

// Any three corners are in one plane, whatever rounding makes of their warp.
fn is_flat(rim: Rim, limits: Limits) -> Bool {
  rim.corners.size == 3 or rim.warp() <= limits.max_warp * rim.size
}

// The outline of a flat scrap isn't a hole. A patch would lie back on the scrap, and make a closed
// surface with nothing in it. A scrap with no width has no direction to compare.
fn is_outline(rim: Rim, sheet_area: Vector?) -> Bool {
  sheet_area is some(sheet)
    and (rim.is_crack() or rim.area.dot(sheet) <= -0.5 * sheet.length_squared())
}

fn edges_between_rims(mesh: Mesh, found: [Rim]) -> EdgeSet {
  var is_on_rim = List.filled(mesh.points.size, false), edges = EdgeSet()
  for rim in found {
    for vertex in rim.vertices { is_on_rim[vertex] = true }
  }

  for id in 0..mesh.faces.size {
    for side in mesh.sides(id) {
      if is_on_rim[side.from] and is_on_rim[side.to] { _ = edges.add(edge(side.from, side.to)) }
    }
  }

  edges
}

fn edge(one: VertexId, other: VertexId) -> (VertexId, VertexId) {
  (min(one, other), max(one, other))
}

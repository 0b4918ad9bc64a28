// Traces the loops of open edges, and measures them.
import vectors { vec2, vec3 }
import extra/space { Bounds }
import ../geometry/mesh { FaceId, Mesh, Side, VertexId }
import ../geometry/polygon { Corner }
import ../geometry/surfaces { Surface, sides_by_surface }
import ../geometry/triangles { Point, Vector, area_vector, rounding_error }
import ../geometry/width { is_wider_than }
import ./fans { Fans }

// The vertices run against the surface's own sides, as the faces of a patch would.
pub type Rim {
  pub readonly surface: Size,
  pub readonly vertices: List<VertexId>,
  pub readonly corners: List<Vector>,
  pub readonly center: Vector,
  pub readonly area: Vector,  // the area vector that a patch would have
  pub readonly size: F64,
  // How the faces along the rim point, compared with a patch. It's near 1 around a gap in a smooth
  // wall, 0 at the mouth of a tube, and -1 along the border of a sheet.
  pub readonly lean: F64,
}
  claim not is_wider_than(@corners, @size)

pub spec fn Rim.is_on(self, points: [Point]) -> Bool {
  @corners.size == @vertices.size and every i, vertex in @vertices {
    vertex < points.size and identical(@corners[i], points[vertex].position())
  }
}

pub fn find(mesh: Mesh, surfaces: [Surface]) -> List<Rim> {
  claim every rim in result { rim.is_on(mesh.points) }

  var rims = List<Rim>()
  for surface, open_sides in sides_by_surface(mesh, surfaces, face_count => face_count == 1) {
    fans = Fans(mesh, surfaces[surface], open_sides)
    loops = trace_loops(open_sides, (last, here, ways) => way_on(mesh, fans, last, here, ways))
    owners = Map.of(open_sides, side => ((side.from, side.to), side.face))
    for vertices in loops { rims.push(Rim(mesh, surface, vertices, owners)) }
  }

  rims
}

// Where holes touch, the one that's being traced goes on along another fan. Staying with the same
// fan would lead into the next hole. If there are several others, this takes the sharpest turn.
fn way_on(mesh: Mesh, fans: Fans, last: VertexId, here: VertexId, ways: [VertexId]) -> Size {
  back = mesh.position(last) - mesh.position(here)
  ways.find_min_by(next => {
    onward = (mesh.position(next) - mesh.position(here)).normalize_or_zero()
    (fans.is_same(here, last, next), -back.dot(onward))
  }) else panic("there are several ways")
}

// Walks backward along the sides, and cuts off a loop whenever it meets its own path. So holes that
// touch at a corner come out separately. Sides that lead to a dead end are in no loop. At a fork,
// `choose` gets the last two vertices and those that could come next, and returns the index of one.
fn trace_loops(
  sides: [Side],
  choose: fn(VertexId, VertexId, [VertexId]) -> Size,
) -> List<List<VertexId>> {
  var unwalked = Map<VertexId, List<VertexId>>()
  for side in sides { unwalked.get_or_insert(side.to, []).push(side.from) }

  var loops = List<List<VertexId>>(), path = List<VertexId>(), place_in_path = Map<VertexId, Size>()
  for side in sides {
    path.push(side.to)
    while path.last() is some(last) {
      here = last
      place_in_path[here] = path.size - 1
      edit ways = unwalked.get_or_insert(here, [])
      if ways.is_empty() {
        _ = place_in_path.swap_remove(here)
        _ = path.pop()
        continue
      }

      is_fork = ways.size > 1 and path.size > 1
      next = ways.swap_remove(
        if is_fork { choose(path[path.size - 2], here, ways) } else { ways.size - 1 }
      )
      if place_in_path.get(next) is some(start) {
        found = path.split_off(start)
        for vertex in found { _ = place_in_path.swap_remove(vertex) }
        loops.push(found)
      }

      path.push(next)
    }
  }

  loops
}

// The face that runs along each open edge.
type Owners = Map<(VertexId, VertexId), FaceId>

fn Rim.new(mesh: Mesh, surface: Size, vertices: [VertexId], owners: Owners) -> Rim {
  claim result.is_on(mesh.points)

  corners = vertices.map(vertex => mesh.position(vertex))
  var area = Vector.zero()
  for i in 2..corners.size { area += area_vector(corners[0], corners[i - 1], corners[i]) }
  lean = mean_normal(mesh, vertices, owners).dot(area.normalize_or_zero())
  Rim {
    surface,
    vertices,
    corners,
    center: mesh.center(vertices),
    area,
    size: width.by_pairs(corners),
    lean,
  }
}

// Each face along the rim counts by the length of its edge.
fn mean_normal(mesh: Mesh, vertices: [VertexId], owners: Owners) -> Vector {
  var total = Vector.zero(), perimeter = 0.0
  for i, to in vertices {
    from = vertices[(i + 1) % vertices.size]
    length = (mesh.position(to) - mesh.position(from)).length()
    total += mesh.area_vector(owners[(from, to)]).normalize_or_zero().scale(length)
    perimeter += length
  }

  total.scale(1.0 / perimeter)
}

// Whether the rim has no width, as where one face's edge meets the edges of two smaller faces.
pub fn Rim.is_crack(self) -> Bool {
  start = farthest_from(@corners[0], @corners)
  along = (farthest_from(start, @corners) - start).normalize_or_zero()
  margin = 8.0 * rounding_error(Bounds.from_points(@corners))
  @corners.all(corner => (corner - start).cross(along).length() <= margin)
}

fn farthest_from(point: Vector, corners: [Vector]) -> Vector {
  corners.max_by(corner => (corner - point).length_squared()) else panic("a rim has corners")
}

// How far a point is from the rim's plane.
pub fn Rim.height_of(self, point: Vector) -> F64 {
  (point - @center).dot(@area.normalize_or_zero()).abs()
}

// How far the rim strays from its plane.
pub fn Rim.warp(self) -> F64 {
  @corners.map(corner => @height_of(corner)).max() else panic("a rim has corners")
}

// Projects points onto the rim's plane, seen so that the rim runs counterclockwise.
pub fn Rim.flatten(self, points: [Vector]) -> List<Corner> {
  normal = @area.normalize_or_zero()
  off_normal = if normal.x.abs() < 0.5 { vec3(1.0, 0.0, 0.0) } else { vec3(0.0, 1.0, 0.0) }
  right = off_normal.cross(normal).normalize_or_zero()
  up = normal.cross(right)
  points.map(point => vec2((point - @center).dot(right), (point - @center).dot(up)))
}

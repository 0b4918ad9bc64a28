// Tests how one shell lies against another: inside it, touching it or apart.
import vectors { vec3 }
import extra/space { Bounds }
import extra/space/bvh
import extra/space/shapes { Ray, closest_point_on_triangle }
import ../geometry/mesh { Mesh }
import ../geometry/surfaces { Surface }
import ../geometry/triangles { Vector, area_vector, rounding_error }
import ./majority { is_true_of_most }
import ./shells { Shell }

// Most models have nothing nested, so a surface's tree of faces is only built when it's needed.
pub type Probe {
  mesh: read Mesh,
  surfaces: [Surface],
  trees: Map<Size, bvh.Tree>,
  lid_trees: Map<Size, bvh.Tree>,
}

pub fn Probe.new(mesh: Mesh, surfaces: [Surface]) -> Probe {
  Probe { mesh, surfaces, trees: Map(), lid_trees: Map() }
}

fn Probe.prepare(edit self, surface: Size) {
  if not @trees.has(surface) {
    @trees[surface] = bvh.new(@surfaces[surface].map(id => @mesh.bounds([id])))
  }
}

fn Probe.prepare_lids(edit self, shell: Shell) {
  if not @lid_trees.has(shell.surface) {
    @lid_trees[shell.surface] = bvh.new(shell.lids.map(corners => Bounds.from_points(corners)))
  }
}

// A closed shell may bulge through the outer one's holes, so long as most of its area is inside.
pub fn Probe.encloses(edit self, outer: Shell, inner: Shell) -> Bool {
  is_within_bounds = outer.bounds.contains_bounds(inner.bounds)
  if not inner.may_bulge and not is_within_bounds { return false }

  // If the two don't touch, any point of one is on the same side of the other.
  if not @meets_lid(inner, outer) {
    return is_within_bounds and @surrounds(outer, @point_on(inner)) and not @touches(inner, outer)
  }

  // A cup may be mostly inside an open surface that's buried in the cup's own wall.
  is_other_way_round = inner.lids.is_empty() and @surrounds(inner, @point_on(outer))
  if is_other_way_round or @touches(inner, outer) { return false }

  // Patches don't count, so that filling a hole can't tip the balance.
  own_faces = @surfaces[inner.surface].filter(id => not @mesh.faces[id].is_patch)
  is_true_of_most(@mesh, own_faces, point => @surrounds(outer, point))
}

fn Probe.point_on(self, shell: Shell) -> Vector {
  (a, b, c) = @mesh.corners(@surfaces[shell.surface][0])
  (a + b + c).scale(1.0 / 3.0)
}

fn Probe.meets_lid(edit self, shell: Shell, lidded: Shell) -> Bool {
  if lidded.lids.is_empty() { return false }

  @prepare_lids(lidded)
  margin = rounding_error(shell.bounds) + rounding_error(lidded.bounds)
  var nearby = List<Int>()
  @lid_trees[lidded.surface].query_box(shell.bounds.expand(margin), edit nearby)
  nearby.any(at => {
    lid = lidded.lids[at]
    @faces_near(shell.surface, Bounds.from_points(lid).expand(margin))
      .any(face => meet(face, lid, margin))
  })
}

// Whether a point is inside the shell, or within `margin` of it.
pub fn Probe.holds(edit self, shell: Shell, point: Vector, margin: F64) -> Bool {
  box = Bounds.from_points([point]).expand(margin)
  if not shell.bounds.intersects(box) { return false }
  @surrounds(shell, point)
    or @faces_near(shell.surface, box)
      .any(([a, b, c]) => distance_to_face(point, a, b, c) <= margin)
}

// The corners of each of the surface's faces whose bounds meet the box.
pub fn Probe.faces_near(edit self, surface: Size, box: Bounds<F64>) -> List<[Vector; 3]> {
  @prepare(surface)
  var found = List<Int>()
  @trees[surface].query_box(box, edit found)
  found.map(at => @mesh.outline(@surfaces[surface][at]))
}

// These are spread out, and follow no axis or diagonal that a model is likely to have.
const ray_directions: [Vector; 5] = [
  vec3(0.131, 0.217, 0.967),
  vec3(0.913, 0.347, -0.211),
  vec3(-0.739, 0.661, 0.113),
  vec3(-0.193, -0.971, 0.139),
  vec3(-0.277, -0.173, -0.941),
]

// A ray from inside leaves a shell and its lids more often than it enters, even where the shell
// runs into itself. One ray could hit an edge and count twice, so several of them vote.
fn Probe.surrounds(edit self, shell: Shell, point: Vector) -> Bool {
  @prepare(shell.surface)
  @prepare_lids(shell)

  var faces = List<Int>(), lids = List<Int>(), votes = 0
  for direction in ray_directions {
    ray = Ray.new(point, direction) else panic("a mesh's faces are finite")
    @trees[shell.surface].query_ray(ray, F64.infinity(), edit faces)
    @lid_trees[shell.surface].query_ray(ray, F64.infinity(), edit lids)
    through_faces = faces.sum(at => crossing(ray, @mesh.outline(@surfaces[shell.surface][at])))
    votes += Int(through_faces + lids.sum(at => crossing(ray, shell.lids[at])) != 0)
  }

  2 * votes > ray_directions.size
}

// This is 1 if the ray leaves by the triangle, -1 if it enters, and 0 if it misses.
fn crossing(ray: Ray, corners: [Vector; 3]) -> Int {
  [a, b, c] = corners
  if ray.intersect_triangle(a, b, c) is none { return 0 }
  if area_vector(a, b, c).dot(ray.direction) > 0.0 { 1 } else { -1 }
}

// Whether two shells cross or meet anywhere but at a corner that they share. Walls that were flush
// before the model was rotated may each have been moved by rounding.
pub fn Probe.touches(edit self, one: Shell, other: Shell) -> Bool {
  (small, large) = if @surfaces[one.surface].size < @surfaces[other.surface].size {
    (one.surface, other.surface)
  } else {
    (other.surface, one.surface)
  }

  @prepare(large)
  margin = rounding_error(one.bounds) + rounding_error(other.bounds)
  var candidates = List<Int>()
  for face in @surfaces[small] {
    @trees[large].query_box(@mesh.bounds([face]).expand(margin), edit candidates)
    outline = @mesh.outline(face)
    for at in candidates {
      if meet(outline, @mesh.outline(@surfaces[large][at]), margin) { return true }
    }
  }

  false
}

// Whether two faces come within `margin` of each other, other than at a corner that they share.
pub fn meet(one: [Vector; 3], other: [Vector; 3], margin: F64) -> Bool {
  reaches(one, other, margin) or reaches(other, one, margin)
}

// Whether an edge of one face comes within `margin` of the other face, from outside its plane.
fn reaches(one: [Vector; 3], other: [Vector; 3], margin: F64) -> Bool {
  [a, b, c] = other
  normal = area_vector(a, b, c).normalize_or_zero()
  [(one[0], one[1]), (one[1], one[2]), (one[2], one[0])].any(((from, to)) => {
    (start, end) = (normal.dot(from - a), normal.dot(to - a))
    if start == end or min(start, end) > margin or max(start, end) < -margin { return false }
    if other.has(from) or other.has(to) { return false }

    nearest_to_plane = from.mix(to, (start / (start - end)).clamp(0.0, 1.0))
    distance_to_face(nearest_to_plane, a, b, c) <= margin
  })
}

pub fn distance_to_face(point: Vector, a: Vector, b: Vector, c: Vector) -> F64 {
  (closest_point_on_triangle(point, a, b, c) - point).length()
}

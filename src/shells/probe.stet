// Tests how one shell lies against another: inside it, touching it or apart.
import vectors { vec3 }
import extra/space { Bounds }
import extra/space/bvh
import extra/space/shapes { Ray }
import ../geometry/facets { Facet, contact_margin, crossing, meet }
import ../geometry/mesh { Mesh }
import ../geometry/surfaces { Surface }
import ../geometry/triangles { Vector }
import ./majority { is_true_of_most }
import ./shells { Shell }

// Most models have nothing nested, so a surface's tree of faces is only built when it's needed.
pub type Probe {
  mesh: read Mesh,
  surfaces: [Surface],
  trees: Map<Size, bvh.Tree>,
  lid_trees: Map<Size, bvh.Tree>,
}

pub fn Probe.new(mesh: Mesh, surfaces: [Surface]) -> Probe {
  Probe { mesh, surfaces, trees: Map(), lid_trees: Map() }
}

fn Probe.prepare(edit self, surface: Size) {
  if not @trees.has(surface) {
    @trees[surface] = bvh.new(@surfaces[surface].map(id => @mesh.bounds([id])))
  }
}

fn Probe.prepare_lids(edit self, shell: Shell) {
  if not @lid_trees.has(shell.surface) {
    @lid_trees[shell.surface] = bvh.new(shell.lids.map(corners => Bounds.from_points(corners)))
  }
}

// A closed shell may bulge through the outer one's holes, so long as most of its area is inside.
pub fn Probe.encloses(edit self, outer: Shell, inner: Shell) -> Bool {
  is_within_bounds = outer.bounds.contains_bounds(inner.bounds)
  if not inner.may_bulge and not is_within_bounds { return false }

  // If the two don't touch, any point of one is on the same side of the other.
  if not @meets_lid(inner, outer) {
    return is_within_bounds and @surrounds(outer, @point_on(inner)) and not @touches(inner, outer)
  }

  // A cup may be mostly inside an open surface that's buried in the cup's own wall.
  is_other_way_round = inner.lids.is_empty() and @surrounds(inner, @point_on(outer))
  if is_other_way_round or @touches(inner, outer) { return false }

  // Patches don't count, so that filling a hole can't tip the balance.
  own_faces = @surfaces[inner.surface].filter(id => not @mesh.faces[id].is_patch)
  is_true_of_most(@mesh, own_faces, point => @surrounds(outer, point))
}

fn Probe.point_on(self, shell: Shell) -> Vector { @mesh.middle(@surfaces[shell.surface][0]) }

fn Probe.meets_lid(edit self, shell: Shell, lidded: Shell) -> Bool {
  if lidded.lids.is_empty() { return false }

  @prepare_lids(lidded)
  margin = contact_margin(shell.bounds, lidded.bounds)
  var nearby = List<Int>()
  @lid_trees[lidded.surface].query_box(shell.bounds.expand(margin), edit nearby)
  nearby.any(at => {
    lid = lidded.lids[at]
    @faces_near(shell.surface, Bounds.from_points(lid).expand(margin))
      .any(face => meet(face, lid, margin))
  })
}

// Whether a point is inside the shell, or within `margin` of it.
pub fn Probe.holds(edit self, shell: Shell, point: Vector, margin: F64) -> Bool {
  box = Bounds.from_points([point]).expand(margin)
  if not shell.bounds.intersects(box) { return false }
  @surrounds(shell, point)
    or @faces_near(shell.surface, box).any(([a, b, c]) => facets.distance(point, a, b, c) <= margin)
}

// The corners of each of the surface's faces whose bounds meet the box.
pub fn Probe.faces_near(edit self, surface: Size, box: Bounds<F64>) -> List<Facet> {
  @prepare(surface)
  var found = List<Int>()
  @trees[surface].query_box(box, edit found)
  found.map(at => @mesh.corners(@surfaces[surface][at]))
}

// These are spread out, and follow no axis or diagonal that a model is likely to have.
const ray_directions: [Vector; 5] = [
  vec3(0.131, 0.217, 0.967),
  vec3(0.913, 0.347, -0.211),
  vec3(-0.739, 0.661, 0.113),
  vec3(-0.193, -0.971, 0.139),
  vec3(-0.277, -0.173, -0.941),
]

// A ray from inside leaves a shell and its lids more often than it enters, even where the shell
// runs into itself. One ray could hit an edge and count twice, so several of them vote.
fn Probe.surrounds(edit self, shell: Shell, point: Vector) -> Bool {
  @prepare(shell.surface)
  @prepare_lids(shell)

  var faces = List<Int>(), lids = List<Int>(), votes = 0
  for direction in ray_directions {
    ray = Ray.new(point, direction) else panic("a mesh's faces are finite")
    @trees[shell.surface].query_ray(ray, F64.infinity(), edit faces)
    @lid_trees[shell.surface].query_ray(ray, F64.infinity(), edit lids)
    through_faces = faces.sum(at => crossing(ray, @mesh.corners(@surfaces[shell.surface][at])))
    votes += Int(through_faces + lids.sum(at => crossing(ray, shell.lids[at])) != 0)
  }

  2 * votes > ray_directions.size
}

// Whether two shells cross or meet anywhere but at a corner that they share.
pub fn Probe.touches(edit self, one: Shell, other: Shell) -> Bool {
  (small, large) = if @surfaces[one.surface].size < @surfaces[other.surface].size {
    (one.surface, other.surface)
  } else {
    (other.surface, one.surface)
  }

  @prepare(large)
  margin = contact_margin(one.bounds, other.bounds)
  var candidates = List<Int>()
  for face in @surfaces[small] {
    @trees[large].query_box(@mesh.bounds([face]).expand(margin), edit candidates)
    corners = @mesh.corners(face)
    for at in candidates {
      if meet(corners, @mesh.corners(@surfaces[large][at]), margin) { return true }
    }
  }

  false
}

// Finds which shells lie inside which.
import vectors { vec3 }
import extra/space/bvh
import extra/space/shapes { Ray }
import ./mesh { FaceId, Mesh }
import ./shells { Shell }
import ./surfaces { Surface }
import ./triangles { Vector, area_vector }

pub data Enclosure {
  container: Size,  // the smallest shell that wholly surrounds this one
  touches_another: Bool,
}

// The shells have to be sorted largest first, so each container comes before what it holds.
pub fn find_enclosures(mesh: Mesh, surfaces: [Surface], shells: [Shell]) -> List<Enclosure?> {
  by_place = bvh.new(shells.map(shell => shell.bounds))
  var probe = Probe { mesh, surfaces, trees: Map() }
  var enclosures = List<Enclosure?>(), nearby = List<Int>()
  for index, shell in shells {
    by_place.query_box(shell.bounds, edit nearby)
    smallest_first = nearby.filter(other => other < index).sorted_by(other => -other)
    container = smallest_first.first_where(other => probe.encloses(shells[other], shell))
    enclosures.push(container.map(found => Enclosure {
      container: found,
      touches_another: nearby.any(other => {
        other != index and other != found and probe.touches(shell.surface, shells[other].surface)
      }),
    }))
  }

  enclosures
}

// Most models have nothing nested, so a surface's tree of faces is only built when it's needed.
type Probe { mesh: read Mesh, surfaces: [Surface], trees: Map<Size, bvh.Tree> }

fn Probe.prepare(edit self, surface: Size) {
  if not @trees.has(surface) {
    @trees[surface] = bvh.new(@surfaces[surface].map(id => @mesh.bounds([id])))
  }
}

fn Probe.encloses(edit self, outer: Shell, inner: Shell) -> Bool {
  if not outer.bounds.contains_bounds(inner.bounds) { return false }

  // If the two don't touch, any point of one is on the same side of the other.
  (a, b, c) = @mesh.corners(@surfaces[inner.surface][0])
  @surrounds(outer.surface, (a + b + c).scale(1.0 / 3.0))
    and not @touches(inner.surface, outer.surface)
}

// These are spread out, and follow no axis or diagonal that a model is likely to have.
const ray_directions: [Vector; 5] = [
  vec3(0.131, 0.217, 0.967),
  vec3(0.913, 0.347, -0.211),
  vec3(-0.739, 0.661, 0.113),
  vec3(-0.193, -0.971, 0.139),
  vec3(-0.277, -0.173, -0.941),
]

// A ray from inside crosses a surface an odd number of times. One ray could escape by a hole, or
// hit an edge and count twice, so several of them vote.
fn Probe.surrounds(edit self, surface: Size, point: Vector) -> Bool {
  @prepare(surface)
  var candidates = List<Int>(), votes = 0
  for direction in ray_directions {
    ray = Ray.new(point, direction) else panic("a mesh's faces are finite")
    @trees[surface].query_ray(ray, F64.infinity(), edit candidates)
    crossings = candidates.count(at => {
      (a, b, c) = @mesh.corners(@surfaces[surface][at])
      ray.intersect_triangle(a, b, c) is not none
    })

    votes += crossings % 2
  }

  2 * votes > ray_directions.size
}

// Whether two surfaces cross or meet anywhere but at a corner that they share.
fn Probe.touches(edit self, one: Size, other: Size) -> Bool {
  (small, large) = if @surfaces[one].size < @surfaces[other].size {
    (one, other)
  } else {
    (other, one)
  }

  @prepare(large)
  var candidates = List<Int>()
  for face in @surfaces[small] {
    @trees[large].query_box(@mesh.bounds([face]), edit candidates)
    for at in candidates {
      nearby = @surfaces[large][at]
      if pierces(@mesh, face, nearby) or pierces(@mesh, nearby, face) { return true }
    }
  }

  false
}

// Whether an edge of one face reaches the other face from outside its plane.
fn pierces(mesh: Mesh, one: FaceId, other: FaceId) -> Bool {
  target = mesh.faces[other]
  (a, b, c) = mesh.corners(other)
  normal = area_vector(a, b, c)
  mesh.sides(one).any(side => {
    if [target.a, target.b, target.c].any(it => it == side.from or it == side.to) { return false }

    (from, to) = (mesh.position(side.from), mesh.position(side.to))
    heights = [normal.dot(from - a), normal.dot(to - a)]
    if heights.all(it => it > 0.0) or heights.all(it => it < 0.0) or heights.all(it => it == 0.0) {
      return false
    }

    // The line goes through the triangle if it passes all three edges on the same hand.
    turns = [(a, b), (b, c), (c, a)].map(((p, q)) => area_vector(from, p, q).dot(to - from))
    turns.all(it => it >= 0.0) or turns.all(it => it <= 0.0)
  })
}

// Measures one triangle in space, and tests it against a point, a ray or another triangle.
import extra/space { Bounds }
import extra/space/shapes { Ray, closest_point_on_triangle }
import ./triangles { Vector, area_vector, rounding_error }

// The positions of a triangle's corners. It may be a mesh's face, or a piece of a lid or a patch.
pub type Facet = [Vector; 3]

pub fn middle(facet: Facet) -> Vector { (facet[0] + facet[1] + facet[2]).scale(1.0 / 3.0) }

// From the point to the facet that has these corners.
pub fn distance(point: Vector, a: Vector, b: Vector, c: Vector) -> F64 {
  (closest_point_on_triangle(point, a, b, c) - point).length()
}

// This is 1 if the ray leaves by the facet, -1 if it enters, and 0 if it misses.
pub fn crossing(ray: Ray, facet: Facet) -> Int {
  [a, b, c] = facet
  if ray.intersect_triangle(a, b, c) is none { return 0 }
  if area_vector(a, b, c).dot(ray.direction) > 0.0 { 1 } else { -1 }
}

// How near two surfaces with these bounds have to come to count as touching. Walls that were flush
// before the model was rotated may each have been moved by rounding.
pub fn contact_margin(one: Bounds<F64>, other: Bounds<F64>) -> F64 {
  rounding_error(one) + rounding_error(other)
}

// Whether an edge of either comes within `margin` of the other from outside its plane, other than
// at a corner that they share.
pub fn meet(one: Facet, other: Facet, margin: F64) -> Bool {
  has_edge_near(one, other, margin) or has_edge_near(other, one, margin)
}

// The same, but two that overlap in one plane count too.
pub fn meet_or_lie_flush(one: Facet, other: Facet, margin: F64) -> Bool {
  meet(one, other, margin) or lies_flush(one, other, margin) or lies_flush(other, one, margin)
}

fn has_edge_near(one: Facet, other: Facet, margin: F64) -> Bool {
  [a, b, c] = other
  normal = area_vector(a, b, c).normalize_or_zero()
  [(one[0], one[1]), (one[1], one[2]), (one[2], one[0])].any(((from, to)) => {
    (start, end) = (normal.dot(from - a), normal.dot(to - a))
    if start == end or min(start, end) > margin or max(start, end) < -margin { return false }
    if other.has(from) or other.has(to) { return false }

    nearest_to_plane = from.mix(to, (start / (start - end)).clamp(0.0, 1.0))
    distance(nearest_to_plane, a, b, c) <= margin
  })
}

// Whether one facet is in the other's plane, and they overlap.
fn lies_flush(one: Facet, other: Facet, margin: F64) -> Bool {
  normal = area_vector(other[0], other[1], other[2]).normalize_or_zero()
  one.all(corner => normal.dot(corner - other[0]).abs() <= margin)
    and not is_beyond_an_edge(one, other, margin)
    and not is_beyond_an_edge(other, one, margin)
}

fn is_beyond_an_edge(one: Facet, other: Facet, margin: F64) -> Bool {
  [a, b, c] = other
  [(a, b), (b, c), (c, a)].any(((from, to)) => {
    inward = area_vector(a, b, c).cross(to - from).normalize_or_zero()
    one.all(corner => inward.dot(corner - from) <= margin)
  })
}

// Finds the rims that lie one inside another in the same plane, as at the missing end of a pipe.
// The gap is then the ring between them, and a patch across either would cover the pipe's bore.
import extra/space { Bounds }
import extra/space/bvh
import ./polygon
import ./rims { Rim }

// Two rims that are flat but for rounding may be this far apart, as a share of the outer one's
// size.
const plane_tolerance = 0.001

// The cosine of the greatest angle between the two rims' planes, which is about 25 degrees.
const min_alignment = 0.9

// Returns a flag for each rim. Only a rim that passes `may_be_outer` counts as going around
// another.
pub fn find(rims: [Rim], may_be_outer: fn(Rim) -> Bool) -> List<Bool> {
  boxes = rims.map(rim => Bounds.from_points(rim.corners))
  by_place = bvh.new(boxes)
  var is_in_ring = List.filled(rims.size, false), nearby = List<Int>()
  for outer, rim in rims {
    if rim.is_crack() or not may_be_outer(rim) { continue }
    thickness = 2.0 * rim.warp() + plane_tolerance * rim.size
    by_place.query_box(boxes[outer].expand(thickness), edit nearby)
    for inner in nearby {
      if goes_around(rim, thickness, rims[inner]) {
        is_in_ring[outer] = true
        is_in_ring[inner] = true
      }
    }
  }

  is_in_ring
}

fn goes_around(outer: Rim, thickness: F64, inner: Rim) -> Bool {
  if inner.area.length() >= outer.area.length() or inner.is_crack() { return false }
  alignment = outer.area.normalize_or_zero().dot(inner.area.normalize_or_zero()).abs()
  if alignment < min_alignment { return false }
  if inner.corners.any(corner => outer.height_of(corner) > thickness) { return false }

  // The rims may share corners, so this tests the middle of each edge.
  outline = outer.flatten(outer.corners)
  flat = outer.flatten(inner.corners)
  List
    .filled_by(flat.size, i => flat[i].mix(flat[(i + 1) % flat.size], 0.5))
    .all(point => polygon.contains(outline, point))
}

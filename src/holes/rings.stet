// Finds the rims that lie one inside another in the same plane, as at the missing end of a pipe.
// The gap is then the ring between them, and a patch across either would cover the pipe's bore.
// The ring may have no width, as where a bore's wall isn't quite joined to the face around it.
import extra/space { Bounds }
import ../geometry/polygon
import ../geometry/triangles { Vector }
import ../search/spans { Span, Tree }
import ./rims { Rim }

// Two rims that are flat but for rounding may be this far apart, as a share of the outer one's
// size.
const plane_tolerance = 0.001

// Rims that were meant to match may miss each other by this share of their width.
const seam_tolerance = 0.02

// The cosine of the greatest angle between the two rims' planes, which is about 25 degrees.
const min_alignment = 0.9

// Faces that lean further than this, one way or the other, lie within 60 degrees of a rim's plane.
const min_lean = 0.5

// Returns a flag for each rim. Only a rim that passes `may_be_outer` counts as going around
// another.
pub fn find(rims: [Rim], may_be_outer: fn(Rim) -> Bool) -> List<Bool> {
  // Two points of each rim tell apart those that are in one place, but in different planes.
  by_place = Tree(rims.map(rim => {
    Span.between(middle_of_edge(rim, 0), middle_of_edge(rim, rim.corners.size / 3))
  }))

  var is_in_ring = List.filled(rims.size, false)
  for outer, rim in rims {
    if rim.is_crack() or not may_be_outer(rim) { continue }
    (warp, bounds) = (rim.warp(), Bounds.from_points(rim.corners))
    thickness = 2.0 * warp + plane_tolerance * rim.size

    // The border of a sheet, or an uneven rim, has whole hills near its plane. A hole in one of
    // those has the surface around it, and not a gap.
    may_hold_hills = rim.lean < -min_lean or warp > plane_tolerance * rim.size
    inners = by_place.filter(
      span => may_lie_in(rim, bounds, thickness, span),
      inner => {
        inner != outer
          and not (may_hold_hills and is_puncture(rims[inner], rim))
          and goes_around(rim, thickness, rims[inner])
      },
    )

    for inner in inners {
      is_in_ring[outer] = true
      is_in_ring[inner] = true
    }
  }

  is_in_ring
}

// Whether both ends of the span come close enough to the outer rim's bounds, and to its plane.
fn may_lie_in(outer: Rim, bounds: Bounds<F64>, thickness: F64, span: Span) -> Bool {
  // No rim that `goes_around` accepts is wider than the root of the outer one's area.
  reach = thickness + seam_tolerance * outer.area.length().sqrt()
  normal = outer.area.normalize_or_zero()
  [span.start, span.end].all(box => {
    (one, other) = (normal.times(box.low - outer.center), normal.times(box.high - outer.center))
    (low, high) = (one.min(other), one.max(other))
    box.intersects(bounds.expand(2.0 * reach))
      and low.x + low.y + low.z <= reach
      and high.x + high.y + high.z >= -reach
  })
}

fn middle_of_edge(rim: Rim, at: Size) -> Vector {
  rim.corners[at].mix(rim.corners[(at + 1) % rim.corners.size], 0.5)
}

// The surface goes on around it, and it's too small to be the other side of a seam.
fn is_puncture(inner: Rim, outer: Rim) -> Bool {
  inner.lean > min_lean and inner.size < outer.size / 2.0
}

fn goes_around(outer: Rim, thickness: F64, inner: Rim) -> Bool {
  // Of two rims that nearly match, either may be the larger.
  if inner.area.length() > 1.1 * outer.area.length() { return false }
  alignment = outer.area.normalize_or_zero().dot(inner.area.normalize_or_zero()).abs()
  if alignment < min_alignment { return false }
  seam = seam_tolerance * inner.area.length() / inner.size
  if inner.corners.any(corner => outer.height_of(corner) > thickness + seam) { return false }
  if inner.is_crack() { return false }

  // The rims may share corners or run along each other, so this tests points off the inner one.
  outline = outer.flatten(outer.corners)
  outer.flatten(points_just_inside(inner, seam)).all(point => polygon.contains(outline, point))
}

// There's one beside the middle of each edge.
fn points_just_inside(rim: Rim, distance: F64) -> List<Vector> {
  List.filled_by(rim.corners.size, i => {
    (from, to) = (rim.corners[i], rim.corners[(i + 1) % rim.corners.size])
    middle_of_edge(rim, i) + rim.area.cross(to - from).normalize_or_zero().scale(distance)
  })
}

// The terms in which claims compare a repaired model with the one in the file.
import ./geometry/triangles { Point, Triangle }

// The corner is where it was, or no further from there than the tolerance.
pub spec fn is_near(given: Point, kept: Point, tolerance: F64) -> Bool {
  start = given.with_plain_zeros()
  kept == start or (kept.position() - start.position()).length() <= tolerance
}

// It's the same triangle, in the same color, though it may have been turned around.
pub spec fn is_copy(given: Triangle, kept: Triangle, tolerance: F64) -> Bool {
  kept.attribute == given.attribute
    and is_near(given.a, kept.a, tolerance)
    and ((is_near(given.b, kept.b, tolerance) and is_near(given.c, kept.c, tolerance))
      or (is_near(given.b, kept.c, tolerance) and is_near(given.c, kept.b, tolerance)))
}

pub spec fn is_from(original: [Triangle], kept: Triangle, tolerance: F64) -> Bool {
  any given in original { is_copy(given, kept, tolerance) }
}

// One of the triangles stands in for the given one, unless that was of no use. A repeat may have
// had another color, or have started at another corner.
pub spec fn is_accounted_for(given: Triangle, triangles: [Triangle], tolerance: F64) -> Bool {
  not is_finite(given)
    or may_collapse(given, tolerance)
    or any kept in triangles { stands_for(given, kept, tolerance) }
}

pub spec fn stands_for(given: Triangle, kept: Triangle, tolerance: F64) -> Bool {
  reaches(given.a, kept, tolerance)
    and reaches(given.b, kept, tolerance)
    and reaches(given.c, kept, tolerance)
}

pub spec fn reaches(corner: Point, kept: Triangle, tolerance: F64) -> Bool {
  is_near(corner, kept.a, tolerance)
    or is_near(corner, kept.b, tolerance)
    or is_near(corner, kept.c, tolerance)
}

pub spec fn is_finite(triangle: Triangle) -> Bool {
  triangle.a.is_finite() and triangle.b.is_finite() and triangle.c.is_finite()
}

// Two of its corners are within the tolerance of one place.
pub spec fn may_collapse(given: Triangle, tolerance: F64) -> Bool {
  any place: Point { collapses_at(given, place, tolerance) }
}

pub spec fn collapses_at(given: Triangle, place: Point, tolerance: F64) -> Bool {
  (a, b, c) = (
    is_near(given.a, place, tolerance),
    is_near(given.b, place, tolerance),
    is_near(given.c, place, tolerance),
  )
  (a and b) or (b and c) or (c and a)
}

// The terms in which claims compare a repaired model with the one in the file.
import ./triangles { Point, Triangle }

// The corner is where it was, or no further from there than the tolerance.
pub spec fn is_near(given: Point, kept: Point, tolerance: F64) -> Bool {
  start = given.with_plain_zeros()
  kept == start or (kept.position() - start.position()).length() <= tolerance
}

// It's the same triangle, in the same color, though it may have been turned around.
pub spec fn is_copy(given: Triangle, kept: Triangle, tolerance: F64) -> Bool {
  kept.attribute == given.attribute
    and is_near(given.a, kept.a, tolerance)
    and ((is_near(given.b, kept.b, tolerance) and is_near(given.c, kept.c, tolerance))
      or (is_near(given.b, kept.c, tolerance) and is_near(given.c, kept.b, tolerance)))
}

pub spec fn is_from(original: [Triangle], kept: Triangle, tolerance: F64) -> Bool {
  any given in original { is_copy(given, kept, tolerance) }
}

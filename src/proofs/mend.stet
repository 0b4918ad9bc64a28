// Lemmas that follow the file's triangles through `connect` and trimming.
part of mend

import /src/geometry/mesh { Face, is_made_from, point_at }
import /src/geometry/triangles { Point }
import /src/joining/cleanup { is_needless_or_kept, is_twin }
import /src/joining/seams { is_nudged }
import /src/likeness { collapses_at, is_copy, is_finite, reaches, stands_for }

proof fn nudged_faces_are_copies(
  original: [Triangle],
  points: [Point],
  made: [Face],
  cleaned: [Face],
  nudged: [Face],
  tolerance: F64,
) {
  require made.size == original.size, nudged.size == cleaned.size
  require every id, face in made { is_made_from(points, face, original[id]) }
  require every face in cleaned { made.has(face) }
  require every id, face in nudged { is_nudged(points, cleaned[id], face, tolerance) }
  claim every face in nudged { is_from(original, triangle_of(points, face), tolerance) }

  prove every id, face in nudged { is_from(original, triangle_of(points, face), tolerance) } by {
    if made.find(cleaned[id]) is some(at) {
      prove is_copy(original[at], triangle_of(points, face), tolerance)
    }
  }
}

proof fn nudging_loses_nothing(
  given: Triangle,
  points: [Point],
  made: Face,
  cleaned: [Face],
  nudged: [Face],
  tolerance: F64,
) {
  require is_made_from(points, made, given), nudged.size == cleaned.size
  require not is_finite(triangle_of(points, made)) or is_needless_or_kept(made, cleaned)
  require every id, face in nudged { is_nudged(points, cleaned[id], face, tolerance) }
  claim is_accounted_for(given, triangles_of(points, nudged), tolerance)

  if cleaned.find_where(face => is_twin(face, made)) is some(id) {
    corner_is_reached(given.a, made.a, points, cleaned[id], nudged[id], tolerance)
    corner_is_reached(given.b, made.b, points, cleaned[id], nudged[id], tolerance)
    corner_is_reached(given.c, made.c, points, cleaned[id], nudged[id], tolerance)
  }
}

proof fn corner_is_reached(
  corner: Point,
  vertex: Size,
  points: [Point],
  before: Face,
  after: Face,
  tolerance: F64,
) {
  require point_at(points, vertex) == corner.with_plain_zeros()
  require before.a == vertex or before.b == vertex or before.c == vertex
  require is_nudged(points, before, after, tolerance)
  claim reaches(corner, triangle_of(points, after), tolerance)
}

proof fn dropping_loses_nothing(
  given: Triangle,
  points: [Point],
  before: [Face],
  after: [Face],
  tolerance: F64,
) {
  require is_accounted_for(given, triangles_of(points, before), tolerance)
  require every face in before { is_needless_or_kept(face, after) }
  claim is_accounted_for(given, triangles_of(points, after), tolerance)

  if before.first_where(it => stands_for(given, triangle_of(points, it), tolerance)) is some(face) {
    if after.find_where(other => is_twin(other, face)) is some(id) {
      prove stands_for(given, triangles_of(points, after)[id], tolerance)
    } else {
      prove collapses_at(given, point_at(points, face.a), tolerance)
        or collapses_at(given, point_at(points, face.b), tolerance)
        or collapses_at(given, point_at(points, face.c), tolerance)
    }
  }
}

proof fn trimming_loses_no_more(
  given: Triangle,
  points: [Point],
  before: [Face],
  after: [Face],
  removed: [Triangle],
  tolerance: F64,
) {
  require is_accounted_for(given, triangles_of(points, before), tolerance)
  require every face in before { after.has(face) or removed.has(triangle_of(points, face)) }
  claim is_accounted_for(given, triangles_of(points, after), tolerance)
    or is_accounted_for(given, removed, tolerance)
}

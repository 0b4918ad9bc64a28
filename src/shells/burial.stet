// Tests whether several shells surround another between them, though none of them does alone.
import extra/space { Bounds }
import ../geometry/mesh { Mesh }
import ../geometry/surfaces { Surface }
import ../geometry/triangles { Vector, area_vector, rounding_error }
import ./probe { Probe }
import ./shells { Shell }

// A convex part of a face.
type Piece = List<Vector>

data Plane { point: Vector, normal: Vector }

// The points that are tested lie this many rounding errors to each side of a face. So a face that's
// flush with an outer wall is exposed, but the hairline between two parts that abut is no way out.
const offset_in_margins = 4.0

// Each point that `sample_points` gives for a buried shell is well within this many of a cover.
pub const reach_in_margins = 4.0 * offset_in_margins

// Points from a few faces all over the surface. A corner is the likeliest to be exposed, but may
// bulge through a hole of an open cover and still count as buried.
pub fn sample_points(mesh: Mesh, surface: Surface, may_cover_be_open: Bool) -> List<Vector> {
  surface.chunks(surface.size.ceil_div(16)).map(ids => ids[0]).flat_map(id => {
    if may_cover_be_open { [mesh.middle(id)] } else { copy mesh.corners(id)[..] }
  })
}

// Whether both sides of every face of the shell are wholly inside the covers.
pub fn is_buried(edit probe: Probe, mesh: Mesh, surface: Surface, covers: [Shell]) -> Bool {
  bounds = mesh.bounds(surface)
  var reach = Bounds.empty<F64>()
  for cover in covers { reach = reach.union(cover.bounds) }
  if not reach.contains_bounds(bounds) { return false }

  // The covers that take in most of the shell tend to need the fewest cuts.
  var best_first = covers.sorted_by(cover => -shared_volume(cover.bounds, bounds))
  are_all_closed = covers.all(cover => not cover.is_open)
  margin = rounding_error(reach)
  for face in surface {
    [a, b, c] = mesh.corners(face)
    for side in [1.0, -1.0] {
      plane = Plane { point: a, normal: plane_of(a, b, c).normal.scale(side) }
      is_covered =
        is_side_covered(edit probe, [a, b, c], plane, edit best_first, are_all_closed, margin)
      if not is_covered { return false }
    }
  }

  true
}

// A piece is covered if its middle is inside a cover, and none of that cover's walls cuts it. If
// one does, each half is tried in turn. So no gap is missed for lying between the corners.
fn is_side_covered(
  edit probe: Probe,
  take face: Piece,
  plane: Plane,
  edit covers: [Shell],
  are_all_closed: Bool,
  margin: F64,
) -> Bool {
  offset = offset_in_margins * margin
  var pending: List<Piece> = [face]
  while pending.pop() is some(piece) {
    middle = center_of(piece) + plane.normal.scale(offset)
    found = covers.find_where(it => probe.holds(it, middle, margin)) else return false
    cover = copy covers[found]

    // It's likely to hold the next piece too. But a piece isn't cut at a hole, so where a cover has
    // one, their order can change the answer.
    if are_all_closed { covers[..found + 1].rotate_right(1) }

    nearby = probe.faces_near(cover.surface, Bounds.from_points(piece).expand(offset + margin))
    walls = nearby.filter(wall => {
      plane.meets(wall, offset + margin) and plane_of(wall[0], wall[1], wall[2]).cuts(piece, margin)
    })

    // Walls that are close in the list tend to be close in space, so the middle one halves the
    // work.
    if walls.get(walls.size / 2) is some([a, b, c]) {
      pending.push(plane_of(a, b, c).part_above(piece))
      pending.push(plane_of(a, c, b).part_above(piece))
    }
  }

  true
}

fn shared_volume(one: Bounds<F64>, other: Bounds<F64>) -> F64 {
  size = one.high.min(other.high) - one.low.max(other.low)
  size.x * size.y * size.z
}

fn center_of(piece: [Vector]) -> Vector {
  var total = Vector.zero()
  for corner in piece { total += corner }
  total.scale(1.0 / F64(piece.size))
}

fn plane_of(a: Vector, b: Vector, c: Vector) -> Plane {
  Plane { point: a, normal: area_vector(a, b, c).normalize_or_zero() }
}

fn Plane.height_of(self, point: Vector) -> F64 { @normal.dot(point - @point) }

fn Plane.meets(self, corners: [Vector], margin: F64) -> Bool {
  corners.any(it => @height_of(it) >= -margin) and corners.any(it => @height_of(it) <= margin)
}

// The margin keeps a plane from cutting its own halves again, so the search ends.
fn Plane.cuts(self, piece: Piece, margin: F64) -> Bool {
  piece.any(it => @height_of(it) > margin) and piece.any(it => @height_of(it) < -margin)
}

fn Plane.part_above(self, piece: Piece) -> Piece {
  var part = Piece()
  for at, from in piece {
    to = piece[(at + 1) % piece.size]
    (start, end) = (@height_of(from), @height_of(to))
    if start >= 0.0 { part.push(from) }
    if min(start, end) < 0.0 < max(start, end) { part.push(from.mix(to, start / (start - end))) }
  }

  part
}

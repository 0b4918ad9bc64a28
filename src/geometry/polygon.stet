// Cuts a flat polygon into triangles, by clipping off one corner at a time.
import vectors { Vec2 }

pub type Corner = Vec2<F64>

// Each item is three indexes of corners, in the polygon's own direction.
pub type Pieces = List<(Size, Size, Size)>

// The corners run counterclockwise, and `may_join` says which diagonals may be used. Returns none
// if it finds no way to do that without folding a triangle over, as when the polygon crosses
// itself.
pub fn triangulate(corners: [Corner], may_join: fn(Size, Size) -> Bool) -> Pieces? {
  require corners.size >= 3

  // Smaller areas than this are rounding errors of corners that lie in a line.
  margin = 1e-14 * (corners.map(it => (it - corners[0]).length_squared()).max() else panic("has 3"))
  count = corners.size

  // If any corner is in the way of a diagonal, then one that doesn't bulge outward is.
  dents = List.filled_by(count, i => i).filter(i => {
    turn(corners[(i + count - 1) % count], corners[i], corners[(i + 1) % count]) <= margin
  })

  clip(count, may_join, (i, j, k) => {
    (a, b, c) = (corners[i], corners[j], corners[k])
    turn(a, b, c) > margin and not dents.any(dent => {
      p = corners[dent]
      dent != i
        and dent != j
        and dent != k
        and turn(c, a, p) >= -margin
        and turn(a, b, p) >= -margin
        and turn(b, c, p) >= -margin
    })
  })
}

// For a polygon whose corners all lie in a line, where no triangle can have an area.
pub fn triangulate_line(count: Size, may_join: fn(Size, Size) -> Bool) -> Pieces? {
  require count >= 3

  clip(count, may_join, (_, _, _) => true)
}

// Counts the edges that a ray to the right crosses. A point on an edge may go either way.
pub fn contains(corners: [Corner], point: Corner) -> Bool {
  var is_inside = false
  for i, a in corners {
    b = corners[(i + 1) % corners.size]
    spans = (a.y > point.y) != (b.y > point.y)
    if spans and (turn(a, b, point) > 0.0) == (b.y > a.y) { is_inside = not is_inside }
  }

  is_inside
}

// This is positive if the path from a through b to c turns left.
fn turn(a: Corner, b: Corner, c: Corner) -> F64 { (b - a).cross(c - a) }

fn clip(
  count: Size,
  may_join: fn(Size, Size) -> Bool,
  is_ear: fn(Size, Size, Size) -> Bool,
) -> Pieces? {
  var next: List<Size> = List.filled_by(count, i => (i + 1) % count)
  var pieces = Pieces(), at: Size = 0, refusals = 0
  while pieces.size < count - 2 {
    (tip, end) = (next[at], next[next[at]])
    is_last = next[end] == at
    if is_ear(at, tip, end) and (is_last or may_join(at, end)) {
      pieces.push((at, tip, end))
      next[at] = end
      at = end  // Staying here would make a fan of slivers.
      refusals = 0
    } else {
      refusals += 1
      if refusals == count - pieces.size { return none }
      at = tip
    }
  }

  pieces
}

import math { tau }
import vectors { vec2 }

fn corners_of(pairs: [(Int, Int)]) -> List<Corner> { pairs.map(((x, y)) => vec2(F64(x), F64(y))) }

// If no piece is folded over, and their edges cancel out to leave the outline, they tile it
// exactly.
fn expect_tiled(corners: [Corner]) {
  pieces = triangulate(corners, (_, _) => true) else panic("it wasn't triangulated")
  expect pieces.size == corners.size - 2
  expect pieces.all(((a, b, c)) => (corners[b] - corners[a]).cross(corners[c] - corners[a]) > 0.0)

  edges = pieces.flat_map(((a, b, c)) => [(a, b), (b, c), (c, a)])
  outline = edges.filter(((from, to)) => not edges.has((to, from)))
  expect outline.sorted()
    == List.filled_by(corners.size, i => (Size(i), Size((i + 1) % corners.size)))
}

test "a comb with corners in a line is tiled, wherever it starts" {
  comb = corners_of([
    (0, 0),
    (1, 0),
    (2, 0),
    (5, 0),
    (5, 3),
    (4, 3),
    (4, 1),
    (3, 1),
    (3, 3),
    (2, 3),
    (2, 1),
    (1, 1),
    (1, 3),
    (0, 3),
    (0, 1),
  ])
  start = each(0..15)
  expect_tiled(comb[start..] + comb[..start])
}

test "any star is tiled" (more_radii: List<u8>) {
  radii = more_radii + [3, 200, 40]
  expect_tiled(List.filled_by(radii.size, i => {
    angle = tau * F64(i) / F64(radii.size)
    vec2(angle.cos(), angle.sin()).scale(1.0 + F64(radii[i]))
  }))
}

test "a polygon that crosses itself is refused" {
  expect triangulate(corners_of([(0, 0), (9, 0), (4, 5), (5, 5)]), (_, _) => true) is none
}

test "a diagonal that's taken isn't used" {
  square = corners_of([(0, 0), (1, 0), (1, 1), (0, 1)])
  expect triangulate(square, (a, b) => a + b != 2) == [(1, 2, 3), (3, 0, 1)]
  expect triangulate(square, (_, _) => false) is none
  expect triangulate_line(4, (a, b) => a + b != 2) == [(1, 2, 3), (3, 0, 1)]
}

test "a point in a notch is outside" {
  notched = corners_of([(0, 0), (4, 0), (4, 4), (2, 2), (0, 4)])
  points = corners_of([(1, 2), (2, 1), (2, 3), (-1, 2), (5, 2)])
  expect points.map(point => contains(notched, point)) == [true, true, false, false, false]
}

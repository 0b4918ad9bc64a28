// Models for the tests to damage and mend.
import math { pi, tau }
import vectors { vec3 }
import ../geometry/triangles { Point, Triangle, Vector }
import ../stl

pub fn point(x: F64, y: F64, z: F64) -> Point { Point.near(vec3(x, y, z)) }

pub fn quad(a: Point, b: Point, c: Point, d: Point) -> List<Triangle> {
  [Triangle { a, b, c }, Triangle { a, b: c, c: d }]
}

// It faces up if the four corners run counterclockwise, seen from above.
pub fn quad_of(corners: [Point]) -> List<Triangle> {
  quad(corners[0], corners[1], corners[2], corners[3])
}

pub fn fin(a: Point, b: Point, c: Point) -> List<Triangle> { [Triangle { a, b, c }] }

// Faces outward. There are two triangles each for the top, bottom, front, back, left and right.
pub fn block(low: Vector, high: Vector) -> List<Triangle> {
  p = List.filled_by(
    8,
    i => point(
      if (i & 1) == 0 { low.x } else { high.x },
      if (i & 2) == 0 { low.y } else { high.y },
      if (i & 4) == 0 { low.z } else { high.z },
    ),
  )
  sides = [(4, 5, 7, 6), (0, 2, 3, 1), (0, 1, 5, 4), (2, 6, 7, 3), (0, 4, 6, 2), (1, 3, 7, 5)]
  sides.flat_map(((a, b, c, d)) => quad(p[a], p[b], p[c], p[d]))
}

pub fn cube(low: F64, high: F64) -> List<Triangle> {
  block(vec3(low, low, low), vec3(high, high, high))
}

pub fn file_of(triangles: [Triangle]) -> List<u8> { stl.write(List.filled(80, u8(' ')), triangles) }

pub fn turned(triangle: Triangle) -> Triangle {
  Triangle { ..triangle, b: triangle.c, c: triangle.b }
}

pub fn moebius_strip() -> List<Triangle> {
  // The strip's one border goes around twice, in 24 steps.
  border = List.filled_by(24, i => {
    angle = tau * F64(i) / 12.0
    radius = 3.0 + (angle / 2.0).cos()
    point(radius * angle.cos(), radius * angle.sin(), (angle / 2.0).sin())
  })

  List.filled_by(12, i => i).flat_map(i => {
    quad(border[i], border[i + 1], border[(i + 13) % 24], border[i + 12])
  })
}

pub fn inside_out(triangles: [Triangle]) -> List<Triangle> { triangles.map(turned) }

// Runs counterclockwise around the z axis.
pub fn circle(radius: F64, z: F64, corners: Size) -> List<Point> {
  List.filled_by(corners, i => {
    angle = tau * F64(i) / F64(corners)
    point(radius * angle.cos(), radius * angle.sin(), z).with_plain_zeros()
  })
}

// Joins two loops. It faces outward if they run counterclockwise and the first is lower.
pub fn band(first: [Point], second: [Point]) -> List<Triangle> {
  List.filled_by(first.size, i => i).flat_map(i => {
    next = (i + 1) % first.size
    quad(first[i], first[next], second[next], second[i])
  })
}

// Both of its ends are open.
pub fn tube(radius: F64, height: F64, corners: Size) -> List<Triangle> {
  band(circle(radius, 0.0, corners), circle(radius, height, corners))
}

// A sphere around the origin, listed from the bottom up.
pub fn ball(radius: F64, bands: Size) -> List<Triangle> {
  circles = List.filled_by(bands + 1, i => {
    angle = pi * F64(i) / F64(bands)
    width = if i == bands { 0.0 } else { radius * angle.sin() }
    circle(width, -radius * angle.cos(), 2 * bands)
  })

  List
    .filled_by(bands, i => i)
    .flat_map(i => band(circles[i], circles[i + 1]))
    .filter(t => t.a != t.b and t.b != t.c)
}

// Spins a path of radii and heights around the z axis. Where the path rises, it faces outward.
pub fn lathe(path: [(F64, F64)], corners: Size) -> List<Triangle> {
  circles = path.map(((radius, z)) => circle(radius, z, corners))
  List
    .filled_by(path.size - 1, i => i)
    .flat_map(i => band(circles[i], circles[i + 1]))
    .filter(t => t.a != t.b and t.b != t.c)
}

// Cuts each edge that lies at this height into equal parts, and its triangle with it.
pub fn split_at_height(triangles: [Triangle], z: F64, parts: Size) -> List<Triangle> {
  triangles.flat_map(t => {
    (a, b, c) = [(t.a, t.b, t.c), (t.b, t.c, t.a), (t.c, t.a, t.b)].first_where(((from, to, _)) => {
      from.position().z == z and to.position().z == z
    }) else return [t]

    steps =
      List.filled_by(parts, i => Point.near(a.position().mix(b.position(), F64(i) / F64(parts))))
    path = steps + [b]
    List.filled_by(parts, i => Triangle { a: path[i], b: path[i + 1], c })
  })
}

// A square sheet that faces up, with two triangles in each cell of a grid, row by row.
pub fn landscape(cells: Size, height: fn(F64, F64) -> F64) -> List<Triangle> {
  rows = List.filled_by(cells + 1, y => {
    List.filled_by(cells + 1, x => point(F64(x), F64(y), height(F64(x), F64(y))).with_plain_zeros())
  })

  List.filled_by(cells * cells, i => (i % cells, i / cells)).flat_map(((x, y)) => {
    quad(rows[y][x], rows[y][x + 1], rows[y + 1][x + 1], rows[y + 1][x])
  })
}

// The unit cube at this place in a grid.
pub fn cell(x: Int, y: Int, z: Int) -> List<Triangle> {
  low = vec3(F64(x), F64(y), F64(z))
  block(low, low + vec3(1.0, 1.0, 1.0))
}

// Cuts each quad along its other diagonal.
pub fn recut(quads: [Triangle]) -> List<Triangle> {
  quads.chunks(2).map(pair => quad(pair[0].b, pair[0].c, pair[1].c, pair[0].a)).join([])
}

// The corners of a level square around (42, 42), which point along the axes.
pub fn diamond(radius: F64, z: F64) -> List<Point> {
  [(0.0, -radius), (radius, 0.0), (0.0, radius), (-radius, 0.0)].map(((x, y)) => {
    point(42.0 + x, 42.0 + y, z)
  })
}

// An octahedron around (42, 42, 42) that has lost this much of its tip.
pub fn octahedron(radius: F64, lost: F64 = 0.0) -> List<Triangle> {
  (waist, bottom) = (diamond(radius, 42.0), point(42.0, 42.0, 42.0 - radius))
  lower = List.filled_by(4, i => Triangle { a: bottom, b: waist[(i + 1) % 4], c: waist[i] })
  lower + band(waist, diamond(lost, 42.0 + radius - lost)).filter(t => t.b != t.c)
}

// A cube of this size, on top of others that start at (40, 40, bottom).
pub fn stacked(size: F64, bottom: F64, level: Int) -> List<Triangle> {
  low = vec3(40.0, 40.0, bottom + size * F64(level))
  block(low, low + vec3(size, size, size))
}

// The corners of a level square around (x, x), counterclockwise from above.
pub fn square(x: F64, radius: F64, z: F64) -> List<Point> {
  [(-1.0, -1.0), (1.0, -1.0), (1.0, 1.0), (-1.0, 1.0)].map(((i, j)) => {
    point(x + i * radius, x + j * radius, z)
  })
}

// A box that lacks half of its top.
pub fn open_box() -> List<Triangle> { copy cube(32.0, 52.0)[1..] }

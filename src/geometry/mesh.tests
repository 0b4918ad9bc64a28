import ../testing/samples { cube, point }

test "a cube's 36 corners are 8 vertices, with 18 edges of two sides each" {
  mesh = Mesh.of(cube(0.0, 1.0))
  expect mesh.points.size == 8 and mesh.triangles() == cube(0.0, 1.0)

  var edges = 0
  mesh.each_edge(sides => {
    expect sides is [one, other] and one.from == other.to and one.to == other.from
    edges += 1
  })

  expect edges == 18
}

test "zero and negative zero are the same place" {
  var triangles = cube(0.0, 1.0)
  triangles[2].a = point(-0.0, 0.0, -0.0)
  expect triangles != cube(0.0, 1.0) and Mesh.of(triangles).triangles() == cube(0.0, 1.0)
}

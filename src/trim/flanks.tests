import ../geometry/mesh { Mesh }
import ../geometry/triangles { Triangle, Vector }
import ../holes/holes
import ../testing/samples { cell, fin, inside_out, lathe, point, recut }

// For each closed part, how many spaces it makes, counting the one around it.
fn spaces_of(triangles: [Triangle]) -> List<Int?> {
  limits = holes.Limits { max_size: 0.0, max_warp: 0.0 }
  seen = Survey(Mesh.of(triangles), [], limits)
  parts.find_closed(seen).map(part => {
    volumes = part.surfaces.map(index => seen.mesh.volume(seen.surfaces[index], Vector.zero()))
    join(seen, part, volumes, 1e-6).map(it => Int(Set.of(it.labels).size))
  })
}

test "two blocks make two rooms, and a double wall has a gap whichever way its layers face" {
  upper = each(recut(cell(0, 0, 1)), inside_out(recut(cell(0, 0, 1))))
  expect spaces_of(cell(0, 0, 0) + upper) == [4]
  expect spaces_of(cell(0, 0, 0)[2..] + upper) == [3]
}

test "layers with the same cuts have a gap for each pair of triangles" {
  expect spaces_of(cell(0, 0, 0) + cell(0, 0, 1)) == [5]
}

test "blocks that share just an edge are separate parts, and an open one is left out" {
  expect spaces_of(cell(0, 0, 0) + cell(1, 0, 1)) == [2, 2]
  expect spaces_of(cell(0, 0, 0) + cell(1, 0, 1)[1..]) == [2]
}

test "flush faces with different outlines are each left with their own part" {
  tube = lathe([(1.0, 0.0), (2.0, 0.0), (2.0, 1.0), (1.0, 1.0), (1.0, 0.0)], 4)
  upper = lathe([(1.0, 1.0), (2.0, 1.0), (2.0, 2.0), (1.0, 2.0), (1.0, 1.0)], 4)
  base = lathe([(0.0, -1.0), (2.0, -1.0), (2.0, 0.0), (0.0, 0.0)], 4)

  // Beside the three rooms, there's a gap for each quarter of the ring between the tubes.
  expect spaces_of(each(copy base, inside_out(base)) + tube + upper) == [1 + 3 + 4]
}

test "an edge with a face of no area is done without" {
  (a, b, middle) = (point(0.0, 0.0, 1.0), point(1.0, 0.0, 1.0), point(0.5, 0.0, 1.0))
  corner = point(1.0, 1.0, 1.0)
  top = fin(a, b, middle) + fin(a, middle, corner) + fin(middle, b, corner)
  expect spaces_of(top + cell(0, 0, 0)[1..] + recut(cell(0, 0, 1))) == [4]
}

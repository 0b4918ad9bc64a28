import random
import vectors { vec3 }
import ../geometry/mesh { Mesh }
import ../geometry/triangles { Triangle }
import ../holes/holes
import ../testing/drawn
import ../testing/samples { cell, inside_out, lathe, recut }

// For each part, its numbers of rooms and of gaps.
fn rooms_and_gaps(triangles: [Triangle]) -> List<(Int, Int)> {
  limits = holes.Limits { max_size: 0.0, max_warp: 0.0 }
  find(Survey(Mesh.of(triangles), [], limits)).map(layout => {
    gaps = layout.spaces.count(space => space.is_gap)
    (layout.spaces.size - 1 - gaps, gaps)
  })
}

test "a double wall has a gap and not a room, however it's rotated and rounded" (seed: u64) {
  var rng = random.new(seed)
  given = drawn.tumbled(edit rng, [cell(0, 0, 0) + recut(cell(0, 0, 1))])[0]
  expect rooms_and_gaps(drawn.some_turned(edit rng, given)) == [(2, 1)]
}

test "a tiny pocket in a large wall is a room, whichever way the blocks face" {
  lower = lathe([(0.0, 0.0), (100.0, 0.0), (100.0, 50.0), (0.0, 50.0)], 4)
  pocket = [(0.0, 50.1), (0.1, 50.1), (0.1, 50.0), (100.0, 50.0)]
  upper = lathe(pocket + [(100.0, 99.0), (0.0, 99.0)], 4)
  given = each(copy lower, inside_out(lower)) + each(copy upper, inside_out(upper))
  expect rooms_and_gaps(given) == [(3, 0)]
}

test "stacks that overlap at the edge of their walls have no spaces to tell apart" {
  stack = cell(0, 0, 0) + recut(cell(0, 0, 1))
  tilted = drawn.moved(stack, at => {
    vec3(at.x, 0.75 * at.y - 0.5 * (at.z - 1.0), 1.0 + 0.5 * at.y + 0.75 * (at.z - 1.0))
  })

  expect rooms_and_gaps(stack + tilted) == []
}

// These tests compare the search with a count of cells, on boxes that have whole coordinates.
import random { Rng }
import vectors { vec3 }
import ../geometry/triangles { Triangle, Vector }
import ../testing/drawn { Part }
import ../testing/samples { block, inside_out }
import ../testing/settings { exact, usual }

type Cell = [Int; 3]

// It has the cells from `low` up to, but not including, `high`.
data Box { low: Cell, high: Cell }

fn Box.has(self, cell: Cell) -> Bool {
  every axis in 0..3 { @low[axis] <= cell[axis] < @high[axis] }
}

fn Box.cells(self) -> List<Cell> {
  var cells = List<Cell>()
  for x in @low[0]..@high[0] {
    for y in @low[1]..@high[1] {
      for z in @low[2]..@high[2] { cells.push([x, y, z]) }
    }
  }

  cells
}

// The cells that lie against its walls, on either side.
fn Box.lining(self) -> List<Cell> {
  var cells = List<Cell>()
  for axis in 0..3 {
    for wall in [@low[axis], @high[axis]] {
      var slab = self
      (slab.low[axis], slab.high[axis]) = (wall - 1, wall + 1)
      cells += slab.cells()
    }
  }

  cells
}

fn Box.part(self) -> Part { block(corner_of(@low), corner_of(@high)) }

fn corner_of(cell: Cell) -> Vector { vec3(F64(cell[0]), F64(cell[1]), F64(cell[2])) }

fn is_enclosed(box: Box, others: [Box]) -> Bool {
  box.lining().all(cell => others.any(other => other.has(cell)))
}

// Cuts a block into pieces, and moves their walls, so that they overlap, abut or leave a gap.
fn draw_solids(edit rng: Rng) -> List<Box> {
  var boxes: List<Box> = [Box { low: [0, 0, 0], high: [8, 8, 8] }]
  for axis in 0..=rng.below(3) {
    at = rng.below(boxes.size)
    var upper = boxes[at]
    upper.low[axis] = 3 + rng.below(3)
    boxes[at].high[axis] = upper.low[axis]
    boxes.push(upper)
  }

  for edit box in boxes {
    for axis in 0..3 {
      box.low[axis] -= [-1, 0, 0, 0, 1, 1, 2, 3][rng.below(8)]
      box.high[axis] += [-1, 0, 0, 0, 1, 1, 2, 3][rng.below(8)]
    }
  }

  boxes
}

fn draw_hollow(edit rng: Rng) -> Box {
  Box {
    low: [rng.below(4), rng.below(4), rng.below(4)],
    high: [8 - rng.below(4), 8 - rng.below(4), 8 - rng.below(4)],
  }
}

// Boxes that shared an edge wouldn't be closed, and a solid that's buried could be a cavity too.
fn draw_scene(edit rng: Rng) -> (List<Box>, Box) {
  loop {
    (solids, hollow) = (draw_solids(edit rng), draw_hollow(edit rng))
    boxes = solids + [hollow]
    corners = Set.of(boxes.flat_map(box => box.part().flat_map(t => [t.a, t.b, t.c])))
    is_clear = solids.all(solid => not is_enclosed(solid, boxes))
    if corners.size == 8 * boxes.size and is_clear { return (solids, hollow) }
  }
}

test "an inward box stays hollow exactly when solids enclose it, however it's rotated" (seed: u64) {
  var rng = random.new(seed)
  (solids, hollow) = draw_scene(edit rng)
  upright = solids.map(solid => solid.part()) + [hollow.part()]
  parts = if rng.below(4) == 0 { upright } else { drawn.tumbled(edit rng, upright) }
  (outer, inner) = (parts[..solids.size].join([]), parts[solids.size])

  given = outer + inside_out(inner)
  damaged = if rng.below(2) == 0 { inside_out(given) } else { copy given }
  mended = usual.mend(damaged, 5.0)
  if is_enclosed(hollow, solids) {
    expect mended.triangles == given
  } else {
    expect mended.triangles == outer + inner
  }
}

test "the scenes include many of each kind" {
  var rng = random.new(1)
  scenes = List.filled_by(200, _ => draw_scene(edit rng))
  exposed = scenes.count(((solids, hollow)) => not is_enclosed(hollow, solids))
  in_one = scenes.count(((solids, hollow)) => solids.any(solid => is_enclosed(hollow, [solid])))
  expect exposed >= 30 and scenes.size - exposed - in_one >= 30
}

fn is_left_hollow(given: [Triangle], max_size: F64) -> Bool {
  surfaces = exact.mend(given, max_size).surfaces
  surfaces[surfaces.size - 1].role is :cavity
}

fn expect_no_cavity_lost(seed: u64) {
  var rng = random.new(seed)
  (solids, hollow) = draw_scene(edit rng)
  var parts = solids.map(solid => solid.part()) + [inside_out(hollow.part())]
  for edit part in parts {
    (first, lost) = (2 * rng.below(6), rng.below(3))
    part.remove_range(first, first + lost)
  }

  given = drawn.tumbled(edit rng, parts).join([])
  if is_left_hollow(given, 0.0) { expect is_left_hollow(given, 1e6) }
}

test "filling the holes in the boxes never turns a cavity into a solid" (seed: u64) {
  expect_no_cavity_lost(seed)
}

test "nor does it in rare scenes, where the cavity reaches through a hole and is barely enclosed" {
  expect_no_cavity_lost(each(83_788, 95_932, 183_006, 216_415, 225_643, 326_872))
}

test "a patch that's buried in another solid may cross a cavity that spans the two" {
  lower = block(vec3(0.0, 0.0, 0.0), vec3(10.0, 10.0, 6.0))[2..]
  upper = block(vec3(-1.0, -1.0, 4.0), vec3(11.0, 11.0, 20.0))
  given = lower + upper + inside_out(block(vec3(3.0, 3.0, 2.0), vec3(7.0, 7.0, 18.0)))
  mended = exact.mend(given, 1e6)
  expect mended.triangles[..given.size] == given and mended.is_printable()
}

test "a patch isn't laid flush with an outer wall of the solids that a cavity spans" {
  var rng = random.new(u64(each(0..100)))
  first = Box { low: [0, 0, -3], high: [5, 11, 9] }.part()
  second = Box { low: [1, -1, -1], high: [7, 8, 10] }.part()
  hollow = inside_out(Box { low: [0, 2, 1], high: [6, 6, 8] }.part())
  parts = [first[..8] + first[9..], second, hollow[..8] + hollow[10..]]
  given = drawn.tumbled(edit rng, parts).join([])
  expect is_left_hollow(given, 0.0) and is_left_hollow(given, 1e6)
}

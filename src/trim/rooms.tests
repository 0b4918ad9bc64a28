// These tests trim models that are built on a grid, and check them against a count of cells.
import random { Rng }
import vectors { vec3 }
import ../geometry/triangles { Triangle, Vector }
import ../testing/drawn
import ../testing/samples { block, cell, cube, inside_out, recut }
import ../testing/settings { exact }

type Cell = (Int, Int, Int)

// The square between two cells, which has no wall, a single one or a double one.
data Square { one: Cell, other: Cell, layers: Int, quad: List<Triangle> }

// The blocks lie in 1..=size, so the cells around them are empty.
fn squares_of_blocks(edit rng: Rng, size: Int) -> List<Square> {
  (fullness, doubling) = (2 + rng.below(9), rng.below(5))
  var all = List<Cell>()
  for x in 0..=size {
    for y in 0..=size {
      for z in 0..=size { all.push((x, y, z)) }
    }
  }

  filled = Set.of(all.filter(((x, y, z)) => x * y * z > 0 and rng.below(10) < fullness))

  var squares = List<Square>()
  for (x, y, z) in all {
    for (other, at) in [((x, y, z + 1), 0), ((x, y + 1, z), 6), ((x + 1, y, z), 10)] {
      blocks = Int(filled.has((x, y, z))) + Int(filled.has(other))
      layers = if blocks == 2 and rng.below(4) >= doubling { 1 } else { blocks }
      squares.push(Square { one: (x, y, z), other, layers, quad: cell(x, y, z)[at..at + 2] })
    }
  }

  squares
}

// The cells that hold solid: those that border the air, or lie behind a double wall from solid. Any
// other beside solid is air, and so are those outside the squares' reach.
fn solid_cells(squares: [Square], size: Int) -> Set<Cell> {
  var air = Set<Cell>(), solid = Set<Cell>()
  for square in squares {
    for (x, y, z) in [square.one, square.other] {
      if x * y * z == 0 or max(x, max(y, z)) > size { _ = air.add((x, y, z)) }
    }
  }

  for _ in 0..size {
    spread(squares, edit air, solid, [0])
    solid.add_all(bordering(squares, air, solid))
    spread(squares, edit solid, air, [0, 2])
    air.add_all(bordering(squares, solid, air))
  }

  solid
}

fn both_ways(squares: [Square]) -> List<(Cell, Cell, Int)> {
  squares.flat_map(it => [(it.one, it.other, it.layers), (it.other, it.one, it.layers)])
}

fn bordering(squares: [Square], these: Set<Cell>, taken: Set<Cell>) -> Set<Cell> {
  Set.of(both_ways(squares).filter_map(((from, to, _)) => {
    if these.has(from) and not these.has(to) and not taken.has(to) { to } else { none }
  }))
}

fn spread(squares: [Square], edit these: Set<Cell>, taken: Set<Cell>, through: [Int]) {
  ways = squares.filter(square => through.has(square.layers))
  loop {
    more = bordering(ways, these, taken)
    if more.is_empty() { return }
    these.add_all(more)
  }
}

// The second layer is never an exact repeat, which would make the wall a single one.
fn wall_of(edit rng: Rng, square: Square) -> List<Triangle> {
  cut = if rng.below(2) == 0 { recut(square.quad) } else { square.quad }
  first = drawn.some_turned(edit rng, cut)
  other_cut = if cut == square.quad { recut(square.quad) } else { square.quad }
  second = if rng.below(2) == 0 {
    inside_out(first)
  } else {
    drawn.some_turned(edit rng, other_cut)
  }

  [first, second][..square.layers].join([])
}

test "blocks lose just the walls between solid cells, and only films are called scraps" (
  seed: u64,
) {
  var rng = random.new(seed)
  size = 2 + rng.below(4)
  squares = squares_of_blocks(edit rng, size)
  solid = solid_cells(squares, size)

  // Each triangle's color is the number of solid cells beside it.
  walls = squares.flat_map(square => {
    attribute = u16(Int(solid.has(square.one)) + Int(solid.has(square.other)))
    wall_of(edit rng, square).map(triangle => Triangle { ..triangle, attribute })
  })

  var given = copy drawn.tumbled(edit rng, [walls])[0]
  rng.shuffle(edit given)
  mended = exact.trim(given, [0.0, 1e6][rng.below(2)])
  expect mended.trimmed.inner_walls.sorted().map(id => given[id])
    == given.filter(it => it.attribute == 2)
  expect mended.trimmed.scraps.all(scrap => scrap.faces.all(id => given[id].attribute == 0))
  expect mended.triangles.count(it => it.attribute == 1) == given.count(it => it.attribute == 1)
}

// The unit squares of a cavity that has the cells in 1..=size, and of the whole blocks that stand
// or float in it. Each triangle's color is the number of solid cells beside it.
fn furnished_cavity(edit rng: Rng, size: Int) -> List<Triangle> {
  var all = List<Cell>()
  for x in 1..=size {
    for y in 1..=size {
      for z in 1..=size { all.push((x, y, z)) }
    }
  }

  rng.shuffle(edit all)
  (inside, air) = (Set.of(all), Set.of(all[..1 + rng.below(all.size - 1)]))
  steps = [(0, 0, 1), (0, 0, -1), (0, -1, 0), (0, 1, 0), (-1, 0, 0), (1, 0, 0)]
  var triangles = List<Triangle>()
  for (x, y, z) in all {
    for side, (dx, dy, dz) in steps {
      next = (x + dx, y + dy, z + dz)
      attribute = u16(Int(not air.has((x, y, z))) + Int(not air.has(next)))
      square = colored(cell(x, y, z)[2 * side..2 * side + 2], attribute)
      if not air.has((x, y, z)) { triangles += either_cut(edit rng, square) }
      if not inside.has(next) { triangles += inside_out(either_cut(edit rng, square)) }
    }
  }

  triangles
}

fn colored(triangles: [Triangle], attribute: u16) -> List<Triangle> {
  triangles.map(triangle => Triangle { ..triangle, attribute })
}

fn either_cut(edit rng: Rng, square: [Triangle]) -> List<Triangle> {
  if rng.below(2) == 0 { return square }
  colored(recut(square), square[0].attribute)
}

// One solid or two around that cavity. In all but the first, its shape leaves a doubt.
fn draw_casing(edit rng: Rng) -> List<Triangle> {
  casing = match rng.below(4) {
    0 => cube(-9.0, 9.0)
    1 => copy cube(-9.0, 9.0)[2..]
    2 => cube(-9.0, 9.0) + cube(0.5, 1.5)
    else => block(vec3(-9.0, -9.0, -9.0), vec3(9.0, 9.0, 2.5))
      + block(vec3(-8.0, -8.0, 1.5), vec3(8.0, 8.0, 8.0))
  }

  colored(casing, 1)
}

test "whole blocks in a cavity lose just the walls between solid cells" (seed: u64) {
  var rng = random.new(seed)
  size = 2 + rng.below(3)
  furnished = furnished_cavity(edit rng, size)

  // Where there's a doubt, it takes a bare wall to show that the cavity is one.
  has_bare_wall = furnished.any(it => {
    it.attribute == 1 and [1.0, F64(size + 1)].any(wall => it.a.position().x == wall)
  })

  sound = furnished
    + if has_bare_wall { draw_casing(edit rng) } else { colored(cube(-9.0, 9.0), 1) }
  var given =
    copy drawn.tumbled(edit rng, [if rng.below(4) == 0 { inside_out(sound) } else { sound }])[0]
  rng.shuffle(edit given)
  mended = exact.trim(given, [0.0, 1e6][rng.below(2)])
  expect mended.trimmed.scraps.is_empty()
  expect mended.triangles.map(it => it.attribute)
    == List.filled(given.count(it => it.attribute == 1), u16(1))
}

test "slabs that lie flush with a cavity's walls keep every face that has air beside it" (
  seed: u64,
) {
  var rng = random.new(seed)
  is_slab = List.filled_by(2 + rng.below(4), _ => rng.below(2) == 0)
  var sound = draw_casing(edit rng)
  top = vec3(4.0, 4.0, 1.0 + F64(is_slab.size))
  sound += inside_out(block(vec3(1.0, 1.0, 1.0), top))
  for level in 0..is_slab.size {
    if not is_slab[level] { continue }
    slab = block(vec3(1.0, 1.0, 1.0 + F64(level)), vec3(4.0, 4.0, 2.0 + F64(level)))
    for side, square in slab.chunks(2) {
      is_bare = side < 2 and is_slab.get(level + 1 - 2 * side) == false
      sound += either_cut(edit rng, colored(square, 7 * u16(is_bare)))
    }
  }

  var given = copy drawn.tumbled(edit rng, [sound])[0]
  rng.shuffle(edit given)
  expect exact.trim(given, 1e6).triangles.count(it => it.attribute == 7)
    == given.count(it => it.attribute == 7)
}

test "blocks of any size, even ones that overlap, keep every face that has air beside it" (
  seed: u64,
) {
  var rng = random.new(seed)
  boxes = List.filled_by(2 + rng.below(12), _ => {
    low = Vector.zero().map(_ => F64(rng.below(3)))
    (low, low.map(it => it + 1.0 + F64(rng.below(4) / 3)))
  })

  given = boxes.flat_map(((low, high)) => {
    cut = if rng.below(2) == 0 { recut(block(low, high)) } else { block(low, high) }
    if rng.below(4) == 0 { inside_out(cut) } else { cut }
  })

  mended = exact.trim(given, 1e6)
  kept = Set.of(mended.triangles.map(it => [it.a, it.b, it.c].sorted_by(p => (p.x, p.y, p.z))))
  for triangle in given {
    middle = triangle.a.position().mix(triangle.b.position(), 0.43).mix(triangle.c.position(), 0.31)
    is_inner = [0.01, -0.01].all(step => {
      beside = middle + triangle.normal().scale(step)
      boxes.any(((low, high)) => beside.max(low).min(high) == beside)
    })

    expect is_inner
      or kept.has([triangle.a, triangle.b, triangle.c].sorted_by(p => (p.x, p.y, p.z)))
  }

  expect mended.bad_edges.all((_, uses) => uses.fault() is not :open)
}

test "a block that's there three times isn't taken for a scrap" {
  copies = inside_out(cell(2, 2, 2)) + recut(cell(2, 2, 2)) + cell(2, 2, 2)
  given = inside_out(block(vec3(2.0, 0.0, 0.0), vec3(3.0, 2.0, 2.0))) + copies
  expect exact.trim(given, 99.0).triangles.size == given.size
}

test "nor is one that's there twice, and overlaps a stack" {
  twice = recut(block(vec3(0.0, 0.0, 1.0), vec3(1.0, 1.0, 3.0)))
  given = block(vec3(0.0, 0.0, 0.0), vec3(1.0, 2.0, 1.0))
    + twice
    + recut(block(vec3(0.0, 0.0, 1.0), vec3(1.0, 2.0, 2.0)))
    + inside_out(twice)
  expect exact.trim(given, 99.0).trimmed.scraps.is_empty()
}

test "blocks that are only a few rounding errors wide keep their outer faces" {
  shift = each(1e5, 3e5, 5e5, 7e5, 1e6, 4e6)
  row = cell(0, 0, 0) + cell(0, 0, 1) + cell(0, 0, 2)
  given = drawn.moved(each(copy row, inside_out(row)), at => at.map(it => it + shift))
  expect exact.trim(given, 0.0).trimmed.inner_walls
    .all(id => [0, 1, 12, 13, 14, 15, 26, 27].has(id))
}

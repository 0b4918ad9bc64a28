// These tests damage whole models at random, and check the result in slow and obvious ways.
import math
import random
import tasks
import vectors { vec3 }
import ./geometry/triangles { Point }
import ./testing/drawn
import ./testing/samples {
  ball, band, block, cube, file_of, inside_out, landscape, lathe, point, split_at_height, turned,
}
import ./testing/settings { exact, lenient, usual }
import ./report
import ./stl

fn edges_of(triangles: [Triangle]) -> List<(Point, Point)> {
  triangles.flat_map(t => [(t.a, t.b), (t.b, t.c), (t.c, t.a)])
}

fn is_watertight(triangles: [Triangle]) -> Bool {
  edges = edges_of(triangles)
  edges.all(((from, to)) => {
    edges.count(it => it == (from, to)) == 1 and edges.count(it => it == (to, from)) == 1
  })
}

fn volume(triangles: [Triangle]) -> F64 {
  math.sum_of(triangles, t => t.a.position().dot(t.b.position().cross(t.c.position()))) / 6.0
}

fn corners_of(triangle: Triangle) -> [Point; 3] { [triangle.a, triangle.b, triangle.c] }

test "a shuffled, flipped and punctured hollow model gets its volume back" (seed: u64) {
  sound = cube(-10.0, 10.0) + inside_out(ball(8.0, 4)) + cube(-1.0, 1.0) + cube(20.0, 21.0)
  var rng = random.new(seed), shuffled = copy sound
  rng.shuffle(edit shuffled)

  // The lost triangles share no corner, so there's just one way to put them back.
  var damaged = List<Triangle>(), on_rims = Set<Point>()
  for triangle in shuffled {
    if rng.below(8) == 0 and not corners_of(triangle).any(corner => on_rims.has(corner)) {
      on_rims.extend(corners_of(triangle))
      continue
    }

    for _ in 0..1 + Int(rng.below(10) == 0) {
      damaged.push(if rng.below(2) == 0 { turned(triangle) } else { triangle })
    }
  }

  mended = lenient.mend(damaged, 100.0)
  expect mended.is_printable() and is_watertight(mended.triangles)
  expect mended.triangles.size == sound.size and mended.holes.size == on_rims.size / 3
  expect volume(mended.triangles).is_near(volume(sound), 1e-6)
  expect mended.surfaces.count(surface => surface.role is :cavity) == 1
  expect lenient.mend(mended.triangles, 100.0).triangles == mended.triangles
}

test "a sound model comes out with just the triangles that it had, whatever the options" (
  seed: u64,
) {
  var rng = random.new(seed)
  sound = drawn.sound_model(edit rng)
  expect is_watertight(sound) and volume(sound) > 0.0

  [tolerance, max_size, max_warp] =
    List.filled_by(3, _ => [0.0, 0.001, 5.0, 1e6][rng.below(4)]) else panic("there are three")
  mended = mend(sound, tolerance, holes.Limits { max_size, max_warp })
  expect mended.triangles == sound and mended.is_printable()
  expect mended.dropped == Dropped {} and mended.joined == 0 and mended.turned == 0
  expect mended.holes.is_empty()
}

// The rim of a slot that's 1 wide, with a corner at each whole number.
fn slot(length: Size, z: F64) -> List<Point> {
  List.filled_by(length + 1, x => point(F64(x), 0.0, z))
    + List.filled_by(length + 1, x => point(F64(length - x), 1.0, z))
}

test "a slot is judged by its whole length, though small triangles could fill it" (seed: u64) {
  var rng = random.new(seed)
  length = 1 + rng.below(20)
  (bottom, top) = (slot(length, 0.0), slot(length, 9.0))
  given = drawn.tumbled(edit rng, [band(bottom, top)])[0]

  // The walls start at the bottom's corners in turn, so these two are opposite each other.
  size = (given[0].a.position() - given[2 * (length + 1)].a.position()).length()
  limits = holes.Limits { max_size: size * drawn.between(edit rng, 0.5, 0.999), max_warp: 0.1 }
  left_open = mend(given, 0.0, limits)
  expect left_open.triangles == given and left_open.bad_edges.size == bottom.size + top.size
  expect left_open.holes.map(hole => (hole.rim.size, hole.outcome))
    == List.filled(2, (bottom.size, holes.Outcome.too_large))
  expect mend(given, 0.0, holes.Limits { ..limits, max_size: size * 1.001 }).is_printable()
}

test "a pocket is never sealed, however its mouth fails to match its block's" (seed: u64) {
  var rng = random.new(seed)
  (corners, radius) = (3 + rng.below(20), drawn.between(edit rng, 1.0, 2.4))
  body = lathe([(0.0, 0.0), (8.0, 0.0), (8.0, 10.0), (radius, 10.0)], corners)
  floor_radius = radius * [1.0, 0.2][rng.below(2)]
  outline = [(radius, 10.0), (floor_radius, drawn.between(edit rng, 1.0, 9.5)), (0.0, 0.5)]
  shift = drawn.vector(edit rng, 0.005)
  angle = drawn.between(edit rng, 0.01, 0.2)
  pocket = match rng.below(4) {
    0 => split_at_height(lathe(outline, corners), 10.0, 2 + rng.below(3))
    1 => lathe(outline, corners + 1 + rng.below(20))
    2 => drawn.moved(lathe(outline, corners), position => position + shift)
    else => drawn.moved(lathe(outline, corners), at => {
      vec3(at.x * angle.cos() - at.y * angle.sin(), at.x * angle.sin() + at.y * angle.cos(), at.z)
    })
  }

  curve = [0.0, 0.02][rng.below(2)]
  bent = drawn.moved(body + pocket, at => vec3(at.x, at.y, at.z - curve * at.x * at.x))
  var given = copy drawn.tumbled(edit rng, [bent])[0]
  rng.shuffle(edit given)
  mended = exact.mend(given, 1e6)
  expect mended.triangles.size == given.size and not mended.is_printable()
}

// The surfaces as lists of indexes, found by spreading over each edge that has just two triangles.
fn connected_groups(triangles: [Triangle]) -> List<List<Size>> {
  var groups = List.filled_by(triangles.size, at => at)
  for (from, to) in edges_of(triangles) {
    sharing = List.filled_by(triangles.size, at => at).filter(at => {
      corners_of(triangles[at]).has(from) and corners_of(triangles[at]).has(to)
    })

    if sharing is [one, other] {
      (kept, merged) = (groups[one], groups[other])
      groups = groups.map(group => if group == merged { kept } else { group })
    }
  }

  List.filled_by(triangles.size, at => Size(at)).group_by(at => groups[at]).values()
}

// Loses triangles that may share corners but no edges, and leaves the rest connected.
fn punctured(edit rng: random.Rng, sound: [Triangle]) -> List<Triangle> {
  loop {
    var shuffled = copy sound, kept = List<Triangle>(), open_edges = Set<(Point, Point)>()
    rng.shuffle(edit shuffled)
    for triangle in shuffled {
      edges = edges_of([triangle])
      if rng.below(3) == 0 and not edges.any(((from, to)) => open_edges.has((to, from))) {
        open_edges.extend(edges)
      } else {
        kept.push(triangle)
      }
    }

    if connected_groups(kept).size == 1 { return kept }
  }
}

test "each lost triangle is a hole of its own, however the holes touch" (seed: u64) {
  var rng = random.new(seed)
  corners = 3 + rng.below(4)
  hoop = lathe([(20.0, 0.0), (22.0, 0.0), (22.0, 2.0), (20.0, 0.0)], corners)
  sound = drawn.tumbled(edit rng, [hoop])[0]
  given = punctured(edit rng, sound)
  mended = exact.mend(given, 1e6)
  expect mended.holes.map(hole => hole.rim.size) == List.filled(sound.size - given.size, 3)
  expect Set.of(edges_of(mended.triangles)) == Set.of(edges_of(sound))
}

test "cracks all around the mouth of a bore are closed, and the bore stays open" (seed: u64) {
  var rng = random.new(seed)
  corners = 3 + rng.below(10)
  body = lathe([(2.0, 0.0), (8.0, 0.0), (8.0, 10.0), (2.0, 10.0)], corners)
  bore = lathe([(2.0, 10.0), (2.0, 0.0)], corners)
  cracked = split_at_height(bore, 10.0, 2 + rng.below(3))
  [sound, damaged] = drawn.tumbled(edit rng, [body + bore, body + cracked]) else panic("two parts")

  var given = copy damaged
  rng.shuffle(edit given)
  mended = exact.mend(given, 1e6)
  expect mended.is_printable() and mended.holes.size == corners
  expect (volume(mended.triangles) / volume(sound)).is_near(1.0, 1e-4)
}

test "a crack is closed however many edges meet along it, and however it's rotated" (seed: u64) {
  var rng = random.new(seed)
  box = cube(0.0, 3.0)
  top = split_at_height([box[0]], 3.0, 1 + rng.below(300))
  front = split_at_height([box[5]], 3.0, [1, 1 + rng.below(300)][rng.below(2)])
  [sound, cracked] =
    drawn.tumbled(edit rng, [box, box[1..5] + box[6..] + top + front]) else panic("two parts")

  mended = mend(cracked, 0.0, holes.Limits { max_size: 1e6, max_warp: 0.0 })
  expect mended.is_printable()
  expect (volume(mended.triangles) / volume(sound)).is_near(1.0, 1e-3)
}

test "every small hole in an open relief is filled, whatever its hills are like" (seed: u64) {
  var rng = random.new(seed)
  (waves, height) = (drawn.vector(edit rng, 0.6), drawn.between(edit rng, 0.5, 2.0))
  is_on_a_plain = rng.below(2) == 0
  relief = landscape(16, (x, y) => {
    hills = height * (waves.x * x + waves.z).sin() * (waves.y * y).cos()
    if is_on_a_plain {
      max(0.0, 4.0 - vec3(x - 8.0, y - 8.0, 0.0).length()) * height / 2.0
    } else {
      hills
    }
  })

  lost = List.filled_by(16, i => 2 * (16 * (1 + i / 4 * 4) + 1 + i % 4 * 4) + rng.below(4))
  kept = List.filled_by(relief.size, at => at).filter(at => not lost.has(at)).map(at => relief[at])
  [sound, given] = drawn.tumbled(edit rng, [relief, kept]) else panic("two parts")

  cell = (sound[0].a.position() - sound[0].b.position()).length()
  mended = exact.mend(given, 5.0 * cell)
  expect Set.of(edges_of(mended.triangles)) == Set.of(edges_of(sound))
}

test "a pipe's bore is never capped, even if the end that it lost was uneven" (seed: u64) {
  var rng = random.new(seed)
  (bore, warp) = (drawn.between(edit rng, 1.0, 1.9), drawn.between(edit rng, 0.0, 0.05))
  taper = drawn.between(edit rng, 0.5, 2.0)
  path = [(bore, 9.0), (bore * taper, 0.0), (2.0 * taper, 0.0), (2.0, 9.0)]
  pipe = drawn.moved(lathe(path, 4 * (2 + rng.below(6))), at => {
    vec3(at.x, at.y, at.z + warp * (at.x * at.x - at.y * at.y))
  })

  given = drawn.tumbled(edit rng, [pipe])[0]
  mended = exact.mend(given, 1e6)
  expect mended.holes.map(hole => hole.outcome) == [:ring, :ring]
}

// With so few places, triangles often share corners and edges, repeat, cross or collapse.
type Spot = Int where 0 <= it < 12

fn at_spot(spot: Spot) -> Point { point(F64(spot % 2), F64(spot / 2 % 2), F64(spot / 4)) }

test "any jumble is judged rightly, and keeps its shape" (
  spots: List<(Spot, Spot, Spot)>,
  cube_triangles: u8,
  max_hole: Spot,
) {
  given = cube(0.0, 1.0).first_items(cube_triangles % 16)
    + spots.map(((a, b, c)) => Triangle { a: at_spot(a), b: at_spot(b), c: at_spot(c) })
  limit = F64(max_hole) / 4.0
  mended = lenient.mend(given, limit)
  expect mended.bad_edges.is_empty() == is_watertight(mended.triangles)
  expect mended.bad_edges.is_empty() == mended.surfaces.all(surface => surface.is_closed)

  expect mended.surfaces.map(surface => surface.triangles.sorted()).sorted()
    == connected_groups(mended.triangles).sorted()

  // Every real triangle survives, one way round or the other.
  for triangle in given.filter(t => t.a != t.b and t.b != t.c and t.c != t.a) {
    expect mended.triangles.any(kept => Set.of(corners_of(kept)) == Set.of(corners_of(triangle)))
  }

  // Whatever was added is no larger than the limit, has no new corner, and made no edge crowded.
  added = mended.triangles.filter(kept => {
    not given.any(triangle => Set.of(corners_of(kept)) == Set.of(corners_of(triangle)))
  })

  given_corners = Set.of(given.flat_map(triangle => corners_of(triangle)))
  expect added.all(triangle => corners_of(triangle).all(corner => given_corners.has(corner)))

  edges = edges_of(mended.triangles)
  for (from, to) in edges_of(added) {
    expect (from.position() - to.position()).length() <= limit
    expect edges.count(it => it == (from, to) or it == (to, from)) == 2
  }
}

// One cube or two, perhaps with a fin, a corner that nearly matches, backs and repeats.
fn flawed_part(edit rng: random.Rng) -> List<Triangle> {
  var part = cube(0.0, 1.0)
  if rng.below(4) == 0 { part += block(vec3(0.0, 0.0, 1.0), vec3(1.0, 1.0, 2.0)) }
  if rng.below(4) == 0 {
    part.push(Triangle { ..part[rng.below(12)], c: point(0.5, 0.5, 0.5) })
  }

  if rng.below(4) == 0 { part[11].c = point(0.9995, 0.0, 1.0) }

  (backs, repeats) = (rng.below(3), rng.below(2))
  part
    + inside_out(part).filter(_ => rng.below(2) < backs)
    + part.filter(_ => rng.below(4) < repeats)
}

// No hole is filled, so each color that's written is that of a triangle which was kept.
fn colors_kept(triangles: [Triangle]) -> List<u16> {
  lenient.mend(triangles, 0.0).triangles.map(triangle => triangle.attribute)
}

test "a part loses the same repeats alone as beside parts that share no edge with it" (seed: u64) {
  var rng = random.new(seed), given = List<Triangle>()
  part_count = 2 + rng.below(3)
  for index in 0..part_count {
    // A part that's two cubes high touches the next one at a corner.
    shift = vec3(1.0, 1.0, 2.0).scale(F64(index))
    for at, triangle in drawn.moved(flawed_part(edit rng), position => position + shift) {
      given.push(Triangle { ..triangle, attribute: u16(100 * index + at) })
    }
  }

  rng.shuffle(edit given)
  together = colors_kept(given)
  for index in 0..part_count {
    alone = colors_kept(given.filter(triangle => triangle.attribute / 100 == index))
    expect together.filter(color => color / 100 == index) == alone
  }
}

test "damaged bytes neither crash nor hang the program" (changes: List<(u16, u8)>, lost: u8) {
  var bytes = file_of(cube(0.0, 3.0)[1..] + inside_out(cube(1.0, 2.0)))
  for (at, byte) in changes { bytes[Int(at) % bytes.size] = byte }
  model = stl.read(bytes[..bytes.size - lost])
  _ = tasks.isolated(
    limits: tasks.Limits { cpu: :total(5s), memory: 1 << 28 },
    () => report.lines(model, lenient.mend(model.triangles, F64.infinity())).size,
  )
}

test "nor do they when stacked blocks are trimmed" (changes: List<(u16, u8)>) {
  stack = cube(0.0, 3.0) + block(vec3(0.0, 0.0, 3.0), vec3(3.0, 3.0, 6.0))
  var bytes = file_of(stack + inside_out(cube(1.0, 2.0)))
  for (at, byte) in changes { bytes[84 + Int(at) % (bytes.size - 84)] = byte }
  model = stl.read(bytes)
  _ = tasks.isolated(
    limits: tasks.Limits { cpu: :total(5s), memory: 1 << 28 },
    () => report.lines(model, usual.trim(model.triangles, 1e30, max_hole: 5.0)).size,
  )
}

test "trimming any jumble counts all that it drops, and drops nothing wide but inner walls" (
  spots: List<(Spot, Spot, Spot)>,
  block_triangles: u8,
  max_hole: Spot,
  size: Spot,
) {
  stack = cube(0.0, 1.0) + block(vec3(0.0, 0.0, 1.0), vec3(1.0, 1.0, 2.0))
  given = stack.first_items(block_triangles % 32)
    + spots.map(((a, b, c)) => Triangle { a: at_spot(a), b: at_spot(b), c: at_spot(c) })
  limits = holes.Limits { max_size: F64(max_hole) / 4.0, max_warp: 0.5 }
  mended = mend(given, 0.001, limits, F64(size) / 4.0)

  Trimmed { inner_walls, scraps, .. } = mended.trimmed
  dropped = scraps.filter(scrap => scrap.outcome is :dropped)
  expect dropped.all(scrap => scrap.size <= F64(size) / 4.0)
  expect mended.triangles.size
      + mended.dropped.collapsed
      + mended.dropped.repeated
      + inner_walls.size
      + dropped.sum(scrap => scrap.faces.size)
    == given.size
      + mended.holes.sum(hole => if hole.outcome is :filled { hole.patch.size } else { 0 })

  untrimmed = mend(given, 0.001, limits)
  if untrimmed.is_printable() { expect mended.triangles == untrimmed.triangles }
}

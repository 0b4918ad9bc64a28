import random
import vectors { vec3 }
import ../geometry/surfaces as surface_finder
import ../geometry/triangles { Point, Triangle }
import ../testing/drawn
import ../testing/samples { ball, block, cube, inside_out, lathe, point, quad, tube, turned }

fn oriented(triangles: [Triangle]) -> (List<Triangle>, List<Role>) {
  var mesh = Mesh.of(triangles)
  found = surface_finder.find_and_align(edit mesh)
  roles = turn_outward(edit mesh, found, Map())
  (mesh.triangles(), roles)
}

test "a cube faces outward whichever of its faces were inside out" (is_turned: [Bool; 12]) {
  sound = cube(0.0, 1.0)
  damaged = List.filled_by(12, i => if is_turned[i] { turned(sound[i]) } else { sound[i] })
  expect oriented(damaged) == (sound, [:solid])
}

test "size, thinness and distance from the origin don't matter" {
  sound = each(
    cube(1e-20, 2e-20),
    cube(-3e38, 3e38),
    cube(100_000.0, 100_000.5),
    block(vec3(0.0, 0.0, 0.0), vec3(200.0, 200.0, 0.01)),
  )
  expect oriented(inside_out(sound)) == (sound, [:solid])
}

test "a surface with a hole still faces outward" {
  sound = each(copy cube(50.0, 60.0)[2..], copy ball(10.0, 8)[30..])
  expect oriented(inside_out(sound)) == (sound, [:solid])
}

test "a surface that's too open to have an inside stays as it was" {
  sound = each(tube(1.0, 10.0, 12), copy cube(0.0, 1.0)[..2])
  given = each(copy sound, inside_out(sound))
  expect oriented(given) == (given, [:sheet])
}

test "a closed surface with no thickness has no inside" {
  (a, b) = (point(0.0, 0.0, 0.1), point(1.0, 0.0, 0.2))
  (c, d) = (point(1.0, 1.0, 0.5), point(0.0, 1.0, 0.4))
  expect oriented(quad(a, b, c, d) + quad(b, a, d, c)).1 == [:sheet]
}

// Checks that the parts come out as they're given, whichever of them were inside out.
fn expect_restored(parts: [List<Triangle>], roles: [Role]) {
  damaged = parts.flat_map(part => if each(false, true) { inside_out(part) } else { copy part })
  expect oriented(damaged) == (parts.join([]), copy roles)
}

test "shells within shells are solid and hollow by turns, in any order" {
  expect_restored(
    [cube(-2.0, 2.0), inside_out(ball(8.0, 6)), cube(-10.0, 10.0), inside_out(ball(1.0, 4))],
    [:solid, :cavity, :solid, :cavity],
  )
}

test "a solid may have several cavities, and a thin wall" {
  expect_restored(
    [cube(0.0, 10.0), inside_out(cube(0.001, 4.0)), inside_out(cube(5.0, 9.0))],
    [:solid, :cavity, :cavity],
  )
}

test "a part that's only within another's bounds is a solid" {
  expect_restored([ball(10.0, 8), cube(7.0, 8.0)], [:solid, :solid])
}

test "a part that pokes out of another, or lies flush with its wall, is a solid" {
  expect_restored([ball(10.0, 8), cube(1.0, 7.0)], [:solid, :solid])
  flush = block(vec3(2.0, 3.0, 0.0), vec3(4.0, 7.0, 1.0))
  expect_restored([cube(0.0, 10.0), flush], [:solid, :solid])
}

test "a cavity where two solids overlap is still a cavity" {
  expect_restored(
    [cube(0.0, 10.0), cube(5.0, 16.0), inside_out(cube(6.0, 9.0))],
    [:solid, :solid, :cavity],
  )
}

test "a cavity may share a corner with its solid" {
  (a, b) = (point(0.0, 0.0, 0.0), point(5.0, 1.0, 1.0))
  (c, d) = (point(1.0, 5.0, 1.0), point(1.0, 1.0, 5.0))
  hollow =
    [(a, b, c), (a, c, d), (a, d, b), (b, d, c)].map(((p, q, r)) => Triangle { a: p, b: q, c: r })
  expect_restored([cube(0.0, 10.0), hollow], [:solid, :cavity])
}

test "a pillar that's sunk into the walls of a cavity stays solid" {
  pillar = block(vec3(4.0, 4.0, 0.5), vec3(6.0, 6.0, 9.5))
  sound = cube(0.0, 10.0) + inside_out(cube(1.0, 9.0)) + pillar
  expect oriented(each(copy sound, inside_out(sound))) == (sound, [:solid, :cavity, :solid])
}

test "within an open surface, a cavity stays hollow and a solid stays solid" {
  (inner, role) = each((inside_out(cube(4.0, 6.0)), Role.cavity), (cube(4.0, 6.0), Role.solid))
  sound = cube(0.0, 10.0)[2..] + inner
  expect oriented(each(copy sound, inside_out(sound))) == (sound, [:solid, role])
}

test "rotated, concave and ring-shaped parts face the right way, however they came" (seed: u64) {
  var rng = random.new(seed)
  parts = drawn.sound_parts(edit rng)
  damaged = parts.flat_map(part => drawn.some_turned(edit rng, part))
  expect oriented(damaged).0 == parts.join([])
}

test "a part that's flush with a wall is a solid, whichever way rounding took it" {
  var rng = random.new(u64(each(0..200)))
  flush = block(vec3(2.0, 3.0, 0.0), vec3(4.0, 7.0, 1.0))
  sound = drawn.tumbled(edit rng, [cube(0.0, 10.0), flush]).join([])
  expect oriented(sound) == (sound, [:solid, :solid])
}

test "a cavity in a large part that's sunk into a room stays hollow" {
  room_and_part = cube(0.0, 100.0) + inside_out(cube(10.0, 30.0)) + cube(20.0, 90.0)
  sound = room_and_part + inside_out(cube(22.0, 28.0))
  expect oriented(each(copy sound, inside_out(sound)))
    == (sound, [:solid, :cavity, :solid, :cavity])
}

fn box(low: (Int, Int, Int), high: (Int, Int, Int)) -> List<Triangle> {
  block(vec3(F64(low.0), F64(low.1), F64(low.2)), vec3(F64(high.0), F64(high.1), F64(high.2)))
}

// Checks that the parts come out as they're given, even if all of them were inside out.
fn expect_kept(parts: [List<Triangle>], roles: [Role]) {
  sound = parts.join([])
  expect oriented(each(copy sound, inside_out(sound))) == (sound, copy roles)
}

fn overlapping_pair() -> List<List<Triangle>> {
  [box((0, 0, 0), (12, 10, 10)), box((8, -1, -1), (20, 11, 11))]
}

test "a cavity that reaches from one solid into another stays hollow, and a peg stays solid" {
  middle = box((4, 3, 3), (16, 7, 7))
  expect_kept(overlapping_pair() + [inside_out(middle)], [:solid, :solid, :cavity])
  expect_kept(overlapping_pair() + [middle], [:solid, :solid, :solid])
}

test "such a cavity stays hollow if just one of its solids is inside out" {
  sound = overlapping_pair() + [inside_out(box((4, 3, 3), (16, 7, 7)))]
  damaged = each(0, 1)
  given = List.filled_by(3, i => if i == damaged { inside_out(sound[i]) } else { copy sound[i] })
  expect oriented(given.join([])) == (sound.join([]), [:solid, :solid, :cavity])
}

test "a cavity may be larger than each of its solids, and hold parts of its own" {
  hollow = inside_out(box((1, 1, 1), (19, 9, 9)))
  island = box((2, 4, 4), (4, 6, 6))
  expect_kept(overlapping_pair() + [hollow, island], [:solid, :solid, :cavity, :solid])

  islands = [box((3, 3, 3), (11, 7, 7)), box((9, 2, 2), (17, 8, 8))]
  inner_hollow = inside_out(box((4, 4, 4), (16, 6, 6)))
  expect_kept(overlapping_pair() + [hollow] + islands + [inner_hollow], [
    :solid,
    :solid,
    :cavity,
    :solid,
    :solid,
    :cavity,
  ])
}

test "a part that reaches from one such cavity into another stays solid" {
  hollows = [box((1, 2, 2), (14, 8, 8)), box((6, 1, 1), (19, 9, 9))].map(it => inside_out(it))
  expect_kept(overlapping_pair() + hollows + [box((3, 4, 4), (17, 6, 6))], [
    :solid,
    :solid,
    :cavity,
    :cavity,
    :solid,
  ])
}

test "a part that crosses a narrow gap is a solid, though all its corners are buried" {
  beyond_gap = block(vec3(5.001, -1.0, -1.0), vec3(20.0, 11.0, 11.0))
  expect_restored(
    [box((0, 0, 0), (5, 10, 10)), beyond_gap, box((4, 3, 3), (16, 7, 7))],
    [:solid, :solid, :solid],
  )
}

test "a cavity that touches its solid's wall at one point stays hollow" {
  touching = drawn.moved(ball(3.0, 4), position => position + vec3(4.0, 5.0, 3.0))
  expect_kept([cube(0.0, 10.0), inside_out(touching)], [:solid, :cavity])
}

test "a cavity stays hollow where its solid runs into itself" {
  center = each(vec3(5.0, 5.0, 0.0), vec3(0.0, 7.0, 0.0))
  hollow = drawn.moved(cube(-0.5, 0.5), position => position + center)
  expect_kept([drawn.coil(), inside_out(hollow)], [:solid, :cavity])
}

test "a ball with scattered holes still has an inside, and its cavity stays hollow" {
  whole = ball(50.0, 24)
  holed = List.filled_by(whole.size, at => at).filter(at => at % 31 != 0).map(at => whole[at])
  expect_kept([holed, inside_out(cube(-10.0, 10.0))], [:solid, :cavity])
}

// A scrap that stands on one of the triangle's edges, and so makes that edge crowded.
fn fin_on(triangle: Triangle) -> Triangle {
  Triangle { ..triangle, c: Point.near(triangle.a.position() + triangle.normal().scale(0.1)) }
}

test "many small flaws don't change which way a solid and its cavity face" (seed: u64) {
  var rng = random.new(seed)
  stretch = vec3(1.0, drawn.between(edit rng, 1.0, 4.0), drawn.between(edit rng, 1.0, 4.0))
  whole = drawn.moved(ball(50.0, 16), position => position.times(stretch))

  // Flaws that shared a corner could cut a piece off.
  var outer = List<Triangle>(), fins = List<Triangle>(), flawed = Set<Point>()
  (share, has_fins) = (drawn.between(edit rng, 0.0, 0.2), rng.below(2) == 0)
  for triangle in whole {
    corners = [triangle.a, triangle.b, triangle.c]
    is_flawed = rng.float() < share and not corners.any(corner => flawed.has(corner))
    if is_flawed { flawed.extend(corners) }
    if is_flawed and has_fins { fins.push(fin_on(triangle)) }
    if not is_flawed or has_fins { outer.push(triangle) }
  }

  parts = drawn.tumbled(edit rng, [outer + inside_out(cube(-10.0, 10.0)), fins])
  given = if rng.below(2) == 0 { inside_out(parts[0]) } else { copy parts[0] }
  expect oriented(given + parts[1]).0 == parts.join([])
}

// It's 100 high, and each band of its walls is 10.
fn vase(radius: F64, wall: F64) -> List<Triangle> {
  outer = List.filled_by(11, i => (radius, 10.0 * F64(i)))
  inner = List.filled_by(10, i => (radius - wall, 100.0 - 10.0 * F64(i)))
  lathe([(0.0, 0.0)] + outer + inner + [(radius - wall, wall), (0.0, wall)], 24)
}

fn is_on_outer_wall(triangle: Triangle, radius: F64) -> Bool {
  [triangle.a, triangle.b, triangle.c].all(it => it.position().xy().length() > radius - 0.01)
}

test "a thin vase that has lost part of its outer wall isn't turned inside out" {
  broken = vase(50.0, 2.0).filter(t => not (is_on_outer_wall(t, 50.0) and t.a.position().x > 20.0))
  expect_kept([broken], [:solid])
}

test "a broken vase faces outward, however thin it is and wherever the hole is" (seed: u64) {
  var rng = random.new(seed)
  (radius, wall) = (drawn.between(edit rng, 20.0, 80.0), drawn.between(edit rng, 0.2, 5.0))
  (from_x, from_z) =
    (radius * drawn.between(edit rng, 0.4, 1.0), drawn.between(edit rng, 0.0, 50.0))
  is_outer = rng.below(3) > 0
  broken = vase(radius, wall).filter(t => {
    is_lost =
      [t.a, t.b, t.c].all(it => it.position().x > from_x and from_z < it.position().z < 95.0)
    not (is_lost and is_on_outer_wall(t, radius) == is_outer)
  })

  sound = drawn.tumbled(edit rng, [broken])[0]
  expect oriented(drawn.some_turned(edit rng, sound)) == (sound, [:solid])
}

test "a cavity stays hollow however far it bulges through a hole in its solid" (seed: u64) {
  var rng = random.new(seed)
  (solid, cavity) = drawn.hollow_without_cap(edit rng)
  var parts: List<drawn.Part> = [solid, cavity]
  if rng.below(2) == 0 { parts += [cube(-5.0, 5.0), inside_out(cube(-2.0, 2.0))] }
  if rng.below(2) == 0 { parts += [cube(-50.0, 50.0), inside_out(cube(-40.0, 40.0))] }

  var sound = drawn.tumbled(edit rng, parts).join([])
  rng.shuffle(edit sound)
  expect oriented(if rng.below(2) == 0 { inside_out(sound) } else { copy sound }).0 == sound
}

test "the file decides about a rod in a hole, if most of it is inside and it crosses no face" (
  seed: u64,
) {
  var rng = random.new(seed)

  // The rod is 8 long, and has just half of its area inside if 4 of that is.
  depth = 4.0 + [-1.0, 1.0][rng.below(2)] * drawn.between(edit rng, 0.05, 3.9)
  left = [2.0, 2.0, -1.0][rng.below(3)]
  rod = block(
    vec3(left, 2.0, 10.0 - depth),
    vec3(drawn.between(edit rng, 3.0, 9.0), 4.0, 18.0 - depth),
  )
  [lidless, outward] =
    drawn.tumbled(edit rng, [copy cube(0.0, 10.0)[2..], rod]) else panic("two parts")

  faces_inward = rng.below(3) > 0
  given = lidless + if faces_inward { inside_out(outward) } else { copy outward }
  if faces_inward and depth > 4.0 and left > 0.0 {
    expect oriented(given) == (given, [:solid, :cavity])
  } else {
    expect oriented(given) == (lidless + outward, [:solid, :solid])
  }
}

test "a ribbed cup isn't enclosed by a cavity in its wall that has lost its inner side" {
  ribs = List.filled_by(19, i => (if i % 2 == 0 { 17.0 } else { 10.0 }, 40.0 - 2.0 * F64(i)))
  cup = lathe([(0.0, 0.0), (20.0, 0.0), (20.0, 40.0)] + ribs + [(0.0, 4.0)], 12)
  outer_side = inside_out(lathe([(0.0, 1.0), (19.0, 1.0), (19.0, 39.0)], 12))
  expect oriented(cup + outer_side).0[..cup.size] == cup
}

// These tests mend hollow models whose patches may run into other surfaces.
import random { Rng }
import vectors { vec3 }
import ../geometry/triangles { Point, Triangle, Vector }
import ../testing/drawn { Part }
import ../testing/samples { band, block, cube, inside_out, lathe, point, quad_of }
import ../testing/settings { exact }
import ../mend { mend }
import ./holes { Limits }

const filled: Text = "filled"
const breach: Text = "left open, a patch would breach a cavity"

// The parts face the right way, and have to come out so, even if all of them were inside out.
// Returns what became of the holes, in the order of their parts.
fn outcomes(edit rng: Rng, parts: [Part]) -> List<Text> {
  var placed = drawn.tumbled(edit rng, parts)
  for edit part in placed { rng.shuffle(edit part) }
  sound = placed.join([])

  mended = exact.mend(if rng.below(2) == 0 { inside_out(sound) } else { copy sound }, 1e6)
  expect mended.triangles[..sound.size] == sound
  expect mended.is_printable() == mended.holes.all(hole => hole.outcome is :filled)
  mended.holes.map(hole => "{hole.outcome.label}")
}

fn lowest(part: Part) -> F64 {
  part.flat_map(t => [t.a, t.b, t.c]).map(it => it.position().z).min() else panic("isn't empty")
}

test "a solid's hole stays open exactly when its cavity bulges through it" (seed: u64) {
  var rng = random.new(seed)
  (solid, cavity) = drawn.hollow_without_cap(edit rng)
  clearance = lowest(cavity) - lowest(solid)
  if clearance.abs() < 0.001 { return }  // Rounding decides.

  // The cavity may have a harmless hole of its own, and the model may be within another.
  lost = rng.below(2)
  var parts: List<Part> = [solid, copy cavity[..cavity.size - lost]]
  if rng.below(2) == 0 { parts += [cube(-5.0, 5.0), inside_out(cube(-2.0, 2.0))] }
  if rng.below(2) == 0 { parts += [cube(-50.0, 50.0), inside_out(cube(-40.0, 40.0))] }
  expect outcomes(edit rng, parts)
    == [if clearance < 0.0 { breach } else { filled }, filled][..1 + lost]
}

test "a cavity's hole stays open exactly when a dent in its solid reaches through it" (seed: u64) {
  var rng = random.new(seed)
  (dent, wall) =
    (drawn.between(edit rng, 2.0, 30.0), (10.0).pow(drawn.between(edit rng, -1.5, 0.6)))
  radius = drawn.between(edit rng, 0.5, 14.0)
  rim = wall + dent * (1.0 - radius / 15.0)
  if (rim - dent).abs() < 0.001 { return }  // Rounding decides.

  solid = lathe([(0.0, dent), (15.0, 0.0), (20.0, 0.0), (20.0, 40.0), (0.0, 40.0)], 8)
  (side, top) = (20.0 - wall, 40.0 - wall)
  cavity = lathe([(radius, rim), (15.0, wall), (side, wall), (side, top), (0.0, top)], 8)
  expect outcomes(edit rng, [solid, inside_out(cavity)])
    == [if rim < dent { breach } else { filled }]
}

test "a cavity's patch may cross a part that lies in it, however the two were facing" {
  parts = [
    cube(0.0, 20.0),
    inside_out(cube(1.0, 19.0)),
    block(vec3(10.0, 3.0, 12.0), vec3(19.5, 6.0, 16.0)),
    inside_out(block(vec3(11.0, 4.0, 13.0), vec3(12.0, 5.0, 14.0))),
  ]
  whole = parts.flat_map(it => if each(false, true) { inside_out(it) } else { copy it })

  // Some of these make a sound model of other solids and cavities, which has to stay as it is.
  right = if exact.mend(whole, 0.0).turned == 0 { copy whole } else { parts.join([]) }
  mended = exact.mend(whole[..23] + whole[24..], 1e6)
  expect mended.triangles[..47] == right[..23] + right[24..] and mended.is_printable()
}

test "a pillar that lacks its ends keeps its cavity, even if the whole model is inside out" {
  var rng = random.new(u64(each(0..20)))
  pillar = block(vec3(8.0, 8.0, 2.0), vec3(11.0, 11.0, 18.0))[4..]
  hollow = inside_out(block(vec3(9.0, 9.0, 4.0), vec3(10.0, 10.0, 16.0)))
  expect outcomes(edit rng, [cube(0.0, 20.0), inside_out(cube(2.0, 18.0)), copy pillar, hollow])
    == [filled, filled]
}

test "a cavity that's closed only by a patch across another part may bulge through a hole" {
  var rng = random.new(u64(each(0..20)))
  cavity = block(vec3(1.0, 1.0, 1.0), vec3(19.0, 19.0, 21.0))[..11]
  part = block(vec3(10.0, 3.0, 12.0), vec3(19.5, 6.0, 16.0))
  expect outcomes(edit rng, [copy cube(0.0, 20.0)[2..], inside_out(cavity), part])
    == [breach, filled]
}

test "a cavity stays hollow when its own hole and its solid's both stay open" {
  var rng = random.new(u64(each(0..20)))
  solid = lathe([(0.0, 8.0), (15.0, 0.0), (20.0, 0.0), (20.0, 40.0)], 8)
  cavity = lathe([(9.0, 5.0), (15.0, 1.0), (19.0, 1.0), (19.0, 39.0), (0.0, 45.0)], 8)
  expect outcomes(edit rng, [solid, inside_out(cavity)]) == [breach, breach]
}

test "where a hole goes through both walls, the cavity's patch is made" {
  var rng = random.new(u64(each(0..20)))
  cavity = drawn.moved(block(vec3(2.0, 2.0, 2.0), vec3(18.0, 18.0, 20.0))[2..], at => {
    if at.z == 20.0 { vec3(at.x, at.y, 19.0 + at.x / 10.0) } else { at }
  })

  expect outcomes(edit rng, [copy cube(0.0, 20.0)[2..], inside_out(cavity)]) == [breach, filled]
}

// Two of its corners are over the x axis, and two over the y axis, each pair at its own height.
fn rhombus(x: F64, z_at_x: F64, y: F64, z_at_y: F64) -> List<Point> {
  [point(x, 0.0, z_at_x), point(0.0, y, z_at_y), point(-x, 0.0, z_at_x), point(0.0, -y, z_at_y)]
}

// A block with a funnel in its top, which has a warped hole at a height of 10 to 11.
fn funnel() -> Part {
  (bottom, top) = (rhombus(30.0, -10.0, 30.0, -10.0), rhombus(30.0, 40.0, 30.0, 40.0))
  quad_of(bottom.reversed()) + band(bottom, top) + band(top, rhombus(3.0, 10.0, 1.0, 11.0))
}

test "of two warped patches that would cross each other and nothing else, one is made" {
  var rng = random.new(1)
  bottom = rhombus(10.0, 0.0, 10.0, 0.0)
  spire = quad_of(bottom.reversed()) + band(bottom, rhombus(1.0, 9.2, 3.0, 10.2))

  // They cross only if each takes its long diagonal.
  found = List.filled_by(50, _ => outcomes(edit rng, [funnel(), inside_out(spire)]))
  expect found.all(it => it.has(filled)) and found.any(it => it.has(breach))
}

test "a patch that would breach a cavity doesn't hide an earlier reason to stay open" {
  given = funnel() + inside_out(block(vec3(-0.1, -0.1, 0.0), vec3(0.1, 0.1, 13.0)))
  (max_size, max_warp, label) = each(
    (1.0, 0.1, "left open, too large"),
    (50.0, 0.01, "left open, not flat enough"),
    (50.0, 0.1, breach),
  )
  mended = mend(given, 0.0, Limits { max_size, max_warp })
  expect mended.triangles == given and mended.holes.map(hole => hole.outcome.label) == [label]
}

test "a cavity that's too shallow to have an inside without its patch isn't breached either" {
  solid = lathe([(0.0, 8.0), (5.0, 0.0), (20.0, 0.0), (20.0, 10.0), (0.0, 10.0)], 8)
  dish = lathe([(18.0, 6.0), (18.0, 9.0), (0.0, 9.0)], 8)
  (inner, outcome) = each((inside_out(dish), breach), (copy dish, filled))
  mended = exact.mend(solid + inner, 1e6)
  expect mended.triangles[..solid.size + inner.size] == solid + inner
  expect mended.holes.map(hole => "{hole.outcome.label}") == [outcome]
}

// Boxes within a large one, which nest, cross and lie flush. Each is near an earlier one.
fn draw_boxes(edit rng: Rng) -> List<Part> {
  var boxes: List<(Vector, Vector)> = [(Vector.zero(), vec3(24.0, 24.0, 24.0))]
  for _ in 0..2 + rng.below(4) {
    (low, high) = boxes[max(rng.below(boxes.size), rng.below(boxes.size))]
    var from = low.map(it => it + F64(1 + rng.below(3)))
    var to = high.map(it => it - F64(1 + rng.below(3)))
    if rng.below(2) == 0 { from.z = low.z + F64(1 - rng.below(8)) }
    if rng.below(4) == 0 { to.z = high.z + F64(1 - rng.below(3)) }
    if from.x < to.x and from.y < to.y and from.z < to.z { boxes.push((from, to)) }
  }

  boxes.map(((low, high)) => {
    if rng.below(2) == 0 { block(low, high) } else { inside_out(block(low, high)) }
  })
}

// The box loses its top, its bottom, both or neither, or any one triangle.
fn punctured(edit rng: Rng, box: Part) -> Part {
  any_one = rng.below(12)
  (from, to) =
    [(0, 2), (2, 4), (2, 4), (0, 4), (any_one, any_one + 1), (0, 0), (0, 0)][rng.below(7)]
  box[..from] + box[to..]
}

test "if the patches put back what was lost, the solids and cavities are the whole model's" (
  seed: u64,
) {
  var rng = random.new(seed)
  drawn_boxes = draw_boxes(edit rng)
  placed = if rng.below(2) == 0 { drawn_boxes } else { drawn.tumbled(edit rng, drawn_boxes) }

  // Mending the model first leaves no face inside out.
  sound = exact.mend(placed.join([]), 0.0).triangles
  whole = exact.mend(sound, 0.0)
  if whole.turned > 0 or not whole.is_printable() or sound.size != 12 * placed.size { return }

  for _ in 0..8 {
    given = sound.chunks(12).map(box => punctured(edit rng, box)).join([])
    mended = exact.mend(given, 1e6)
    if mended.triangles.size < sound.size { continue }
    expect mended.triangles[..given.size] == given
    expect mended.surfaces.map(it => it.role) == whole.surfaces.map(it => it.role)
  }
}

// Sound models that are drawn at random: concave, ring-shaped, nested and lined up with no axis.
import math { tau }
import random { Rng }
import vectors { vec3 }
import extra/space { Quat }
import ../geometry/triangles { Point, Triangle, Vector }
import ./samples { ball, band, cube, inside_out, point, quad_of, turned }

// The triangles of one closed surface.
pub type Part = List<Triangle>

pub fn between(edit rng: Rng, low: F64, high: F64) -> F64 { low + (high - low) * rng.float() }

pub fn vector(edit rng: Rng, limit: F64) -> Vector {
  vec3(rng.float(), rng.float(), rng.float()).map(it => limit * (2.0 * it - 1.0))
}

pub fn moved(triangles: [Triangle], move: fn(Vector) -> Vector) -> Part {
  triangles.map(triangle => Triangle {
    ..triangle,
    a: moved_corner(triangle.a, move),
    b: moved_corner(triangle.b, move),
    c: moved_corner(triangle.c, move),
  })
}

fn moved_corner(corner: Point, move: fn(Vector) -> Vector) -> Point {
  Point.near(move(corner.position())).with_plain_zeros()
}

// Rotates, scales and shifts all the parts as one.
pub fn tumbled(edit rng: Rng, parts: [Part]) -> List<Part> {
  rotation = Quat.from_rotation_vector(vector(edit rng, tau))
  shift = vector(edit rng, 50.0)
  scale = (10.0).pow(between(edit rng, -1.0, 2.0))
  parts.map(part => moved(part, position => (rotation.rotate(position) + shift).scale(scale)))
}

// A ball with spikes and pits, which reaches from 4 to 10 from the origin if `girth` is 1.
fn lump(seed: u64, girth: F64) -> Part {
  var rng = random.new(seed), radii = Map<Point, F64>()
  moved(ball(1.0, 4), position => {
    position.scale(girth * radii.get_or_insert(Point.near(position), between(edit rng, 4.0, 10.0)))
  })
}

// Where a round bar that's bent about the z axis is cut at this angle.
fn section(angle: F64, girth: F64) -> List<Point> {
  List.filled_by(4, i => {
    around = -tau * F64(i) / 4.0
    radius = 7.0 + 3.0 * girth * around.cos()
    point(radius * angle.cos(), radius * angle.sin(), 3.0 * girth * around.sin()).with_plain_zeros()
  })
}

fn section_between(from: [Point], to: [Point], share: F64) -> List<Point> {
  List.filled_by(from.size, i => Point.near(from[i].position().mix(to[i].position(), share)))
}

fn bar(sections: [List<Point>]) -> Part {
  List.filled_by(sections.size - 1, i => band(sections[i], sections[i + 1])).join([])
}

fn capped_bar(sections: [List<Point>]) -> Part {
  (first, last) = (sections[0], sections[sections.size - 1])
  bar(sections) + quad_of(first.reversed()) + quad_of(last)
}

// Its hole has room for anything within 3 of the origin.
fn ring(girth: F64) -> Part {
  bar(List.filled_by(8, i => section(tau * F64(i % 7) / 7.0, girth)))
}

// A ring with a piece missing. A thinner one is shorter too, so that it lies within a thicker one.
fn horseshoe(girth: F64) -> Part {
  sections = List.filled_by(7, i => section(tau * F64(i) / 8.0, girth))
  inset = 0.4 * (1.0 - girth)
  first = section_between(sections[0], sections[1], inset)
  last = section_between(sections[6], sections[5], inset)
  capped_bar([first] + sections[1..6] + [last])
}

// One surface that goes a quarter turn too far, and so runs into itself between the x and y axes.
pub fn coil() -> Part {
  capped_bar(List.filled_by(11, i => section(tau * F64(i) / 8.0, 1.0 - 0.02 * F64(i))))
}

// Up to four surfaces of one form, each within the last, which are solid and hollow by turns. A
// ring or a horseshoe has a cube in its middle, where it's within their bounds but outside them.
fn nest(edit rng: Rng) -> List<Part> {
  (form, seed) = (rng.below(3), u64(rng.below(1 << 32)))
  var parts = List<Part>(), girth = 1.0
  for depth in 0..=rng.below(4) {
    part = match form {
      0 => lump(seed, girth)
      1 => ring(girth)
      else => horseshoe(girth)
    }

    parts.push(if depth % 2 == 0 { part } else { inside_out(part) })
    girth *= between(edit rng, 0.5, 0.99)
  }

  if form != 0 { parts.push(cube(-1.5, 1.5)) }
  parts
}

// No two of its parts touch, and each faces the right way. They come in any order.
pub fn sound_parts(edit rng: Rng) -> List<Part> {
  var parts = nest(edit rng)
  if rng.below(2) == 0 {
    parts += nest(edit rng).map(part => moved(part, position => position + vec3(15.0, 15.0, 0.0)))
  }

  rng.shuffle(edit parts)
  tumbled(edit rng, parts)
}

// The same, with its triangles in any order and of any color.
pub fn sound_model(edit rng: Rng) -> List<Triangle> {
  var triangles = sound_parts(edit rng).join([])
  for edit triangle in triangles { triangle.attribute = u16(rng.below(1 << 16)) }
  rng.shuffle(edit triangles)
  triangles
}

// The walls of a hollow ball of radius 30, whose outer one has lost its bottom cap. The wall may be
// so thin that the cavity is larger than what's left of the solid.
pub fn hollow_without_cap(edit rng: Rng) -> (Part, Part) {
  lost_bands = 1 + rng.below(3)
  wall = (10.0).pow(between(edit rng, -1.5, 1.2))
  (copy ball(30.0, 12)[48 * lost_bands - 24..], inside_out(ball(30.0 - wall, 12)))
}

// Turns anything from none to all of the triangles around.
pub fn some_turned(edit rng: Rng, triangles: [Triangle]) -> List<Triangle> {
  quarters = rng.below(5)
  triangles.map(triangle => if rng.below(4) < quarters { turned(triangle) } else { triangle })
}

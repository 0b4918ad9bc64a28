// Separate triangles, as an STL file lists them.
import vectors { Vec3, vec3 }
import extra/space { Bounds }

pub type Vector = Vec3<F64>

// Each coordinate is the bits of a 32-bit float, so points compare exactly and can be keys.
pub data Point { x: u32, y: u32, z: u32 }

// Seen from outside, the corners run counterclockwise. Some programs keep a color in `attribute`.
pub data Triangle { a: Point, b: Point, c: Point, attribute: u16 = 0 }

// Rounds a position to the precision of an STL file.
pub fn Point.near(position: Vector) -> Point {
  rounded = position.to_f32()
  Point { x: rounded.x.bits(), y: rounded.y.bits(), z: rounded.z.bits() }
}

// How far that rounding may have moved a point that's within these bounds.
pub fn rounding_error(bounds: Bounds<F64>) -> F64 {
  F64(F32.epsilon()) / 2.0 * bounds.low.abs().max(bounds.high.abs()).length()
}

pub fn Point.position(self) -> Vector {
  vec3(F32.from_bits(@x), F32.from_bits(@y), F32.from_bits(@z)).to_f64()
}

pub fn Point.is_finite(self) -> Bool { [@x, @y, @z].all(bits => F32.from_bits(bits).is_finite()) }

// Zero and negative zero are the same place, but have different bits.
pub fn Point.with_plain_zeros(self) -> Point {
  claim every (before, after) in [(@x, result.x), (@y, result.y), (@z, result.z)] {
    after == before or (before == 1 << 31 and after == 0)
  }

  Point { x: plain_zero(@x), y: plain_zero(@y), z: plain_zero(@z) }
}

fn plain_zero(bits: u32) -> u32 {
  if bits == 0x8000_0000 { 0 } else { bits }
}

// Points to the triangle's outside, and is as long as the triangle's area.
pub fn area_vector(a: Vector, b: Vector, c: Vector) -> Vector { (b - a).cross(c - a).scale(0.5) }

// This is zero if the triangle has no area.
pub fn Triangle.normal(self) -> Vector {
  area_vector(@a.position(), @b.position(), @c.position()).normalize_or_zero()
}

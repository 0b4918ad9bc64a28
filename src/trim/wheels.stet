// Puts the faces that meet at an edge in the order in which they stand around it.
import math { tau }
import extra/space { Bounds }
import ../geometry/mesh { Mesh, Side }
import ../geometry/triangles { rounding_error }

// A face whose angle is less sure than this, in radians, is too thin to be placed.
const max_slack = 0.5

// `index` is that of the face's side. `is_flush` says that the next face lies flat on this one, so
// their shapes don't give their order.
pub data Spoke { index: Size, is_flush: Bool = false }

// Going around a wheel leaves by the front of each face that runs as the first of `sides` does.
pub type Wheel = List<Spoke>

// `slack` is how much of the angle may be rounding.
data Bearing { index: Size, angle: F64, slack: F64 }

// Walls are flush if they're no further apart than a few rounding errors.
pub fn flush_margin(bounds: Bounds<F64>) -> F64 { 4.0 * rounding_error(bounds) }

// `margin` is how far rounding may have moved a corner. The last spoke is never flush.
pub fn around(mesh: Mesh, sides: [Side], margin: F64) -> Wheel? {
  if sides.size <= 2 { return List.filled_by(sides.size, index => Spoke { index }) }

  bearings =
    List.filled_by(sides.size, at => bearing(mesh, sides, at, margin)).sorted_by(it => it.angle)
  if bearings.any(it => not (it.slack < max_slack)) { return none }

  var wheel = List.filled_by(bearings.size, at => {
    (this, next) = (bearings[at], bearings[(at + 1) % bearings.size])
    gap = next.angle - this.angle + if at + 1 == bearings.size { tau } else { 0.0 }
    Spoke { index: this.index, is_flush: gap <= this.slack + next.slack }
  })

  last = try wheel.find_last_where(spoke => not spoke.is_flush)
  wheel.rotate_left(last + 1)
  wheel
}

fn bearing(mesh: Mesh, sides: [Side], index: Size, margin: F64) -> Bearing {
  (edge, side) = (sides[0], sides[index])
  start = mesh.position(edge.from)
  along = mesh.position(edge.to) - start
  axis = along.normalize_or_zero()
  right = axis.unit_perpendicular() else panic("an edge's corners are different")

  onward = mesh.sides(side.face).first_where(it => it.from == side.to) else panic("it's a side")
  tip = mesh.position(onward.to) - start
  (x, y) = (tip.dot(right), tip.dot(axis.cross(right)))

  // The edge's own rounding counts for more, the further the tip lies beyond its ends.
  leverage = 1.0 + (tip.dot(axis) / along.length() - 0.5).abs()
  Bearing { index, angle: y.atan2(x), slack: margin * leverage / x.hypot(y) }
}

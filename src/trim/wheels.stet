// Puts the faces that meet at an edge in the order in which they stand around it.
import math { tau }
import extra/space { Bounds }
import ../geometry/mesh { Mesh, Side }
import ../geometry/triangles { rounding_error }

// A face whose angle is less sure than this, in radians, is too thin to be placed.
const max_slack = 0.5

// A blade stands for one of the faces. Going around a wheel leaves by the front of each face that
// runs as the first of the edge's sides does.
pub data Wheel<T> {
  blades: List<T>,
  // For each, whether the next lies flat on it, so that their shapes don't give their order. The
  // last is never flush.
  is_flush: List<Bool>,
}

// `slack` is how much of it may be rounding.
data Angle { radians: F64, slack: F64 }

// Walls are flush if they're no further apart than a few rounding errors.
pub fn flush_margin(bounds: Bounds<F64>) -> F64 { 4.0 * rounding_error(bounds) }

// `margin` is how far rounding may have moved a corner. `blade_at` is given the index of a side.
pub fn around<T>(mesh: Mesh, sides: [Side], margin: F64, blade_at: fn(Size) -> T) -> Wheel<T>? {
  if sides.size <= 2 {
    return Wheel {
      blades: List.filled_by(sides.size, at => blade_at(at)),
      is_flush: List.filled(sides.size, false),
    }
  }

  angles = List.filled_by(sides.size, at => angle_of(mesh, sides, at, margin))
  if angles.any(it => not (it.slack < max_slack)) { return none }

  var order = List.filled_by(sides.size, at => Size(at))
  order.sort_by(at => angles[at].radians)
  var is_flush = List.filled_by(order.size, at => {
    (this, next) = (angles[order[at]], angles[order[(at + 1) % order.size]])
    gap = next.radians - this.radians + if at + 1 == order.size { tau } else { 0.0 }
    gap <= this.slack + next.slack
  })

  last = try is_flush.find_last_where(it => not it)
  order.rotate_left(last + 1)
  is_flush.rotate_left(last + 1)
  Wheel { blades: order.map(at => blade_at(at)), is_flush }
}

fn angle_of(mesh: Mesh, sides: [Side], index: Size, margin: F64) -> Angle {
  (edge, side) = (sides[0], sides[index])
  start = mesh.position(edge.from)
  along = mesh.position(edge.to) - start
  axis = along.normalize_or_zero()
  right = axis.unit_perpendicular() else panic("an edge's corners are different")

  onward = mesh.sides(side.face).first_where(it => it.from == side.to) else panic("it's a side")
  tip = mesh.position(onward.to) - start
  (x, y) = (tip.dot(right), tip.dot(axis.cross(right)))

  // The edge's own rounding counts for more, the further the tip lies beyond its ends.
  leverage = 1.0 + (tip.dot(axis) / along.length() - 0.5).abs()
  Angle { radians: y.atan2(x), slack: margin * leverage / x.hypot(y) }
}

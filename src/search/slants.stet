// Finds the surfaces that come near a place, by boxes that lean as the surfaces do. The upright
// bounds of a slanting rod are nearly all air, and overlap those of most of its neighbors.
import math
import vectors { vec3 }
import extra/space { Bounds }
import ../geometry/mesh { FaceId, Mesh }
import ../geometry/triangles { Vector, rounding_error }
import ./spans { Span, Tree }

// A model has too few surfaces of more faces than this for a close fit to be worth finding.
const max_fitted_faces = 4096

// The box `upright`, with each point shifted by `slope` for each unit of its height along `up`.
// That's one of the axes, and the slope is at right angles to it.
pub data Slant {
  upright: Bounds<F64>,
  up: Vector = vec3(0.0, 0.0, 1.0),
  slope: Vector = Vector.zero(),
}

pub fn Slant.at(point: Vector, margin: F64) -> Slant {
  Slant { upright: Bounds.from_points([point]).expand(margin) }
}

// Takes in the faces, and whatever only rounding parts from them.
pub fn Slant.around(mesh: Mesh, faces: [FaceId]) -> Slant {
  bounds = mesh.bounds(faces)
  (axis, margin) = (bounds.size().dominant_axis(), rounding_error(bounds))
  up = vec3(F64(Int(axis == 0)), F64(Int(axis == 1)), F64(Int(axis == 2)))
  plain = Slant { upright: bounds.expand(margin), up }
  if faces.size > max_fitted_faces { return plain }

  // It leans from the middle of the lower corners to that of the upper ones.
  var sums = [Vector.zero(); 2], counts = [0.0; 2]
  for id in faces {
    for corner in mesh.corners(id) {
      half = Int(up.dot(corner) > up.dot(bounds.center()))
      sums[half] += corner
      counts[half] += 1.0
    }
  }

  along = sums[1].scale(1.0 / counts[1]) - sums[0].scale(1.0 / counts[0])
  slope = (along - up.times(along)).scale(1.0 / up.dot(along))
  var upright = Bounds.empty<F64>()
  for id in faces {
    for corner in mesh.corners(id) {
      upright = upright.expand_to_point(corner - slope.scale(up.dot(corner)))
    }
  }

  if slope.is_finite() and upright.size().length() < bounds.size().length() {
    Slant { upright: upright.expand(margin * (1.0 + slope.length())), up, slope }
  } else {
    plain
  }
}

// The lowest corner of the faces, and the highest.
pub fn Slant.tips(self, mesh: Mesh, faces: [FaceId]) -> List<Slant> {
  var lowest = mesh.corners(faces[0])[0], highest = lowest
  for id in faces {
    for corner in mesh.corners(id) {
      if @up.dot(corner) < @up.dot(lowest) { lowest = corner }
      if @up.dot(corner) > @up.dot(highest) { highest = corner }
    }
  }

  [Slant.at(lowest, 0.0), Slant.at(highest, 0.0)]
}

// A slice, which any convex shape meets if it holds more than 45% of the faces' area.
pub fn Slant.waist(self, mesh: Mesh, faces: [FaceId]) -> Slant {
  if faces.size > max_fitted_faces { return self }
  ramps = faces.map(id => {
    [a, b, c] = mesh.corners(id)
    var heights = [@up.dot(a), @up.dot(b), @up.dot(c)]
    heights.sort_by(height => height)
    Ramp { heights, area: mesh.area_vector(id).length() }
  })

  Slant { ..self, upright: @slice(@level_of(ramps, 0.45).0, @level_of(ramps, 0.55).1) }
}

// A face, with the heights of its corners in rising order.
data Ramp { heights: [F64; 3], area: F64 }

fn Ramp.area_up_to(self, level: F64) -> F64 {
  [low, middle, high] = @heights
  if level >= high { return @area }
  if level <= low { return 0.0 }
  if level <= middle {
    return @area * (level - low).powi(2) / ((middle - low) * (high - low))
  }

  @area * (1.0 - (high - level).powi(2) / ((high - middle) * (high - low)))
}

// Two close heights, between which lies the one that has this share of the area below it.
fn Slant.level_of(self, ramps: [Ramp], share: F64) -> (F64, F64) {
  wanted = share * math.sum_of(ramps, ramp => ramp.area)
  var low = @up.dot(@upright.low), high = @up.dot(@upright.high)
  for _ in 0..5 {
    level = (low + high) / 2.0
    if math.sum_of(ramps, it => it.area_up_to(level)) < wanted { low = level } else { high = level }
  }

  (low, high)
}

// What the upright box has between two heights.
fn Slant.slice(self, from: F64, to: F64) -> Bounds<F64> {
  Bounds { low, high } = @upright
  Bounds {
    low: low - @up.times(low) + @up.scale(from),
    high: high - @up.times(high) + @up.scale(to),
  }
}

// Its bottom and its top.
fn Slant.span(self) -> Span {
  Span { start: @section(@up.dot(@upright.low)), end: @section(@up.dot(@upright.high)) }
}

fn Slant.section(self, height: F64) -> Bounds<F64> {
  Bounds { low, high } = @slice(height, height)
  Bounds { low: low + @slope.scale(height), high: high + @slope.scale(height) }
}

// The bounds that a box has once the slope is taken away.
fn Slant.straightened(self, box: Bounds<F64>) -> Bounds<F64> {
  (one, other) = (@slope.scale(@up.dot(box.low)), @slope.scale(@up.dot(box.high)))
  Bounds { low: box.low - one.max(other), high: box.high - one.min(other) }
}

// False only if it's clear of all that lies between the span's two boxes.
fn Slant.may_meet(self, span: Span) -> Bool {
  (start, end) = (@straightened(span.start), @straightened(span.end))

  // On the way from the start to the end, each gap that parts the two boxes closes or opens.
  var closed_by = 0.0, opened_at = 1.0
  for (first, last) in [
    (start.low - @upright.high, end.low - @upright.high),
    (@upright.low - start.high, @upright.low - end.high),
  ] {
    for (from, to) in [(first.x, last.x), (first.y, last.y), (first.z, last.z)] {
      if from > 0.0 and to > 0.0 { return false }
      if from > 0.0 { closed_by = max(closed_by, from / (from - to)) }
      if to > 0.0 { opened_at = min(opened_at, from / (from - to)) }
    }
  }

  closed_by <= opened_at + 1e-9
}

pub type Lookup { pub readonly slants: List<Slant>, spans: List<Span>, tree: Tree }

pub fn Lookup.new(take slants: List<Slant>) -> Lookup {
  all_spans = slants.map(slant => slant.span())
  Lookup { slants, tree: Tree(all_spans), spans: all_spans }
}

// Whether `test` passes the index of any slant that meets all the places. It may be given others.
pub fn Lookup.any_at(self, places: [Slant], test: fn(Size) -> Bool) -> Bool {
  @tree.any(span => may_meet_all(places, span), at => may_meet_all(places, @spans[at]) and test(at))
}

pub fn Lookup.all_at(self, places: [Slant]) -> List<Size> {
  @tree.filter(span => may_meet_all(places, span), at => may_meet_all(places, @spans[at]))
}

fn may_meet_all(places: [Slant], span: Span) -> Bool { places.all(place => place.may_meet(span)) }

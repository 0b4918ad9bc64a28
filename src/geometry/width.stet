// Measures how far apart the two furthest of some points are. There are two ways, which give the
// same answer. One is proved, and the other is fast.
import extra/space { Bounds }
import ./triangles { Vector }

pub spec fn is_wider_than(corners: [Vector], limit: F64) -> Bool {
  any i in 0..corners.size {
    any j in 0..i { (corners[i] - corners[j]).length() > limit }
  }
}

// Tries every pair. This measures a hole's rim, since the proof that no hole above the chosen size
// is filled rests on its claim.
pub fn by_pairs(corners: [Vector]) -> F64 {
  claim not is_wider_than(corners, result)

  var greatest = 0.0
  for i in 0..corners.size {
    for j in 0..i {
      invariant not is_wider_than(corners[..i], greatest)
      invariant every k in 0..j { not ((corners[i] - corners[k]).length() > greatest) }

      distance = (corners[i] - corners[j]).length()
      if distance > greatest { greatest = distance }
    }
  }

  greatest
}

const max_leaf_size = 16

// A cluster has either its points, or two halves that have them.
data Cluster {
  bounds: Bounds<F64>,
  from_hub: Bounds<F64>,  // the same, as seen from the middle of all the clusters
  radius_squared: F64,    // of the point that's furthest from there
  points: List<Vector> = [],
  halves: List<Cluster> = [],
}

// Rules out most pairs by their bounds, and is only tested. This measures a scrap, which may have
// millions of corners.
pub fn by_clusters(points: [Vector]) -> F64 {
  all = cluster(points, Bounds.from_points(points).center())
  greatest_square(all, all, 0.0).sqrt()
}

fn cluster(points: [Vector], hub: Vector) -> Cluster {
  bounds = Bounds.from_points(points)
  from_hub = Bounds { low: bounds.low - hub, high: bounds.high - hub }
  var radius_squared = 0.0
  for point in points {
    radius_squared = max(radius_squared, (point - hub).length_squared())
  }

  if points.size <= max_leaf_size { return Cluster { bounds, from_hub, radius_squared, points } }

  axis = bounds.size().dominant_axis()
  sorted = points.sorted_by(point => point.component(axis))
  middle = points.size / 2
  halves: List<Cluster> = [cluster(sorted[..middle], hub), cluster(sorted[middle..], hub)]
  Cluster { bounds, from_hub, radius_squared, halves }
}

// The square of the greatest distance from a point of one to a point of the other, or `at_least`.
fn greatest_square(one: Cluster, other: Cluster, at_least: F64) -> F64 {
  if min(reach(one.bounds, other.bounds), reach_around_hub(one, other)) <= at_least {
    return at_least
  }

  var greatest = at_least
  if one.halves is [low, high] {
    // A long distance that's found early rules out most pairs. The two take turns to be halved.
    (far, near) = if reach(low.bounds, other.bounds) >= reach(high.bounds, other.bounds) {
      (0, 1)
    } else {
      (1, 0)
    }

    for half in [far, near] {
      greatest = greatest_square(other, one.halves[half], greatest)
    }
  } else if not other.halves.is_empty() {
    greatest = greatest_square(other, one, greatest)
  } else {
    for from in one.points {
      if reach(Bounds { low: from, high: from }, other.bounds) <= greatest { continue }
      for to in other.points { greatest = max(greatest, (from - to).length_squared()) }
    }
  }

  greatest
}

// No such square is greater than this.
fn reach(one: Bounds<F64>, other: Bounds<F64>) -> F64 {
  (one.high - other.low).max(other.high - one.low).length_squared()
}

// Nor than this, which rules out far more pairs on a ball. Seen from the hub, the square of p - q
// is twice those of p and q, less that of p + q. The factor allows for rounding.
fn reach_around_hub(one: Cluster, other: Cluster) -> F64 {
  sums = Bounds {
    low: one.from_hub.low + other.from_hub.low,
    high: one.from_hub.high + other.from_hub.high,
  }

  2.000_000_000_001 * (one.radius_squared + other.radius_squared)
    - sums.closest_point(Vector.zero()).length_squared()
}

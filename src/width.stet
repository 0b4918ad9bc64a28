// Measures how far apart the two furthest of many points are, without trying every pair.
import extra/space { Bounds }
import ./triangles { Vector }

const max_leaf_size = 16

// A cluster has either its points, or two halves that have them.
data Cluster { bounds: Bounds<F64>, points: List<Vector> = [], halves: List<Cluster> = [] }

pub fn of(points: [Vector]) -> F64 {
  all = cluster(points)
  greatest_distance(all, all, 0.0)
}

fn cluster(points: [Vector]) -> Cluster {
  bounds = Bounds.from_points(points)
  if points.size <= max_leaf_size { return Cluster { bounds, points } }

  axis = bounds.size().dominant_axis()
  sorted = points.sorted_by(point => point.component(axis))
  middle = points.size / 2
  Cluster { bounds, halves: [cluster(sorted[..middle]), cluster(sorted[middle..])] }
}

// Returns `at_least` unless a point of one is further than that from a point of the other.
fn greatest_distance(one: Cluster, other: Cluster, at_least: F64) -> F64 {
  if reach(one, other) <= at_least { return at_least }

  var greatest = at_least
  if one.halves is [low, high] {
    // A long distance that's found early rules out most pairs. The two take turns to be halved.
    (far, near) = if reach(low, other) >= reach(high, other) { (0, 1) } else { (1, 0) }
    for half in [far, near] {
      greatest = greatest_distance(other, one.halves[half], greatest)
    }
  } else if not other.halves.is_empty() {
    greatest = greatest_distance(other, one, greatest)
  } else {
    for from in one.points {
      for to in other.points { greatest = max(greatest, (from - to).length()) }
    }
  }

  greatest
}

// No point of one is further than this from a point of the other.
fn reach(one: Cluster, other: Cluster) -> F64 {
  (one.bounds.high - other.bounds.low).max(other.bounds.high - one.bounds.low).length()
}

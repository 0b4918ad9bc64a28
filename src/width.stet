// Measures how far apart the two furthest of many points are, without trying every pair.
import extra/space { Bounds }
import ./triangles { Vector }

const max_leaf_size = 16

// A cluster has either its points, or two halves that have them.
data Cluster { bounds: Bounds<F64>, points: List<Vector> = [], halves: List<Cluster> = [] }

pub fn of(points: [Vector]) -> F64 {
  all = cluster(points)
  greatest_square(all, all, 0.0).sqrt()
}

fn cluster(points: [Vector]) -> Cluster {
  bounds = Bounds.from_points(points)
  if points.size <= max_leaf_size { return Cluster { bounds, points } }

  axis = bounds.size().dominant_axis()
  sorted = points.sorted_by(point => point.component(axis))
  middle = points.size / 2
  Cluster { bounds, halves: [cluster(sorted[..middle]), cluster(sorted[middle..])] }
}

// The square of the greatest distance from a point of one to a point of the other, or `at_least`.
fn greatest_square(one: Cluster, other: Cluster, at_least: F64) -> F64 {
  if reach(one.bounds, other.bounds) <= at_least { return at_least }

  var greatest = at_least
  if one.halves is [low, high] {
    // A long distance that's found early rules out most pairs. The two take turns to be halved.
    (far, near) = if reach(low.bounds, other.bounds) >= reach(high.bounds, other.bounds) {
      (0, 1)
    } else {
      (1, 0)
    }

    for half in [far, near] {
      greatest = greatest_square(other, one.halves[half], greatest)
    }
  } else if not other.halves.is_empty() {
    greatest = greatest_square(other, one, greatest)
  } else {
    for from in one.points {
      if reach(Bounds { low: from, high: from }, other.bounds) <= greatest { continue }
      for to in other.points { greatest = max(greatest, (from - to).length_squared()) }
    }
  }

  greatest
}

// No such square is greater than this.
fn reach(one: Bounds<F64>, other: Bounds<F64>) -> F64 {
  (one.high - other.low).max(other.high - one.low).length_squared()
}

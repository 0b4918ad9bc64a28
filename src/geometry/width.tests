import random
import ../testing/drawn

test "the width is exactly that of the furthest pair, in a cloud, on a sphere or on a grid" (
  seed: u64,
) {
  var rng = random.new(seed)
  form = rng.below(3)
  points = List.filled_by(rng.below(200), _ => {
    point = drawn.vector(edit rng, 3.0)
    [point, point.normalize_or_zero(), point.map(it => it.round())][form]
  })

  distances = points.flat_map(from => points.map(to => (from - to).length()))
  expect by_clusters(points) == (distances.max() else 0.0)
  expect by_pairs(points) == (distances.max() else 0.0)
}

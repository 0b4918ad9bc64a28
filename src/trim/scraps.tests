// These tests trim models whose triangles are all loose.
import random { Rng }
import ../geometry/triangles { Point, Triangle }
import ../testing/drawn
import ../testing/samples { fin, point }
import ../testing/settings { exact }

fn edges_of(triangle: Triangle) -> [(Vector, Vector); 3] {
  (a, b, c) = (triangle.a.position(), triangle.b.position(), triangle.c.position())
  [(a, b), (b, c), (c, a)]
}

test "a part that's wider than SIZE keeps every triangle, though no two of them meet" (seed: u64) {
  var rng = random.new(seed)
  part = copy drawn.sound_parts(edit rng)[0]
  lengths = part.flat_map(it => edges_of(it).map(((from, to)) => (from - to).length()))
  miss = (lengths.min() else panic("isn't empty")) * drawn.between(edit rng, 0.005, 0.025)
  size = 0.9 * width.by_clusters(part.map(triangle => triangle.a.position()))

  var given =
    drawn.some_turned(edit rng, drawn.moved(part, at => at + drawn.vector(edit rng, miss)))
  rng.shuffle(edit given)
  expect exact.trim(given, size, max_hole: size).triangles == given
}

fn has_matching_edge(one: Triangle, other: Triangle) -> Bool {
  edges_of(one).any(((a, b)) => edges_of(other).any(((c, d)) => {
    limit = min((a - b).length(), (c - d).length()) / 10.0
    max((a - c).length(), (b - d).length()) <= limit
      or max((a - d).length(), (b - c).length()) <= limit
  }))
}

// The corners lie around a few places, so that many edges just match, and many just fail to.
fn draw_heap(edit rng: Rng) -> List<Triangle> {
  places = List.filled_by(3 + rng.below(20), _ => drawn.vector(edit rng, 10.0))
  miss = drawn.between(edit rng, 0.1, 3.0)
  List.filled_by(rng.below(120), _ => {
    [a, b, c] = List.filled_by(3, _ => {
      Point.near(places[rng.below(places.size)] + drawn.vector(edit rng, miss))
    }) else panic("there are three")

    Triangle { a, b, c }
  })
}

test "scraps are just the groups that a comparison of every two edges gives" (seed: u64) {
  var rng = random.new(seed)
  given = draw_heap(edit rng)
  var groups = List.filled_by(given.size, at => at)
  for one in 0..given.size {
    for other in 0..one {
      if not has_matching_edge(given[one], given[other]) { continue }
      (kept, merged) = (groups[one], groups[other])
      groups = groups.map(group => if group == merged { kept } else { group })
    }
  }

  expect exact.trim(given, 0.0).trimmed.scraps.map(scrap => scrap.faces)
    == List.filled_by(given.size, at => Size(at)).group_by(at => groups[at]).values()
}

test "each end may miss by just a tenth of the shorter edge, and no more" {
  (start, end, count) = each((1.0, 11.0, 1), (-1.0, 11.0, 1), (1.001, 11.001, 2), (1.0, 10.0, 2))
  one = fin(point(0.0, 0.0, 0.0), point(10.0, 0.0, 0.0), point(5.0, 9.0, 0.0))
  other = fin(point(start, 0.0, 0.0), point(end, 0.0, 0.0), point(5.0, -9.0, 0.0))
  expect exact.trim(each(one + other, other + one), 99.0, max_hole: 99.0).trimmed.scraps.size
    == count
}

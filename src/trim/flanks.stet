// Finds which sides of a part's surfaces look onto the same space.
import graph { UnionFind }
import ./parts { Part }
import ./survey { Survey }
import ./wheels { Wheel }

// The front of a part's surface number n is flank 2n, and its back is flank 2n + 1.
pub type Flank = Size

pub data Joined {
  labels: List<Size>,    // for each flank, a number that's the same for those of one space
  pinched: List<Flank>,  // those that have another face lying flush on them at some edge
}

// A face at a junction. `surface` is its number within the part.
data Blade { surface: Size, is_forward: Bool }

// These are the flanks that going around the junction meets first, and last.
fn Blade.near(self) -> Flank { 2 * @surface + Int(@is_forward) }
fn Blade.far(self) -> Flank { 2 * @surface + Int(not @is_forward) }

// `volumes` are those that each surface spans with one point, and `margin` is how far rounding may
// have moved a corner. Returns none if an edge's faces can't be put in order, and that matters.
pub fn join(survey: Survey, part: Part, volumes: [F64], margin: F64) -> Joined? {
  numbers = Map.of_pairs(List.filled_by(part.surfaces.size, at => (part.surfaces[at], Size(at))))
  all_blades = part.junctions.map(junction => junction.map(side => Blade {
    surface: numbers[survey.owners[side.face]],
    is_forward: side.from == junction[0].from,
  }))

  outlines = number_outlines(part.surfaces.size, all_blades)
  var joined = UnionFind.new(), pinched = List<Flank>()
  var in_doubt = List<Wheel<Blade>>(), unordered = List<List<Blade>>()
  for at, junction in part.junctions {
    var wheel = wheels.around(survey.mesh, junction, margin, side => all_blades[at][side]) else {
      unordered.push(all_blades[at])
      continue
    }

    if sort_layers(edit wheel, outlines, volumes) {
      link(wheel, edit joined, edit pinched)
    } else {
      in_doubt.push(wheel)
    }
  }

  for edit wheel in in_doubt {
    agree_with(edit wheel, edit joined)
    link(wheel, edit joined, edit pinched)
  }

  // Such an edge can be done without, if each space that comes up to it also leaves it.
  labels = joined.labels(2 * part.surfaces.size)
  is_settled = unordered.all(blades => {
    blades.map(it => labels[it.near()]).sorted() == blades.map(it => labels[it.far()]).sorted()
  })

  if is_settled { Joined { labels, pinched } } else { none }
}

// Surfaces get the same number if they're bounded by the same junctions.
fn number_outlines(count: Size, all_blades: [List<Blade>]) -> List<Size> {
  var outlines = List.filled(count, List<Size>()), numbers = Map<List<Size>, Size>()
  for junction, blades in all_blades {
    for blade in blades { outlines[blade.surface].push(junction) }
  }

  outlines.map(outline => numbers.get_or_insert(outline, numbers.size))
}

// Layers with one outline have to be in the same order at all of its edges. Their volumes give such
// an order, which is the true one if they part anywhere. Any others are only put front to front, as
// in a sound file, and then this returns false.
fn sort_layers(edit wheel: Wheel<Blade>, outlines: [Size], volumes: [F64]) -> Bool {
  var start = 0, is_sure = true
  for end in 1..=wheel.blades.size {
    if wheel.is_flush[end - 1] { continue }
    outline = outlines[wheel.blades[start].surface]
    is_alike = wheel.blades[start..end].all(blade => outlines[blade.surface] == outline)
    wheel.blades[start..end].sort_by(blade => {
      sign = if blade.is_forward { 1.0 } else { -1.0 }
      (if is_alike { sign * volumes[blade.surface] } else { 0.0 }, -sign * F64(blade.surface + 1))
    })

    is_sure = is_sure and is_alike
    start = end
  }

  is_sure
}

// Swaps flush layers for as long as that puts more flanks opposite others of their own space.
fn agree_with(edit wheel: Wheel<Blade>, edit joined: UnionFind) {
  var is_better = true
  while is_better {
    is_better = false
    for at in 0..wheel.blades.size {
      if not wheel.is_flush[at] { continue }
      before = agreement_around(wheel, at, edit joined)
      wheel.blades.swap(at, at + 1)
      if agreement_around(wheel, at, edit joined) > before {
        is_better = true
      } else {
        wheel.blades.swap(at, at + 1)
      }
    }
  }
}

// Counts the gaps that have one space on both sides, of the three beside this blade and the next.
fn agreement_around(wheel: Wheel<Blade>, at: Size, edit joined: UnionFind) -> Int {
  [at + wheel.blades.size - 1, at, at + 1].count(gap => {
    (one, other) = flanks_of(wheel, gap)
    joined.find(one) == joined.find(other)
  })
}

// The gap after a blade has that blade's index.
fn flanks_of(wheel: Wheel<Blade>, gap: Int) -> (Flank, Flank) {
  (wheel.blades[gap % wheel.blades.size].far(), wheel.blades[(gap + 1) % wheel.blades.size].near())
}

fn link(wheel: Wheel<Blade>, edit joined: UnionFind, edit pinched: List<Flank>) {
  for gap, is_flush in wheel.is_flush {
    (one, other) = flanks_of(wheel, gap)
    _ = joined.union(one, other)
    if is_flush { pinched.extend([one, other]) }
  }
}

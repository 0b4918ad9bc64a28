// Finds which sides of a part's surfaces look onto the same space.
import graph { UnionFind }
import ./parts { Part }
import ./survey { Survey }
import ./wheels

// The front of a part's surface number n is flank 2n, and its back is flank 2n + 1.
pub type Flank = Size

pub data Joined {
  labels: List<Size>,    // for each flank, a number that's the same for those of one space
  pinched: List<Flank>,  // those that have another face lying flush on them at some edge
}

// A face at a junction. `surface` is its number within the part.
data Blade { surface: Size, is_forward: Bool }

// These are the flanks that going around the junction meets first, and last.
fn Blade.near(self) -> Flank { 2 * @surface + Int(@is_forward) }
fn Blade.far(self) -> Flank { 2 * @surface + Int(not @is_forward) }

// The blades in their order, and whether each lies flush on the next.
data Fan { blades: List<Blade>, is_flush: List<Bool> }

// `volumes` are those that each surface spans with one point, and `margin` is how far rounding may
// have moved a corner. Returns none if an edge's faces can't be put in order, and that matters.
pub fn join(survey: Survey, part: Part, volumes: [F64], margin: F64) -> Joined? {
  numbers = Map.of_pairs(List.filled_by(part.surfaces.size, at => (part.surfaces[at], Size(at))))
  all_blades = part.junctions.map(junction => junction.map(side => Blade {
    surface: numbers[survey.owners[side.face]],
    is_forward: side.from == junction[0].from,
  }))

  outlines = number_outlines(part.surfaces.size, all_blades)
  var joined = UnionFind.new(), pinched = List<Flank>()
  var in_doubt = List<Fan>(), unordered = List<List<Blade>>()
  for at, junction in part.junctions {
    wheel = wheels.around(survey.mesh, junction, margin) else {
      unordered.push(all_blades[at])
      continue
    }

    var fan = Fan {
      blades: wheel.map(spoke => all_blades[at][spoke.index]),
      is_flush: wheel.map(spoke => spoke.is_flush),
    }

    if fan.sort_layers(outlines, volumes) {
      fan.link(edit joined, edit pinched)
    } else {
      in_doubt.push(fan)
    }
  }

  for edit fan in in_doubt {
    fan.agree_with(edit joined)
    fan.link(edit joined, edit pinched)
  }

  // Such an edge can be done without, if each space that comes up to it also leaves it.
  labels = joined.labels(2 * part.surfaces.size)
  is_settled = unordered.all(blades => {
    blades.map(it => labels[it.near()]).sorted() == blades.map(it => labels[it.far()]).sorted()
  })

  if is_settled { Joined { labels, pinched } } else { none }
}

// Surfaces get the same number if they're bounded by the same junctions.
fn number_outlines(count: Size, all_blades: [List<Blade>]) -> List<Size> {
  var outlines = List.filled(count, List<Size>()), numbers = Map<List<Size>, Size>()
  for junction, blades in all_blades {
    for blade in blades { outlines[blade.surface].push(junction) }
  }

  outlines.map(outline => numbers.get_or_insert(outline, numbers.size))
}

// Layers with one outline have to be in the same order at all of its edges. Their volumes give such
// an order, which is the true one if they part anywhere. Any others are only put front to front, as
// in a sound file, and then this returns false.
fn Fan.sort_layers(edit self, outlines: [Size], volumes: [F64]) -> Bool {
  var start = 0, is_sure = true
  for end in 1..=@blades.size {
    if @is_flush[end - 1] { continue }
    outline = outlines[@blades[start].surface]
    is_alike = @blades[start..end].all(blade => outlines[blade.surface] == outline)
    @blades[start..end].sort_by(blade => {
      sign = if blade.is_forward { 1.0 } else { -1.0 }
      (if is_alike { sign * volumes[blade.surface] } else { 0.0 }, -sign * F64(blade.surface + 1))
    })

    is_sure = is_sure and is_alike
    start = end
  }

  is_sure
}

// Swaps flush layers for as long as that puts more flanks opposite others of their own space.
fn Fan.agree_with(edit self, edit joined: UnionFind) {
  var is_better = true
  while is_better {
    is_better = false
    for at in 0..@blades.size {
      if not @is_flush[at] { continue }
      before = @agreement_around(at, edit joined)
      @blades.swap(at, at + 1)
      if @agreement_around(at, edit joined) > before {
        is_better = true
      } else {
        @blades.swap(at, at + 1)
      }
    }
  }
}

// Counts the gaps that have one space on both sides, of the three beside this blade and the next.
fn Fan.agreement_around(self, at: Size, edit joined: UnionFind) -> Int {
  [at + @blades.size - 1, at, at + 1].count(gap => {
    (one, other) = @flanks_of(gap)
    joined.find(one) == joined.find(other)
  })
}

// The gap after a blade has that blade's index.
fn Fan.flanks_of(self, gap: Int) -> (Flank, Flank) {
  (@blades[gap % @blades.size].far(), @blades[(gap + 1) % @blades.size].near())
}

fn Fan.link(self, edit joined: UnionFind, edit pinched: List<Flank>) {
  for gap, is_flush in @is_flush {
    (one, other) = @flanks_of(gap)
    _ = joined.union(one, other)
    if is_flush { pinched.extend([one, other]) }
  }
}

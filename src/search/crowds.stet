// Picks out the few shells that can matter to another, even where thousands of them overlap.
import extra/space/bvh
import ../geometry/mesh { Mesh }
import ../geometry/surfaces { Surface }
import ../geometry/triangles { Vector, rounding_error }
import ../shells/burial
import ../shells/probe { Probe }
import ../shells/shells { Shell }
import ./slants { Lookup, Slant }

// A point that's near more shells than this is too likely to be in one to be worth testing.
const max_tries = 16

// Its methods take and return positions in `shells`. `around` are the surfaces that enclose the
// shell that's asked about, and its neighbors are the other shells whose bounds meet its own.
pub type Crowd {
  mesh: read Mesh,
  surfaces: [Surface],
  shells: [Shell],
  by_slant: Lookup,
  by_bounds: bvh.Tree,
  has_open_shell: Bool,
}

pub fn Crowd.new(mesh: Mesh, surfaces: [Surface], shells: [Shell]) -> Crowd {
  Crowd {
    mesh,
    surfaces,
    shells,
    by_slant: Lookup(shells.map(shell => Slant.around(mesh, surfaces[shell.surface]))),
    by_bounds: bvh.new(shells.map(shell => shell.bounds)),
    has_open_shell: shells.any(shell => shell.is_open),
  }
}

// A closed container holds both ends of a shell. An open one holds most of its area, patches aside.
pub fn Crowd.possible_containers(self, index: Size) -> List<Size> {
  (surface, slant) = (@surfaces[@shells[index].surface], @by_slant.slants[index])
  places: List<Slant> = if @has_open_shell {
    [slant.waist(@mesh, surface.filter(id => not @mesh.faces[id].is_patch))]
  } else {
    slant.tips(@mesh, surface)
  }

  @by_slant.all_at(places).filter(other => other != index)
}

pub fn Crowd.touches_another(self, edit probe: Probe, index: Size, around: Set<Size>) -> Bool {
  @by_slant.any_at([@by_slant.slants[index]], other => {
    @is_neighbor(other, index, around) and probe.touches(@shells[index], @shells[other])
  })
}

// All its neighbors, from last to first, or none if a point of it is plainly outside them.
pub fn Crowd.possible_covers(
  self,
  edit probe: Probe,
  index: Size,
  around: Set<Size>,
) -> List<Size> {
  margin = burial.reach_in_margins * rounding_error(@by_bounds.bounds())
  for point in burial.sample_points(@mesh, @surfaces[@shells[index].surface], @has_open_shell) {
    var tries = 0
    may_be_covered = @by_slant.any_at([Slant.at(point, margin)], other => {
      tries += 1
      tries > max_tries
        or (@is_neighbor(other, index, around)
          and (@shells[other].is_open or probe.holds(@shells[other], point, margin)))
    })

    if not may_be_covered { return [] }
  }

  var nearby = List<Int>()
  @by_bounds.query_box(@shells[index].bounds, edit nearby)
  nearby.sort_by_int(other => -other)
  nearby.map(other => Size(other)).filter(other => @is_neighbor(other, index, around))
}

fn Crowd.is_neighbor(self, other: Size, index: Size, around: Set<Size>) -> Bool {
  other != index
    and not around.has(@shells[other].surface)
    and @shells[other].bounds.intersects(@shells[index].bounds)
}

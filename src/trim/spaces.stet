// Measures the spaces into which each closed part divides the world.
import graph { UnionFind }
import math
import extra/space { Bounds }
import extra/space/bvh
import ../geometry/facets
import ../geometry/mesh { FaceId }
import ./flanks { Flank }
import ./parts { Part }
import ./survey { Survey }
import ./wheels

pub data Space {
  volume: F64,
  is_gap: Bool,      // it's between the layers of a double wall
  is_pinched: Bool,  // two of its walls lie flush at an edge
}

// `front` and `back` are indexes of spaces.
pub data Wall { surface: Size, front: Size, back: Size }

// The spaces of one part. Those that aren't `around` it, or gaps, are its rooms.
pub data Layout { walls: List<Wall>, spaces: List<Space>, around: Size }

// Leaves out the parts that are open, or so entangled that their spaces can't be told apart.
pub fn find(survey: Survey) -> List<Layout> {
  parts.find_closed(survey).filter_map(part => lay_out(survey, part))
}

fn lay_out(survey: Survey, part: Part) -> Layout? {
  mesh = survey.mesh
  bounds = mesh.bounds(part.surfaces.flat_map(index => survey.surfaces[index]))
  margin = wheels.flush_margin(bounds)
  spans = part.surfaces.map(index => mesh.volume(survey.surfaces[index], bounds.center()))
  joined = try flanks.join(survey, part, spans, margin)

  members =
    List.filled_by(joined.labels.size, it => Flank(it)).group_by(it => joined.labels[it]).values()
  var space_of = List<Size>.filled(joined.labels.size, 0)
  for space, in_space in members {
    for flank in in_space { space_of[flank] = space }
  }

  pinched = Set.of(joined.pinched.map(flank => space_of[flank]))
  var spaces = List<Space>()
  for at, in_space in members {
    volume = math.sum_of(in_space, it => if is_front(it) { -spans[it / 2] } else { spans[it / 2] })
    area = math.sum_of(in_space, it => mesh.area(survey.surfaces[part.surfaces[it / 2]]))
    is_gap = volume.abs() <= margin * area and is_flat(survey, part, in_space, margin)
    spaces.push(Space { volume, is_gap, is_pinched: pinched.has(at) })
  }

  // Only the space around the part has its walls on the inside, and so measures less than nothing.
  // If the part has no thickness, that space is flat too, but has no layers pressed together.
  if spaces.count(space => not space.is_gap and space.volume < 0.0) > 1 { return none }
  around = spaces.find_min_by(it => (it.is_gap, it.is_gap and it.is_pinched, it.volume))
    else panic("a part has a surface")
  spaces[around].is_gap = false

  walls = List.filled_by(part.surfaces.size, at => Wall {
    surface: part.surfaces[at],
    front: space_of[2 * at],
    back: space_of[2 * at + 1],
  })

  layout = Layout { walls, spaces, around }
  if is_entangled(survey, layout, joined.pinched, margin) { none } else { layout }
}

fn is_front(flank: Flank) -> Bool { flank % 2 == 0 }

// Whether each face of a space has another lying on it. The volume alone would miss a small pocket
// in a large wall.
fn is_flat(survey: Survey, part: Part, in_space: [Flank], margin: F64) -> Bool {
  mesh = survey.mesh
  faces = in_space.flat_map(flank => {
    survey.surfaces[part.surfaces[flank / 2]].map(id => {
      (id, mesh.area_vector(id).scale(if is_front(flank) { 1.0 } else { -1.0 }))
    })
  })

  by_place = bvh.new(faces.map(((id, _)) => mesh.bounds([id]).expand(margin)))
  var nearby = List<Int>()
  for (id, area) in faces {
    // A sliver doesn't show which way it faces.
    if area.length() <= margin * mesh.bounds([id]).size().length() { continue }

    middle = mesh.middle(id)
    by_place.query_box(Bounds.from_points([middle]), edit nearby)
    is_covered = nearby.any(at => {
      [a, b, c] = mesh.corners(faces[at].0)
      faces[at].1.dot(area) < 0.0 and facets.distance(middle, a, b, c) <= margin
    })

    if not is_covered { return false }
  }

  true
}

// Where blocks overlap at a shared edge, the inside of one runs into the outside of the other.
// Their walls then seem to have the same space on both sides, as a film does. But a film meets
// nothing except at its edges, and has nothing flush on it but its own layers.
fn is_entangled(survey: Survey, layout: Layout, pinched: [Flank], margin: F64) -> Bool {
  films = film_numbers(layout)
  if layout.walls.size == 1 or films.all(film => film is none) { return false }

  for flank in pinched {
    wall = layout.walls[flank / 2]
    space = if is_front(flank) { wall.front } else { wall.back }
    if films[flank / 2] is not none and not layout.spaces[space].is_gap { return true }
  }

  mesh = survey.mesh
  var faces = List<(FaceId, Size?)>(), nearby = List<Int>()
  for at, wall in layout.walls {
    faces += survey.surfaces[wall.surface].map(id => (id, films[at]))
  }

  by_place = bvh.new(faces.map(((id, _)) => mesh.bounds([id]).expand(margin)))
  for (id, film) in faces {
    if film is none { continue }
    by_place.query_box(mesh.bounds([id]), edit nearby)
    is_met = nearby.any(at => {
      faces[at].1 != film and facets.meet(mesh.corners(id), mesh.corners(faces[at].0), margin)
    })

    if is_met { return true }
  }

  false
}

// Numbers the walls that have one space on both sides, gaps aside. Layers of one wall get the same.
fn film_numbers(layout: Layout) -> List<Size?> {
  var layered = UnionFind.new()
  for at, wall in layout.walls {
    for space in [wall.front, wall.back] {
      if layout.spaces[space].is_gap { _ = layered.union(at, layout.walls.size + space) }
    }
  }

  labels = layered.labels(layout.walls.size)
  var beside = List.filled(labels.size, List<Size>())
  for at, wall in layout.walls {
    beside[labels[at]] += [wall.front, wall.back].filter(space => not layout.spaces[space].is_gap)
  }

  is_film = beside.map(all => all.all(space => space == all[0]))
  labels.map(label => if is_film[label] { label } else { none })
}

// Measures the spaces into which each closed part divides the world.
import math
import extra/space { Bounds }
import extra/space/bvh
import ./flanks { Flank }
import ./parts { Part }
import ./probe { distance_to_face, meet }
import ./survey { Survey }
import ./triangles { rounding_error }

// Walls are flush if they're no further apart than this many rounding errors.
const flush_in_errors = 4.0

pub data Space {
  is_gap: Bool,      // it's between the layers of a double wall
  is_pinched: Bool,  // two of its walls lie flush at an edge
}

// `front` and `back` are indexes of spaces.
pub data Wall { surface: Size, front: Size, back: Size }

// The spaces of one part. Those that aren't `around` it, or gaps, are its rooms.
pub data Layout { walls: List<Wall>, spaces: List<Space>, around: Size }

// Leaves out the parts that are open, or so entangled that their spaces can't be told apart.
pub fn find(survey: Survey) -> List<Layout> {
  parts.find_closed(survey).filter_map(part => lay_out(survey, part))
}

fn lay_out(survey: Survey, part: Part) -> Layout? {
  mesh = survey.mesh
  bounds = mesh.bounds(part.surfaces.flat_map(index => survey.surfaces[index]))
  margin = flush_in_errors * rounding_error(bounds)
  spans = part.surfaces.map(index => mesh.volume(survey.surfaces[index], bounds.center()))
  joined = try flanks.join(survey, part, spans, margin)

  members =
    List.filled_by(joined.labels.size, it => Flank(it)).group_by(it => joined.labels[it]).values()
  var space_of = List<Size>.filled(joined.labels.size, 0)
  for space, in_space in members {
    for flank in in_space { space_of[flank] = space }
  }

  // Only the space around the part has its walls on the inside, and so measures less than nothing.
  volumes = members.map(in_space => {
    math.sum_of(in_space, flank => if is_front(flank) {
      -spans[flank / 2]
    } else {
      spans[flank / 2]
    })
  })

  around = volumes.find_min_by(volume => volume) else panic("a part has a surface")
  areas = part.surfaces.map(index => mesh.area(survey.surfaces[index]))
  var spaces = List<Space>()
  for space, in_space in members {
    least = margin * math.sum_of(in_space, flank => areas[flank / 2])
    if space != around and volumes[space] < -least { return none }
    is_gap = space != around and volumes[space] <= least and is_flat(survey, part, in_space, margin)
    spaces.push(Space { is_gap, is_pinched: false })
  }

  for flank in joined.pinched { spaces[space_of[flank]].is_pinched = true }
  walls = List.filled_by(part.surfaces.size, at => Wall {
    surface: part.surfaces[at],
    front: space_of[2 * at],
    back: space_of[2 * at + 1],
  })

  if is_entangled(survey, walls, margin) { none } else { Layout { walls, spaces, around } }
}

fn is_front(flank: Flank) -> Bool { flank % 2 == 0 }

// Whether each face of a space has another lying on it. The volume alone would miss a small pocket
// in a large wall.
fn is_flat(survey: Survey, part: Part, in_space: [Flank], margin: F64) -> Bool {
  mesh = survey.mesh
  faces = in_space.flat_map(flank => {
    survey.surfaces[part.surfaces[flank / 2]].map(id => {
      (id, mesh.area_vector(id).scale(if is_front(flank) { 1.0 } else { -1.0 }))
    })
  })

  by_place = bvh.new(faces.map(((id, _)) => mesh.bounds([id]).expand(margin)))
  var nearby = List<Int>()
  for (id, area) in faces {
    // A sliver doesn't show which way it faces.
    if area.length() <= margin * mesh.bounds([id]).size().length() { continue }

    (p, q, r) = mesh.corners(id)
    middle = (p + q + r).scale(1.0 / 3.0)
    by_place.query_box(Bounds.from_points([middle]), edit nearby)
    is_covered = nearby.any(at => {
      (a, b, c) = mesh.corners(faces[at].0)
      faces[at].1.dot(area) < 0.0 and distance_to_face(middle, a, b, c) <= margin
    })

    if not is_covered { return false }
  }

  true
}

// Where blocks overlap at a shared edge, the inside of one runs into the outside of the other.
// Their walls then seem to have the same space on both sides, as a film does. But a film meets
// nothing except at its edges.
fn is_entangled(survey: Survey, walls: [Wall], margin: F64) -> Bool {
  if walls.size == 1 or walls.all(wall => wall.front != wall.back) { return false }

  mesh = survey.mesh
  faces = walls.flat_map(wall => survey.surfaces[wall.surface])
  by_place = bvh.new(faces.map(id => mesh.bounds([id]).expand(margin)))
  var nearby = List<Int>()
  for wall in walls.filter(it => it.front == it.back) {
    for id in survey.surfaces[wall.surface] {
      by_place.query_box(mesh.bounds([id]), edit nearby)
      is_met = nearby.any(at => {
        survey.owners[faces[at]] != wall.surface
          and meet(mesh.outline(id), mesh.outline(faces[at]), margin)
      })

      if is_met { return true }
    }
  }

  false
}

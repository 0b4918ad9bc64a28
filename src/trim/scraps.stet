// Finds the fins and stray pieces of a model, and decides which of them are dropped.
import math
import extra/space { Bounds }
import ../geometry/mesh { FaceId, Mesh, VertexId }
import ../geometry/surfaces { Surface }
import ../geometry/triangles { Vector }
import ../geometry/width
import ../shells/openings { Opening }
import ./matches
import ./survey { Junction, Survey }
import ./wheels

pub table Outcome | label: Str {
  dropped         | "dropped"
  too_large       | "kept, too large"
  doubtful        | "kept, it may be the wall of a solid"
}

pub data Scrap { faces: List<FaceId>, center: Vector, size: F64, outcome: Outcome }

// It's kept as too large exactly when it was measured to be wider than the limit.
pub spec fn Scrap.is_judged_by(self, max_size: F64) -> Bool {
  (@outcome is :too_large) == not (@size <= max_size)
}

// A fin is open along more of its border than it's attached by, and a fence along as much. A piece
// of a solid's skin is open along less than this share of that.
const max_open_share = 0.9

// A piece that goes around a space may have a longer rim, if it lacks less than this share of its
// area. A fence that's as high as it's wide lacks 0.25.
const max_missing_share = 0.2

// The surfaces that have an open edge and no inside. Crowded edges can cut a solid's skin off as
// one of them, so those that may bound a solid are listed apart, as doubtful.
pub data OpenSheets { loose: List<Size> = [], doubtful: List<Size> = [] }

// `held` is the length along which other surfaces end against this one.
data Border { open: Opening = [], held: F64 = 0.0, is_attached: Bool = false }

pub fn open_sheets(survey: Survey) -> OpenSheets {
  var borders = Map<Size, Border>()
  for junction in survey.junctions {
    if junction is [side] and not survey.has_inside[survey.owners[side.face]] {
      borders.get_or_insert(survey.owners[side.face], Border {}).open.push((side.from, side.to))
    }
  }

  for junction in survey.junctions {
    if junction.size <= 2 { continue }
    ends = survey.loose_ends(junction)
    if not ends.any(surface => borders.has(surface)) { continue }

    // Where one layer lies on another, the solid can do without it.
    layers = flush_surfaces(survey, junction)
    for surface in ends {
      if layers.has(surface) { continue }
      edit border = borders.get(surface) else continue
      border.is_attached = true
      if ends.size > 1 {
        border.held += distance(survey.mesh, junction[0].from, junction[0].to)
      }
    }
  }

  // A shallow cavity has no inside while its hole stays open.
  spared = Set.of(survey.holes.filter(hole => hole.outcome is :breach).map(hole => hole.surface))
  var found = OpenSheets {}
  for surface, border in borders {
    is_doubtful =
      spared.has(surface) or may_bound_a_solid(survey.mesh, survey.surfaces[surface], border)
    if is_doubtful { found.doubtful.push(surface) } else { found.loose.push(surface) }
  }

  found
}

fn flush_surfaces(survey: Survey, junction: Junction) -> Set<Size> {
  margin = wheels.flush_margin(survey.mesh.bounds(junction.map(side => side.face)))
  wheel = wheels.around(survey.mesh, junction, margin, at => survey.owners[junction[at].face])
    else return Set()
  var found = Set<Size>()
  for at, is_flush in wheel.is_flush {
    if is_flush { found.extend(wheel.blades[at..at + 2]) }
  }

  found
}

fn may_bound_a_solid(mesh: Mesh, surface: Surface, border: Border) -> Bool {
  if not border.is_attached { return false }
  open = math.sum_of(border.open, ((from, to)) => distance(mesh, from, to))
  open < max_open_share * border.held
    or (mesh.area_if_flat(surface) is none
      and openings.lid_area(mesh, border.open) < max_missing_share * mesh.area(surface))
}

fn distance(mesh: Mesh, from: VertexId, to: VertexId) -> F64 {
  (mesh.position(from) - mesh.position(to)).length()
}

// Makes one scrap of those faces whose edges match, or nearly do. The scraps come in the order of
// their first faces.
pub fn gather(mesh: Mesh, loose: [FaceId], doubtful: [FaceId], max_size: F64) -> List<Scrap> {
  claim every scrap in result { scrap.is_judged_by(max_size) }

  in_order = (loose + doubtful).sorted()
  labels =
    matches.label_faces(Mesh { points: mesh.points, faces: in_order.map(id => mesh.faces[id]) })
  var groups = Map<Size, List<FaceId>>()
  for at, label in labels { groups.get_or_insert(label, []).push(in_order[at]) }

  in_doubt = Set.of(doubtful)
  groups.values().map(faces => measure(mesh, faces, faces.any(id => in_doubt.has(id)), max_size))
}

fn measure(mesh: Mesh, faces: [FaceId], is_doubtful: Bool, max_size: F64) -> Scrap {
  claim result.is_judged_by(max_size)

  vertices = Set.of(faces.flat_map(id => mesh.sides(id).map(side => side.from)))
  corners = vertices.map(vertex => mesh.position(vertex))
  size = width.by_clusters(corners)
  Scrap {
    faces,
    center: Bounds.from_points(corners).center(),
    size,
    outcome: if not (size <= max_size) {
      :too_large
    } else if is_doubtful {
      :doubtful
    } else {
      :dropped
    },
  }
}

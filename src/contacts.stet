// Finds the planned patches that would cross or touch a surface other than their own.
import extra/space { Bounds }
import extra/space/bvh
import ./holes { Hole }
import ./mesh { Mesh }
import ./probe { meet }
import ./surfaces { Surface }
import ./triangles { Vector, area_vector, rounding_error }

// The indexes of a hole, and of the surface that its patch meets.
pub data Contact { hole: Size, surface: Size }

// One triangle of the patch of a hole in the surface `owner`.
data Piece { hole: Size, owner: Size, corners: [Vector; 3] }

pub fn find(mesh: Mesh, surfaces: [Surface], holes: [Hole]) -> List<Contact> {
  pieces = pieces_of(mesh, holes)
  if pieces.is_empty() or surfaces.size == 1 { return [] }

  // The margins are those of `Probe.touches`, so nothing that it would find is missed.
  bounds = surfaces.map(surface => mesh.bounds(surface))
  margins = bounds.map(it => rounding_error(it))
  by_place = bvh.new(pieces.map(it => Bounds.from_points(it.corners).expand(margins[it.owner])))

  var found = Set<Contact>(), nearby = List<Int>()
  for index, surface in surfaces {
    by_place.query_box(bounds[index].expand(margins[index]), edit nearby)
    if nearby.all(at => pieces[at].owner == index) { continue }

    for id in surface {
      by_place.query_box(mesh.bounds([id]).expand(margins[index]), edit nearby)
      for at in nearby {
        Piece { hole, owner, corners } = pieces[at]
        if owner != index and collide(mesh.outline(id), corners, margins[index] + margins[owner]) {
          _ = found.add(Contact { hole, surface: index })
        }
      }
    }
  }

  // Of two patches that meet, only one needs to give way, and one that meets a face already does.
  for one in pieces {
    by_place.query_box(Bounds.from_points(one.corners).expand(margins[one.owner]), edit nearby)
    for at in nearby {
      other = pieces[at]
      if other.owner < one.owner
          and not found.has(Contact { hole: other.hole, surface: one.owner })
          and collide(one.corners, other.corners, margins[one.owner] + margins[other.owner]) {
        _ = found.add(Contact { hole: one.hole, surface: other.owner })
      }
    }
  }

  found.keys()
}

fn collide(one: [Vector; 3], other: [Vector; 3], margin: F64) -> Bool {
  meet(one, other, margin) or lies_flush(one, other, margin) or lies_flush(other, one, margin)
}

// Whether one triangle is in the other's plane, and they overlap.
fn lies_flush(one: [Vector; 3], other: [Vector; 3], margin: F64) -> Bool {
  normal = area_vector(other[0], other[1], other[2]).normalize_or_zero()
  one.all(corner => normal.dot(corner - other[0]).abs() <= margin)
    and not is_beyond_an_edge(one, other, margin)
    and not is_beyond_an_edge(other, one, margin)
}

fn is_beyond_an_edge(corners: [Vector; 3], triangle: [Vector; 3], margin: F64) -> Bool {
  [a, b, c] = triangle
  [(a, b), (b, c), (c, a)].any(((from, to)) => {
    inward = area_vector(a, b, c).cross(to - from).normalize_or_zero()
    corners.all(corner => inward.dot(corner - from) <= margin)
  })
}

fn pieces_of(mesh: Mesh, holes: [Hole]) -> List<Piece> {
  var pieces = List<Piece>()
  for index, hole in holes {
    for (a, b, c) in hole.patch {
      corners = [mesh.position(a), mesh.position(b), mesh.position(c)]
      pieces.push(Piece { hole: index, owner: hole.surface, corners })
    }
  }

  pieces
}

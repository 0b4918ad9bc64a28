// Finds the connected surfaces, and makes the faces of each agree with one another.
import graph { Graph }
import ./mesh { FaceId, Mesh, Side, is_only_turned }

// Faces that are connected by edges with just two faces. An edge with more doesn't say which of
// them belong together, so it connects none.
pub type Surface = List<FaceId>

// Each of `count` faces is in exactly one surface, once. No surface is empty, or has anything else.
pub spec fn is_partition(surfaces: [Surface], count: Int) -> Bool {
  (every surface in surfaces { not surface.is_empty() }) and every id: FaceId {
    times_listed(surfaces, id) == if id < count { 1 } else { 0 }
  }
}

pub spec fn times_listed(surfaces: [Surface], id: FaceId) -> Int {
  surfaces.sum(surface => surface.count_of(id))
}

// Returns the surfaces in the order of their first faces. Each ends up facing the way that most of
// its area already did, which needn't be outward.
pub fn find_and_align(edit mesh: Mesh) -> List<Surface> {
  claim is_partition(result, mesh.faces.size) and is_only_turned(old mesh, mesh)

  neighbors = neighbors_of(mesh)
  var is_found = List.filled(mesh.faces.size, false), surfaces = List<Surface>()
  for first in 0..mesh.faces.size {
    invariant every id in 0..first { is_found[id] }
    invariant every id: FaceId { times_listed(surfaces, id) == times_found(is_found, id) }

    if is_found[first] { continue }
    surface = align_from(edit mesh, neighbors, first, edit is_found)
    if is_mostly_turned(mesh, surface) { mesh.turn(surface) }
    surfaces.push(surface)
  }

  surfaces
}

fn neighbors_of(mesh: Mesh) -> Graph {
  var links = List<(Int, Int)>()
  mesh.each_edge(sides => if sides is [one, other] {
    links.push((one.face, other.face))
    links.push((other.face, one.face))
  })

  Graph.from_edges(mesh.faces.size, links) else panic("a mesh has fewer than 2^30 sides")
}

// Spreads out from the first face, and turns each new one to agree with the face that led to it. On
// a surface with only one side, such as a Möbius strip, that leaves a seam for the report.
fn align_from(edit mesh: Mesh, neighbors: Graph, first: FaceId, edit is_found: [Bool]) -> Surface {
  require not is_found[first]

  claim is_only_turned(old mesh, mesh) and not result.is_empty() and is_found[first]
  claim every id: FaceId {
    times_found(is_found, id) == times_found(old is_found, id) + result.count_of(id)
  }

  var surface: Surface = [first], done = 0
  is_found[first] = true
  while done < surface.size {
    face = surface[done]
    for neighbor in neighbors.successors(face) {
      invariant every id: FaceId {
        times_found(is_found, id) == times_found(old is_found, id) + surface.count_of(id)
      }

      if is_found[neighbor] { continue }
      is_found[neighbor] = true
      if disagree(mesh, face, neighbor) { mesh.turn([Int(neighbor)]) }
      surface.push(neighbor)
    }

    done += 1
  }

  surface
}

spec fn times_found(is_found: [Bool], id: FaceId) -> Int {
  if id < is_found.size and is_found[id] { 1 } else { 0 }
}

// Faces that agree run along the edge between them in opposite directions.
fn disagree(mesh: Mesh, one: FaceId, other: FaceId) -> Bool {
  others = mesh.sides(other)
  mesh.sides(one).any(side => others.any(it => it.from == side.from and it.to == side.to))
}

fn is_mostly_turned(mesh: Mesh, surface: Surface) -> Bool {
  2.0 * mesh.area(surface.filter(id => mesh.faces[id].is_turned)) > mesh.area(surface)
}

// For each surface, its sides along the edges whose number of faces passes `is_wanted`.
pub fn sides_by_surface(
  mesh: Mesh,
  surfaces: [Surface],
  is_wanted: fn(Int) -> Bool,
) -> List<List<Side>> {
  owners = owners_of(mesh, surfaces)
  var found = List.filled(surfaces.size, List<Side>())
  mesh.each_edge(sides => if is_wanted(sides.size) {
    for side in sides { found[owners[side.face]].push(side) }
  })

  found
}

// For each face, the index of its surface.
pub fn owners_of(mesh: Mesh, surfaces: [Surface]) -> List<Size> {
  var owners = List<Size>.filled(mesh.faces.size, 0)
  for index, surface in surfaces {
    for id in surface { owners[id] = index }
  }

  owners
}

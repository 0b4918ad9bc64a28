// Tells whether a planned patch would cross or touch a surface other than its own. Thousands of
// patches may all meet one another, so no pair is tested until it's asked about.
import extra/space { Bounds }
import extra/space/bvh
import ../geometry/mesh { Mesh }
import ../geometry/surfaces { Surface }
import ../geometry/triangles { Vector, area_vector, rounding_error }
import ../search/slants { Lookup, Slant }
import ../shells/probe { Probe, meet }
import ./holes { Hole }

// The patch of a hole in the surface `owner`. It has no pieces if the hole stays open.
data Patch { owner: Size, pieces: List<[Vector; 3]>, bounds: Bounds<F64> }

// The holes of one surface that have patches, and where those are.
data Patched { holes: List<Size>, by_place: bvh.Tree }

// Its methods take indexes of holes and of surfaces, and a probe of the model without its patches.
pub type Contacts {
  patches: List<Patch>,
  by_owner: Map<Size, Patched>,
  bounds: List<Bounds<F64>>,  // of each surface
  lookup: Lookup,
}

pub fn Contacts.new(mesh: Mesh, surfaces: [Surface], holes: [Hole]) -> Contacts {
  patches = holes.map(hole => patch_of(mesh, hole))
  made = List.filled_by(holes.size, at => Size(at)).filter(at => not patches[at].pieces.is_empty())
  var by_owner = Map<Size, Patched>()
  for owner, own in made.group_by(at => patches[at].owner) {
    by_owner[owner] = Patched { holes: own, by_place: bvh.new(own.map(at => patches[at].bounds)) }
  }

  Contacts {
    patches,
    by_owner,
    bounds: surfaces.map(surface => mesh.bounds(surface)),
    lookup: Lookup(surfaces.map(surface => Slant.around(mesh, surface))),
  }
}

fn patch_of(mesh: Mesh, hole: Hole) -> Patch {
  pieces: List<[Vector; 3]> =
    hole.patch.map(((a, b, c)) => [mesh.position(a), mesh.position(b), mesh.position(c)])
  Patch {
    owner: hole.surface,
    pieces,
    bounds: Bounds.from_points(pieces.flat_map(it => copy it[..])),
  }
}

// Whether the patch meets any of the surfaces that pass `matters`.
pub fn Contacts.meets_any(self, edit probe: Probe, hole: Size, matters: fn(Size) -> Bool) -> Bool {
  patch = @patches[hole]
  if patch.pieces.is_empty() { return false }
  place = Slant { upright: patch.bounds.expand(rounding_error(@bounds[patch.owner])) }
  @lookup.any_at([place], surface => matters(surface) and @meets(edit probe, hole, surface))
}

pub fn Contacts.meets(self, edit probe: Probe, hole: Size, surface: Size) -> Bool {
  owner = @patches[hole].owner
  if surface == owner { return false }
  if @meets_faces(edit probe, hole, surface) { return true }

  // Of two patches that meet, only one needs to give way, and one that meets a face already does.
  if surface > owner { return false }
  others = @by_owner.get(surface) else return false
  margin = @margin(owner, surface)
  var nearby = List<Int>()
  others.by_place.query_box(@patches[hole].bounds.expand(margin), edit nearby)
  nearby.map(at => others.holes[at]).any(other => {
    overlap(@patches[hole], @patches[other], margin) and not @meets_faces(edit probe, other, owner)
  })
}

fn Contacts.meets_faces(self, edit probe: Probe, hole: Size, surface: Size) -> Bool {
  patch = @patches[hole]
  margin = @margin(patch.owner, surface)
  patch.bounds.intersects(@bounds[surface].expand(margin)) and patch.pieces.any(piece => {
    box = Bounds.from_points(piece).expand(margin)
    box.intersects(@bounds[surface])
      and probe.faces_near(surface, box).any(face => collide(face, piece, margin))
  })
}

// It's that of `Probe.touches`, so nothing that it would find is missed.
fn Contacts.margin(self, one: Size, other: Size) -> F64 {
  rounding_error(@bounds[one]) + rounding_error(@bounds[other])
}

fn overlap(one: Patch, other: Patch, margin: F64) -> Bool {
  by_place = bvh.new(other.pieces.map(piece => Bounds.from_points(piece)))
  var nearby = List<Int>()
  one.pieces.any(piece => {
    by_place.query_box(Bounds.from_points(piece).expand(margin), edit nearby)
    nearby.any(at => collide(piece, other.pieces[at], margin))
  })
}

fn collide(one: [Vector; 3], other: [Vector; 3], margin: F64) -> Bool {
  meet(one, other, margin) or lies_flush(one, other, margin) or lies_flush(other, one, margin)
}

// Whether one triangle is in the other's plane, and they overlap.
fn lies_flush(one: [Vector; 3], other: [Vector; 3], margin: F64) -> Bool {
  normal = area_vector(other[0], other[1], other[2]).normalize_or_zero()
  one.all(corner => normal.dot(corner - other[0]).abs() <= margin)
    and not is_beyond_an_edge(one, other, margin)
    and not is_beyond_an_edge(other, one, margin)
}

fn is_beyond_an_edge(corners: [Vector; 3], triangle: [Vector; 3], margin: F64) -> Bool {
  [a, b, c] = triangle
  [(a, b), (b, c), (c, a)].any(((from, to)) => {
    inward = area_vector(a, b, c).cross(to - from).normalize_or_zero()
    corners.all(corner => inward.dot(corner - from) <= margin)
  })
}

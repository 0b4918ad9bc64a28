// Tells whether a planned patch would cross or touch a surface other than its own. Thousands of
// patches may all meet one another, so no pair is tested until it's asked about.
import extra/space { Bounds }
import extra/space/bvh
import ../geometry/facets { Facet, contact_margin, meet_or_lie_flush }
import ../geometry/mesh { Mesh }
import ../geometry/surfaces { Surface }
import ../geometry/triangles { rounding_error }
import ../search/slants { Lookup, Slant }
import ../shells/probe { Probe }
import ./holes { Hole }

// Where the patch of a hole in the surface `owner` would lie. It has no pieces if there's no patch.
data PlacedPatch { owner: Size, pieces: List<Facet>, bounds: Bounds<F64> }

// The holes of one surface that have patches, and where those are.
data OwnPatches { holes: List<Size>, by_place: bvh.Tree }

// Its methods take indexes of holes and of surfaces, and a probe of the model without its patches.
pub type Contacts {
  patches: List<PlacedPatch>,
  by_owner: Map<Size, OwnPatches>,
  bounds: List<Bounds<F64>>,  // of each surface
  lookup: Lookup,
}

pub fn Contacts.new(mesh: Mesh, surfaces: [Surface], holes: [Hole]) -> Contacts {
  patches = holes.map(hole => patch_of(mesh, hole))
  made = List.filled_by(holes.size, at => Size(at)).filter(at => not patches[at].pieces.is_empty())
  var by_owner = Map<Size, OwnPatches>()
  for owner, own in made.group_by(at => patches[at].owner) {
    by_owner[owner] = OwnPatches {
      holes: own,
      by_place: bvh.new(own.map(at => patches[at].bounds)),
    }
  }

  Contacts {
    patches,
    by_owner,
    bounds: surfaces.map(surface => mesh.bounds(surface)),
    lookup: Lookup(surfaces.map(surface => Slant.around(mesh, surface))),
  }
}

fn patch_of(mesh: Mesh, hole: Hole) -> PlacedPatch {
  pieces: List<Facet> =
    hole.patch.map(((a, b, c)) => [mesh.position(a), mesh.position(b), mesh.position(c)])
  PlacedPatch {
    owner: hole.surface,
    pieces,
    bounds: Bounds.from_points(pieces.flat_map(it => copy it[..])),
  }
}

pub fn Contacts.owner_of(self, hole: Size) -> Size { @patches[hole].owner }

// The holes whose patches would meet another surface.
pub fn Contacts.risky_holes(self, edit probe: Probe) -> List<Size> {
  List.filled_by(@patches.size, at => Size(at)).filter(at => @meets_any(edit probe, at, _ => true))
}

// Whether the patch meets any of the surfaces that pass `matters`.
pub fn Contacts.meets_any(self, edit probe: Probe, hole: Size, matters: fn(Size) -> Bool) -> Bool {
  patch = @patches[hole]
  if patch.pieces.is_empty() { return false }
  place = Slant { upright: patch.bounds.expand(rounding_error(@bounds[patch.owner])) }
  @lookup.any_at([place], surface => matters(surface) and @meets(edit probe, hole, surface))
}

pub fn Contacts.meets(self, edit probe: Probe, hole: Size, surface: Size) -> Bool {
  owner = @patches[hole].owner
  if surface == owner { return false }
  if @meets_faces(edit probe, hole, surface) { return true }

  // Of two patches that meet, only one needs to give way, and one that meets a face already does.
  if surface > owner { return false }
  others = @by_owner.get(surface) else return false
  margin = contact_margin(@bounds[owner], @bounds[surface])
  var nearby = List<Int>()
  others.by_place.query_box(@patches[hole].bounds.expand(margin), edit nearby)
  nearby.map(at => others.holes[at]).any(other => {
    overlap(@patches[hole], @patches[other], margin) and not @meets_faces(edit probe, other, owner)
  })
}

fn Contacts.meets_faces(self, edit probe: Probe, hole: Size, surface: Size) -> Bool {
  patch = @patches[hole]
  margin = contact_margin(@bounds[patch.owner], @bounds[surface])
  patch.bounds.intersects(@bounds[surface].expand(margin)) and patch.pieces.any(piece => {
    box = Bounds.from_points(piece).expand(margin)
    box.intersects(@bounds[surface])
      and probe.faces_near(surface, box).any(face => meet_or_lie_flush(face, piece, margin))
  })
}

fn overlap(one: PlacedPatch, other: PlacedPatch, margin: F64) -> Bool {
  by_place = bvh.new(other.pieces.map(piece => Bounds.from_points(piece)))
  var nearby = List<Int>()
  one.pieces.any(piece => {
    by_place.query_box(Bounds.from_points(piece).expand(margin), edit nearby)
    nearby.any(at => meet_or_lie_flush(piece, other.pieces[at], margin))
  })
}

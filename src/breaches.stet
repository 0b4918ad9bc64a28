// Keeps a hole open if its patch would make a cavity cross the solid around it.
import ./contacts { Contact }
import ./holes { Hole }
import ./mesh { Mesh }
import ./outside { Settled, Standing }
import ./probe { Probe }
import ./shells { Shell }
import ./surfaces { Surface, is_partition }

// `holes` are the indexes of those that have to stay open.
pub data Breaches { holes: Set<Size> = Set(), settled: Settled = Map() }

// A patch that meets another surface hides what that surface was. So this judges the model with
// just the other patches in place.
pub fn find(mesh: Mesh, surfaces: [Surface], planned: [Hole]) -> Breaches {
  proved require is_partition(surfaces, mesh.faces.size)
  proved require every hole in planned { hole.is_planned_on(mesh.points) }

  found = contacts.find(mesh, surfaces, planned)
  if found.is_empty() { return Breaches {} }

  whole = Trial(mesh, surfaces, planned)
  var cautious = Trial(mesh, surfaces, holes.sparing(planned, Set.of(found.map(it => it.hole))))

  // A cavity counts as closed if it only lacks a patch that was held back.
  closed = Set.of(whole.shells.filter(shell => not shell.is_open).map(shell => shell.surface))
  for edit shell in cautious.shells { shell.may_bulge = closed.has(shell.surface) }
  var before = cautious.judge()

  // Even a patch that meets nothing can expose a cavity, if it lies beyond a hole in the solid. One
  // of the two would then be turned.
  if before.any(it => it.is_turned) {
    for surface, bare in Trial(mesh, surfaces, []).judge() {
      if bare.role is :cavity and not before[surface].is_enclosed() { before[surface] = bare }
    }
  }

  may_differ = before.any(it => it.is_turned or not it.covers.is_empty())
  after = if may_differ { whole.judge() } else { copy before }
  var breaches = Breaches { holes: over_shallow_cavities(found, planned, cautious, whole, before) }
  for contact in found {
    (one, other) = (planned[contact.hole].surface, contact.surface)
    if is_breach(one, other, before, after) or is_breach(other, one, before, after) {
      _ = breaches.holes.add(contact.hole)
    }
  }

  breaches.settled = settled_roles(before, after)
  breaches
}

// A hole can mislead too. A peg seems to be buried while the wall that it crosses is missing. So a
// role that's against the file stands only if, even with all holes filled, the surface or one
// that's around it or within it is inside out.
fn settled_roles(before: [Standing], after: [Standing]) -> Settled {
  around_turned = Set.of(after.filter(it => it.is_turned).flat_map(it => it.containers))
  var settled = Settled()
  for surface, seemed in before {
    is_file_wrong = after[surface].is_turned
      or around_turned.has(surface)
      or (seemed.containers + seemed.covers).any(it => after[it].is_turned)

    // A pillar's cavity seems to be an island for as long as the pillar has no inside.
    lacked_its_solid =
      seemed.role is :solid and after[surface].containers.any(it => before[it].role is :sheet)
    if seemed.is_enclosed() and (is_file_wrong or not seemed.is_turned) and not lacked_its_solid {
      settled[surface] = seemed.role
    }
  }

  settled
}

// Whether it does harm for these two surfaces to cross. A cavity that spans several solids crosses
// their walls already, and is only harmed if it's no longer buried.
fn is_breach(cavity: Size, solid: Size, before: [Standing], after: [Standing]) -> Bool {
  before[cavity].role is :cavity
    and before[solid].role is :solid
    and (before[cavity].containers.has(solid)
      or (before[cavity].covers.has(solid) and after[cavity].role is not :cavity))
}

// A cavity may have no inside until it's patched. It's known by lying in the solid that its patch
// meets, and facing the other way.
fn over_shallow_cavities(
  found: [Contact],
  planned: [Hole],
  cautious: Trial,
  whole: Trial,
  before: [Standing],
) -> Set<Size> {
  (outers, inners) = (cautious.shells_by_surface(), whole.shells_by_surface())
  var probe = Probe(cautious.mesh, cautious.surfaces), breaching = Set<Size>()
  for contact in found {
    own = planned[contact.hole].surface
    if before[own].role is not :sheet or before[contact.surface].role is not :solid { continue }
    outer = outers.get(contact.surface) else continue
    inner = inners.get(own) else continue
    if inner.faces_inward != outer.faces_inward and probe.encloses(outer, inner) {
      _ = breaching.add(contact.hole)
    }
  }

  breaching
}

// A copy of the model with some of its holes filled.
data Trial { mesh: Mesh, surfaces: List<Surface>, shells: List<Shell> }

fn Trial.new(take mesh: Mesh, take surfaces: List<Surface>, planned: [Hole]) -> Trial {
  proved require is_partition(surfaces, mesh.faces.size)
  proved require every hole in planned { hole.is_planned_on(mesh.points) }

  holes.fill(edit mesh, edit surfaces, planned)
  Trial { shells: shells.find(mesh, surfaces), mesh, surfaces }
}

fn Trial.judge(self) -> List<Standing> { outside.judge(@mesh, @surfaces, @shells, Map()) }

fn Trial.shells_by_surface(self) -> Map<Size, Shell> { Map.of(@shells, it => (it.surface, it)) }

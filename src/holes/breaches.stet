// Keeps a hole open if its patch would make a cavity cross the solid around it.
import ../geometry/mesh { Mesh }
import ../geometry/surfaces { Surface, is_partition }
import ../roles/outside { Settled, Standing }
import ../shells/probe { Probe }
import ../shells/shells { Shell }
import ./contacts { Contacts }
import ./holes { Hole }

// `holes` are the indexes of those that have to stay open.
pub data Breaches { holes: Set<Size> = Set(), settled: Settled = Map() }

// A patch that meets another surface hides what that surface was. So this judges the model with
// just the other patches in place.
pub fn find(mesh: Mesh, surfaces: [Surface], planned: [Hole]) -> Breaches {
  proved require is_partition(surfaces, mesh.faces.size)
  proved require every hole in planned { hole.is_planned_on(mesh.points) }

  if surfaces.size == 1 or planned.all(hole => hole.patch.is_empty()) { return Breaches {} }
  contacts = Contacts(mesh, surfaces, planned)
  var probe = Probe(mesh, surfaces)

  // These are the holes whose patches would meet another surface.
  risky = List
    .filled_by(planned.size, at => Size(at))
    .filter(at => contacts.meets_any(edit probe, at, _ => true))
  if risky.is_empty() { return Breaches {} }

  whole = Trial(mesh, surfaces, planned)
  var cautious = Trial(mesh, surfaces, holes.sparing(planned, Set.of(risky)))

  // A cavity counts as closed if it only lacks a patch that was held back.
  closed = Set.of(whole.shells.filter(shell => not shell.is_open).map(shell => shell.surface))
  for edit shell in cautious.shells { shell.may_bulge = closed.has(shell.surface) }
  var before = cautious.judge()

  // Even a patch that meets nothing can expose a cavity, if it lies beyond a hole in the solid. One
  // of the two would then be turned.
  if before.any(it => it.is_turned) {
    for surface, bare in Trial(mesh, surfaces, []).judge() {
      if bare.role is :cavity and not before[surface].place.is_enclosed() { before[surface] = bare }
    }
  }

  may_differ = before.any(it => it.is_turned or not it.place.covers.is_empty())
  after = if may_differ { whole.judge() } else { copy before }
  var breaching =
    over_shallow_cavities(contacts, edit probe, risky, planned, cautious, whole, before)
  apart = to_keep_apart(before, after)
  breaching.extend(
    risky.filter(
      hole => apart[planned[hole].surface].any(it => contacts.meets(edit probe, hole, it))
    )
  )
  Breaches { holes: breaching, settled: settled_roles(before, after) }
}

// A hole can mislead too. A peg seems to be buried while the wall that it crosses is missing. So a
// role that's against the file stands only if, even with all holes filled, the surface or one
// that's around it or within it is inside out.
fn settled_roles(before: [Standing], after: [Standing]) -> Settled {
  around_turned = Set.of(after.filter(it => it.is_turned).flat_map(it => it.place.containers))
  var settled = Settled()
  for surface, seemed in before {
    is_file_wrong = after[surface].is_turned
      or around_turned.has(surface)
      or (seemed.place.containers + seemed.place.covers).any(it => after[it].is_turned)

    // A pillar's cavity seems to be an island for as long as the pillar has no inside.
    lacked_its_solid =
      seemed.role is :solid and after[surface].place.containers.any(it => before[it].role is :sheet)
    if seemed.place.is_enclosed()
        and (is_file_wrong or not seemed.is_turned)
        and not lacked_its_solid {
      settled[surface] = seemed.role
    }
  }

  settled
}

// For each surface, those that it would do harm to cross. A cavity that spans several solids
// crosses their walls already, and is only harmed if it's no longer buried.
fn to_keep_apart(before: [Standing], after: [Standing]) -> List<List<Size>> {
  var apart = List.filled(before.size, List<Size>())
  for cavity, standing in before {
    if standing.role is not :cavity { continue }
    lost_covers = if after[cavity].role is :cavity { [] } else { standing.place.covers }
    for solid in (standing.place.containers + lost_covers).filter(it => before[it].role is :solid) {
      apart[cavity].push(solid)
      apart[solid].push(cavity)
    }
  }

  apart
}

// A cavity may have no inside until it's patched. It's known by lying in the solid that its patch
// meets, and facing the other way.
fn over_shallow_cavities(
  contacts: Contacts,
  edit probe: Probe,
  risky: [Size],
  planned: [Hole],
  cautious: Trial,
  whole: Trial,
  before: [Standing],
) -> Set<Size> {
  (outers, inners) = (cautious.shells_by_surface(), whole.shells_by_surface())
  var patched = Probe(cautious.mesh, cautious.surfaces)
  Set.of(risky.filter(hole => {
    own = planned[hole].surface
    inner = inners.get(own) else return false
    before[own].role is :sheet and contacts.meets_any(edit probe, hole, surface => {
      outer = outers.get(surface) else return false
      before[surface].role is :solid
        and inner.faces_inward != outer.faces_inward
        and patched.encloses(outer, inner)
    })
  }))
}

// A copy of the model with some of its holes filled.
data Trial { mesh: Mesh, surfaces: List<Surface>, shells: List<Shell> }

fn Trial.new(take mesh: Mesh, take surfaces: List<Surface>, planned: [Hole]) -> Trial {
  proved require is_partition(surfaces, mesh.faces.size)
  proved require every hole in planned { hole.is_planned_on(mesh.points) }

  holes.fill(edit mesh, edit surfaces, planned)
  Trial { shells: shells.find(mesh, surfaces), mesh, surfaces }
}

fn Trial.judge(self) -> List<Standing> { outside.judge(@mesh, @surfaces, @shells, Map()) }

fn Trial.shells_by_surface(self) -> Map<Size, Shell> { Map.of(@shells, it => (it.surface, it)) }

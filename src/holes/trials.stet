// Judges copies of the model with more or fewer of its holes filled. A patch that meets another
// surface is risky, since it hides what that surface was. Comparing the model before and after the
// risky patches shows what they would change.
import ../geometry/mesh { Mesh }
import ../geometry/surfaces { Surface, is_partition }
import ../roles/outside { Standing }
import ../shells/probe { Probe }
import ../shells/shells { Shell }
import ./holes { Hole }

pub type Trials {
  pub readonly before: List<Standing>,  // each surface's, with only the safe patches in place
  pub readonly after: List<Standing>,   // and with all of them
  cautious: Trial,
  shells_before: Map<Size, Shell>,  // by surface
  shells_after: Map<Size, Shell>,
}

// `risky` are indexes of holes.
pub fn Trials.new(mesh: Mesh, surfaces: [Surface], planned: [Hole], risky: [Size]) -> Trials {
  proved require is_partition(surfaces, mesh.faces.size)
  proved require every hole in planned { hole.is_planned_on(mesh.points) }

  whole = Trial(mesh, surfaces, planned)
  cautious = Trial(mesh, surfaces, holes.sparing(planned, Set.of(risky))).bulging_as_in(whole)
  seen = cautious.judge()

  // Even a safe patch can expose a cavity, if that lies beyond a hole in the solid. One of the two
  // would then be turned, so only then is the model judged with no patch at all.
  before = if seen.any(it => it.is_turned) {
    with_exposed_cavities(seen, Trial(mesh, surfaces, []).judge())
  } else {
    seen
  }

  // If nothing was turned, every role agrees with the file, and is kept. The whole model then only
  // needs judging for a cavity that spans several solids.
  is_after_needed = before.any(it => it.is_turned or not it.place.covers.is_empty())
  Trials {
    after: if is_after_needed { whole.judge() } else { before },
    before,
    shells_before: cautious.shells_by_surface(),
    shells_after: whole.shells_by_surface(),
    cautious,
  }
}

// A surface that's a cavity with no patch in place stays one, if the safe patches leave it exposed.
fn with_exposed_cavities(seen: [Standing], unpatched: [Standing]) -> List<Standing> {
  List.filled_by(seen.size, surface => {
    is_exposed = unpatched[surface].role is :cavity and not seen[surface].place.is_enclosed()
    if is_exposed { unpatched[surface] } else { seen[surface] }
  })
}

// Of the model with only the safe patches in place.
pub fn Trials.probe(self) -> Probe { Probe(@cautious.mesh, @cautious.surfaces) }

// Whether `inner`, once it's patched, lies in `outer` and faces the other way. `probe` is the
// above.
pub fn Trials.would_be_hollow_in(self, edit probe: Probe, inner: Size, outer: Size) -> Bool {
  (some(patched), some(around)) =
    (@shells_after.get(inner), @shells_before.get(outer)) else return false
  patched.faces_inward != around.faces_inward and probe.encloses(around, patched)
}

// A copy of the model with some of its holes filled.
data Trial { mesh: Mesh, surfaces: List<Surface>, shells: List<Shell> }

fn Trial.new(take mesh: Mesh, take surfaces: List<Surface>, planned: [Hole]) -> Trial {
  proved require is_partition(surfaces, mesh.faces.size)
  proved require every hole in planned { hole.is_planned_on(mesh.points) }

  holes.fill(edit mesh, edit surfaces, planned)
  Trial { shells: shells.find(mesh, surfaces), mesh, surfaces }
}

// Only a closed cavity may bulge through a hole. One counts as closed if it's so in `whole`, and
// here only lacks a patch that was held back.
fn Trial.bulging_as_in(take self, whole: Trial) -> Trial {
  closed = Set.of(whole.shells.filter(shell => not shell.is_open).map(shell => shell.surface))
  for edit shell in @shells { shell.may_bulge = closed.has(shell.surface) }
  self
}

fn Trial.judge(self) -> List<Standing> { outside.judge(@mesh, @surfaces, @shells, Map()) }

fn Trial.shells_by_surface(self) -> Map<Size, Shell> { Map.of(@shells, it => (it.surface, it)) }

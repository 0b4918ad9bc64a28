// Finds which parts are buried in a solid, by the same rules that tell a cavity from a solid.
import math
import ../geometry/mesh { Mesh }
import ../geometry/surfaces { Surface }
import ../roles/outside { Role, Settled, Standing }
import ../shells/shells { Shell }
import ./rooms { Depth, Surroundings, is_solid }
import ./spaces { Layout }
import ./survey { Survey }

// What a part's rooms hold depends on whether it's buried, and decides that for the parts in them.
// So this starts with air everywhere, and goes on until it comes to an answer that it had before.
pub fn find(survey: Survey, layouts: [Layout]) -> List<Surroundings> {
  var found = List.filled(layouts.size, Surroundings.air), tried = Set<List<Surroundings>>()
  if layouts.all(is_plain) { return found }
  while tried.add(found) { found = revised(survey, layouts, found) }
  found
}

// One wall around one room. It has nothing to spare, whatever is around it.
fn is_plain(layout: Layout) -> Bool { layout.walls.size == 1 and has_room(layout) }

fn has_room(layout: Layout) -> Bool { layout.spaces.count(space => not space.is_gap) > 1 }

// The model with a shell for each boundary between solid and air. Their surfaces follow the
// survey's.
data Sketch { mesh: Mesh, surfaces: List<Surface>, shells: List<Shell>, settled: Settled = Map() }

fn revised(survey: Survey, layouts: [Layout], assumed: [Surroundings]) -> List<Surroundings> {
  laid_out = Set.of(layouts.flat_map(layout => layout.walls.map(wall => wall.surface)))
  var sketch = Sketch {
    mesh: survey.mesh,
    surfaces: survey.surfaces,
    shells: survey.shells.filter(shell => not laid_out.has(shell.surface)),
  }

  var hulls = List<Size>()
  for at, layout in layouts { hulls.push(sketch.add(layout, assumed[at] is :solid)) }
  standings = outside.judge(sketch.mesh, sketch.surfaces, sketch.shells, sketch.settled)
  List.filled_by(layouts.size, at => surroundings_of(layouts[at], standings[hulls[at]], standings))
}

fn surroundings_of(layout: Layout, hull: Standing, all: [Standing]) -> Surroundings {
  if is_plain(layout) { return :air }
  if hull.role is :cavity { return :solid }

  // In doubt, the way that a part faces says what it is. One with no room faces no way.
  is_in_a_solid = hull.place.containers.any(container => all[container].role is :solid)
  if is_in_a_solid and not has_room(layout) { :unclear } else { :air }
}

// The surfaces between one depth and the next. A `reversed` one has its front to the deeper.
// `single` are those that aren't a layer of a double wall.
data Boundary { surfaces: List<Size> = [], reversed: List<Size> = [], single: List<Size> = [] }

// The layers of a double wall face both ways, so the single walls decide if there are any.
fn Sketch.faces_inward(self, boundary: Boundary) -> Bool {
  deciding = if boundary.single.is_empty() { boundary.surfaces } else { boundary.single }
  reversed = Set.of(boundary.reversed)
  lead = math.sum_of(deciding, index => {
    @mesh.area(@surfaces[index]) * if reversed.has(index) { 1.0 } else { -1.0 }
  })

  lead > 0.0
}

// Adds a part's shells, and returns the index of the outermost one's surface.
fn Sketch.add(edit self, layout: Layout, is_buried: Bool) -> Size {
  hull = @surfaces.size
  if not has_room(layout) {
    @add_shell(Boundary { surfaces: layout.walls.map(wall => wall.surface) }, :solid)
    @shells[@shells.size - 1].volume = 0.0
    return hull
  }

  depths = rooms.depths(layout, is_buried)
  var boundaries = Map<Depth, Boundary>()
  for wall in layout.walls {
    (some(front), some(back)) = (depths[wall.front], depths[wall.back]) else continue
    if front == back { continue }
    edit boundary = boundaries.get_or_insert(max(front, back), Boundary {})
    boundary.surfaces.push(wall.surface)
    if front > back { boundary.reversed.push(wall.surface) }
    if not layout.spaces[wall.front].is_gap and not layout.spaces[wall.back].is_gap {
      boundary.single.push(wall.surface)
    }
  }

  // The hull's role is what's asked. Those of the shells within it are known.
  for at, depth in boundaries.keys().sorted() {
    role: Role = if is_solid(depth) { :solid } else { :cavity }
    @add_shell(boundaries[depth], if at == 0 { none } else { role })
  }

  hull
}

fn Sketch.add_shell(edit self, boundary: Boundary, role: Role?) {
  faces = boundary.surfaces.flat_map(index => @surfaces[index])
  @mesh.turn(boundary.reversed.flat_map(index => @surfaces[index]))

  bounds = @mesh.bounds(faces)
  if role is some(known) { @settled[@surfaces.size] = known }
  @shells.push(Shell {
    surface: @surfaces.size,
    bounds,
    volume: @mesh.volume(faces, bounds.center()),
    faces_inward: @faces_inward(boundary),
    is_open: false,
    may_bulge: true,
    lids: Frozen.of([]),
  })

  @surfaces.push(faces)
}

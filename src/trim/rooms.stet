// Decides which of a part's rooms are solid, and so which of its walls part nothing.
import ./spaces { Layout }

// How many times solid and air change places on the way in to a space. So it's odd for a solid.
pub type Depth = Size

pub fn is_solid(depth: Depth) -> Bool { depth % 2 == 1 }

// What lies around a part.
pub type Surroundings = air | solid | unclear

// The surfaces that have solid on both sides, and those that have air on both.
pub data Spare { in_solid: List<Size> = [], in_air: List<Size> = [] }

pub fn find_spare(layouts: [Layout], around: [Surroundings]) -> Spare {
  var spare = Spare {}
  for at, layout in layouts {
    if around[at] is :unclear { continue }
    all_depths = depths(layout, around[at] is :solid)
    is_fixed = fixed_spaces(layout, all_depths)
    for wall in layout.walls {
      depth = all_depths[wall.front] else continue
      if all_depths[wall.back] != depth or is_fixed[wall.front] or is_fixed[wall.back] { continue }
      if is_solid(depth) {
        spare.in_solid.push(wall.surface)
      } else {
        spare.in_air.push(wall.surface)
      }
    }
  }

  spare
}

// A gap takes the depth of the shallowest space beside it. A space that no wall leads to has none.
pub fn depths(layout: Layout, is_buried: Bool) -> List<Depth?> {
  neighbors = neighbors_of(layout)
  var found = List<Depth?>.filled(layout.spaces.size, none)
  var level: List<Size> = [layout.around], depth: Depth = Int(is_buried)
  if is_buried { level += standing_in_cavity(layout, neighbors) }
  while not level.is_empty() {
    for space in level { found[space] = depth }

    // A double wall joins two of the part's own solids. The one that it's buried in isn't its own.
    joins_rooms = is_solid(depth) and level[0] != layout.around
    var behind = Set<Size>()
    while level.pop() is some(from) {
      for to in neighbors[from] {
        if found[to] is not none { continue }
        if layout.spaces[to].is_gap or (joins_rooms and layout.spaces[from].is_gap) {
          found[to] = depth
          level.push(to)
        } else {
          _ = behind.add(to)
        }
      }
    }

    level = behind.keys().filter(space => found[space] is none)
    depth += 1
  }

  found
}

// The spaces of whatever stands in a buried part's cavity. Only double walls join it to the solid
// around, and unlike a core that fills its cavity, it has a bare wall: a single one, toward the
// air.
fn standing_in_cavity(layout: Layout, neighbors: [List<Size>]) -> List<Size> {
  is_gap = layout.spaces.map(space => space.is_gap)

  // A room that's behind a single wall from the solid around is a cavity.
  barred = Set.of(neighbors[layout.around].filter(space => not is_gap[space]) + [layout.around])
  joined = reachable(neighbors, [layout.around], barred, (from, to) => is_gap[from] or is_gap[to])
  bare = joined.keys().filter(space => {
    space != layout.around
      and not is_gap[space]
      and neighbors[space].any(other => not joined.has(other))
  })

  // A room that borders the cavity is solid too, even if its wall to the rest is single.
  beside_cavity = Set.of(barred.keys().flat_map(space => neighbors[space]))
  reachable(neighbors, bare, barred, (from, to) => {
    is_gap[from] or is_gap[to] or joined.has(to) or beside_cavity.has(to)
  }).keys()
}

// The starts, and the spaces that can be reached from them without entering one that's barred.
fn reachable(
  neighbors: [List<Size>],
  starts: [Size],
  barred: Set<Size>,
  may_cross: fn(Size, Size) -> Bool,
) -> Set<Size> {
  var reached = Set.of(starts), pending = copy starts
  while pending.pop() is some(from) {
    for to in neighbors[from] {
      if not barred.has(to) and may_cross(from, to) and reached.add(to) { pending.push(to) }
    }
  }

  reached
}

// The spaces whose walls all stay. One kind is a solid room that's pinched flat, as where a block
// lies within another and flush with its wall. The other is the gap in a double wall that's needed.
fn fixed_spaces(layout: Layout, all_depths: [Depth?]) -> List<Bool> {
  neighbors = neighbors_of(layout)
  var is_fixed = List.filled_by(layout.spaces.size, at => {
    if layout.spaces[at].is_gap {
      neighbors[at].any(other => all_depths[other] != all_depths[at])
    } else {
      layout.spaces[at].is_pinched and at != layout.around and all_depths[at].map(is_solid) == true
    }
  })

  var pending = List.filled_by(is_fixed.size, at => Size(at)).filter(at => is_fixed[at])
  while pending.pop() is some(from) {
    for to in neighbors[from] {
      if layout.spaces[to].is_gap and not is_fixed[to] {
        is_fixed[to] = true
        pending.push(to)
      }
    }
  }

  is_fixed
}

fn neighbors_of(layout: Layout) -> List<List<Size>> {
  var neighbors = List.filled(layout.spaces.size, List<Size>())
  for wall in layout.walls {
    neighbors[wall.front].push(wall.back)
    neighbors[wall.back].push(wall.front)
  }

  neighbors
}

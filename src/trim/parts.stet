// Splits a model into parts, each of which is the surfaces that end against one another. A surface
// that only passes through a crowded edge isn't joined there, so blocks that just share an edge are
// often separate parts, and don't confuse each other's rooms even if they overlap.
import graph { UnionFind }
import ./survey { Junction, Survey }

// The junctions have only the part's own sides.
pub data Part { surfaces: List<Size> = [], junctions: List<Junction> = [], is_open: Bool = false }

// Leaves out the parts that have an open edge.
pub fn find_closed(survey: Survey) -> List<Part> {
  var linked = UnionFind.new()
  for junction in survey.junctions {
    ends = survey.loose_ends(junction)
    for surface in ends { _ = linked.union(ends[0], surface) }
  }

  labels = linked.labels(survey.surfaces.size)
  var found = Map<Size, Part>()
  for surface, label in labels { found.get_or_insert(label, Part {}).surfaces.push(surface) }
  for junction in survey.junctions {
    for label, sides in junction.group_by(side => labels[survey.owners[side.face]]) {
      found[label].junctions.push(sides)
      if junction.size == 1 { found[label].is_open = true }
    }
  }

  found.values().into_filtered(part => not part.is_open)
}

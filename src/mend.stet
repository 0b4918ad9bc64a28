// Runs the repairs in order, and has the result inspected.
part proofs/mend

import ./geometry/mesh { Mesh, triangle_of, triangles_of }
import ./geometry/surfaces
import ./geometry/triangles { Triangle }
import ./holes/holes { Hole }
import ./holes/patching { Patched }
import ./joining/cleanup { Dropped, KeepBacks }
import ./joining/seams
import ./roles/outside { Role }
import ./trim/trim { Trimmed }
import ./inspection { BadEdges }
import ./likeness { is_accounted_for, is_from }

// `triangles` are indexes into those of the whole model.
pub data SurfaceSummary { triangles: List<Size>, is_closed: Bool, role: Role }

pub type Mended {
  pub readonly triangles: List<Triangle>,
  pub readonly dropped: Dropped,
  pub readonly trimmed: Trimmed,
  pub readonly joined: Int,
  pub readonly turned: Int,
  pub readonly holes: List<Hole>,
  pub readonly surfaces: List<SurfaceSummary>,
  pub readonly bad_edges: BadEdges,
}
  // The verdicts are about the very triangles that are to be written.
  claim identical(@bad_edges, inspection.find_bad_edges(@triangles))
  claim @bad_edges.is_empty() == inspection.is_watertight(@triangles)
  claim every summary in @surfaces {
    summary.is_closed == every at in summary.triangles {
      at < @triangles.size and inspection.is_sealed(@triangles, @triangles[at])
    }
  }
  // Each of those triangles is in exactly one surface, and no surface is empty.
  claim surfaces.is_partition(@surfaces.map(summary => summary.triangles), @triangles.size)

// `trim_size` is the size of the widest scrap to drop, or none to trim nothing.
pub fn mend(
  original: [Triangle],
  tolerance: F64,
  hole_limits: holes.Limits,
  trim_size: F64? = none,
) -> Mended {
  // Each triangle is either one of the file's, with no corner moved further than the tolerance, or
  // part of the patch of a hole that's reported as filled.
  claim every triangle in result.triangles {
    is_from(original, triangle, tolerance) or holes.is_patch(result.holes, triangle)
  }

  // Each of the file's triangles is still there, unless it isn't finite, may have collapsed or was
  // trimmed.
  claim every given in original {
    is_accounted_for(given, result.triangles, tolerance)
      or is_accounted_for(given, result.trimmed.removed, tolerance)
  }

  claim result.trimmed.removed.size == result.trimmed.count()
  claim if trim_size is none { result.trimmed.count() == 0 }

  // Every triangle that's dropped is counted.
  claim result.triangles.size + result.dropped.total() + result.trimmed.count()
    == original.size + holes.count_patches(result.holes)

  // No scrap is dropped if it was measured to be wider than the chosen size.
  claim every scrap in result.trimmed.scraps {
    trim_size is some(size) and scrap.is_judged_by(size)
  }

  // A hole that's above the chosen size isn't filled, and is reported as too large.
  claim every hole in result.holes {
    hole.is_within(hole_limits.max_size) or hole.outcome is :too_large
  }

  untrimmed = repair(original, tolerance, hole_limits, none)
  if trim_size is none or untrimmed.is_printable() { return untrimmed }
  repair(original, tolerance, hole_limits, trim_size)
}

// A model that's ready to print without trimming comes out exactly the same with it.
pub proof fn ready_model_is_not_trimmed(
  original: [Triangle],
  tolerance: F64,
  hole_limits: holes.Limits,
  trim_size: F64,
) {
  claim if mend(original, tolerance, hole_limits, none) returns plain {
    if mend(original, tolerance, hole_limits, trim_size) returns trimmed {
      not plain.is_printable() or identical(trimmed, plain)
    }
  }
}

fn repair(
  original: [Triangle],
  tolerance: F64,
  hole_limits: holes.Limits,
  trim_size: F64?,
) -> Mended {
  claim every triangle in result.triangles {
    is_from(original, triangle, tolerance) or holes.is_patch(result.holes, triangle)
  }

  claim every given in original {
    is_accounted_for(given, result.triangles, tolerance)
      or is_accounted_for(given, result.trimmed.removed, tolerance)
  }

  claim result.trimmed.removed.size == result.trimmed.count()
  claim if trim_size is none { result.trimmed.count() == 0 }

  claim result.triangles.size + result.dropped.total() + result.trimmed.count()
    == original.size + holes.count_patches(result.holes)

  claim every scrap in result.trimmed.scraps {
    trim_size is some(size) and scrap.is_judged_by(size)
  }

  claim every hole in result.holes {
    hole.is_within(hole_limits.max_size) or hole.outcome is :too_large
  }

  // Trimming takes a group in which every face has a back to have been exported with both sides.
  keep_backs: KeepBacks = if trim_size is none {
    :if_crowded
  } else {
    :if_crowded_and_not_two_sided
  }

  var dropped = Dropped {}, joined = 0
  var mesh = connect(original, tolerance, keep_backs, edit dropped, edit joined)
  spec connected = mesh.faces
  trimmed = if trim_size is some(size) {
    trim.trim(edit mesh, hole_limits, size)
  } else {
    Trimmed {}
  }

  prove every given in original {
    is_accounted_for(given, triangles_of(mesh.points, mesh.faces), tolerance)
      or is_accounted_for(given, trimmed.removed, tolerance)
  } by {
    trimming_loses_no_more(given, mesh.points, connected, mesh.faces, trimmed.removed, tolerance)
  }

  // Holes come first, since it's easier to tell what a surface encloses once it's closed.
  Patched { surfaces: found, holes: found_holes, settled } =
    take patching.align_and_fill(edit mesh, hole_limits)
  roles = outside.turn_outward(edit mesh, found, settled)

  triangles = mesh.triangles()
  inspected = inspection.inspect(triangles, found)
  Mended {
    triangles,
    dropped,
    trimmed,
    joined,
    turned: mesh.faces.count(face => face.is_turned and not face.is_patch),
    holes: found_holes,
    surfaces: List.filled_by(found.size, i => SurfaceSummary {
      triangles: found[i],
      is_closed: inspected.is_closed[i],
      role: roles[i],
    }),
    bad_edges: inspected.bad_edges,
  }
}

fn connect(
  original: [Triangle],
  tolerance: F64,
  keep_backs: KeepBacks,
  edit dropped: Dropped,
  edit joined: Int,
) -> Mesh {
  claim result.faces.size + dropped.total() == original.size + (old dropped).total()
  claim every face in result.faces {
    is_from(original, triangle_of(result.points, face), tolerance)
  }

  claim every given in original {
    is_accounted_for(given, triangles_of(result.points, result.faces), tolerance)
  }

  var mesh = Mesh.of(original)
  spec made = mesh.faces
  cleanup.drop_not_finite(edit mesh, edit dropped)
  cleanup.drop_collapsed(edit mesh, edit dropped)
  cleanup.drop_repeats(edit mesh, edit dropped, keep_backs)
  spec cleaned = mesh.faces
  joined = seams.join_near_corners(edit mesh, tolerance)
  spec nudged = mesh.faces
  proof nudged_faces_are_copies(original, mesh.points, made, cleaned, nudged, tolerance)
  prove every at, given in original {
    is_accounted_for(given, triangles_of(mesh.points, nudged), tolerance)
  } by {
    nudging_loses_nothing(given, mesh.points, made[at], cleaned, nudged, tolerance)
  }

  if joined > 0 {
    cleanup.drop_collapsed(edit mesh, edit dropped)
    cleanup.drop_repeats(edit mesh, edit dropped, keep_backs)
    prove every given in original {
      is_accounted_for(given, triangles_of(mesh.points, mesh.faces), tolerance)
    } by {
      dropping_loses_nothing(given, mesh.points, nudged, mesh.faces, tolerance)
    }
  }

  mesh
}

pub fn Mended.is_printable(self) -> Bool {
  // No model is printable if it's empty, or if any edge of it isn't shared as it should be.
  claim if result {
    not @triangles.is_empty() and inspection.is_watertight(@triangles)
  }

  // It's printable exactly when it has surfaces, and each is closed and has an inside.
  claim result
    == (not @surfaces.is_empty()
      and every surface in @surfaces { surface.is_closed and surface.role is not :sheet })

  not @triangles.is_empty()
    and @bad_edges.is_empty()
    and @surfaces.all(surface => surface.role is not :sheet)
}

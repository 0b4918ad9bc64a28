// The settings that tests mend their models with.
import ../geometry/triangles { Triangle }
import ../holes/holes
import ../mend { Mended }

pub data Settings { tolerance: F64, max_warp: F64 }

// The command's own defaults.
pub const usual = Settings { tolerance: 0.001, max_warp: 0.1 }

// No corner is moved, however small the model is drawn.
pub const exact = Settings { ..usual, tolerance: 0.0 }

// Even a hole that bends around an edge is flat enough.
pub const lenient = Settings { ..usual, max_warp: 0.5 }

pub fn Settings.mend(self, triangles: [Triangle], max_hole: F64) -> Mended {
  mend.mend(triangles, @tolerance, @hole_limits(max_hole))
}

// No hole is filled unless `max_hole` is given.
pub fn Settings.trim(self, triangles: [Triangle], size: F64, max_hole: F64 = 0.0) -> Mended {
  mend.mend(triangles, @tolerance, @hole_limits(max_hole), size)
}

fn Settings.hole_limits(self, max_size: F64) -> holes.Limits {
  holes.Limits { max_size, max_warp: @max_warp }
}

// How the world fits on the canvas.
import math { tau }
import shading { Camera2d, Vec2, fract, vec2 }
import ../rules/beads { Point, point, wall_radius }

pub const wall = F32(wall_radius)

// The canvas shows at least this far from the axle, on every side.
const view_radius = 190.0

// `turned` is the part of a turn that the drum has made, from 0.0 to 1.0.
pub data Stage { camera: Camera2d, pixel_size: F32, turned: F32 }

pub fn Stage.new(width: F64, height: F64, angle: F64) -> Stage {
  pixel_size = F32(units_per_pixel(width, height))
  size = vec2(F32(width), F32(height)) * pixel_size
  camera = Camera2d { top_left: size * -0.5, size }
  Stage { camera, pixel_size, turned: F32((angle / tau).floor_mod(1.0)) }
}

fn units_per_pixel(width: F64, height: F64) -> F64 {
  2.0 * view_radius / max(min(width, height), 1.0)
}

// The place that a pixel of a canvas shows.
pub fn place_of(x: F64, y: F64, width: F64, height: F64) -> Point {
  point(x - width / 2.0, y - height / 2.0) * units_per_pixel(width, height)
}

// Where the canvas shows a place, in hundredths of its shorter side.
pub fn percents_from_middle(at: Point) -> Point { at / units_per_pixel(100.0, 100.0) }

// How far clockwise a place is from three o'clock, from -0.5 to 0.5 of a turn.
pub fn bearing(at: Vec2) -> F32 {
  // A GPU may have no answer for the axle itself.
  if at.length_squared() < 1e-6 { 0 } else { at.y.atan2(at.x) / tau }
}

// How far clockwise a place is from the drum's own x axis, from 0.0 to 1.0 of a turn.
pub fn Stage.bearing_on_drum(self, at: Vec2) -> F32 { fract(bearing(at) - @turned) }

// Beads, and the space that they live in. Lengths are in radii of a small bead. A place is measured
// from the axle and turns with the drum, so a bead that only rides along keeps its place.
import math { pi }
import vectors

pub type Point = vectors.Vec2<F64>

pub const wall_radius = 150.0

pub table BeadSize | radius: F64 {
  small            | 1.0
  large            | 2.2
}

pub fn BeadSize.area(self) -> F64 { pi * @radius * @radius }

// A bead has no color. The picture chooses one, so no rule can depend on it.
pub data Bead { size: BeadSize, at: Point, velocity: Point = Point.zero() }

pub inline fn point(x: F64, y: F64) -> Point { vectors.vec2(x, y) }

// The y axis points down, so angles run clockwise.
pub fn direction(angle: F64) -> Point { point(angle.cos(), angle.sin()) }

// A place with a NaN in it isn't inside.
pub fn is_inside(at: Point) -> Bool { at.length_squared() <= wall_radius * wall_radius }

pub proof fn inside_is_bounded(at: Point) {
  require is_inside(at)

  claim at.x.abs() <= 150.001 and at.y.abs() <= 150.001
}

expect is_inside(point(90.0, -120.0))
expect not is_inside(point(90.0, -120.1))
expect not is_inside(point(F64.nan(), 0.0))

// What happens where two beads touch, or a bead touches the wall. A contact moves them directly,
// and their velocities are worked out afterward from how far they moved.
import ./beads { BeadSize, Point, wall_radius }

// A contact pushes once in each tick, so ticks of half the length make beads four times as hard.
pub const longest_tick_seconds = 1.0 / 480.0

// Large beads grip each other, and small ones are slippery. That difference is what grows petals:
// the large ones pile into a dam, which holds until enough small ones have pooled behind it.
const large_friction = 0.4
const wall_friction = 1.0

// How far a small bead drops for each unit that it slides past a large one. A gap that goes by much
// faster than `sifting_speed` has closed before anything can fall in.
const sifting = 0.33
const sifting_speed = 40.0

// Deeper overlaps are undone over several ticks, so that they don't fling beads apart. A contact
// gives way under a load that needs more than this, so a lower limit lets beads be crushed.
const largest_push = 0.7

// `before` is where the tick began. `mobility` is one over the mass, and is 0.0 if the body is held
// in place.
pub data Body { size: BeadSize, at: Point, before: Point, mobility: F64 }

pub inline fn Body.moved(self) -> Point { @at - @before }

// How far to move `a` relative to `b`, or none if they don't touch.
pub inline fn between(a: Body, b: Body, down: Point, tick_seconds: F64) -> Point? {
  (apart, reach) = (a.at - b.at, a.size.radius + b.size.radius)
  if apart.length_squared() >= reach * reach { return none }

  distance = apart.length_squared().sqrt()
  normal = if distance > 1e-9 { apart / distance } else { down }
  (tangent, moved) = (normal.perpendicular(), a.moved() - b.moved())

  // Beads that are already parting get less of a push, so they don't bounce.
  push = (reach - distance - max(moved.dot(normal), 0.0)).clamp(0.0, largest_push)
  slip = moved.dot(tangent)
  normal * push + match (a.size, b.size) {
    (:small, :small) => Point.zero()
    (:small, :large) => down * sifted(slip, tick_seconds)
    (:large, :small) => down * -sifted(slip, tick_seconds)
    (:large, :large) => tangent * -gripped(slip, push * large_friction)
  }
}

// The same nudge sorts harder beads more quickly, so it shrinks with the tick.
inline fn sifted(slip: F64, tick_seconds: F64) -> F64 {
  haste = slip / (sifting_speed * tick_seconds)
  sifting * (tick_seconds / longest_tick_seconds) * slip.abs() / (1.0 + haste * haste)
}

// The part of a slip that friction undoes.
inline fn gripped(slip: F64, grip: F64) -> F64 { max(-grip, min(slip, grip)) }

pub inline fn Body.stay_inside_wall(edit self) {
  reach = wall_radius - @size.radius
  if @at.length_squared() <= reach * reach { return }

  distance = @at.length()
  (outward, push) = (@at / distance, distance - reach)
  tangent = outward.perpendicular()
  @at -= outward * push + tangent * gripped(@moved().dot(tangent), push * wall_friction)
}

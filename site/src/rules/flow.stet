// Moves the beads of the sliding layer through one step.
import ./beads { Bead, BeadSize, Point, direction }
import ./contact { Body, longest_tick_seconds }
import ./neighbors { Disc, Pair }

// A step is cut into ticks. Faster beads hit harder, and need more ticks to keep their room. The
// aim is for a typical bead to move by no more than `longest_stride` of its radius in each.
const fewest_ticks = 8
const longest_stride = 0.18

// Paddles leave tall hollows behind them, which the whole bed falls into.
fn most_ticks(has_paddles: Bool) -> Int {
  if has_paddles { 16 } else { 12 }
}

const ticks_per_search = 4
pub const step_seconds = longest_tick_seconds * F64(fewest_ticks)

const gravity = 1100.0
const air_drag = 0.3

// At this speed a bead moves less than its radius in a tick, so it can't jump over another.
const top_speed = 400.0

table mobility_of(size: BeadSize) -> F64 {
  :small => 1.0
  :large => 1.0 / 3.0
}

// Where the `loose` beads are a step later, in the same order. The drum starts at `angle`, and
// turns by `spin` radians a second.
pub fn advance(
  loose: [Bead],
  held: [Bead],
  angle: F64,
  spin: F64,
  has_paddles: Bool,
) -> List<Bead> {
  claim result.size == loose.size
  claim every i, bead in loose { result[i].size == bead.size }

  ticks = ticks_for(loose, has_paddles)
  tick_seconds = step_seconds / F64(ticks)
  var bodies = loose.map(bead => Body {
    size: bead.size,
    at: bead.at,
    before: bead.at - bead.velocity * tick_seconds,
    mobility: mobility_of(bead.size),
  })

  for bead in held {
    bodies.push(Body { size: bead.size, at: bead.at, before: bead.at, mobility: 0.0 })
  }

  var pairs = List<Pair>()
  for tick in 0..ticks {
    if tick % ticks_per_search == 0 {
      discs = bodies.map(body => Disc { at: body.at, radius: body.size.radius })
      pairs = neighbors.pairs(discs, held_count: held.size)
    }

    down = direction(-angle - spin * tick_seconds * F64(tick)).perpendicular()
    for edit body in bodies[..loose.size] { fall(edit body, down, spin, tick_seconds) }
    collide(edit bodies, pairs, down, tick_seconds)
    for edit body in bodies[..loose.size] { body.stay_inside_wall() }
  }

  bodies[..loose.size].map(body => Bead {
    size: body.size,
    at: body.at,
    velocity: body.moved() / tick_seconds,
  })
}

// The typical stride is a root mean square, so a few stray beads don't make the whole step costly.
fn ticks_for(loose: [Bead], has_paddles: Bool = false) -> Int {
  if loose.is_empty() { return fewest_ticks }

  squares = loose.sum(bead => (bead.velocity / bead.size.radius).length_squared())
  radii_per_step = (squares / F64(loose.size)).sqrt() * step_seconds
  (radii_per_step / longest_stride).ceil().to_int_clamped(fewest_ticks, most_ticks(has_paddles))
}

// Places turn with the drum, so a bead feels the centrifugal and Coriolis forces as well as
// gravity.
inline fn fall(edit body: Body, down: Point, spin: F64, tick_seconds: F64) {
  var velocity = body.moved() / tick_seconds
  turning = body.at * (spin * spin) - velocity.perpendicular() * (2.0 * spin)
  velocity += (down * gravity + turning - velocity * air_drag) * tick_seconds
  if velocity.length_squared() > top_speed * top_speed { velocity *= top_speed / velocity.length() }

  body.before = body.at
  body.at += velocity * tick_seconds
}

fn collide(edit bodies: [Body], pairs: [Pair], down: Point, tick_seconds: F64) {
  for pair in pairs {
    shift =
      contact.between(bodies[pair.first], bodies[pair.second], down, tick_seconds) else continue
    (first, second) = (bodies[pair.first].mobility, bodies[pair.second].mobility)
    share = first / (first + second)
    bodies[pair.first].at += shift * share
    bodies[pair.second].at -= shift * (1.0 - share)
  }
}

// Which way a rocking drum is driven. Angles are the drum's own, in radians clockwise, and don't
// wrap around.
import math { pi }
import ./drive { Rocking, spin_change, top_setting, top_spin }
import ./flow { step_seconds }

part proofs/swing

pub data Ends { low: F64, high: F64 }

// The ends are fixed as the first swing begins. If each swing were measured from where the last
// one turned back, the run past an end would move them.
pub type Swing {
  pub readonly request: Rocking,
  pub readonly ends: Ends,
  pub readonly is_clockwise: Bool,
}

pub fn Swing.new(angle: F64, request: Rocking) -> Swing {
  if request.is_reversed {
    Swing { request, ends: Ends { low: angle - pi, high: angle }, is_clockwise: false }
  } else {
    Swing { request, ends: Ends { low: angle, high: angle + pi }, is_clockwise: true }
  }
}

// Turns back if the drum has reached an end, and returns the spin for the motor to aim at.
pub fn Swing.steer(edit self, angle: F64, speed: F64) -> F64 {
  if angle >= @ends.high {
    @is_clockwise = false
  } else if angle <= @ends.low {
    @is_clockwise = true
  }

  if @is_clockwise { speed } else { -speed }
}

// The drum is where its first swing begins, and is to go half a turn the chosen way.
pub spec fn begins_at(swing: Swing, angle: F64, is_reversed: Bool) -> Bool {
  (near, far) = if is_reversed {
    (swing.ends.high, swing.ends.low)
  } else {
    (swing.ends.low, swing.ends.high)
  }

  swing.is_clockwise == not is_reversed
    and identical(near, angle)
    and identical(far, if is_reversed { angle - pi } else { angle + pi })
}

// A larger angle is rounded more coarsely, and at last a step would be lost in it. So the claims
// are for rocking that begins within `farthest_start`, which is over 100 million turns. The far end
// is half a turn beyond that, so the ends get a looser bound.
pub const farthest_start = 1e9
const farthest_end = 2.0 * farthest_start

// This is just under the quarter of a turn that README.md promises, so it doesn't follow the motor.
const most_past_end = 1.5

// The motor slows the drum by this many radians a second in each second.
const braking = spin_change / step_seconds

// How far the drum goes on while the motor stops it.
spec fn run_on(spin: F64) -> F64 { spin * spin / (2.0 * braking) }

// The drum is within a quarter of a turn of the arc between its ends, and slow enough to stop
// there.
pub spec fn can_stop_near(ends: Ends, angle: F64, spin: F64) -> Bool {
  (forward, backward) = (max(spin, 0.0), min(spin, 0.0))
  -farthest_end <= ends.low < ends.high <= farthest_end
    and -top_spin <= spin <= top_spin
    and ends.low - most_past_end <= angle <= ends.high + most_past_end
    and angle + run_on(forward) <= ends.high + most_past_end
    and angle - run_on(backward) >= ends.low - most_past_end
}

test "a swing goes half a turn the chosen way, and turns back just at its ends" {
  (is_reversed, way) = each((false, 1.0), (true, -1.0))
  var swing = Swing(7.0, Rocking { is_reversed, number: 1 })
  gone = [0.0, -0.5, 3.14, 3.15, 4.0, 3.14, 0.01, 0.0, -1.0, 0.01]
  spins = [2.0, 2.0, 2.0, -2.0, -2.0, -2.0, -2.0, 2.0, 2.0, 2.0]
  for i, angle in gone { expect swing.steer(7.0 + way * angle, 2.0) == way * spins[i] }
}

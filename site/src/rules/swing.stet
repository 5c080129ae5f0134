// Which way a rocking drum is driven. Angles are the drum's own, in radians clockwise, and don't
// wrap around.
import math { pi }
import ./drive { Rocking }
import ./flow { step_seconds }

part proofs/swing

pub data Ends { low: F64, high: F64 }

// The ends are fixed as the first swing begins. If each swing were measured from where the last
// one turned back, the run past an end would move them.
pub type Swing {
  pub readonly request: Rocking,
  pub readonly ends: Ends,
  pub readonly is_clockwise: Bool,
}

pub fn Swing.new(angle: F64, request: Rocking) -> Swing {
  if request.is_reversed {
    Swing { request, ends: Ends { low: angle - pi, high: angle }, is_clockwise: false }
  } else {
    Swing { request, ends: Ends { low: angle, high: angle + pi }, is_clockwise: true }
  }
}

// Turns back if the drum has reached an end, and returns the spin for the motor to aim at.
pub fn Swing.steer(edit self, angle: F64, speed: F64) -> F64 {
  if angle >= @ends.high {
    @is_clockwise = false
  } else if angle <= @ends.low {
    @is_clockwise = true
  }

  if @is_clockwise { speed } else { -speed }
}

// The drum is where its first swing begins, and is to go half a turn the chosen way.
pub spec fn begins_at(swing: Swing, angle: F64, is_reversed: Bool) -> Bool {
  (near, far) = if is_reversed {
    (swing.ends.high, swing.ends.low)
  } else {
    (swing.ends.low, swing.ends.high)
  }

  swing.is_clockwise == not is_reversed
    and identical(near, angle)
    and identical(far, if is_reversed { angle - pi } else { angle + pi })
}

// The drum is within a quarter of a turn of the arc between its ends, and slow enough to stop
// there. The motor slows it by 1.8 radians a second in each second, and 2.1 is just over 20 rpm.
pub spec fn can_stop_near(ends: Ends, angle: F64, spin: F64) -> Bool {
  (forward, backward) = (max(spin, 0.0), min(spin, 0.0))
  -2e9 <= ends.low < ends.high <= 2e9
    and -2.1 <= spin <= 2.1
    and ends.low - 1.5 <= angle <= ends.high + 1.5
    and angle + forward * forward / 3.6 <= ends.high + 1.5
    and angle - backward * backward / 3.6 >= ends.low - 1.5
}

test "a swing goes half a turn the chosen way, and turns back just at its ends" {
  (is_reversed, way) = each((false, 1.0), (true, -1.0))
  var swing = Swing(7.0, Rocking { is_reversed, number: 1 })
  gone = [0.0, -0.5, 3.14, 3.15, 4.0, 3.14, 0.01, 0.0, -1.0, 0.01]
  spins = [2.0, 2.0, 2.0, -2.0, -2.0, -2.0, -2.0, 2.0, 2.0, 2.0]
  for i, angle in gone { expect swing.steer(7.0 + way * angle, 2.0) == way * spins[i] }
}

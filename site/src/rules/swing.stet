// Which way a rocking drum is driven. Angles are the drum's own, in radians clockwise, and don't
// wrap around.
import math { pi }

pub data Ends { low: F64, high: F64 }

// The ends are fixed as the first swing begins. If each swing were measured from where the last
// one turned back, the run past an end would move them.
pub type Swing { pub readonly ends: Ends, pub readonly is_clockwise: Bool }

pub fn Swing.new(angle: F64, is_reversed: Bool) -> Swing {
  if is_reversed {
    Swing { ends: Ends { low: angle - pi, high: angle }, is_clockwise: false }
  } else {
    Swing { ends: Ends { low: angle, high: angle + pi }, is_clockwise: true }
  }
}

// Turns back if the drum has reached an end, and returns the spin for the motor to aim at.
pub fn Swing.steer(edit self, angle: F64, speed: F64) -> F64 {
  if angle >= @ends.high {
    @is_clockwise = false
  } else if angle <= @ends.low {
    @is_clockwise = true
  }

  if @is_clockwise { speed } else { -speed }
}

test "a swing goes half a turn the chosen way, and turns back just at its ends" {
  (is_reversed, way) = each((false, 1.0), (true, -1.0))
  var swing = Swing(7.0, is_reversed)
  gone = [0.0, -0.5, 3.14, 3.15, 4.0, 3.14, 0.01, 0.0, -1.0, 0.01]
  spins = [2.0, 2.0, 2.0, -2.0, -2.0, -2.0, -2.0, 2.0, 2.0, 2.0]
  for i, angle in gone { expect swing.steer(7.0 + way * angle, 2.0) == way * spins[i] }
}

// The motor, which eases the drum toward the chosen speed, and rocks it. `angle` is always how far
// the drum has turned.
import ./drive { Rocking, spin_change, top_setting, top_spin }
import ./flow { step_seconds }
import ./swing { Swing, begins_at, can_stop_near, farthest_start, step_stays_near }

// `spin` is how fast the drum is going. There's a `swing` just while Rock is on.
pub type Motor { pub readonly spin: F64 = 0.0, pub readonly swing: Swing? = none }

// It's at rest, with Rock off.
pub fn Motor.new() -> Motor { Motor {} }

pub fn Motor.rocking(self) -> Rocking? { @swing?.request }

// Begins the first swing from where the drum is, or stops rocking.
pub fn Motor.rock(edit self, wanted: Rocking?, angle: F64) {
  claim @is_at_first_swing(angle)

  @swing = wanted.map(request => Swing(angle, request))
}

// Sets the spin for the drum's next step. A swing takes only its speed from `wanted_spin`.
pub fn Motor.step(edit self, wanted_spin: F64, angle: F64) {
  claim if old @is_near_ends(angle) and wanted_spin.abs() <= top_setting {
    @is_near_ends(angle + @spin * step_seconds)
  }

  var aim = wanted_spin
  if edit @swing is some(swing) { aim = swing.steer(angle, wanted_spin.abs()) }
  proof {
    if old @is_near_ends(angle) and wanted_spin.abs() <= top_setting and @swing is some(swing) {
      step_stays_near(swing.ends, angle, @spin, aim)
    }
  }

  @spin += (aim - @spin).clamp(-spin_change, spin_change)
}

pub spec fn Motor.is_near_ends(self, angle: F64) -> Bool {
  @swing is some(swing) and can_stop_near(swing.ends, angle, @spin)
}

pub spec fn Motor.is_at_first_swing(self, angle: F64) -> Bool {
  swing = @swing else return true
  begins_at(swing, angle, swing.request.is_reversed)
    and if @spin.abs() <= top_spin and angle.abs() <= farthest_start { @is_near_ends(angle) }
}

// A swing turns back just when it has reached the end that it was heading for.
pub spec fn Motor.has_steered_from(self, before: Motor, angle: F64) -> Bool {
  if before.swing is some(last) and last.ends.low < last.ends.high {
    has_arrived = if last.is_clockwise { angle >= last.ends.high } else { angle <= last.ends.low }
    @swing?.is_clockwise == (last.is_clockwise != has_arrived)
  } else {
    true
  }
}

// The motor eases toward the chosen speed, the swing's way, or with Rock off the chosen way.
pub spec fn Motor.has_eased_from(self, before: Motor, wanted_spin: F64) -> Bool {
  speed = wanted_spin.abs()
  goal = match @swing?.is_clockwise {
    some(true) => speed
    some(false) => -speed
    none => wanted_spin
  }

  identical(@spin, before.spin + (goal - before.spin).clamp(-0.03, 0.03))
}

// Why a rocking drum stays near its ends.
part of swing

// A step that brakes takes off at least this much spin, however it's rounded.
const least_change = spin_change - 1e-6

// At the top spin, the drum may overshoot an end by a step and then run on. These bound the two,
// with room for rounding. A faster or gentler motor has to keep their sum under `most_past_end`.
const longest_step = 0.1
const longest_run_on = 1.3

expect top_spin * step_seconds < longest_step
expect top_spin * top_spin / (2.0 * braking) < longest_run_on
expect longest_step + longest_run_on < most_past_end

// Between the ends there's room for any step. Past one the motor is braking, so the place where the
// drum would stop gets no further away.
pub proof fn step_stays_near(ends: Ends, angle: F64, spin: F64, aim: F64) {
  require can_stop_near(ends, angle, spin) and aim.abs() <= top_setting
  require if angle >= ends.high { aim <= 0.0 }
  require if angle <= ends.low { aim >= 0.0 }

  spec next = spin + (aim - spin).clamp(-spin_change, spin_change)

  claim can_stop_near(ends, angle + next * step_seconds, next)

  prove -top_spin <= next <= top_spin
  moved = angle + next * step_seconds
  if next > 0.0 {
    prove moved >= angle
    prove moved - run_on(min(next, 0.0)) == moved
    if angle >= ends.high {
      prove aim - spin < -spin_change
      prove next <= spin - least_change
      prove moved + run_on(next) <= angle + run_on(spin)
    } else {
      prove run_on(next) <= longest_run_on and moved <= ends.high + longest_step
      prove moved + run_on(next) <= ends.high + most_past_end
    }
  } else if next < 0.0 {
    prove moved <= angle
    prove moved + run_on(max(next, 0.0)) == moved
    if angle <= ends.low {
      prove aim - spin > spin_change
      prove next >= spin + least_change
      prove moved - run_on(next) >= angle - run_on(spin)
    } else {
      prove run_on(next) <= longest_run_on and moved >= ends.low - longest_step
      prove moved - run_on(next) >= ends.low - most_past_end
    }
  } else {
    prove moved == angle
    prove moved + run_on(max(next, 0.0)) == moved and moved - run_on(min(next, 0.0)) == moved
  }
}

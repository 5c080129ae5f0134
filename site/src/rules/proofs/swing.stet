// Why a rocking drum stays near its ends.
part of swing

// Between the ends there's room for any step. Past one the motor is braking, so the place where the
// drum would stop gets no further away.
pub proof fn step_stays_near(ends: Ends, angle: F64, spin: F64, aim: F64) {
  require can_stop_near(ends, angle, spin) and aim.abs() <= 2.095
  require if angle >= ends.high { aim <= 0.0 }
  require if angle <= ends.low { aim >= 0.0 }

  spec next = spin + (aim - spin).clamp(-0.03, 0.03)

  claim can_stop_near(ends, angle + next * step_seconds, next)

  prove -2.1 <= next <= 2.1
  moved = angle + next * step_seconds
  if next > 0.0 {
    prove moved >= angle
    if angle >= ends.high {
      prove aim - spin < -0.03
      prove next <= spin - 0.029999
      prove moved + next * next / 3.6 <= angle + spin * spin / 3.6
    } else {
      prove next * next / 3.6 <= 1.3 and moved <= ends.high + 0.1
      prove moved + next * next / 3.6 <= ends.high + 1.5
    }
  } else if next < 0.0 {
    prove moved <= angle
    if angle <= ends.low {
      prove aim - spin > 0.03
      prove next >= spin + 0.029999
      prove moved - next * next / 3.6 >= angle - spin * spin / 3.6
    } else {
      prove next * next / 3.6 <= 1.3 and moved >= ends.low - 0.1
      prove moved - next * next / 3.6 >= ends.low - 1.5
    }
  } else {
    prove moved == angle
  }
}

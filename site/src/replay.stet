// What a trial should come to, worked out from its settings alone. There are no beats, pauses,
// colors or earlier beads here, so a trial that agrees with this can't depend on them.
import math { tau }
import ./engine { Engine }
import ./rules/barrier { Barrier }
import ./rules/drum { Drum }
import ./rules/filling { Recipe }
import ./rules/flow { step_seconds }
import ./rules/mixing
import ./rules/paddles { Paddle }
import ./rules/trial { Trial }

// `spin` is how fast the drum is going, which takes a while to reach what the trial asks for.
pub data Replay { drum: Drum, barrier: Barrier, spin: F64, trial: Trial }

// To a proof, these are none if a call in them doesn't return.
pub spec fn after(steps: Int, start: Replay?) -> Replay? {
  decreases steps

  if steps <= 0 { start } else { stepped(try after(steps - 1, start)) }
}

pub fn begun(recipe: Recipe, seed: Int, fitted: [Paddle], wanted: F64) -> Replay? {
  filled = Engine(recipe, seed, fitted)
  Replay {
    drum: filled.drum,
    barrier: filled.barrier,
    spin: 0.0,
    trial: Trial(wanted, mixing.measure(filled.drum.beads).overall),
  }
}

fn stepped(last: Replay) -> Replay? {
  if last.trial.is_over() { return none }
  var next = last
  next.spin += (last.trial.spin - last.spin).clamp(-0.03, 0.03)
  next.drum.turn(next.spin, last.barrier)
  next.trial.follow(
    next.spin.abs() * step_seconds / tau,
    next.drum.is_jammed(),
    () => mixing.measure(next.drum.beads).overall,
  )
  next
}
